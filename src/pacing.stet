// Limits how fast lines are run, so that players can't flood a rival's outbox and get them
// disconnected.
import rate_limit
import ./crab { max_players }
import ./room { Room }

pub const max_line_size = 1000
pub const line_rate: rate_limit.BucketLimit = rate_limit.BucketLimit { n: 10, per: 1s, burst: 30 }

// A client that falls further behind than this is disconnected. It's enough for a burst from every
// seat at once, and most of a second more.
pub const max_outbox_size: Int = max_players * (line_rate.burst + line_rate.n) * max_line_size

// A line that can't be run yet, and should be tried again after this delay.
pub data TooSoon { delay: Duration }

data Allowance { holder: Text, lines: rate_limit.Bucket }

// The lines that each seat in a room may still send. A new connection costs nothing, so a seat's
// allowance outlasts it, and passes to the next to join if its holder leaves.
pub type Allowances { seats: List<Allowance> = [] }

pub fn Allowances.new() -> Allowances { Allowances {} }

pub fn Allowances.spend(edit self, name: Str, room: Room, now: MonotonicTime) {
  if not @seats.any(seat => seat.holder == name) { @assign(name, room, now) }
  edit own = @seats.first_where(seat => seat.holder == name) else panic("it was just assigned")
  if own.lines.try_take(line_rate, now) is :wait(delay) { fail TooSoon { delay } }
}

fn Allowances.assign(edit self, name: Str, room: Room, now: MonotonicTime) {
  if edit @seats.first_where(seat => not room.has_member(seat.holder)) is some(vacant) {
    vacant.holder = name
  } else {
    @seats.push(Allowance { holder: name, lines: rate_limit.Bucket.full(line_rate, now) })
  }
}
