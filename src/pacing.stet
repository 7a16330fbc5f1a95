// Limits how fast lines are run, so that players can't flood a rival's outbox and get them
// disconnected. Each connection has a throttle, and each seat in a room has an allowance.
import rate_limit
import ./command { Action }
import ./crab { max_players }
import ./mail { ClientId, Letter }
import ./room { Room }

pub const max_line_size = 1000
const line_rate: rate_limit.BucketLimit = rate_limit.BucketLimit { n: 10, per: 1s, burst: 30 }

// A message counts as a line for each this many bytes that a reader gets, or part of them. A join
// and a departure together announce about as much.
const talk_per_line = 200

// A full room's talk is slower than the reading speed that README.md asks for.
claim line_rate.per == 1s and max_players * line_rate.n * talk_per_line < 16_000

// A client's own lines wait while it's further behind than a burst of talk from every seat.
pub const max_backlog: Int = max_players * line_rate.burst * talk_per_line

// A client that falls further behind than this is disconnected. It's enough for that backlog and
// the longest reply, or for the talk that comes while those are being read.
pub const max_outbox_size = 280_000

// The lines that a connection may still send. It covers those that no seat's allowance does, such
// as a stranger's and those that are refused.
pub type Throttle { lines: rate_limit.Bucket }

pub fn Throttle.new(now: MonotonicTime) -> Throttle {
  Throttle { lines: rate_limit.Bucket.full(line_rate, now) }
}

pub fn Throttle.admit(edit self, now: MonotonicTime) -> rate_limit.Decision {
  @lines.try_take(line_rate, now)
}

// How many of its seat's lines an action counts as, given the mail that it made.
pub fn cost_of(action: Action, post: [Letter]) -> Int {
  if action is :say(_) | :tell(_, _) { cost_of_talk(post) } else { 1 }
}

fn cost_of_talk(post: [Letter]) -> Int {
  claim every letter in post { bytes_to(letter.client, post) <= result * talk_per_line }

  most =
    post.map(letter => bytes_to(letter.client, post)).max() else panic("its sender gets a copy")
  most.ceil_div(talk_per_line)
}

fn bytes_to(client: ClientId, post: [Letter]) -> Int {
  post.filter(letter => letter.client == client).sum(letter => letter.text.size + "\n".size)
}

// A line that can't be run yet, and should be tried again after this delay.
pub data TooSoon { delay: Duration }

data Allowance { holder: Text, lines: rate_limit.Bucket }

// The lines that each seat in a room may still send. A new connection costs nothing, so a seat's
// allowance outlasts it, and passes to the next to join if its holder leaves.
pub type Allowances { seats: List<Allowance> = [] }

pub fn Allowances.new() -> Allowances { Allowances {} }

pub fn Allowances.spend(edit self, name: Str, lines: Int, room: Room, now: MonotonicTime) {
  if not @seats.any(seat => seat.holder == name) { @assign(name, room, now) }
  edit own = @seats.first_where(seat => seat.holder == name) else panic("it was just assigned")
  decision = own.lines.try_take_many(line_rate, now, lines) catch _ {
    panic("the longest message fits in a burst")
  }

  if decision is :wait(delay) { fail TooSoon { delay } }
}

fn Allowances.assign(edit self, name: Str, room: Room, now: MonotonicTime) {
  if edit @seats.first_where(seat => not room.has_member(seat.holder)) is some(vacant) {
    vacant.holder = name
  } else {
    @seats.push(Allowance { holder: name, lines: rate_limit.Bucket.full(line_rate, now) })
  }
}
