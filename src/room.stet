// A room, where a group gathers and plays one game after another.
part room/attendance, room/bargaining, room/phases, room/waiting
part room/proofs/events, room/proofs/holds, room/proofs/keys, room/proofs/promises
part room/proofs/recaps, room/proofs/secrecy, room/proofs/secrecy_cases, room/proofs/starts

import random
import ./command { Action, Dealing }
import ./countdown { Countdown }
import ./crab { Seat, max_players, min_players }
import ./deal { Deal, Deals, no_such_offer }
import ./deal_lines
import ./game { Game, Player }
import ./history { PastTurn, have_same_verdicts }
import ./mail { ClientId, Letter, Mail }
import ./member { Member, is_anyone_awaited, letters_to, seat_with_key, tells_everyone }
import ./plan { first_objection, orders_of }
import ./play { PastGame, Play }
import ./refusal { Refusal }
import ./screen
import ./talk { labeled }

// The longest that the ready wait for the rest of the room, and that each phase of a turn lasts.
pub data Pace { ready_time: Duration, bargain_time: Duration, order_time: Duration }

fn no_game() -> Refusal { Refusal("The game hasn't started.") }

pub type Room {
  pace: Pace,
  members: List<Member> = [],  // During a game, they're in order of seat.
  wait: Countdown? = none,     // It runs between games, while enough members are ready.
  play: Play? = none,
  last_game: Frozen<PastGame>? = none,
}
  claim @play is none or (@wait is none and @last_game is none)

pub fn Room.new(pace: Pace) -> Room {
  claim result.waits_when_three_are_ready()

  Room { pace }
}

fn Room.has_game(self) -> Bool { @play is not none }

// Whether this member is in a game, or will be when the wait runs out.
pub fn Room.is_counting_on(self, name: Str) -> Bool {
  @has_game() or (@wait is not none and @members[@seat_of(name)].wants_game)
}

pub fn Room.has_member(self, name: Str) -> Bool { @find(name) is not none }

pub fn Room.act(edit self, name: Str, action: Action, now: MonotonicTime, edit post: Mail) {
  // A private message leaves no trace in the room, and only its sender and receiver hear of it.
  claim if action is :tell(receiver, _) {
    identical(self, old self) and every letter in post[(old post).size..] {
      @is_client_of(name, letter.client) or @is_client_of(receiver, letter.client)
    }
  }

  // An order changes only the orders of the player who gives it, and only they hear of it.
  claim if action is :submit(:order(_, _)) {
    @is_same_but_for(old self, (old self).seat_of(name))
      and every letter in post[(old post).size..] { @is_client_of(name, letter.client) }
  }

  // Trying a plan or listing deals changes nothing, and only the one who asked hears of it.
  claim if action is :try_out(_) | :deals {
    identical(self, old self)
      and every letter in post[(old post).size..] { @is_client_of(name, letter.client) }
  }

  seat = @seat_of(name)
  match action {
    :look => @members[seat].tell(@view(seat, now), edit post)
    :preview => {
      play = @play else fail no_game()
      @members[seat].tell(screen.preview(play.game, seat), edit post)
    }
    :try_out(plan) => {
      play = @play else fail no_game()
      if first_objection(play.game.bucket, plan) is some(refusal) { fail refusal }
      @members[seat].tell(screen.forecast(play.game.bucket, orders_of(plan)), edit post)
    }
    :deals => {
      play = @play else fail no_game()
      list = screen.deal_list(play.game.players, play.history, seat, play.deals.involving(seat))
      @members[seat].tell(list, edit post)
    }
    :ready if @has_game() => @finish_bargaining(seat, now, edit post)
    :ready => @ask_for_game(seat, now, edit post)
    :say(message) => {
      @check_talk_is_open()
      @announce(labeled("[{name}] ", message), edit post)
    }
    :tell(receiver, message) => @whisper(name, receiver, message, edit post)
    :negotiate(dealing) => @negotiate(seat, dealing, edit post)
    :submit(submission) => {
      edit play = @play else fail no_game()
      play.game.submit(seat, submission)
      match submission {
        :order(_, _) => @members[seat].tell(screen.own_orders(play.game, seat), edit post)
        :done => {
          @announce("{name} is done.", edit post)
          @end_phase_if_all_finished(now, edit post)
        }
      }
    }
  }
}

// Whether `tick` has anything to do, or it's time to close.
pub fn Room.is_due(self, now: MonotonicTime) -> Bool {
  @members.any(member => member.is_overdue(now))
    or (@wait is some(wait) and wait.is_due(now))
    or (@play is some(play) and play.countdown.is_due(now))
    or @is_deserted(now)
}

// Returns the clients that are no longer in the room, because a game started without them.
pub fn Room.tick(edit self, now: MonotonicTime, edit post: Mail) -> List<ClientId> {
  // Each departure may end the game, which frees the other empty seats too.
  while @members.find_where(member => member.is_overdue(now)) is some(seat) {
    @leave(@members[seat].name, now, edit post)
  }

  @check_deadline(now, edit post)
  @check_wait(now, edit post)
}

fn Room.view(self, seat: Seat, now: MonotonicTime) -> Text {
  play = @play else return @roll_call()
  play.view(seat, now)
}

fn Room.roll_call(self) -> Text {
  names =
    @members.map(member => if member.wants_game { "{member.name} (ready)" } else { member.name })
  "In the room: {names.join(", ")}."
}

fn Room.find(self, name: Str) -> Int? { @members.find_where(member => member.name == name) }

fn Room.seat_of(self, name: Str) -> Seat { @find(name) else panic("only members act in a room") }

fn Room.announce(self, text: Str, edit post: Mail) {
  claim post == old post + letters_to(@members, text)

  post += letters_to(@members, text)
}
