// A room, where a group gathers and plays one game after another.
part room/attendance, room/waiting
part holds, promises, recaps, secrecy, starts, proofs/secrecy

import random
import ./command { Action, Dealing }
import ./countdown { Countdown }
import ./crab { Seat, max_players, min_players }
import ./deal { Deal, Deals, no_such_offer }
import ./deal_lines
import ./game { Game, Player }
import ./history { PastTurn, have_same_verdicts }
import ./mail { ClientId, Letter, Mail }
import ./member { Member, is_anyone_awaited, letters_to, seat_with_key, tells_everyone }
import ./plan { first_objection, orders_of }
import ./play { PastGame, Play }
import ./refusal { Refusal }
import ./screen
import ./talk { labeled }

// The longest that the ready wait for the rest of the room, and that each phase of a turn lasts.
pub data Pace { ready_time: Duration, bargain_time: Duration, order_time: Duration }

fn no_game() -> Refusal { Refusal("The game hasn't started.") }

pub type Room {
  pace: Pace,
  members: List<Member> = [],  // During a game, they're in order of seat.
  wait: Countdown? = none,     // It runs between games, while enough members are ready.
  play: Play? = none,
  last_game: Frozen<PastGame>? = none,
}
  claim @play is none or (@wait is none and @last_game is none)

pub fn Room.new(pace: Pace) -> Room {
  claim result.waits_when_three_are_ready()

  Room { pace }
}

fn Room.has_game(self) -> Bool { @play is not none }

// Whether this member is in a game, or will be when the wait runs out.
pub fn Room.is_counting_on(self, name: Str) -> Bool {
  @has_game() or (@wait is not none and @members[@seat_of(name)].wants_game)
}

pub fn Room.has_member(self, name: Str) -> Bool { @find(name) is not none }

pub fn Room.act(edit self, name: Str, action: Action, now: MonotonicTime, edit post: Mail) {
  // A private message leaves no trace in the room, and only its sender and receiver hear of it.
  claim if action is :tell(receiver, _) {
    identical(self, old self) and every letter in post[(old post).size..] {
      @is_client_of(name, letter.client) or @is_client_of(receiver, letter.client)
    }
  }

  // An order changes only the orders of the player who gives it, and only they hear of it.
  claim if action is :submit(:order(_, _)) {
    @is_same_but_for(old self, (old self).seat_of(name))
      and every letter in post[(old post).size..] { @is_client_of(name, letter.client) }
  }

  // Trying a plan or listing deals changes nothing, and only the one who asked hears of it.
  claim if action is :try_out(_) | :deals {
    identical(self, old self)
      and every letter in post[(old post).size..] { @is_client_of(name, letter.client) }
  }

  seat = @seat_of(name)
  match action {
    :look => @members[seat].tell(@view(seat, now), edit post)
    :preview => {
      play = @play else fail no_game()
      @members[seat].tell(screen.preview(play.game, seat), edit post)
    }
    :try_out(plan) => {
      play = @play else fail no_game()
      if first_objection(play.game.bucket, plan) is some(refusal) { fail refusal }
      @members[seat].tell(screen.forecast(play.game.bucket, orders_of(plan)), edit post)
    }
    :deals => {
      play = @play else fail no_game()
      list = screen.deal_list(play.game.players, play.history, seat, play.deals.involving(seat))
      @members[seat].tell(list, edit post)
    }
    :ready if @has_game() => @finish_bargaining(seat, now, edit post)
    :ready => @ask_for_game(seat, now, edit post)
    :say(message) => {
      @check_talk_is_open()
      @announce(labeled("[{name}] ", message), edit post)
    }
    :tell(receiver, message) => @whisper(name, receiver, message, edit post)
    :negotiate(dealing) => @negotiate(seat, dealing, edit post)
    :submit(submission) => {
      edit play = @play else fail no_game()
      play.game.submit(seat, submission)
      match submission {
        :order(_, _) => @members[seat].tell(screen.own_orders(play.game, seat), edit post)
        :done => {
          @announce("{name} is done.", edit post)
          @end_phase_if_all_finished(now, edit post)
        }
      }
    }
  }
}

// Whether `tick` has anything to do, or it's time to close.
pub fn Room.is_due(self, now: MonotonicTime) -> Bool {
  @members.any(member => member.is_overdue(now))
    or (@wait is some(wait) and wait.is_due(now))
    or (@play is some(play) and play.countdown.is_due(now))
    or @is_deserted(now)
}

// Returns the clients that are no longer in the room, because a game started without them.
pub fn Room.tick(edit self, now: MonotonicTime, edit post: Mail) -> List<ClientId> {
  // Each departure may end the game, which frees the other empty seats too.
  while @members.find_where(member => member.is_overdue(now)) is some(seat) {
    @leave(@members[seat].name, now, edit post)
  }

  @check_deadline(now, edit post)
  @check_wait(now, edit post)
}

fn Room.check_deadline(edit self, now: MonotonicTime, edit post: Mail) {
  edit play = @play else return
  if now >= play.countdown.deadline {
    @announce("Time's up.", edit post)
    @end_phase(now, edit post)
  } else if play.countdown.take_warning(now) is some(warning) {
    @announce(warning, edit post)
  }
}

fn Room.whisper(self, sender: Str, receiver: Str, message: Str, edit post: Mail) {
  // Nothing is posted to anyone but these two.
  claim every letter in post[(old post).size..] {
    any member in @members {
      member.presence == :connected(letter.client)
        and (member.name == sender or member.name == receiver)
    }
  }

  @check_talk_is_open()
  seat = @find(receiver) else fail Refusal("There's no {receiver} in this room.")
  if @members[seat].presence is not :connected(_) { fail Refusal("{receiver} isn't connected.") }

  @members[seat].tell(labeled("[{sender} to you] ", message), edit post)
  @members[@seat_of(sender)].tell(labeled("[to {receiver}] ", message), edit post)
}

fn Room.negotiate(edit self, seat: Seat, dealing: Dealing, edit post: Mail) {
  // Dealing changes nothing but the deals.
  claim @is_same_but_for_deals(old self)
  claim if fails { identical(self, old self) and post == old post }

  // Only the deal's parties hear of it, and everyone else's deals are as they were.
  claim if succeeds {
    any deal in @deals() {
      @is_about(dealing, seat, deal)
        and goes_to_parties(post[(old post).size..], deal, @members)
        and every other: Seat {
          deal.has_party(other) or @deals_of(other) == (old self).deals_of(other)
        }
    }
  }

  edit play = @play else fail no_game()
  changed = apply_dealing(edit play.deals, play.game, seat, dealing)
  post += letters_about(changed, @members, play.game.players)
}

fn letters_about(deal: Deal, members: [Member], players: [Player]) -> Mail {
  claim goes_to_parties(result, deal, members)

  status = deal_lines.status(deal, players)
  var post: Mail = []
  for party in deal.parties() { members[party].tell(status, edit post) }
  post
}

// Once orders are open, every offer is agreed or has ended, so none can be accepted or declined.
fn apply_dealing(edit deals: Deals, game: Game, seat: Seat, dealing: Dealing) -> Deal {
  claim if succeeds { deals.all().has(result) }
  claim if succeeds {
    every other: Seat {
      result.has_party(other) or deals.involving(other) == (old deals).involving(other)
    }
  }

  match dealing {
    :offer(title, plan) => {
      if game.phase is not :bargaining { fail Refusal("Deals are made only during bargaining.") }
      if first_objection(game.bucket, plan) is some(refusal) { fail refusal }
      deals.offer(seat, title, plan)
    }
    :accept(name, title) => deals.accept(seat, proposer_named(game.players, name), title)
    :decline(name, title) => deals.decline(seat, proposer_named(game.players, name), title)
  }
}

fn proposer_named(players: [Player], name: Str) -> Seat {
  players.find_where(player => player.name == name) else fail no_such_offer()
}

fn Room.check_talk_is_open(self) {
  if @play?.game.phase == :ordering {
    fail Refusal("There's no talking while orders are being given.")
  }
}

fn Room.finish_bargaining(edit self, seat: Seat, now: MonotonicTime, edit post: Mail) {
  edit play = @play else panic("only a game has phases")
  play.game.finish_bargaining(seat)
  @announce("{@members[seat].name} is ready.", edit post)
  @end_phase_if_all_finished(now, edit post)
}

fn Room.end_phase_if_all_finished(edit self, now: MonotonicTime, edit post: Mail) {
  claim if (old self).is_taking_orders() and old @play is some(play) {
    if have_all_finished(old @members, play.game.players, now) {
      not @is_taking_orders()
    } else {
      identical(self, old self) and post == old post
    }
  }

  play = @play else return
  if have_all_finished(@members, play.game.players, now) { @end_phase(now, edit post) }
}

fn have_all_finished(members: [Member], players: [Player], now: MonotonicTime) -> Bool {
  for seat, member in members {
    if not member.has_left() and not players[seat].has_finished { return false }
  }

  // With nobody connected or waited for, a phase runs its full time.
  is_anyone_awaited(members, now)
}

fn Room.end_phase(edit self, now: MonotonicTime, edit post: Mail) {
  // Orders are revealed only once time is up, or everyone who's waited for has sealed theirs.
  proved require @play is some(current)
    and (now >= current.countdown.deadline or every seat, member in @members {
      member.presence is :quit | :cut_off(_, false)
        or (seat < current.game.players.size and current.game.players[seat].has_finished)
    })

  // With nobody connected or waited for, a phase runs its full time.
  proved require @play is some(current)
    and (now >= current.countdown.deadline or any member in @members {
      member.presence is :connected(_)
        or (member.presence is :cut_off(since, true) and now < since + 2m)
    })

  claim if (old self).is_taking_orders() { not @is_taking_orders() }

  claim if (old self).is_taking_orders() {
    @history().last() is some(past) and tells_everyone(post, @members, screen.results(past.report))
  }

  countdown = @next_countdown(now)
  edit play = @play else panic("only a game has phases")
  play.countdown = countdown
  if play.game.phase is :bargaining {
    play.open_orders()
  } else {
    report = play.resolve_turn()
    @announce(screen.results(report), edit post)
  }

  @show_everyone(now, edit post)
  @put_away_finished_game()
}

// The countdown for the phase that follows this one.
fn Room.next_countdown(self, now: MonotonicTime) -> Countdown {
  play = @play else panic("only a game has phases")

  // With nobody there, a game keeps to its schedule, though the timer is always a little late.
  start = if is_anyone_awaited(@members, now) { now } else { play.countdown.deadline }
  Countdown(
    start,
    if play.game.phase is :bargaining { @pace.order_time } else { @pace.bargain_time },
  )
}

// Its players can still look back at it, but only those who are connected stay in the room.
fn Room.put_away_finished_game(edit self) {
  if @play is some(play) and play.game.phase is :over(_) {
    @last_game = Frozen.of(PastGame { game: play.game, history: play.history, seated: @members })
    @play = none
    @members.retain(member => member.presence is :connected(_))
  }
}

// Sends the screens with which a phase begins.
fn Room.show_everyone(self, now: MonotonicTime, edit post: Mail) {
  claim post.size >= (old post).size and post[..(old post).size] == old post

  play = @play else panic("only a game has phases")
  for seat, member in @members {
    member.tell(play.deal_news(seat) + @view(seat, now), edit post)
  }
}

fn Room.view(self, seat: Seat, now: MonotonicTime) -> Text {
  play = @play else return @roll_call()
  play.view(seat, now)
}

fn Room.roll_call(self) -> Text {
  names =
    @members.map(member => if member.wants_game { "{member.name} (ready)" } else { member.name })
  "In the room: {names.join(", ")}."
}

fn Room.find(self, name: Str) -> Int? { @members.find_where(member => member.name == name) }

fn Room.seat_of(self, name: Str) -> Seat { @find(name) else panic("only members act in a room") }

fn Room.announce(self, text: Str, edit post: Mail) {
  claim post == old post + letters_to(@members, text)

  post += letters_to(@members, text)
}
