// A room, where a group gathers and plays one game after another.
part holds, promises, recaps, secrecy, starts, proofs/secrecy

import random
import ./command { Action, Dealing }
import ./countdown { Countdown }
import ./crab { Seat, max_players, min_players }
import ./deal { Deal, Deals, no_such_offer }
import ./deal_lines
import ./game { Game, Player }
import ./history { PastTurn, have_same_verdicts }
import ./mail { ClientId, Letter, Mail }
import ./member { Member, is_anyone_awaited, letters_to, seat_with_key, tells_everyone }
import ./plan { first_objection, orders_of }
import ./play { PastGame, Play }
import ./refusal { Refusal }
import ./screen
import ./talk { labeled }

// The longest that the ready wait for the rest of the room, and that each phase of a turn lasts.
pub data Pace { ready_time: Duration, bargain_time: Duration, order_time: Duration }

pub data NoSuchSeat {}

fn no_game() -> Refusal { Refusal("The game hasn't started.") }

// Where a `rejoin` leaves its client. `replaced` had the seat until now, and is still connected.
pub type Arrival = in_room(replaced: ClientId?) | outside

pub type Room {
  pace: Pace,
  members: List<Member> = [],  // During a game, they're in order of seat.
  wait: Countdown? = none,     // It runs between games, while enough members are ready.
  play: Play? = none,
  last_game: Frozen<PastGame>? = none,
}
  claim @play is none or (@wait is none and @last_game is none)

pub fn Room.new(pace: Pace) -> Room {
  claim result.waits_when_three_are_ready()

  Room { pace }
}

// Whether the room should close, as nobody is in it and it's being held for nobody.
pub fn Room.is_deserted(self, now: MonotonicTime) -> Bool {
  claim every player in @seated() {
    if player.held_until() is some(until) and now < until { not result }
  }

  if @last_game is some(past) and past.seated.any(member => member.holds_room(now)) { return false }
  @members.all(member => member.has_left() and not member.holds_room(now))
}

fn Room.has_game(self) -> Bool { @play is not none }

// Whether this member is in a game, or will be when the wait runs out.
pub fn Room.is_counting_on(self, name: Str) -> Bool {
  @has_game() or (@wait is not none and @members[@seat_of(name)].wants_game)
}

pub fn Room.has_member(self, name: Str) -> Bool { @find(name) is not none }

pub fn Room.join(
  edit self,
  name: Str,
  key: Str,
  client: ClientId,
  now: MonotonicTime,
  edit post: Mail,
) {
  if @play is not none {
    fail Refusal("That room is in the middle of a game. Try another.")
  }

  if @find(name) is not none { fail Refusal("That name is taken.") }
  if @members.size == max_players { fail Refusal("That room is full. Try another.") }

  @members.push(Member { name, key, presence: :connected(client) })
  @announce("{name} joined. {@roll_call()}", edit post)
  @members[@seat_of(name)].tell(
    "A game starts when {min_players} to {max_players} players have all typed: ready",
    edit post,
  )

  @tell_of_wait(@seat_of(name), now, edit post)
}

// A player of the last game who has since lost their place is shown that game, and stays outside.
pub fn Room.rejoin(
  edit self,
  name: Str,
  key: Str,
  client: ClientId,
  now: MonotonicTime,
  edit post: Mail,
) -> Arrival {
  // Only its key takes a seat, and so shows that seat's orders.
  claim if succeeds and result is :in_room(_) {
    any member in old @members { member.name == name and member.key == key }
  }

  // Any other key leaves the room undisturbed, and is shown nothing unless it's a past player's.
  claim if fails { identical(self, old self) and post == old post }
  claim if succeeds and result is :outside {
    identical(self, old self)
      and (every letter in post[(old post).size..] { letter.client == client })
      and @last_game is some(past)
      and any member in past.seated { member.name == name and member.key == key }
  }

  place = seat_with_key(@members, name, key)
  recap = @last_game?.value.recap(name, key, is_in_room: place is not none)
  seat = place else {
    post.push(Letter { client, text: recap else fail NoSuchSeat {} })
    return :outside
  }

  previous = replace(edit @members[seat].presence, :connected(client))
  @announce("{name} is back.", edit post)
  if recap is some(text) { @members[seat].tell(text, edit post) }
  so_far = if @play is some(play) { screen.past_results(play.history, seat) } else { "" }
  @members[seat].tell(so_far + @view(seat, now), edit post)
  @tell_of_wait(seat, now, edit post)

  // A player who had finished this phase may come back to find nobody left to wait for.
  @end_phase_if_all_finished(now, edit post)
  :in_room(if previous is :connected(replaced) { replaced } else { none })
}

fn Room.tell_of_wait(self, seat: Seat, now: MonotonicTime, edit post: Mail) {
  wait = @wait else return

  // A wait can outlast its deadline until the timer's next tick.
  @members[seat].tell(screen.start_notice(max(wait.deadline - now, 1s)), edit post)
}

pub fn Room.lose_connection(edit self, name: Str, now: MonotonicTime, edit post: Mail) {
  if @play is none { return @leave(name, now, edit post) }
  @members[@seat_of(name)].presence = :cut_off(now, is_awaited: true)
  @announce("{name} was cut off.", edit post)
}

pub fn Room.leave(edit self, name: Str, now: MonotonicTime, edit post: Mail) {
  seat = @seat_of(name)
  if @has_game() {
    @members[seat].leave()
    @announce("{name} left.", edit post)
    @end_phase_if_all_finished(now, edit post)
  } else {
    _ = @members.remove(seat)
    @announce("{name} left.", edit post)
    @start_or_wait(now, edit post)
  }
}

pub fn Room.act(edit self, name: Str, action: Action, now: MonotonicTime, edit post: Mail) {
  // A private message leaves no trace in the room, and only its sender and receiver hear of it.
  claim if action is :tell(receiver, _) {
    identical(self, old self) and every letter in post[(old post).size..] {
      @is_client_of(name, letter.client) or @is_client_of(receiver, letter.client)
    }
  }

  // An order changes only the orders of the player who gives it, and only they hear of it.
  claim if action is :submit(:order(_, _)) {
    @is_same_but_for(old self, (old self).seat_of(name))
      and every letter in post[(old post).size..] { @is_client_of(name, letter.client) }
  }

  // Trying a plan or listing deals changes nothing, and only the one who asked hears of it.
  claim if action is :try_out(_) | :deals {
    identical(self, old self)
      and every letter in post[(old post).size..] { @is_client_of(name, letter.client) }
  }

  seat = @seat_of(name)
  match action {
    :look => @members[seat].tell(@view(seat, now), edit post)
    :preview => {
      play = @play else fail no_game()
      @members[seat].tell(screen.preview(play.game, seat), edit post)
    }
    :try_out(plan) => {
      play = @play else fail no_game()
      if first_objection(play.game.bucket, plan) is some(refusal) { fail refusal }
      @members[seat].tell(screen.forecast(play.game.bucket, orders_of(plan)), edit post)
    }
    :deals => {
      play = @play else fail no_game()
      list = screen.deal_list(play.game.players, play.history, seat, play.deals.involving(seat))
      @members[seat].tell(list, edit post)
    }
    :ready if @has_game() => @finish_bargaining(seat, now, edit post)
    :ready => @ask_for_game(seat, now, edit post)
    :say(message) => {
      @check_talk_is_open()
      @announce(labeled("[{name}] ", message), edit post)
    }
    :tell(receiver, message) => @whisper(name, receiver, message, edit post)
    :negotiate(dealing) => @negotiate(seat, dealing, edit post)
    :submit(submission) => {
      edit play = @play else fail no_game()
      play.game.submit(seat, submission)
      match submission {
        :order(_, _) => @members[seat].tell(screen.own_orders(play.game, seat), edit post)
        :done => {
          @announce("{name} is done.", edit post)
          @end_phase_if_all_finished(now, edit post)
        }
      }
    }
  }
}

// Whether `tick` has anything to do, or it's time to close.
pub fn Room.is_due(self, now: MonotonicTime) -> Bool {
  @members.any(member => member.is_overdue(now))
    or (@wait is some(wait) and wait.is_due(now))
    or (@play is some(play) and play.countdown.is_due(now))
    or @is_deserted(now)
}

// Returns the clients that are no longer in the room, because a game started without them.
pub fn Room.tick(edit self, now: MonotonicTime, edit post: Mail) -> List<ClientId> {
  // Each departure may end the game, which frees the other empty seats too.
  while @members.find_where(member => member.is_overdue(now)) is some(seat) {
    @leave(@members[seat].name, now, edit post)
  }

  @check_deadline(now, edit post)
  @check_wait(now, edit post)
}

fn Room.check_deadline(edit self, now: MonotonicTime, edit post: Mail) {
  edit play = @play else return
  if now >= play.countdown.deadline {
    @announce("Time's up.", edit post)
    @end_phase(now, edit post)
  } else if play.countdown.take_warning(now) is some(warning) {
    @announce(warning, edit post)
  }
}

fn Room.check_wait(edit self, now: MonotonicTime, edit post: Mail) -> List<ClientId> {
  edit wait = @wait else return []
  if now < wait.deadline {
    if wait.take_warning(now) is some(warning) { @announce(warning, edit post) }
    return []
  }

  left_out = @members.filter(member => not member.wants_game)
  @members.retain(member => member.wants_game)
  @start_game(now, edit post)

  notices = letters_to(left_out, "The game started without you. Type: join NAME [ROOM]")
  post += notices
  notices.map(letter => letter.client)
}

fn Room.whisper(self, sender: Str, receiver: Str, message: Str, edit post: Mail) {
  // Nothing is posted to anyone but these two.
  claim every letter in post[(old post).size..] {
    any member in @members {
      member.presence == :connected(letter.client)
        and (member.name == sender or member.name == receiver)
    }
  }

  @check_talk_is_open()
  seat = @find(receiver) else fail Refusal("There's no {receiver} in this room.")
  if @members[seat].presence is not :connected(_) { fail Refusal("{receiver} isn't connected.") }

  @members[seat].tell(labeled("[{sender} to you] ", message), edit post)
  @members[@seat_of(sender)].tell(labeled("[to {receiver}] ", message), edit post)
}

fn Room.negotiate(edit self, seat: Seat, dealing: Dealing, edit post: Mail) {
  // Dealing changes nothing but the deals.
  claim @is_same_but_for_deals(old self)
  claim if fails { identical(self, old self) and post == old post }

  // Only the deal's parties hear of it, and everyone else's deals are as they were.
  claim if succeeds {
    any deal in @deals() {
      @is_about(dealing, seat, deal)
        and goes_to_parties(post[(old post).size..], deal, @members)
        and every other: Seat {
          deal.has_party(other) or @deals_of(other) == (old self).deals_of(other)
        }
    }
  }

  edit play = @play else fail no_game()
  changed = apply_dealing(edit play.deals, play.game, seat, dealing)
  post += letters_about(changed, @members, play.game.players)
}

fn letters_about(deal: Deal, members: [Member], players: [Player]) -> Mail {
  claim goes_to_parties(result, deal, members)

  status = deal_lines.status(deal, players)
  var post: Mail = []
  for party in deal.parties() { members[party].tell(status, edit post) }
  post
}

// Once orders are open, every offer is agreed or has ended, so none can be accepted or declined.
fn apply_dealing(edit deals: Deals, game: Game, seat: Seat, dealing: Dealing) -> Deal {
  claim if succeeds { deals.all().has(result) }
  claim if succeeds {
    every other: Seat {
      result.has_party(other) or deals.involving(other) == (old deals).involving(other)
    }
  }

  match dealing {
    :offer(title, plan) => {
      if game.phase is not :bargaining { fail Refusal("Deals are made only during bargaining.") }
      if first_objection(game.bucket, plan) is some(refusal) { fail refusal }
      deals.offer(seat, title, plan)
    }
    :accept(name, title) => deals.accept(seat, proposer_named(game.players, name), title)
    :decline(name, title) => deals.decline(seat, proposer_named(game.players, name), title)
  }
}

fn proposer_named(players: [Player], name: Str) -> Seat {
  players.find_where(player => player.name == name) else fail no_such_offer()
}

fn Room.check_talk_is_open(self) {
  if @play?.game.phase == :ordering {
    fail Refusal("There's no talking while orders are being given.")
  }
}

fn Room.ask_for_game(edit self, seat: Seat, now: MonotonicTime, edit post: Mail) {
  proved require @play is none

  if @members[seat].wants_game { fail Refusal("You're already ready.") }
  @members[seat].wants_game = true
  @announce("{@members[seat].name} is ready.", edit post)
  @start_or_wait(now, edit post)
}

fn Room.finish_bargaining(edit self, seat: Seat, now: MonotonicTime, edit post: Mail) {
  edit play = @play else panic("only a game has phases")
  play.game.finish_bargaining(seat)
  @announce("{@members[seat].name} is ready.", edit post)
  @end_phase_if_all_finished(now, edit post)
}

fn Room.end_phase_if_all_finished(edit self, now: MonotonicTime, edit post: Mail) {
  claim if (old self).is_taking_orders() and old @play is some(play) {
    if have_all_finished(old @members, play.game.players, now) {
      not @is_taking_orders()
    } else {
      identical(self, old self) and post == old post
    }
  }

  play = @play else return
  if have_all_finished(@members, play.game.players, now) { @end_phase(now, edit post) }
}

// Starts the game, or begins or calls off the wait for it, after a change in who's ready.
fn Room.start_or_wait(edit self, now: MonotonicTime, edit post: Mail) {
  proved require @play is none

  if @members.count(member => member.wants_game) < min_players {
    if @wait is not none {
      @announce("Too few are ready, so the start is off.", edit post)
    }

    @wait = none
  } else if @members.all(member => member.wants_game) {
    @start_game(now, edit post)
  } else if @wait is none {
    @wait = Countdown(now, @pace.ready_time)
    @announce(screen.start_notice(@pace.ready_time), edit post)
  }
}

fn have_all_finished(members: [Member], players: [Player], now: MonotonicTime) -> Bool {
  for seat, member in members {
    if not member.has_left() and not players[seat].has_finished { return false }
  }

  // With nobody connected or waited for, a phase runs its full time.
  is_anyone_awaited(members, now)
}

// The seats aren't quite alike, so they're drawn by lot.
fn Room.start_game(edit self, now: MonotonicTime, edit post: Mail) {
  claim @has_game()
  claim every was in old @members {
    any member in @members { member.name == was.name }
  }

  var rng = random.new(u64(Random.below(Int.max_value())))
  rng.shuffle(edit @members)
  for edit member in @members { member.wants_game = false }
  game = Game(@members.map(member => member.name))
  @wait = none
  @last_game = none
  @play = Play { game, countdown: Countdown(now, @pace.bargain_time) }
  @show_everyone(now, edit post)
}

fn Room.end_phase(edit self, now: MonotonicTime, edit post: Mail) {
  // Orders are revealed only once time is up, or everyone who's waited for has sealed theirs.
  proved require @play is some(current)
    and (now >= current.countdown.deadline or every seat, member in @members {
      member.presence is :quit | :cut_off(_, false)
        or (seat < current.game.players.size and current.game.players[seat].has_finished)
    })

  // With nobody connected or waited for, a phase runs its full time.
  proved require @play is some(current)
    and (now >= current.countdown.deadline or any member in @members {
      member.presence is :connected(_)
        or (member.presence is :cut_off(since, true) and now < since + 2m)
    })

  claim if (old self).is_taking_orders() { not @is_taking_orders() }

  claim if (old self).is_taking_orders() {
    @history().last() is some(past) and tells_everyone(post, @members, screen.results(past.report))
  }

  countdown = @next_countdown(now)
  edit play = @play else panic("only a game has phases")
  play.countdown = countdown
  if play.game.phase is :bargaining {
    play.open_orders()
  } else {
    report = play.resolve_turn()
    @announce(screen.results(report), edit post)
  }

  @show_everyone(now, edit post)
  @put_away_finished_game()
}

// The countdown for the phase that follows this one.
fn Room.next_countdown(self, now: MonotonicTime) -> Countdown {
  play = @play else panic("only a game has phases")

  // With nobody there, a game keeps to its schedule, though the timer is always a little late.
  start = if is_anyone_awaited(@members, now) { now } else { play.countdown.deadline }
  Countdown(
    start,
    if play.game.phase is :bargaining { @pace.order_time } else { @pace.bargain_time },
  )
}

// Its players can still look back at it, but only those who are connected stay in the room.
fn Room.put_away_finished_game(edit self) {
  if @play is some(play) and play.game.phase is :over(_) {
    @last_game = Frozen.of(PastGame { game: play.game, history: play.history, seated: @members })
    @play = none
    @members.retain(member => member.presence is :connected(_))
  }
}

// Sends the screens with which a phase begins.
fn Room.show_everyone(self, now: MonotonicTime, edit post: Mail) {
  claim post.size >= (old post).size and post[..(old post).size] == old post

  play = @play else panic("only a game has phases")
  for seat, member in @members {
    member.tell(play.deal_news(seat) + @view(seat, now), edit post)
  }
}

fn Room.view(self, seat: Seat, now: MonotonicTime) -> Text {
  play = @play else return @roll_call()
  play.view(seat, now)
}

fn Room.roll_call(self) -> Text {
  names =
    @members.map(member => if member.wants_game { "{member.name} (ready)" } else { member.name })
  "In the room: {names.join(", ")}."
}

fn Room.find(self, name: Str) -> Int? { @members.find_where(member => member.name == name) }

fn Room.seat_of(self, name: Str) -> Seat { @find(name) else panic("only members act in a room") }

fn Room.announce(self, text: Str, edit post: Mail) {
  claim post == old post + letters_to(@members, text)

  post += letters_to(@members, text)
}
