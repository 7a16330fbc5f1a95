// Proves that nothing a room sends depends on another player's orders, until the turn is resolved.
// Nothing calls this code.
part of room

// All that can happen to a room. Add a case for each new way to change one. `tick` is made of
// `leave`, `check_deadline` and `check_wait`.
pub type Event =
  | join(name: Text, key: Text, client: ClientId)
  | rejoin(name: Text, key: Text, client: ClientId)
  | lose_connection(name: Text)
  | leave(name: Text)
  | act(name: Text, action: Action)
  | check_deadline
  | check_wait

type Answer = accepted | rejoined(Arrival) | refused(Refusal) | no_such_seat

inline fn Room.answer(edit self, event: Event, now: MonotonicTime, edit post: Mail) -> Answer {
  {
    match event {
      :join(name, key, client) => @join(name, key, client, now, edit post)
      :rejoin(name, key, client) => return :rejoined(@rejoin(name, key, client, now, edit post))
      :lose_connection(name) => @lose_connection(name, now, edit post)
      :leave(name) => @leave(name, now, edit post)
      :act(name, action) => @act(name, action, now, edit post)
      :check_deadline => @check_deadline(now, edit post)
      :check_wait => _ = @check_wait(now, edit post)
    }
  } catch failure {
    return match failure {
      Refusal(refusal) => :refused(refusal)
      NoSuchSeat(_) => :no_such_seat
    }
  }

  :accepted
}

spec fn Room.is_taking_orders(self) -> Bool { @play is some(play) and play.game.phase is :ordering }

spec fn Room.is_client_of(self, name: Str, client: ClientId) -> Bool {
  any member in @members {
    member.name == name and member.presence == :connected(client)
  }
}

// Whether two rooms are the same, but for one player's orders.
spec fn Room.is_same_but_for(self, other: Room, seat: Seat) -> Bool {
  identical(self, Room { ..other, play: @play }) and match (@play, other.play) {
    (some(one), some(two)) =>
      identical(one, Play { ..two, game: one.game }) and one.game.is_same_but_for(two.game, seat)
    (none, none) => true
    else => false
  }
}

spec fn Room.is_same_but_for_deals(self, other: Room) -> Bool {
  identical(self, Room { ..other, play: @play }) and match (@play, other.play) {
    (some(one), some(two)) => identical(one, Play { ..two, deals: one.deals })
    (none, none) => true
    else => false
  }
}

// Whether two lots of mail are the same, but for the words in those to one player.
spec fn Room.hides_from_others(self, one: [Letter], two: [Letter], seat: Seat) -> Bool {
  one.size == two.size and every i, letter in one {
    letter.client == two[i].client
      and (letter.text == two[i].text or @members.get(seat)?.presence == :connected(letter.client))
  }
}

// Two rooms that differ only in one player's orders give the same answer to any event. Unless it
// ends the turn in both, they send everyone else the same mail, and still differ in nothing else.
pub fn orders_stay_secret(
  edit one: Room,
  edit two: Room,
  seat: Seat,
  event: Event,
  now: MonotonicTime,
) -> ProofOnly<Bool> fails nothing {
  proved require one.is_taking_orders() and one.is_same_but_for(two, seat)
  claim result

  // The search is too long unless it takes a few kinds of event at a time.
  match event {
    :act(_, :try_out(_) | :deals) => secret_in_planning(edit one, edit two, seat, event, now)
    :act(_, :look | :preview) => secret_in_screens(edit one, edit two, seat, event, now)
    :act(_, :submit(_)) => secret_in_submissions(edit one, edit two, seat, event, now)
    :act(_, _) => secret_in_bargaining(edit one, edit two, seat, event, now)
    :rejoin(_, _, _) => secret_in_rejoining(edit one, edit two, seat, event, now)
    else => secret_in_other_events(edit one, edit two, seat, event, now)
  }
}

inline fn keeps_secret(
  edit one: Room,
  edit two: Room,
  seat: Seat,
  event: Event,
  now: MonotonicTime,
) -> ProofOnly<Bool> {
  var first_mail: Mail = [], second_mail: Mail = []
  first = one.answer(event, now, edit first_mail)
  second = two.answer(event, now, edit second_mail)
  proof_only(first == second and is_still_secret(one, two, seat, first_mail, second_mail))
}

spec fn is_still_secret(
  one: Room,
  two: Room,
  seat: Seat,
  first: [Letter],
  second: [Letter],
) -> Bool {
  if one.is_taking_orders() or two.is_taking_orders() {
    one.is_same_but_for(two, seat) and one.hides_from_others(first, second, seat)
  } else {
    true
  }
}

// A player's orders are shown to whoever has their seat. So while a game lasts, no event gives a
// seat to another connection, but for a rejoin with that seat's own name and key.
pub fn only_its_key_takes_a_seat(edit room: Room, event: Event, now: MonotonicTime) fails nothing {
  proved require room.has_game()
  claim if room.has_game() {
    room.members.size == old room.members.size and every seat, member in room.members {
      was = (old room.members)[seat]
      member.name == was.name
        and member.key == was.key
        and if member.presence is :connected(client) {
          was.presence == member.presence or event == :rejoin(was.name, was.key, client)
        }
    }
  }

  proof {
    unfold Room.act
    unfold Room.end_phase_if_all_finished
    unfold Room.check_deadline
    unfold Room.check_wait
    unfold Room.end_phase
    unfold Room.join
    unfold Room.leave
    unfold Room.lose_connection
    unfold Room.ask_for_game
    unfold Room.finish_bargaining
    unfold Room.rejoin
  }

  var post: Mail = []
  _ = room.answer(event, now, edit post)
}
