// Proves that nothing a room sends depends on another player's orders, until the turn is resolved.
part of room

spec fn Room.is_taking_orders(self) -> Bool { @play is some(play) and play.game.phase is :ordering }

spec fn Room.is_client_of(self, name: Str, client: ClientId) -> Bool {
  any member in @members {
    member.name == name and member.presence == :connected(client)
  }
}

// Whether two rooms are the same, but for one player's orders.
spec fn Room.is_same_but_for(self, other: Room, seat: Seat) -> Bool {
  identical(self, Room { ..other, play: @play }) and match (@play, other.play) {
    (some(one), some(two)) =>
      identical(one, Play { ..two, game: one.game }) and one.game.is_same_but_for(two.game, seat)
    (none, none) => true
    else => false
  }
}

spec fn Room.is_same_but_for_deals(self, other: Room) -> Bool {
  identical(self, Room { ..other, play: @play }) and match (@play, other.play) {
    (some(one), some(two)) => identical(one, Play { ..two, deals: one.deals })
    (none, none) => true
    else => false
  }
}

// Whether two lots of mail are the same, but for the words in those to one player.
spec fn Room.hides_from_others(self, one: [Letter], two: [Letter], seat: Seat) -> Bool {
  one.size == two.size and every i, letter in one {
    letter.client == two[i].client
      and (letter.text == two[i].text or @members.get(seat)?.presence == :connected(letter.client))
  }
}

// Two rooms that differ only in one player's orders give the same answer to any event. Unless it
// ends the turn in both, they send everyone else the same mail, and still differ in nothing else.
pub fn orders_stay_secret(
  edit one: Room,
  edit two: Room,
  seat: Seat,
  event: Event,
  now: MonotonicTime,
) -> ProofOnly<Bool> fails nothing {
  proved require one.is_taking_orders() and one.is_same_but_for(two, seat)
  claim result

  // The search is too long unless it takes a few kinds of event at a time.
  match event {
    :act(_, :try_out(_) | :deals) => secret_in_planning(edit one, edit two, seat, event, now)
    :act(_, :look | :preview) => secret_in_screens(edit one, edit two, seat, event, now)
    :act(_, :submit(_)) => secret_in_submissions(edit one, edit two, seat, event, now)
    :act(_, :ready) => secret_in_late_ready(edit one, edit two, seat, event, now)
    :act(_, _) => secret_in_refusals(edit one, edit two, seat, event, now)
    :rejoin(_, _, _) => secret_in_rejoining(edit one, edit two, seat, event, now)
    else => secret_in_other_events(edit one, edit two, seat, event, now)
  }
}

inline fn keeps_secret(
  edit one: Room,
  edit two: Room,
  seat: Seat,
  event: Event,
  now: MonotonicTime,
) -> ProofOnly<Bool> {
  var first_mail: Mail = [], second_mail: Mail = []
  first = one.answer(event, now, edit first_mail)
  second = two.answer(event, now, edit second_mail)
  proof_only(first == second and is_still_secret(one, two, seat, first_mail, second_mail))
}

spec fn is_still_secret(
  one: Room,
  two: Room,
  seat: Seat,
  first: [Letter],
  second: [Letter],
) -> Bool {
  if one.is_taking_orders() or two.is_taking_orders() {
    one.is_same_but_for(two, seat) and one.hides_from_others(first, second, seat)
  } else {
    true
  }
}
