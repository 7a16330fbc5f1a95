// The cases of `orders_stay_secret`, in all of which orders are open.
part of room

fn secret_in_planning(
  edit one: Room,
  edit two: Room,
  seat: Seat,
  event: Event,
  now: MonotonicTime,
) -> ProofOnly<Bool> {
  proved require one.is_taking_orders() and one.is_same_but_for(two, seat)
  proved require event is :act(_, :try_out(_) | :deals)
  claim result

  proof unfold Room.act
  keeps_secret(edit one, edit two, seat, event, now)
}

fn secret_in_screens(
  edit one: Room,
  edit two: Room,
  seat: Seat,
  event: Event,
  now: MonotonicTime,
) -> ProofOnly<Bool> {
  proved require one.is_taking_orders() and one.is_same_but_for(two, seat)
  proved require event is :act(_, :look | :preview)
  claim result

  proof {
    unfold Room.act
    unfold Room.view
    if one.play is some(a) and two.play is some(b) { screens_hide_orders(a, b, seat, now) }
  }

  keeps_secret(edit one, edit two, seat, event, now)
}

fn secret_in_submissions(
  edit one: Room,
  edit two: Room,
  seat: Seat,
  event: Event,
  now: MonotonicTime,
) -> ProofOnly<Bool> {
  proved require one.is_taking_orders() and one.is_same_but_for(two, seat)
  proved require event is :act(_, :submit(_))
  claim result

  proof { unfold Room.act }

  keeps_secret(edit one, edit two, seat, event, now)
}

// Talk and dealing are refused while orders are open.
fn secret_in_refusals(
  edit one: Room,
  edit two: Room,
  seat: Seat,
  event: Event,
  now: MonotonicTime,
) -> ProofOnly<Bool> {
  proved require one.is_taking_orders() and one.is_same_but_for(two, seat)
  proved require event is :act(_, :say(_) | :tell(_, _) | :negotiate(_))
  claim result

  proof {
    unfold Room.act
    unfold Room.negotiate
    unfold Room.whisper
    unfold apply_dealing
  }

  keeps_secret(edit one, edit two, seat, event, now)
}

fn secret_in_late_ready(
  edit one: Room,
  edit two: Room,
  seat: Seat,
  event: Event,
  now: MonotonicTime,
) -> ProofOnly<Bool> {
  proved require one.is_taking_orders() and one.is_same_but_for(two, seat)
  proved require event is :act(_, :ready)
  claim result

  proof {
    unfold Room.act
    unfold Room.ask_for_game
    unfold Room.finish_bargaining
  }

  keeps_secret(edit one, edit two, seat, event, now)
}

fn secret_in_rejoining(
  edit one: Room,
  edit two: Room,
  seat: Seat,
  event: Event,
  now: MonotonicTime,
) -> ProofOnly<Bool> {
  proved require one.is_taking_orders() and one.is_same_but_for(two, seat)
  proved require event is :rejoin(_, _, _)
  claim result

  proof {
    unfold Room.rejoin
    unfold Room.tell_of_wait
    unfold Room.view
    if one.play is some(a) and two.play is some(b) { screens_hide_orders(a, b, seat, now) }
  }

  var first_mail: Mail = [], second_mail: Mail = []
  first = one.answer(event, now, edit first_mail)
  second = two.answer(event, now, edit second_mail)

  // Unless the turn has ended, only the last letter, which is the screen, can differ.
  prove if one.is_taking_orders() or two.is_taking_orders() {
    every i in 0..first_mail.size - 1 { first_mail[i] == second_mail[i] }
  }

  proof_only(first == second and is_still_secret(one, two, seat, first_mail, second_mail))
}

fn secret_in_other_events(
  edit one: Room,
  edit two: Room,
  seat: Seat,
  event: Event,
  now: MonotonicTime,
) -> ProofOnly<Bool> {
  proved require one.is_taking_orders() and one.is_same_but_for(two, seat)
  proved require event is not :act(_, _) and event is not :rejoin(_, _, _)
  claim result

  proof {
    unfold Room.check_deadline
    unfold Room.check_wait
    unfold Room.join
    unfold Room.leave
    unfold Room.lose_connection
  }

  keeps_secret(edit one, edit two, seat, event, now)
}

proof fn screens_hide_orders(one: Play, two: Play, seat: Seat, now: MonotonicTime) {
  require identical(one, Play { ..two, game: one.game })
    and one.game.is_same_but_for(two.game, seat)

  claim every viewer: Seat {
    viewer == seat or one.view(viewer, now) == two.view(viewer, now)
  }

  claim every viewer: Seat {
    viewer == seat or screen.preview(one.game, viewer) == screen.preview(two.game, viewer)
  }
}
