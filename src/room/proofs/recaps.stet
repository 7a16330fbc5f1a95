// Proves that what a room keeps for returning players is just what it was told, with the verdicts
// on its deals.
part of room

spec fn Room.history(self) -> [Frozen<PastTurn>] {
  if @play is some(play) { return play.history }
  if @last_game is some(past) { past.history } else { [] }
}

// A game's history starts empty. Each turn that's resolved adds the report that everyone connected
// is sent, and nothing else changes it until the next game starts.
pub fn history_is_what_was_told(edit room: Room, event: Event, now: MonotonicTime, edit post: Mail)
    fails nothing {
  claim if (old room).is_taking_orders() and not room.is_taking_orders() {
    room.history().last() is some(past)
      and room.history() == (old room).history() + [past]
      and tells_everyone(post, room.members, screen.results(past.report))
  } else if room.has_game() and not (old room).has_game() {
    room.history().is_empty()
  } else {
    room.history() == (old room).history()
  }

  proof {
    unfold Room.act
    unfold Room.end_phase_if_all_finished
    unfold Room.check_deadline
    unfold Room.check_wait
    unfold Room.end_phase
    unfold Room.join
    unfold Room.leave
    unfold Room.lose_connection
    unfold Room.ask_for_game
    unfold Room.finish_bargaining
    unfold Room.rejoin
    unfold Room.start_game
    unfold Room.start_or_wait
  }

  _ = room.answer(event, now, edit post)
}
