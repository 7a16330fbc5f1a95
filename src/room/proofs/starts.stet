// Proves that those who are ready get their game on time, and that nobody else is seated.
part of room

spec fn Room.waits_when_three_are_ready(self) -> Bool {
  if @has_game() {
    every member in @members { not member.wants_game }
  } else {
    (@wait is not none) == (@members.count(member => member.wants_game) >= 3)
  }
}

// A wait runs just while three are ready and have no game. It has its full length and no more, and
// once that's over, the timer's check starts the game.
pub fn the_ready_get_their_game(edit room: Room, event: Event, now: MonotonicTime) fails nothing {
  proved require room.waits_when_three_are_ready()
  claim room.waits_when_three_are_ready() and room.pace == old room.pace
  claim if room.wait is some(wait) {
    wait.deadline
      == if old room.wait is some(was) { was.deadline } else { now + room.pace.ready_time }
  }

  claim if event is :check_wait and old room.wait is some(wait) {
    if now >= wait.deadline {
      (old room).is_due(now) and room.has_game()
    } else {
      not room.has_game()
    }
  }

  proof {
    unfold Room.act
    unfold Room.end_phase_if_all_finished
    unfold Room.check_deadline
    unfold Room.check_wait
    unfold Room.end_phase
    unfold Room.join
    unfold Room.leave
    unfold Room.lose_connection
    unfold Room.ask_for_game
    unfold Room.finish_bargaining
    unfold Room.rejoin
    unfold Room.start_game
    unfold Room.start_or_wait
  }

  var post: Mail = []
  _ = room.answer(event, now, edit post)
}

// Whether this member is in the game, or is ready for the next.
spec fn Room.has_player(self, name: Str) -> Bool {
  any member in @members { member.name == name and (@has_game() or member.wants_game) }
}

// Up to and including the start, a member's own `ready` puts them among the players, and nothing
// else does. Only their own going takes them out.
pub fn just_the_ready_are_seated(edit room: Room, name: Text, event: Event, now: MonotonicTime)
    fails nothing {
  proved require not room.has_game()
  claim if event == :act(name, :ready) { room.has_player(name) }
  claim if room.has_player(name) { (old room).has_player(name) or event == :act(name, :ready) }
  claim if (old room).has_player(name) {
    room.has_player(name) or event == :leave(name) or event == :lose_connection(name)
  }

  claim if room.play is some(play) {
    play.game.players.size == room.members.size
      and every seat, member in room.members { play.game.players[seat].name == member.name }
  }

  proof {
    unfold Room.act
    unfold Room.end_phase_if_all_finished
    unfold Room.check_deadline
    unfold Room.check_wait
    unfold Room.end_phase
    unfold Room.join
    unfold Room.leave
    unfold Room.lose_connection
    unfold Room.ask_for_game
    unfold Room.finish_bargaining
    unfold Room.rejoin
    unfold Room.start_game
    unfold Room.start_or_wait
  }

  var post: Mail = []
  _ = room.answer(event, now, edit post)
}
