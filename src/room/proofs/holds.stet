// Proves that a player who's cut off in a game has ten minutes to come back.
part of room

// The players of the room's latest game, whether or not it's over.
spec fn Room.seated(self) -> [Member] {
  if @has_game() { return @members }
  if @last_game is some(past) { past.seated } else { [] }
}

// Being cut off in a game starts a hold of ten minutes. Until the next game starts, only that
// player's own return to this one ends it.
pub fn a_hold_lasts(edit room: Room, event: Event, now: MonotonicTime) fails nothing {
  claim if (old room).has_game() and event is :lose_connection(name) {
    any member in room.seated() { member.name == name and member.held_until() == now + 10m }
  }

  claim if (old room).has_game() {
    room.seated().size == old room.members.size and every seat, member in room.seated() {
      was = (old room.members)[seat]
      member.name == was.name
        and member.key == was.key
        and (member.held_until() == was.held_until()
          or (event == :lose_connection(was.name) and member.held_until() == now + 10m)
          or (event is :rejoin(name, key, _) and name == was.name and key == was.key))
    }
  } else {
    room.has_game() or room.seated() == (old room).seated()
  }

  proof {
    unfold Room.act
    unfold Room.end_phase_if_all_finished
    unfold Room.check_deadline
    unfold Room.check_wait
    unfold Room.end_phase
    unfold Room.join
    unfold Room.leave
    unfold Room.lose_connection
    unfold Room.ask_for_game
    unfold Room.finish_bargaining
    unfold Room.rejoin
    unfold Room.start_or_wait
  }

  var post: Mail = []
  _ = room.answer(event, now, edit post)
}

// While a room is held for a player, their key works.
pub fn a_hold_lets_its_player_back(
  edit room: Room,
  player: Member,
  client: ClientId,
  now: MonotonicTime,
) -> Answer fails nothing {
  proved require room.seated().has(player)
  proved require player.held_until() is some(until) and now < until
  claim result is :rejoined(_)

  proof unfold Room.rejoin
  var post: Mail = []
  room.answer(:rejoin(player.name, player.key, client), now, edit post)
}
