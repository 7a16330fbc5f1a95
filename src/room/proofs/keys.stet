// Proves that nobody takes a player's seat in a game without their key.
part of room

// A player's orders are shown to whoever has their seat. So while a game lasts, no event gives a
// seat to another connection, but for a rejoin with that seat's own name and key.
pub fn only_its_key_takes_a_seat(edit room: Room, event: Event, now: MonotonicTime) fails nothing {
  proved require room.has_game()
  claim if room.has_game() {
    room.members.size == old room.members.size and every seat, member in room.members {
      was = (old room.members)[seat]
      member.name == was.name
        and member.key == was.key
        and if member.presence is :connected(client) {
          was.presence == member.presence or event == :rejoin(was.name, was.key, client)
        }
    }
  }

  proof {
    unfold Room.act
    unfold Room.end_phase_if_all_finished
    unfold Room.check_deadline
    unfold Room.check_wait
    unfold Room.end_phase
    unfold Room.join
    unfold Room.leave
    unfold Room.lose_connection
    unfold Room.ask_for_game
    unfold Room.finish_bargaining
    unfold Room.rejoin
  }

  var post: Mail = []
  _ = room.answer(event, now, edit post)
}
