// Moves on the rooms whose time has run out.
import shared_state
import tasks
import ./state { Shared }

const tick = 1s

pub fn run() {
  while tasks.sleep(tick) is :woke {
    for room in shared_state.read(Shared, state => state.due_rooms()) {
      // A bug in one game mustn't stop the server, or be run again at every tick.
      tasks.isolated(() => {
        shared_state.change(Shared, (state, tx) => state.tick_room(edit tx, room))
      }) catch stop {
        Log.line("closing a room that couldn't move on: {stop}")
        shared_state.change(Shared, (state, tx) => state.abandon_room(edit tx, room))
      }
    }
  }
}
