// Enforces the rooms' time limits in the background.
import shared_state
import tasks
import ./lobby { Shared }

pub fn run() {
  while tasks.sleep(1s) is :woke {
    for room_name in shared_state.read(Shared, state => state.rooms_due()) {
      // A bug that one room runs into mustn't stop the server.
      tasks.isolated(() => {
        shared_state.change(Shared, (state, tx) => state.enforce_time_limits(edit tx, room_name))
      }) catch why {
        Log.line("couldn't enforce the time limits of table {room_name}: {why}")
      }
    }
  }
}
