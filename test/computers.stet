// Plays against three hard computer players on the built server, and times their answers.
import net
import ./support/harness { ask, start_server }

const games = 200
const answer_time = 100ms

fn main() {
  server = start_server()
  socket = net.connect("127.0.0.1", server.port)
  ask(socket, "join yazd ann\ninvite zal hard\ninvite sam hard\ninvite kay hard", "kay (hard).\n")

  // Passing leaves them the most to do: the last pass is answered with a day's work and all summer.
  var slowest = List<Duration>()
  for _ in 0..games {
    var times: List<Duration> = [time_answer(socket, "start", "| pass\n")]
    for line in ["water 1 4", "undo"] { times.push(time_answer(socket, line, "| pass\n")) }
    for _ in 0..4 { times.push(time_answer(socket, "pass", "| pass\n")) }
    times.push(time_answer(socket, "pass", "To play again, type: start\n"))
    slowest.push(times.max() else panic("there are eight"))
  }

  // Other scripts run beside this one, so a few answers may have waited for the processor.
  slowest.sort()
  Console.print(
    "A game's slowest answer: {slowest[games / 2]} typical, {slowest[games - 1]} at worst"
  )
  if slowest[games * 95 / 100] > answer_time { panic("the computer players are too slow") }
  server.stop()
}

// Sends a line, and returns how long it takes for an answer that ends with `ending`.
fn time_answer(socket: net.Conn, line: Str, ending: Str) -> Duration {
  sent_at = Clock.monotonic()
  if not ask(socket, line, ending).ends_with(ending) { panic("the answer didn't end as expected") }
  Clock.monotonic() - sent_at
}
