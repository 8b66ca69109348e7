// Plays against three hard computer players on the built server, and times their answers. The
// program's path is in PROGRAM, and a free port in PORT.
import exec
import net
import settings

const games = 200
const answer_time = 100ms

fn main() {
  program = Env.get("PROGRAM") else panic("PROGRAM isn't set")
  port = settings.port("PORT") else panic("PORT isn't set")
  command = exec.any_program(program, ["--listen", "127.0.0.1:{port}"])
  :started(server) = exec.start(command, exec.Start { output: :pipe, error: :inherit })
    else panic("the server didn't start")
  if Exec.stream(server, :output)?.next() is none { panic("the server didn't start") }

  socket = net.connect("127.0.0.1", port)
  ask(socket, "join yazd ann\ninvite zal hard\ninvite sam hard\ninvite kay hard", "kay (hard).\n")

  // Passing leaves them the most to do: the last pass is answered with a day's work and all summer.
  var slowest = List<Duration>()
  for _ in 0..games {
    var times: List<Duration> = [ask(socket, "start", "| pass\n")]
    for line in ["water 1 4", "undo"] { times.push(ask(socket, line, "| pass\n")) }
    for _ in 0..4 { times.push(ask(socket, "pass", "| pass\n")) }
    times.push(ask(socket, "pass", "To play again, type: start\n"))
    slowest.push(times.max() else panic("there are eight"))
  }

  // Other scripts run beside this one, so a few answers may have waited for the processor.
  slowest.sort()
  Console.print(
    "A game's slowest answer: {slowest[games / 2]} typical, {slowest[games - 1]} at worst"
  )
  if slowest[games * 95 / 100] > answer_time { panic("the computer players are too slow") }
  if exec.stop(server, :term, 10s) is not :exited(0) { panic("the server didn't stop cleanly") }
}

// Sends some lines, and returns how long it takes for a reply that ends with `until`.
fn ask(socket: net.Conn, lines: Str, until: Str) -> ignorable Duration {
  sent_at = Clock.monotonic()
  socket.add("{lines}\n".bytes)
  var heard = ""
  while not heard.ends_with(until) {
    heard.add((socket.next() else panic("the server hung up")).utf8_lossy())
  }

  Clock.monotonic() - sent_at
}
