// Finishes one game more than the built server keeps results for, each with four new players whose
// names are as long as they can be.
import net
import tasks
import ./support/harness { ask, start_server }

const results_kept = 10_000
const names = ["annannannann", "bobbobbobbob", "cycycycycycy", "daradaradara"]

fn main() {
  server = start_server()
  port = server.port
  first = play(port, 0)
  second = play(port, 1)
  _ = tasks.map_index(results_kept - 2, max_tasks: 16, i => play(port, 2 + i))
  if not has_result(port, first) { panic("a result made way too soon") }

  last = play(port, results_kept)
  if has_result(port, first) { panic("the oldest result didn't make way") }
  if not has_result(port, second) or not has_result(port, last) { panic("a result was lost") }
  server.stop()
}

// All but the first player quit, and she passes all winter. Returns her resume line.
fn play(port: net.Port, table_number: Int) -> Text {
  sockets = names.map(_ => net.connect("127.0.0.1", port))
  var replies = List<Text>()
  for seat, name in names {
    replies.push(ask(sockets[seat], "join t{table_number.zero_pad(11)} {name}", "type: resume"))
  }

  ask(sockets[0], "start", "Your turn")
  for socket in sockets[1..] { ask(socket, "quit", "Goodbye.") }
  heard = ask(sockets[0], "pass\n".repeat(5) + "quit", "Goodbye.")
  if not heard.contains("share the win.") { panic("the game didn't end") }
  replies[0].cut_text("during the game, type: ").1?.trim() else panic("no key was given")
}

fn has_result(port: net.Port, resume_line: Str) -> Bool {
  heard = ask(net.connect("127.0.0.1", port), resume_line, "Your seat is gone.")
  heard.contains("share the win.\nYour seat is gone.")
}
