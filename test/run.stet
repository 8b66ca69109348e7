// Plays many whole games at once against the built server, over real sockets, while another client
// floods it and reads nothing.
import net
import tasks
import ./support/harness { start_server }

const tables = 50
const names = ["ann", "bob", "cy", "dara"]

fn main() {
  server = start_server()
  port = server.port
  flooder = net.connect("127.0.0.1", port)
  flooder.add("rules\n".repeat(5000).bytes)

  endings = tasks.map_index(tables * names.size, i => play(port, i / names.size, i % names.size))
  for table_endings in endings.chunks(names.size) {
    if table_endings.any(ending => ending != table_endings[0]) {
      panic("the players at a table were told different results")
    }
  }

  if endings.all(ending => ending.contains("ann: 0 coins")) { panic("no ice was sold") }
  server.stop()
}

// Plays one seat to the end of its game, and returns the final standings.
fn play(port: net.Port, table_number: Int, seat: Int) -> Text {
  socket = net.connect("127.0.0.1", port)
  socket.add("join t{table_number} {names[seat]}\n".bytes)

  var unread = "", ideas = List<Text>(), standings: Text? = none
  loop {
    (line, rest) = (copy unread).cut('\n')
    if rest is not some(later) {
      unread.add((socket.next() else panic("the server hung up")).utf8_lossy())
      continue
    }

    unread = later
    if line.ends_with("To play again, type: start") { return standings else panic("no standings") }
    if line.starts_with("== The game is over") { standings = "" }
    if edit standings is some(text) { text.add("{line}\n") }

    is_last_to_sit = line.starts_with("{names[seat]} sits down.") and line.count(",") == 3
    if is_last_to_sit { socket.add("start\n".bytes) }

    if line.starts_with("Your turn") { ideas = ideas_for(seat) }
    if line.starts_with("Your turn") or line.starts_with("Sorry.") {
      socket.add("{ideas.pop() else panic("even a pass was refused: {line}")}\n".bytes)
    }
  }
}

// Returns moves to try until one is accepted, starting from the end.
fn ideas_for(seat: Int) -> List<Text> {
  var ideas: List<Text> = ["pass", "straw e", "wall {2 * seat + 1}"]
  for column in "def".chars { ideas.push("sell {column}") }
  for pond in [2 * seat + 1, 2 * seat + 2] {
    ideas.push("water {pond} 3")
    ideas.push("cut {pond} d e f")
  }

  ideas
}
