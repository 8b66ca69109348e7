// What keeps a connection open and what ends it: mistakes, long lines, silence and a shutdown.
import server/listener
import server/scenarios { checkpoint, close, send_sigterm, wait, write_bytes }
import ../help
import ../lobby { Shared }
import ../talk
import ./helpers { join, join_for_resume_line, receive, send, send_first, with_server }

test "the rules and the commands can be read without a seat, on 80 columns" with scenarios {
  with_server(() => {
    text = send("reader", "rules\nhelp")
    expect text.contains("A pond freezes if") and text.contains("water POND DEPTH")
    expect text.contains("invite NAME easy") and text.contains("dismiss NAME")
    expect text.contains("or see how your last game ended")
    expect text.contains("\nundo  ") and text.contains("`undo` takes back your latest move")
    expect text.contains("a second market has opened since your move")
    expect text.lines().all(line => line.size <= 80)
  })
}

test "a mistake is explained, and the connection stays open until quit" with scenarios {
  with_server(() => {
    _ = join("ann")
    expect send("ann", "") == ""
    expect send("ann", "dance").starts_with("Sorry. That isn't a command.")
    expect send("ann", "join kerman ann") == "Sorry. You already have a seat.\n"
    expect send("other", "join yazd ann").contains("Sorry. That name is taken")
    expect send("other", "join yazd anna").contains("Sorry. That name is taken")
    expect send("other", "join yazd a\u{1b}[2J") == "Sorry. A name is 1 to 12 letters or digits.\n"

    reply = write_bytes("ann", "quit\njoin yazd ann\n", 1s)
    expect reply.bytes() == "Goodbye.\n"
    expect reply.is_closed()
  })
}

test "a line can have 256 bytes before its newline, and no more" with scenarios {
  with_server(() => {
    expect send_first("reader", "help".pad_end(256)) == "{help.commands}\n"
    reply = write_bytes("reader", "{"help".pad_end(257)}\n", 1s)
    expect reply.bytes() == "That line was too long.\n"
    expect reply.is_closed()
  })
}

test "a line that's too long ends the connection" with scenarios {
  with_server(() => {
    _ = join("ann")
    reply = write_bytes("ann", "x".repeat(300), 1s)
    expect reply.bytes() == "That line was too long.\n"
    expect reply.is_closed()
  })
}

test "telnet's keepalive bytes count as part of the next line" with scenarios {
  with_server(() => {
    _ = join("ann")
    _ = write_bytes("ann", [0xff, 0xf1], 1s)
    expect send("ann", "look") == "Sorry. That isn't a command. For a list, type: help\n"
    expect send("ann", "look") == "At the table: ann.\n"
  })
}

test "half an hour of silence ends a connection, unless it has a seat" with scenarios {
  with_server(() => {
    _ = join("ann")
    _ = send("reader", "rules")
    wait(29m)
    expect receive("reader") == ""
    wait(2m)
    reply = write_bytes("reader", "", 1s)
    expect reply.bytes() == "You were silent for too long.\n"
    expect reply.is_closed()
    expect send("ann", "look") == "At the table: ann.\n"
  })
}

test "silence in the middle of a line only ends a connection that has no seat" with scenarios {
  with_server(() => {
    _ = send("ann", "join yazd ann\ninvite zal easy")
    _ = write_bytes("ann", "sta", 1s)
    _ = write_bytes("reader", "jo", 1s)
    wait(29m + 50s)
    expect receive("reader") == ""
    wait(10s)
    reply = write_bytes("reader", "", 1s)
    expect reply.bytes() == "You were silent for too long.\n"
    expect reply.is_closed()

    wait(1m)
    expect receive("ann") == ""
    expect send("ann", "rt").starts_with("\n== Winter begins.")
  })
}

type Seated = waiting | playing | resumed
type Fragment = List<u8> where it.size <= 256

test "whatever part of a line a player has sent, silence never costs their seat" (
  seated: Seated,
  fragment: Fragment,
) with scenarios {
  with_server(() => {
    resume = join_for_resume_line("ann")
    if seated is not :waiting { _ = send("ann", "invite zal easy\nstart") }
    if seated is :resumed {
      close("ann")
      _ = send("ann", resume)
    }

    _ = write_bytes("ann", fragment.filter(byte => byte != '\n'), 1s)
    wait(48h, jumps: 10)
    expect not write_bytes("ann", "", 1s).is_closed()
    expect send_first("again", resume).starts_with("ann is connected again.\n")
    expect receive("ann") == "Your seat has moved to another connection.\n"
  })
}

// Serves as main does, but is full with one connection.
fn serve_one() -> u8 {
  with Shared = lobby.new() {
    has_listened = listener.serve(
      "127.0.0.1",
      8090,
      listener.Options { ..talk.options, max_connections: 1 },
      _ => {},
      connection => talk.handle_connection(edit connection),
      talk.send_goodbye,
    )
    if has_listened { 0 } else { 1 }
  }
}

test "a full server doesn't give a silent player's place to a newcomer" with scenarios {
  scenarios.run(serve_one, () => {
    (begun, rest) = each(("", "look"), ("lo", "ok"))
    _ = join("ann")
    _ = write_bytes("ann", begun, 1s)
    wait(31m)
    expect write_bytes("bo", "", 10s).bytes() == "The server is full.\n"
    expect send("ann", rest) == "At the table: ann.\n"
  })
}

test "a shutdown tells the players, and doesn't wait for them" with scenarios {
  with_server(() => {
    _ = join("ann")
    since = checkpoint()
    send_sigterm()
    expect since.exit_codes() == [0]
    expect checkpoint().at - since.at < 1000
    expect receive("ann") == "The server is shutting down.\n"
  })
}
