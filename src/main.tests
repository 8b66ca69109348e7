// These tests run the real main on a simulated network and clock, so a wait takes no time and a
// race can be repeated.
import tasks
import server/scenarios { checkpoint, close, send_sigterm, write_bytes }

fn with_server(scenario: fn()) {
  scenarios.run(main, settings: ["--listen", "127.0.0.1:8090"], scenario)
}

// Sends a line on the named connection, which stays open, and returns what arrives within a second.
fn send(connection: Str, line: Str) -> Text {
  write_bytes(connection, "{line}\n", 1s).bytes().utf8_lossy()
}

fn receive(connection: Str) -> Text { write_bytes(connection, "", 1s).bytes().utf8_lossy() }

// Seats a player at the table "yazd", on a connection that has the player's name.
fn join(name: Str) -> Text { send(name, "join yazd {name}") }

test "players at a table see each other come and go, and other tables don't" with scenarios {
  with_server(() => {
    expect join("ann").starts_with("Welcome to Ice for the Summer.")
    expect send("cy", "JOIN  Kerman Cy\r").contains("cy sits down. At the table: cy.\n")
    expect join("bob").contains("bob sits down. At the table: ann, bob.\n")
    expect receive("ann") == "bob sits down. At the table: ann, bob.\n"

    close("bob")
    expect receive("ann") == "bob leaves. At the table: ann.\n"
    expect receive("cy") == ""
  })
}

test "a mistake is explained, and the connection stays open until quit" with scenarios {
  with_server(() => {
    _ = join("ann")
    expect send("ann", "") == ""
    expect send("ann", "dance").starts_with("Sorry. That isn't a command.")
    expect send("ann", "join kerman ann") == "Sorry. You already have a seat.\n"
    expect send("other", "join yazd ann").contains("Sorry. That name is taken")
    expect send("other", "join yazd a\u{1b}[2J") == "Sorry. A name is 1 to 12 letters or digits.\n"

    reply = write_bytes("ann", "quit\njoin yazd ann\n", 1s)
    expect reply.bytes() == "Goodbye.\n"
    expect reply.is_closed()
  })
}

test "a line that's too long ends the connection" with scenarios {
  with_server(() => {
    _ = join("ann")
    reply = write_bytes("ann", "x".repeat(300), 1s)
    expect reply.bytes() == "That line was too long.\n"
    expect reply.is_closed()
  })
}

test "of six players who join at once, four get a seat" with scenarios {
  with_server(() => {
    replies = simulate(only: [], () => tasks.map_index(6, i => join("p{i}")))
    expect replies.count(reply => reply.contains("sits down")) == 4
    expect replies.count(reply => reply.ends_with("Sorry. That table is full.\n")) == 2
  })
}

test "a shutdown tells the players, and doesn't wait for them" with scenarios {
  with_server(() => {
    _ = join("ann")
    since = checkpoint()
    send_sigterm()
    expect since.exit_codes() == [0]
    expect checkpoint().at - since.at < 1000
    expect receive("ann") == "The server is shutting down.\n"
  })
}
