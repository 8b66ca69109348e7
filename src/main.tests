// These tests run the real main on a simulated network and clock, so a wait takes no time and a
// race can be repeated.
import tasks
import server/scenarios { checkpoint, close, send_sigterm, wait, write_bytes }
import ./computer { Level }
import ./help

fn with_server(scenario: fn()) {
  scenarios.run(main, settings: ["--listen", "127.0.0.1:8090"], scenario)
}

// Sends a line on the named connection, which stays open, and returns what arrives within a second.
fn send(connection: Str, line: Str) -> Text {
  write_bytes(connection, "{line}\n", 1s).bytes().utf8_lossy()
}

fn receive(connection: Str) -> Text { write_bytes(connection, "", 1s).bytes().utf8_lossy() }

// Sends a line on a connection that's new, and returns what follows the welcome.
fn send_first(connection: Str, line: Str) -> Text {
  send(connection, line).strip_prefix("{help.welcome}\n") else panic("the connection isn't new")
}

// Returns what `look` shows, without anything that had arrived before it.
fn look(connection: Str) -> Text {
  _ = receive(connection)
  send(connection, "look")
}

// Seats a player at the table "yazd", on a connection that has the player's name.
fn join(name: Str) -> Text { send(name, "join yazd {name}") }

// Seats a player, and returns the line that gets their seat back.
fn join_for_resume_line(name: Str) -> Text {
  join(name).cut_text("during the game, type: ").1?.trim() else panic("no key was given")
}

// Seats ann and then bo, and returns their resume lines.
fn seat_both() -> ignorable (Text, Text) {
  (join_for_resume_line("ann"), join_for_resume_line("bo"))
}

// Starts a game for ann and bo, and returns their resume lines. Neither has anything left to read.
fn start_game() -> ignorable (Text, Text) {
  lines = seat_both()
  play_all(["ann start"])
  _ = receive("bo")
  lines
}

// Starts a game for ann and the computer player zal, and returns her resume line.
fn start_against(level: Level) -> ignorable Text {
  line = join_for_resume_line("ann")
  _ = send("ann", "invite zal {level.name}\nstart")
  line
}

// Each moves in turn, as in "ann wall 1".
fn play_all(moves: [Str]) {
  for named in moves {
    (name, move) = named.cut(' ')
    expect not send(name, move else panic("a move follows the name")).contains("Sorry.")
  }
}

// Has ann and bo pass in turn on these days of winter, which are counted from 1.
fn pass_days(first: Int, last: Int) {
  for day in first..=last {
    play_all(if day % 2 == 1 { ["ann pass", "bo pass"] } else { ["bo pass", "ann pass"] })
  }
}

// Passes for a player who has no other person to wait for, and returns what they hear.
fn pass_alone(connection: Str, rounds: Size) -> ignorable Text {
  send(connection, "pass\n".repeat(rounds))
}

test "players at a table see each other come and go, and other tables don't" with scenarios {
  with_server(() => {
    expect join("ann").starts_with("Welcome to Ice for the Summer.")
    expect send("cy", "JOIN  Kerman Cy\r").contains("cy sits down. At the table: cy.\n")
    expect join("bo").contains("bo sits down. At the table: ann, bo.\n")
    expect receive("ann") == "bo sits down. At the table: ann, bo.\n"

    close("bo")
    expect receive("ann") == "bo leaves. At the table: ann.\n"
    expect receive("cy") == ""
  })
}

test "a mistake is explained, and the connection stays open until quit" with scenarios {
  with_server(() => {
    _ = join("ann")
    expect send("ann", "") == ""
    expect send("ann", "dance").starts_with("Sorry. That isn't a command.")
    expect send("ann", "join kerman ann") == "Sorry. You already have a seat.\n"
    expect send("other", "join yazd ann").contains("Sorry. That name is taken")
    expect send("other", "join yazd anna").contains("Sorry. That name is taken")
    expect send("other", "join yazd a\u{1b}[2J") == "Sorry. A name is 1 to 12 letters or digits.\n"

    reply = write_bytes("ann", "quit\njoin yazd ann\n", 1s)
    expect reply.bytes() == "Goodbye.\n"
    expect reply.is_closed()
  })
}

test "the rules and the commands can be read without a seat, on 80 columns" with scenarios {
  with_server(() => {
    text = send("reader", "rules\nhelp")
    expect text.contains("A pond freezes if") and text.contains("water POND DEPTH")
    expect text.contains("invite NAME easy") and text.contains("dismiss NAME")
    expect text.contains("or see how your last game ended")
    expect text.contains("\nundo  ") and text.contains("`undo` takes back your latest move")
    expect text.contains("a second market has opened since your move")
    expect text.lines().all(line => line.size <= 80)
  })
}

test "a line that's too long ends the connection" with scenarios {
  with_server(() => {
    _ = join("ann")
    reply = write_bytes("ann", "x".repeat(300), 1s)
    expect reply.bytes() == "That line was too long.\n"
    expect reply.is_closed()
  })
}

test "half an hour of silence ends a connection, unless it has a seat" with scenarios {
  with_server(() => {
    _ = join("ann")
    _ = send("reader", "rules")
    wait(29m)
    expect receive("reader") == ""
    wait(2m)
    reply = write_bytes("reader", "", 1s)
    expect reply.bytes() == "You were silent for too long.\n"
    expect reply.is_closed()
    expect send("ann", "look") == "At the table: ann.\n"
  })
}

test "silence in the middle of a line only ends a connection that has no seat" with scenarios {
  with_server(() => {
    _ = send("ann", "join yazd ann\ninvite zal easy")
    _ = write_bytes("ann", "sta", 1s)
    _ = write_bytes("reader", "jo", 1s)
    wait(29m + 50s)
    expect receive("reader") == ""
    wait(10s)
    reply = write_bytes("reader", "", 1s)
    expect reply.bytes() == "You were silent for too long.\n"
    expect reply.is_closed()

    wait(1m)
    expect receive("ann") == ""
    expect send("ann", "rt").starts_with("\n== Winter begins.")
  })
}

test "of six players who join at once, four get a seat" with scenarios {
  with_server(() => {
    replies = simulate(only: [], () => tasks.map_index(6, i => join("p{i}")))
    expect replies.count(reply => reply.contains("sits down")) == 4
    expect replies.count(reply => reply.ends_with("Sorry. That table is full.\n")) == 2
  })
}

const too_few: Str =
  "Sorry. A game needs at least two players. To add one, type: invite NAME easy\n"

test "a game needs two players, and takes no more once it has begun" with scenarios {
  with_server(() => {
    expect send("cy", "start").ends_with("Sorry. Take a seat first: join TABLE NAME\n")
    _ = send("cy", "join kerman cy")
    expect send("cy", "start") == too_few
    expect send("cy", "pass") == "Sorry. No game is under way.\n"

    seat_both()
    expect send("ann", "start").contains("Your turn, ann.")
    _ = receive("bo")
    expect send("bo", "start") == "Sorry. That table's game has begun.\n"
    expect join("dara").ends_with("Sorry. That table's game has begun.\n")
  })
}

test "everyone hears a move, and the next player is shown the board" with scenarios {
  with_server(() => {
    start_game()
    expect send("bo", "wall 1") == "Sorry. It isn't your turn.\n"
    expect send("ann", "water 9 2") == "Sorry. There is no such pond.\n"
    expect send("ann", "water 1 2") == "ann fills pond 1 to depth 2.\nWaiting for bo.\n"

    shown = receive("bo")
    expect shown.starts_with("ann fills pond 1 to depth 2.\n\nDay 1 of 5.")
    expect shown.contains("1: ann water ~~ ") and shown.contains("Your turn, bo.")
    expect send("ann", "look").ends_with("Workers: ann 2, bo 3\nWaiting for bo.\n")
  })
}

test "of two players who reach for one pond at once, only the one on turn gets it" with scenarios {
  with_server(() => {
    start_game()
    players = ["ann", "bo"]
    _ = simulate(only: [], () => tasks.map_index(2, i => send(players[i], "water 1 3\nwater 1 3")))
    shown = send("bo", "look")
    expect shown.contains("1: ann water ~~~ ") and shown.contains("Workers: ann 2, bo 3")
  })
}

test "a table can play again when its game is over" with scenarios {
  with_server(() => {
    start_game()
    pass_days(1, 5)
    expect receive("ann").contains("ann and bo share the win.\n")
    expect send("bo", "start").contains("Day 1 of 5.")
  })
}

test "a player who is cut off gets their seat back with their key" with scenarios {
  with_server(() => {
    (resume, _) = seat_both()
    _ = send("ann", "start")
    close("ann")
    heard = receive("bo")
    expect heard.ends_with("ann is disconnected.\n") and not heard.contains(resume)

    expect send("again", resume).contains("Your turn, ann.")
    expect send("again", "wall 1").starts_with("ann raises the wall")
  })
}

test "no part of a seat's key is heard by anyone else, from joining to the end" with scenarios {
  with_server(() => {
    var heard = join("bo")
    resume = join_for_resume_line("ann")
    key = resume.words().last() else panic("the line ends with the key")
    expect key.size == 32 and not heard.contains(key)

    heard += send("bo", "look\nstart\nwall 1")
    heard += join("cy") + send("thief", "resume yazd 0")
    _ = send("ann", "wall 1\n{resume}\n{key}")
    close("ann")
    _ = send("again", resume)
    heard += send("bo", "pass")
    wait(4m)
    _ = send("third", "{resume}\nquit")
    heard += pass_alone("bo", 5)

    for news in [
      "ann sits down", "disconnected", "connected again", "out of time", "is back", "game is over",
    ] {
      expect heard.contains(news)
    }

    for at in 0..=key.size - 8 { expect not heard.lower_ascii().contains(key[at..at + 8]) }
  })
}

test "a wrong key gets no seat, and ends the connection" with scenarios {
  with_server(() => {
    resume = join_for_resume_line("ann")
    guess = each(resume.first_bytes(resume.size - 1), resume.replace("yazd", "kerman"))
    reply = write_bytes("thief", "{guess}\n{resume}\n", 1s)
    expect reply.bytes().ends_with("Sorry. No seat at that table has that key.\n")
    expect reply.is_closed()
    expect receive("ann") == ""
  })
}

test "of several connections that resume one seat at once, only one keeps it" with scenarios {
  with_server(() => {
    (resume, _) = start_game()
    replies = simulate(only: [], () => tasks.map_index(3, i => send("c{i}", resume)))
    moved = "Your seat has moved to another connection.\n"
    expect receive("ann").ends_with(moved)
    expect replies.count(reply => reply.ends_with(moved)) == 2
    expect not receive("bo").contains("disconnected")
  })
}

test "a game that everyone has left is kept for a quarter of an hour" with scenarios {
  with_server(() => {
    (resume, _) = start_game()
    close("bo")
    close("ann")
    wait(14m)
    expect send("again", resume).contains("Day 1 of 5.")

    close("again")
    wait(16m)
    expect send("late", resume).contains("No seat at that table has that key.")
    expect join("cy").contains("At the table: cy.")
  })
}

test "a game that everyone has left isn't played out while they're gone" with scenarios {
  with_server(() => {
    (resume, _) = start_game()
    pass_days(1, 4)
    play_all(["ann pass"])
    close("ann")
    close("bo")  // He has the last move of the game.
    wait(14m)
    shown = send("again", resume)
    expect shown.contains("Day 5 of 5.") and shown.ends_with("Waiting for bo.\n")

    // Now that somebody is waiting for him, bo's clock runs again.
    wait(170s)
    expect receive("again") == ""
    wait(10s)
    expect receive("again").starts_with("bo has run out of time.\n")
  })
}

test "a player who stalls loses the turn after three minutes, and can come back" with scenarios {
  with_server(() => {
    start_game()
    wait(170s)
    _ = send("ann", "look\nwater 9 9\nsell a")  // None of these buys any time.
    expect receive("bo") == ""
    wait(10s)
    heard = receive("bo")
    expect heard.starts_with("ann has run out of time.\n") and heard.contains("Your turn, bo.")

    // The steward doesn't wait, until ann is back.
    expect send("bo", "pass\nwall 1").ends_with("straw COLUMN | pass\n")
    expect send("ann", "pass").ends_with("ann is back.\nSorry. It isn't your turn.\n")
    expect send("bo", "pass").ends_with("Waiting for ann.\n")
  })
}

test "a player who stops reading doesn't hold up the game" with scenarios {
  with_server(() => {
    start_game()
    _ = write_bytes("ann", "rules\n".repeat(200), 0s)  // The replies are far more than 64 KB.
    expect send("bo", "look").ends_with("Waiting for ann.\n")
    wait(3m + 1s)  // The clock is looked at once a second.
    heard = receive("bo")
    expect heard.starts_with("ann is disconnected.\n") and heard.contains("Your turn, bo.")
    expect pass_alone("bo", 5).contains("The game is over")
  })
}

test "a game pauses when everyone is away, however long the break" with scenarios {
  with_server(() => {
    start_game()
    wait(5h)
    expect receive("ann").ends_with("Everyone is away, so the game is paused.\n")
    shown = send("bo", "look")
    expect shown.contains("Day 1 of 5.") and shown.contains("Your turn, bo.")
  })
}

test "the others can finish a game that a player has quit" with scenarios {
  with_server(() => {
    start_game()
    expect send("ann", "quit") == "Goodbye.\n"
    close("ann")
    expect receive("bo").contains("Your turn, bo.")
    expect pass_alone("bo", 5).ends_with("At the table: bo. To play again, type: start\n")
  })
}

test "a player who quits just as the game starts isn't waited for" with scenarios {
  with_server(() => {
    players = ["ann", "bo"]
    lines = ["quit", "start"]
    seat_both()
    replies = simulate(only: [], () => tasks.map_index(2, i => send(players[i], lines[i])))
    heard = replies[1] + receive("bo")
    expect heard.contains("A game needs at least two players.") or heard.contains("Your turn, bo.")
  })
}

const shared_win: Str = """
  == The game is over, with 0 blocks unsold.
    ann: 0 coins
    bo: 0 coins
  ann and bo share the win.

  """
const seat_is_gone: Str = "Your seat is gone. To play again, type: join TABLE NAME\n"
const wrong_key: Str = "Sorry. No seat at that table has that key.\n"

fn expect_wrong_key(connection: Str, line: Str) {
  reply = write_bytes(connection, "{line}\n", 1s)
  expect reply.bytes().utf8_lossy() == "{help.welcome}\n{wrong_key}"
  expect reply.is_closed()
}

// Both pass all winter, and ann is cut off before bo's last pass.
fn end_without_ann() -> (Text, Text) {
  lines = start_game()
  pass_days(1, 4)
  play_all(["ann pass"])
  close("ann")
  _ = receive("bo")
  expect send("bo", "pass").contains("\n{shared_win}At the table: bo.")
  lines
}

// The winner opens the game, the other quits, and the winner sells one block. Returns the result.
fn win_alone(winner: Str, quitter: Str) -> Text {
  _ = send(winner, "water 1 1")
  _ = send(quitter, "quit")
  _ = send(winner, "wall 1\npass\ncut 1 a")
  pass_alone(winner, 4)
  heard = send(winner, "sell a")
  standings = "  {winner}: 60 coins\n  {quitter}: 0 coins\n"
  text = "== The game is over, with 0 blocks unsold.\n{standings}{winner} wins.\n"
  expect heard.contains(text)
  text
}

test "a player who was cut off at the end is told the result, and can join again" with scenarios {
  with_server(() => {
    (ann, _) = end_without_ann()
    expect send_first("again", ann) == shared_win + seat_is_gone
    expect receive("bo") == ""

    reply = send("again", "join yazd ann")
    expect reply.starts_with("ann sits down. At the table: bo, ann.\n")
    expect reply.contains("type: resume yazd ") and not reply.contains(ann)
    expect send("again", ann) == "Sorry. You already have a seat.\n"
  })
}

test "players who quit can ask for the result again after their table has closed" with scenarios {
  with_server(() => {
    (ann, bo) = start_game()
    won = win_alone("ann", "bo")
    _ = send("ann", "quit")
    expect send_first("again", bo) == won + seat_is_gone
    expect send("again", bo) == won + seat_is_gone
    expect send("again", ann) == won + seat_is_gone
    expect send("again", "join yazd bo").starts_with("bo sits down. At the table: bo.\n")
  })
}

test "a key that still has its seat shows the result, and then resumes the seat" with scenarios {
  with_server(() => {
    (_, bo) = end_without_ann()
    expect send_first("again", bo) == "{shared_win}bo is connected again.\nAt the table: bo.\n"
    older = write_bytes("bo", "", 1s)
    expect older.bytes() == "Your seat has moved to another connection.\n"
    expect older.is_closed()
  })
}

test "an old key shows nothing of the next game, and leaves it and its clock alone" with scenarios {
  with_server(() => {
    (ann, bo) = end_without_ann()
    _ = send("new ann", "join yazd ann")
    _ = send("bo", "start")
    _ = receive("new ann")
    board = send("bo", "look")
    wait(170s)
    expect send_first("old ann", ann) == shared_win + seat_is_gone
    expect send("old ann", "look") == "Sorry. Take a seat first: join TABLE NAME\n"
    expect receive("bo") == "" and receive("new ann") == ""

    expect send_first("again", bo) == "bo is connected again.\n{board}"
    wait(10s)
    expect receive("again").starts_with("bo has run out of time.\n")
  })
}

test "each key shows the last game that it finished" with scenarios {
  with_server(() => {
    (ann, bo) = end_without_ann()
    new_ann = join_for_resume_line("ann")
    _ = send("bo", "start")
    won = win_alone("bo", "ann")
    expect send_first("reader", new_ann) == won + seat_is_gone
    expect send("reader", ann) == shared_win + seat_is_gone
    expect send("reader", bo) == "{won}bo is connected again.\nAt the table: bo.\n"
  })
}

test "a result is shown for 15 minutes, and asking doesn't extend them" with scenarios {
  with_server(() => {
    (ann, bo) = end_without_ann()
    wait(14m + 59s)
    expect send_first("early", ann) == shared_win + seat_is_gone
    wait(1s)
    expect_wrong_key("late", ann)
    expect send_first("again", bo) == "bo is connected again.\nAt the table: bo.\n"
  })
}

test "a result needs the right table and the whole key" with scenarios {
  with_server(() => {
    (ann, _) = end_without_ann()
    expect_wrong_key("elsewhere", ann.replace("yazd", "kerman"))
    last = if ann.ends_with("0") { "1" } else { "0" }
    expect_wrong_key("guesser", ann.first_bytes(ann.size - 1) + last)
  })
}

test "a key whose seat was given up before it finished a game has no result" with scenarios {
  with_server(() => {
    cy = join_for_resume_line("cy")
    _ = send("cy", "quit")
    _ = end_without_ann()
    expect_wrong_key("again", cy)
  })
}

test "a key that's used just as its game ends gets the result once" with scenarios {
  with_server(() => {
    (ann, _) = start_game()
    _ = send("ann", "quit")
    pass_alone("bo", 4)
    connections = ["again", "bo"]
    lines = [ann, "pass"]
    replies = simulate(only: [], () => tasks.map_index(2, i => send(connections[i], lines[i])))
    heard = replies[0] + receive("again")
    expect heard.count(shared_win) == 1
    expect heard.contains(seat_is_gone) != heard.contains("ann is connected again.")
  })
}

test "a lone player can invite a computer player, which moves when it has the turn" with scenarios {
  with_server(() => {
    _ = join("ann")
    expect send("ann", "start") == too_few
    expect send("ann", "invite zal easy") == "zal sits down. At the table: ann, zal (easy).\n"
    begun = send("ann", "start")
    expect begun.starts_with("\n== Winter begins. At the table: ann, zal (easy).\n")

    third = if begun.contains("6 of 6 measures") {
      "zal raises the wall over pond 1 to height 1."
    } else if begun.contains("8 of 8 measures") {
      "zal fills pond 3 to depth 2."
    } else {
      "zal fills pond 3 to depth 3."
    }

    heard = send("ann", "pass")
    fills = "zal fills pond 1 to depth 3.\nzal fills pond 2 to depth 3."
    expect heard.starts_with("ann passes.\n{fills}\n{third}\n\n== Night falls")
    morning = (heard.cut_text("== Day 2 of 5.").1 else panic("day 2 has begun")).lines()
    expect morning[1].starts_with("zal ") and morning[3].starts_with("Day 2 of 5.")
    expect heard.contains("Workers: ann 3, zal 2\nYour turn, ann.")
  })
}

const name_taken: Str =
  "Sorry. That name is taken, or begins with the same three letters as another.\n"

test "any seated person can invite or dismiss a computer player, between games" with scenarios {
  with_server(() => {
    _ = join("ann")
    for line in ["invite", "invite zal", "invite zal clever", "invite zal easy now"] {
      expect send("ann", line) == "Sorry. Write it as: invite NAME easy, or: invite NAME hard\n"
    }

    expect send("ann", "dismiss\ndismiss a b") == "Sorry. Write it as: dismiss NAME\n".repeat(2)
    expect send("ann", "invite z@l easy") == "Sorry. A name is 1 to 12 letters or digits.\n"
    expect send("ann", "invite anna hard") == name_taken
    expect send("ann", "INVITE Zal HARD") == "zal sits down. At the table: ann, zal (hard).\n"
    expect join("bo").contains("bo sits down. At the table: ann, zal (hard), bo.\n")
    _ = receive("ann")
    for name in ["ann", "bo", "za", "zale", "z@l"] {
      expect send("bo", "dismiss {name}") == "Sorry. No computer player has that name.\n"
    }

    expect send("bo", "dismiss zal") == "zal leaves. At the table: ann, bo.\n"
    expect receive("ann") == "zal leaves. At the table: ann, bo.\n"

    _ = send("ann", "start")
    both = "invite zal easy\ndismiss zal"
    expect send("ann", both) == "Sorry. That table's game has begun.\n".repeat(2)
    expect send_first("cy", both) == "Sorry. Take a seat first: join TABLE NAME\n".repeat(2)
  })
}

test "at a full table, the computer player in the latest seat makes way" with scenarios {
  with_server(() => {
    _ = join("ann")
    _ = send("ann", "invite zal hard\ninvite rostam easy\ninvite sam hard")
    expect send("ann", "invite kay easy") == "Sorry. That table is full.\n"
    expect send_first("samira", "join yazd samira") == name_taken
    expect receive("ann") == ""

    expect send_first("bo", "join yazd bo").starts_with("bo sits down.")
    expect receive("ann").lines() == [
      "sam leaves. At the table: ann, zal (hard), rostam (easy).",
      "bo sits down. At the table: ann, zal (hard), rostam (easy), bo.",
    ]

    _ = join("cy")
    _ = join("dara")
    expect send_first("eve", "join yazd eve") == "Sorry. That table is full.\n"
    expect receive("ann").lines() == [
      "rostam leaves. At the table: ann, zal (hard), bo.",
      "cy sits down. At the table: ann, zal (hard), bo, cy.",
      "zal leaves. At the table: ann, bo, cy.",
      "dara sits down. At the table: ann, bo, cy, dara.",
    ]
  })
}

test "people who join while computer players are being invited all get a seat" with scenarios {
  with_server(() => {
    _ = join("ann")
    connections = ["ann", "bo", "cy", "dara"]
    lines = [
      "invite zal easy\ninvite sam hard\ndismiss zal\ninvite kay hard\ninvite tus easy",
      "join yazd bo",
      "join yazd cy",
      "join yazd dara",
    ]
    _ = simulate(only: [], () => tasks.map_index(4, i => send(connections[i], lines[i])))
    _ = receive("ann")
    seated = send("ann", "look")
    expect connections.all(name => seated.contains(name)) and not seated.contains("(")
  })
}

test "a game with a computer player pauses, and is kept as it was" with scenarios {
  with_server(() => {
    resume = start_against(:hard)
    wait(3m)
    expect receive("ann").lines() == [
      "ann has run out of time.",
      "The steward moves for ann until they type: look",
      "Everyone is away, so the game is paused.",
    ]

    _ = send("ann", "look")
    board = send("ann", "look")
    expect board.contains("Day 1 of 5.")
      and board.contains("Workers: ann 3, zal 3\nYour turn, ann.")
    _ = send("ann", "quit")
    wait(14m)
    expect send_first("again", resume) == "ann is connected again.\n{board}ann is back.\n{board}"
  })
}

test "a game with a computer player is gone 15 minutes after its person" with scenarios {
  with_server(() => {
    resume = start_against(:hard)
    wait(3m)
    _ = send("ann", "look\nquit")
    wait(15m)
    expect_wrong_key("late", resume)
    expect join("bo").contains("bo sits down. At the table: bo.\n")
  })
}

test "a computer player and the steward each move for their own seat" with scenarios {
  with_server(() => {
    _ = send("ann", "join yazd ann\ninvite zal easy")
    _ = join("bo")
    _ = send("ann", "start")
    _ = send("bo", "quit")
    _ = receive("ann")
    heard = send("ann", "wall 1")
    expect heard.contains("height 1.\nzal fills pond 1 to depth 3.\nbo passes.\n\nDay 1 of 5.")
    expect heard.contains("Your turn, ann.")
  })
}

test "a computer player is in the result, and leaves with the last person" with scenarios {
  with_server(() => {
    resume = start_against(:easy)
    pass_alone("ann", 4)
    heard = send("ann", "pass")
    invitation = "At the table: ann, zal (easy). To play again, type: start\n"
    expect heard.contains("\n  zal: ") and heard.contains("\n  ann: 0 coins\n")
    expect heard.ends_with(invitation)

    _ = send("ann", "quit")
    expect join("bo").contains("bo sits down. At the table: bo.\n")
    result = send_first("again", resume).strip_suffix(seat_is_gone) else panic("her seat is gone")
    expect result.starts_with("== The game is over") and heard.ends_with("{result}{invitation}")
  })
}

const nothing_to_undo: Str = "Sorry. You have no move that can be taken back.\n"
const ann_takes_back: Str = "ann takes back a move.\n"

test "a move can be taken back, and everyone is shown the board as it was" with scenarios {
  with_server(() => {
    start_game()
    (hers, his) = (look("ann"), look("bo"))
    expect hers.starts_with("\nDay 1 of 5.") and hers.count(": dry") == 4
    expect [6, 8, 10].any(supply => hers.contains("Channel: {supply} of {supply} measures"))
    expect hers.contains("Workers: ann 3, bo 3\nYour turn, ann.\n")
    expect his.ends_with("Workers: ann 3, bo 3\nWaiting for ann.\n")

    _ = send("ann", "water 1 4")
    _ = receive("bo")
    expect send("ann", "undo") == ann_takes_back + hers
    expect receive("bo") == ann_takes_back + his
    expect send("bo", "wall 1") == "Sorry. It isn't your turn.\n"
  })
}

test "the second try is final, and later moves can be taken back" with scenarios {
  with_server(() => {
    start_game()
    _ = send("ann", "water 1 4\nundo")
    expect send("ann", "undo") == nothing_to_undo
    _ = send("ann", "water 4 1")
    expect send("ann", "undo") == nothing_to_undo

    _ = send("bo", "wall 1")
    board = look("ann")
    _ = send("ann", "wall 3")
    expect send("ann", "undo") == ann_takes_back + board
    expect board.contains("[#.]  1: dry") and board.contains("[..]  3: dry")
    expect board.contains("4: ann water ~ ") and board.contains("Workers: ann 2, bo 2\n")
  })
}

test "nobody takes back another's move, or their own once another has moved" with scenarios {
  with_server(() => {
    start_game()
    _ = send("ann", "wall 1")
    board = look("bo")
    expect send("bo", "undo") == nothing_to_undo and receive("ann") == ""
    _ = send("bo", "wall 3")
    _ = receive("ann")
    expect send("ann", "undo") == nothing_to_undo and receive("bo") == ""

    expect send("bo", "undo") == "bo takes back a move.\n{board}"
    expect board.contains("[#.]  1: dry") and board.contains("[..]  3: dry")
    expect receive("ann").ends_with("Workers: ann 2, bo 3\nWaiting for bo.\n")
    expect send("ann", "undo") == nothing_to_undo and receive("bo") == ""
  })
}

test "a pass can be taken back after refusals and resuming, for a full turn" with scenarios {
  with_server(() => {
    (resume, _) = start_game()
    _ = send("ann", "pass")
    passed = checkpoint()
    expect send("ann", "wall 1") == "Sorry. It isn't your turn.\n"
    expect send("ann", "undo 2") == "Sorry. That isn't a command. For a list, type: help\n"
    close("ann")
    _ = send("again", resume)
    wait(170s - Duration.from_ms(checkpoint().at - passed.at))
    expect send("again", "undo").contains("Workers: ann 3, bo 3\nYour turn, ann.")

    wait(170s)
    expect send("again", "wall 1").starts_with("ann raises the wall over pond 1")
    wait(177s)
    expect receive("again") == ""
    wait(3s)
    expect receive("again").starts_with("bo has run out of time.\n")
  })
}

test "a computer player's moves are taken back with the person's" with scenarios {
  with_server(() => {
    start_against(:easy)
    board = look("ann")
    expect send("ann", "wall 1").contains("zal fills pond 1 to depth 3.\n")
    expect send("ann", "undo") == ann_takes_back + board
    expect board.count(": dry") == 4 and board.count("[..]") == 2
    expect board.contains("Workers: ann 3, zal 3\n")
    expect send("ann", "water 1 2").contains("zal fills pond 2 to depth 3.\n")
    expect send("ann", "undo") == nothing_to_undo
  })
}

test "a sale can be taken back, with its block, its buyer and its coins" with scenarios {
  with_server(() => {
    start_game()
    play_all(["ann wall 1", "bo water 2 1", "ann water 1 1", "bo pass", "ann pass"])
    play_all(["bo cut 2 b", "ann cut 1 a", "bo pass", "ann pass"])
    pass_days(3, 5)
    board = look("bo")
    expect send("bo", "sell b").starts_with("bo sells 30 kg from column b for 60 coins.\n")
    expect send("bo", "undo") == "bo takes back a move.\n{board}"
    expect board.starts_with("\nEarly May: 2 buyers") and board.contains("|[ann30][bo 30]  ")
    expect board.contains("Coins: ann 0, bo 0\n")
  })
}

test "it's too late to take back a move once the steward has moved" with scenarios {
  with_server(() => {
    start_game()
    _ = send("bo", "quit")
    expect send("ann", "wall 1").contains("bo passes.\n")
    expect send("ann", "undo") == nothing_to_undo
    _ = send("ann", "wall 1")
    shown = send("ann", "undo")
    expect shown.starts_with(ann_takes_back) and shown.contains("[#.]  1: dry")
    expect shown.contains("Workers: ann 2, bo 0\n")
  })
}

test "a move can't be taken back once the night's frost is known" with scenarios {
  with_server(() => {
    if each(true, false) {
      start_against(:easy)
    } else {
      start_game()
      play_all(["ann water 1 4", "bo pass"])
    }

    expect send("ann", "pass").contains("Night falls")
    board = look("ann")
    expect send("ann", "undo") == nothing_to_undo and look("ann") == board
  })
}

test "a move can be taken back after one market has opened, and its heat is undone" with scenarios {
  with_server(() => {
    start_game()
    play_all(["ann wall 1", "bo pass", "ann water 1 1", "ann pass"])
    play_all(["bo pass", "ann cut 1 a", "ann pass"])
    pass_days(3, 5)
    board = look("ann")
    heard = send("ann", "pass")
    expect heard.contains("\nLate May: ") and heard.contains("[ann15]")
    expect send("ann", "undo") == ann_takes_back + board
    expect board.starts_with("\nEarly May: ") and board.contains("[ann30]")
  })
}

test "taking back a move brings a player back, and can't be repeated for time" with scenarios {
  with_server(() => {
    start_against(:hard)
    board = look("ann")
    _ = send("ann", "wall 1")
    wait(3m)
    expect receive("ann").ends_with("Everyone is away, so the game is paused.\n")
    heard = send("ann", "undo")
    expect heard.starts_with("ann is back.\n") and heard.ends_with(ann_takes_back + board)

    wait(170s)
    expect send("ann", "undo") == nothing_to_undo
    wait(10s)
    expect receive("ann").starts_with("ann has run out of time.\n")
    expect send("ann", "undo") == "ann is back.\n{board}{nothing_to_undo}"
  })
}

test "if the steward makes the second try, the next move can be taken back" with scenarios {
  with_server(() => {
    start_game()
    _ = send("ann", "wall 1\nundo")
    wait(3m + 1s)  // The clock is looked at once a second.
    expect send("ann", "undo").ends_with("ann is back.\n{nothing_to_undo}")
    play_all(["bo pass", "bo pass", "ann wall 1"])
    expect send("ann", "undo").starts_with(ann_takes_back)
  })
}

test "of a move and the taking back of the one before it, only the first counts" with scenarios {
  with_server(() => {
    start_game()
    _ = send("ann", "wall 1")
    connections = ["ann", "bo"]
    lines = ["undo", "wall 3"]
    replies = simulate(only: [], () => tasks.map_index(2, i => send(connections[i], lines[i])))
    is_taken_back = replies[0].contains(ann_takes_back)
    expect replies[0].contains(nothing_to_undo) != is_taken_back
    expect replies[1].contains("Sorry. It isn't your turn.") == is_taken_back
    workers = if is_taken_back { "ann 3, bo 3" } else { "ann 2, bo 2" }
    expect look("ann").contains("Workers: {workers}\nYour turn, ann.")
  })
}

test "taking back a move needs a seat, a game and a move" with scenarios {
  with_server(() => {
    expect send_first("cy", "undo") == "Sorry. Take a seat first: join TABLE NAME\n"
    _ = join("ann")
    expect send("ann", "undo") == "Sorry. No game is under way.\n"
    _ = join("bo")
    _ = send("ann", "start")
    wait(170s)
    expect send("ann", "undo") == nothing_to_undo
    wait(10s)
    expect receive("ann").starts_with("ann has run out of time.\n")
  })
}

const moved_on: Str = "Sorry. The game has moved on while you were away.\n"

// Lets ann and bo both run out of time.
fn wait_for_pause() {
  wait(7m)
  for name in ["ann", "bo"] {
    expect receive(name).ends_with("Everyone is away, so the game is paused.\n")
  }
}

test "a move isn't played if the game moves on as it brings its player back" with scenarios {
  with_server(() => {
    start_game()
    wait_for_pause()
    heard = send("ann", each("pass", "wall 1", "sell a"))
    expect heard.starts_with("ann is back.\nbo passes.\n\n== Night falls")
    expect not receive("bo").contains("Sorry.")

    board = look("ann")
    expect heard.ends_with(".\nbo passes.\n{board}{moved_on}")
    expect board.starts_with("\nDay 2 of 5.")
    expect board.contains("Workers: ann 3, bo 0\nYour turn, ann.")
    expect send("ann", "wall 1").contains("Workers: ann 2, bo 0\n")
  })
}

test "a move that brings its player back is judged as usual if nobody else moves" with scenarios {
  with_server(() => {
    start_game()
    wait_for_pause()
    if each(true, false) {
      expect send("bo", "sell a").ends_with("| pass\nSorry. Nobody buys ice in winter.\n")
    }

    expect not send("bo", "wall 1").contains("Sorry.")
    board = look("bo")
    expect board.starts_with("\nDay 1 of 5.") and board.contains("Workers: ann 0, bo 2\n")
  })
}

test "a game has moved on even if coming back ends it, and its result is kept" with scenarios {
  with_server(() => {
    (resume, _) = start_game()
    pass_days(1, 4)
    wait_for_pause()
    invitation = "At the table: ann, bo. To play again, type: start\n"
    expect send("ann", "pass") == "ann is back.\nbo passes.\n\n{shared_win}{invitation}{moved_on}"
    expect send_first("again", resume).starts_with(shared_win)
  })
}

// Returns who made each of the moves that were heard.
fn movers_in(heard: Str) -> List<Text> {
  var movers = List<Text>()
  for line in heard.lines() {
    [name, verb, ..] = line.words().list() else continue
    if verb is "fills" | "raises" | "cuts" | "packs" | "sells" | "passes." { movers.push(name) }
  }

  movers
}

type Person = ann | bo

table Attempt | line: Str {
  pass        | "pass"
  water       | "water 1 1"
  wall        | "wall 1"
  cut         | "cut 1 a"
  straw       | "straw a"
  sell        | "sell a"
}

// Each move is typed once this many turns have run out. Two are enough to pause the game.
type Stalls = Int where 0 <= it <= 2
type Attempts = List<(Stalls, Person, Attempt)> where it.size <= 12

test "however long its player was away, a move is played before any other or not at all" (
  has_computer: Bool,
  attempts: Attempts,
) with scenarios {
  with_server(() => {
    seat_both()
    if has_computer { _ = send("ann", "invite zal easy") }
    _ = send("ann", "start")
    for (stalls, typist, attempt) in attempts {
      wait(181s * stalls)
      for person in Person.all { expect not receive(person.name).contains("Sorry.") }
      heard = send(typist.name, attempt.line)
      movers = movers_in(heard)
      is_overtaken = movers.first() is some(first) and first != typist.name
      expect heard.ends_with(moved_on) == is_overtaken
      expect movers.has(typist.name) != heard.contains("Sorry.")
    }
  })
}

type Seated = waiting | playing | resumed
type Fragment = List<u8> where it.size <= 256

test "whatever part of a line a player has sent, silence never costs their seat" (
  seated: Seated,
  fragment: Fragment,
) with scenarios {
  with_server(() => {
    resume = join_for_resume_line("ann")
    if seated is not :waiting { _ = send("ann", "invite zal easy\nstart") }
    if seated is :resumed {
      close("ann")
      _ = send("ann", resume)
    }

    _ = write_bytes("ann", fragment.filter(byte => byte != '\n'), 1s)
    wait(48h, jumps: 10)
    expect not write_bytes("ann", "", 1s).is_closed()
    expect send_first("again", resume).starts_with("ann is connected again.\n")
    expect receive("ann") == "Your seat has moved to another connection.\n"
  })
}

// Serves as main does, but is full with one connection.
fn serve_one() -> u8 {
  with Shared = lobby.new() {
    has_listened = listener.serve(
      "127.0.0.1",
      8090,
      listener.Options { ..talk.options, max_connections: 1 },
      _ => {},
      connection => talk.handle_connection(edit connection),
      talk.send_goodbye,
    )
    if has_listened { 0 } else { 1 }
  }
}

test "a full server doesn't give a silent player's place to a newcomer" with scenarios {
  scenarios.run(serve_one, () => {
    (begun, rest) = each(("", "look"), ("lo", "ok"))
    _ = join("ann")
    _ = write_bytes("ann", begun, 1s)
    wait(31m)
    expect write_bytes("bo", "", 10s).bytes() == "The server is full.\n"
    expect send("ann", rest) == "At the table: ann.\n"
  })
}

// Cuts ann and bo off as their game starts. This long after the start, one resumes on "again".
// Returns ann's resume line.
fn desert_and_resume(who: Person, delay: Duration) -> ignorable Text {
  (hers, his) = seat_both()
  started = checkpoint()
  _ = send("ann", "start")
  for person in Person.all { close(person.name) }
  wait(delay - Duration.from_ms(checkpoint().at - started.at))
  heard = send("again", if who is :ann { hers } else { his })
  expect heard.contains("Workers: ann 3, bo 3\n") and not heard.contains("out of time")
  hers
}

test "a turn that has only just run out in a deserted game gets three more minutes" with scenarios {
  with_server(() => {
    ann = desert_and_resume(each(Person.all), 180.1s)
    wait(170s)
    expect receive("again") == ""
    _ = send("ann", "{ann}\nwall 1")
    expect look("ann").contains("Workers: ann 2, bo 3\n")
  })
}

test "a turn that hasn't run out in a deserted game gets no more time" with scenarios {
  with_server(() => {
    desert_and_resume(each(Person.all), 170s)
    wait(8s)
    expect receive("again") == ""
    wait(2s)
    expect receive("again").starts_with("ann has run out of time.\n")
  })
}

test "a shutdown tells the players, and doesn't wait for them" with scenarios {
  with_server(() => {
    _ = join("ann")
    since = checkpoint()
    send_sigterm()
    expect since.exit_codes() == [0]
    expect checkpoint().at - since.at < 1000
    expect receive("ann") == "The server is shutting down.\n"
  })
}
