// Asking with a key for the result of a game that has ended.
import tasks
import server/scenarios { close, wait, write_bytes }
import ./helpers {
  expect_wrong_key, join, join_for_resume_line, pass_alone, pass_days, play_all, receive,
  seat_is_gone, send, send_first, shared_win, start_against, start_game, with_server,
}

// Both pass all winter, and ann is cut off before bo's last pass.
fn end_without_ann() -> (Text, Text) {
  lines = start_game()
  pass_days(1, 4)
  play_all(["ann pass"])
  close("ann")
  _ = receive("bo")
  expect send("bo", "pass").contains("\n{shared_win}At the table: bo.")
  lines
}

// The winner opens the game, the other quits, and the winner sells one block. Returns the result.
fn win_alone(winner: Str, quitter: Str) -> Text {
  _ = send(winner, "water 1 1")
  _ = send(quitter, "quit")
  _ = send(winner, "wall 1\npass\ncut 1 a")
  pass_alone(winner, 4)
  heard = send(winner, "sell a")
  standings = "  {winner}: 60 coins\n  {quitter}: 0 coins\n"
  text = "== The game is over, with 0 blocks unsold.\n{standings}{winner} wins.\n"
  expect heard.contains(text)
  text
}

test "a player who was cut off at the end is told the result, and can join again" with scenarios {
  with_server(() => {
    (ann, _) = end_without_ann()
    expect send_first("again", ann) == shared_win + seat_is_gone
    expect receive("bo") == ""

    reply = send("again", "join yazd ann")
    expect reply.starts_with("ann sits down. At the table: bo, ann.\n")
    expect reply.contains("type: resume yazd ") and not reply.contains(ann)
    expect send("again", ann) == "Sorry. You already have a seat.\n"
  })
}

test "players who quit can ask for the result again after their table has closed" with scenarios {
  with_server(() => {
    (ann, bo) = start_game()
    won = win_alone("ann", "bo")
    _ = send("ann", "quit")
    expect send_first("again", bo) == won + seat_is_gone
    expect send("again", bo) == won + seat_is_gone
    expect send("again", ann) == won + seat_is_gone
    expect send("again", "join yazd bo").starts_with("bo sits down. At the table: bo.\n")
  })
}

test "a key that still has its seat shows the result, and then resumes the seat" with scenarios {
  with_server(() => {
    (_, bo) = end_without_ann()
    expect send_first("again", bo) == "{shared_win}bo is connected again.\nAt the table: bo.\n"
    older = write_bytes("bo", "", 1s)
    expect older.bytes() == "Your seat has moved to another connection.\n"
    expect older.is_closed()
  })
}

test "an old key shows nothing of the next game, and leaves it and its clock alone" with scenarios {
  with_server(() => {
    (ann, bo) = end_without_ann()
    _ = send("new ann", "join yazd ann")
    _ = send("bo", "start")
    _ = receive("new ann")
    board = send("bo", "look")
    wait(170s)
    expect send_first("old ann", ann) == shared_win + seat_is_gone
    expect send("old ann", "look") == "Sorry. Take a seat first: join TABLE NAME\n"
    expect receive("bo") == "" and receive("new ann") == ""

    expect send_first("again", bo) == "bo is connected again.\n{board}"
    wait(10s)
    expect receive("again").starts_with("bo has run out of time.\n")
  })
}

test "each key shows the last game that it finished" with scenarios {
  with_server(() => {
    (ann, bo) = end_without_ann()
    new_ann = join_for_resume_line("ann")
    _ = send("bo", "start")
    won = win_alone("bo", "ann")
    expect send_first("reader", new_ann) == won + seat_is_gone
    expect send("reader", ann) == shared_win + seat_is_gone
    expect send("reader", bo) == "{won}bo is connected again.\nAt the table: bo.\n"
  })
}

test "a result is shown for 15 minutes, and asking doesn't extend them" with scenarios {
  with_server(() => {
    (ann, bo) = end_without_ann()
    wait(14m + 59s)
    expect send_first("early", ann) == shared_win + seat_is_gone
    wait(1s)
    expect_wrong_key("late", ann)
    expect send_first("again", bo) == "bo is connected again.\nAt the table: bo.\n"
  })
}

test "a result needs the right table and the whole key" with scenarios {
  with_server(() => {
    (ann, _) = end_without_ann()
    expect_wrong_key("elsewhere", ann.replace("yazd", "kerman"))
    last = if ann.ends_with("0") { "1" } else { "0" }
    expect_wrong_key("guesser", ann.first_bytes(ann.size - 1) + last)
  })
}

test "a key whose seat was given up before it finished a game has no result" with scenarios {
  with_server(() => {
    cy = join_for_resume_line("cy")
    _ = send("cy", "quit")
    _ = end_without_ann()
    expect_wrong_key("again", cy)
  })
}

test "a key that's used just as its game ends gets the result once" with scenarios {
  with_server(() => {
    (ann, _) = start_game()
    _ = send("ann", "quit")
    pass_alone("bo", 4)
    connections = ["again", "bo"]
    lines = [ann, "pass"]
    replies = simulate(only: [], () => tasks.map_index(2, i => send(connections[i], lines[i])))
    heard = replies[0] + receive("again")
    expect heard.count(shared_win) == 1
    expect heard.contains(seat_is_gone) != heard.contains("ann is connected again.")
  })
}

test "a computer player is in the result, and leaves with the last person" with scenarios {
  with_server(() => {
    resume = start_against(:easy)
    pass_alone("ann", 4)
    heard = send("ann", "pass")
    invitation = "At the table: ann, zal (easy). To play again, type: start\n"
    expect heard.contains("\n  zal: ") and heard.contains("\n  ann: 0 coins\n")
    expect heard.ends_with(invitation)

    _ = send("ann", "quit")
    expect join("bo").contains("bo sits down. At the table: bo.\n")
    result = send_first("again", resume).strip_suffix(seat_is_gone) else panic("her seat is gone")
    expect result.starts_with("== The game is over") and heard.ends_with("{result}{invitation}")
  })
}
