// Time limits: a turn that runs out, a game that pauses, and one that everyone has left.
import server/scenarios { checkpoint, close, wait, write_bytes }
import ./helpers {
  Person, expect_wrong_key, join, look, pass_alone, pass_days, play_all, receive, seat_both, send,
  send_first, start_against, start_game, with_server,
}

test "a player who stalls loses the turn after three minutes, and can come back" with scenarios {
  with_server(() => {
    start_game()
    wait(170s)
    _ = send("ann", "look\nwater 9 9\nsell a")  // None of these buys any time.
    expect receive("bo") == ""
    wait(10s)
    heard = receive("bo")
    expect heard.starts_with("ann has run out of time.\n") and heard.contains("Your turn, bo.")

    // The steward doesn't wait, until ann is back.
    expect send("bo", "pass\nwall 1").ends_with("straw COLUMN | pass\n")
    expect send("ann", "pass").ends_with("ann is back.\nSorry. It isn't your turn.\n")
    expect send("bo", "pass").ends_with("Waiting for ann.\n")
  })
}

test "a player who stops reading doesn't hold up the game" with scenarios {
  with_server(() => {
    start_game()
    _ = write_bytes("ann", "rules\n".repeat(200), 0s)  // The replies are far more than 64 KB.
    expect send("bo", "look").ends_with("Waiting for ann.\n")
    wait(3m + 1s)  // The clock is looked at once a second.
    heard = receive("bo")
    expect heard.starts_with("ann is disconnected.\n") and heard.contains("Your turn, bo.")
    expect pass_alone("bo", 5).contains("The game is over")
  })
}

test "a game pauses when everyone is away, however long the break" with scenarios {
  with_server(() => {
    start_game()
    wait(5h)
    expect receive("ann").ends_with("Everyone is away, so the game is paused.\n")
    shown = send("bo", "look")
    expect shown.contains("Day 1 of 5.") and shown.contains("Your turn, bo.")
  })
}

test "a game with a computer player pauses, and is kept as it was" with scenarios {
  with_server(() => {
    resume = start_against(:hard)
    wait(3m)
    expect receive("ann").lines() == [
      "ann has run out of time.",
      "The steward moves for ann until they type: look",
      "Everyone is away, so the game is paused.",
    ]

    _ = send("ann", "look")
    board = send("ann", "look")
    expect board.contains("Day 1 of 5.")
      and board.contains("Workers: ann 3, zal 3\nYour turn, ann.")
    _ = send("ann", "quit")
    wait(14m)
    expect send_first("again", resume) == "ann is connected again.\n{board}ann is back.\n{board}"
  })
}

test "a game that everyone has left is kept for a quarter of an hour" with scenarios {
  with_server(() => {
    (resume, _) = start_game()
    close("bo")
    close("ann")
    wait(14m)
    expect send("again", resume).contains("Day 1 of 5.")

    close("again")
    wait(16m)
    expect send("late", resume).contains("No seat at that table has that key.")
    expect join("cy").contains("At the table: cy.")
  })
}

test "a game with a computer player is gone 15 minutes after its person" with scenarios {
  with_server(() => {
    resume = start_against(:hard)
    wait(3m)
    _ = send("ann", "look\nquit")
    wait(15m)
    expect_wrong_key("late", resume)
    expect join("bo").contains("bo sits down. At the table: bo.\n")
  })
}

test "a game that everyone has left isn't played out while they're gone" with scenarios {
  with_server(() => {
    (resume, _) = start_game()
    pass_days(1, 4)
    play_all(["ann pass"])
    close("ann")
    close("bo")  // He has the last move of the game.
    wait(14m)
    shown = send("again", resume)
    expect shown.contains("Day 5 of 5.") and shown.ends_with("Waiting for bo.\n")

    // Now that somebody is waiting for him, bo's clock runs again.
    wait(170s)
    expect receive("again") == ""
    wait(10s)
    expect receive("again").starts_with("bo has run out of time.\n")
  })
}

// Cuts ann and bo off as their game starts. This long after the start, one resumes on "again".
// Returns ann's resume line.
fn desert_and_resume(who: Person, delay: Duration) -> ignorable Text {
  (hers, his) = seat_both()
  started = checkpoint()
  _ = send("ann", "start")
  for person in Person.all { close(person.name) }
  wait(delay - Duration.from_ms(checkpoint().at - started.at))
  heard = send("again", if who is :ann { hers } else { his })
  expect heard.contains("Workers: ann 3, bo 3\n") and not heard.contains("out of time")
  hers
}

test "a turn that has only just run out in a deserted game gets three more minutes" with scenarios {
  with_server(() => {
    ann = desert_and_resume(each(Person.all), 180.1s)
    wait(170s)
    expect receive("again") == ""
    _ = send("ann", "{ann}\nwall 1")
    expect look("ann").contains("Workers: ann 2, bo 3\n")
  })
}

test "a turn that hasn't run out in a deserted game gets no more time" with scenarios {
  with_server(() => {
    desert_and_resume(each(Person.all), 170s)
    wait(8s)
    expect receive("again") == ""
    wait(2s)
    expect receive("again").starts_with("ann has run out of time.\n")
  })
}
