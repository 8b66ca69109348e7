// Taking back a move: what that restores, when it's too late, and what it does to the clock.
import tasks
import server/scenarios { checkpoint, close, wait }
import ./helpers {
  join, look, pass_days, play_all, receive, send, send_first, start_against, start_game,
  with_server,
}

const nothing_to_undo: Str = "Sorry. You have no move that can be taken back.\n"
const ann_takes_back: Str = "ann takes back a move.\n"

test "a move can be taken back, and everyone is shown the board as it was" with scenarios {
  with_server(() => {
    start_game()
    (hers, his) = (look("ann"), look("bo"))
    expect hers.starts_with("\nDay 1 of 5.") and hers.count(": dry") == 4
    expect [6, 8, 10].any(supply => hers.contains("Channel: {supply} of {supply} measures"))
    expect hers.contains("Workers: ann 3, bo 3\nYour turn, ann.\n")
    expect his.ends_with("Workers: ann 3, bo 3\nWaiting for ann.\n")

    _ = send("ann", "water 1 4")
    _ = receive("bo")
    expect send("ann", "undo") == ann_takes_back + hers
    expect receive("bo") == ann_takes_back + his
    expect send("bo", "wall 1") == "Sorry. It isn't your turn.\n"
  })
}

test "a computer player's moves are taken back with the person's" with scenarios {
  with_server(() => {
    start_against(:easy)
    board = look("ann")
    expect send("ann", "wall 1").contains("zal fills pond 1 to depth 3.\n")
    expect send("ann", "undo") == ann_takes_back + board
    expect board.count(": dry") == 4 and board.count("[..]") == 2
    expect board.contains("Workers: ann 3, zal 3\n")
    expect send("ann", "water 1 2").contains("zal fills pond 2 to depth 3.\n")
    expect send("ann", "undo") == nothing_to_undo
  })
}

test "a sale can be taken back, with its block, its buyer and its coins" with scenarios {
  with_server(() => {
    start_game()
    play_all(["ann wall 1", "bo water 2 1", "ann water 1 1", "bo pass", "ann pass"])
    play_all(["bo cut 2 b", "ann cut 1 a", "bo pass", "ann pass"])
    pass_days(3, 5)
    board = look("bo")
    expect send("bo", "sell b").starts_with("bo sells 30 kg from column b for 60 coins.\n")
    expect send("bo", "undo") == "bo takes back a move.\n{board}"
    expect board.starts_with("\nEarly May: 2 buyers") and board.contains("|[ann30][bo 30]  ")
    expect board.contains("Coins: ann 0, bo 0\n")
  })
}

test "a move can be taken back after one market has opened, and its heat is undone" with scenarios {
  with_server(() => {
    start_game()
    play_all(["ann wall 1", "bo pass", "ann water 1 1", "ann pass"])
    play_all(["bo pass", "ann cut 1 a", "ann pass"])
    pass_days(3, 5)
    board = look("ann")
    heard = send("ann", "pass")
    expect heard.contains("\nLate May: ") and heard.contains("[ann15]")
    expect send("ann", "undo") == ann_takes_back + board
    expect board.starts_with("\nEarly May: ") and board.contains("[ann30]")
  })
}

test "taking back a move needs a seat, a game and a move" with scenarios {
  with_server(() => {
    expect send_first("cy", "undo") == "Sorry. Take a seat first: join TABLE NAME\n"
    _ = join("ann")
    expect send("ann", "undo") == "Sorry. No game is under way.\n"
    _ = join("bo")
    _ = send("ann", "start")
    wait(170s)
    expect send("ann", "undo") == nothing_to_undo
    wait(10s)
    expect receive("ann").starts_with("ann has run out of time.\n")
  })
}

test "the second try is final, and later moves can be taken back" with scenarios {
  with_server(() => {
    start_game()
    _ = send("ann", "water 1 4\nundo")
    expect send("ann", "undo") == nothing_to_undo
    _ = send("ann", "water 4 1")
    expect send("ann", "undo") == nothing_to_undo

    _ = send("bo", "wall 1")
    board = look("ann")
    _ = send("ann", "wall 3")
    expect send("ann", "undo") == ann_takes_back + board
    expect board.contains("[#.]  1: dry") and board.contains("[..]  3: dry")
    expect board.contains("4: ann water ~ ") and board.contains("Workers: ann 2, bo 2\n")
  })
}

test "if the steward makes the second try, the next move can be taken back" with scenarios {
  with_server(() => {
    start_game()
    _ = send("ann", "wall 1\nundo")
    wait(3m + 1s)  // The clock is looked at once a second.
    expect send("ann", "undo").ends_with("ann is back.\n{nothing_to_undo}")
    play_all(["bo pass", "bo pass", "ann wall 1"])
    expect send("ann", "undo").starts_with(ann_takes_back)
  })
}

test "nobody takes back another's move, or their own once another has moved" with scenarios {
  with_server(() => {
    start_game()
    _ = send("ann", "wall 1")
    board = look("bo")
    expect send("bo", "undo") == nothing_to_undo and receive("ann") == ""
    _ = send("bo", "wall 3")
    _ = receive("ann")
    expect send("ann", "undo") == nothing_to_undo and receive("bo") == ""

    expect send("bo", "undo") == "bo takes back a move.\n{board}"
    expect board.contains("[#.]  1: dry") and board.contains("[..]  3: dry")
    expect receive("ann").ends_with("Workers: ann 2, bo 3\nWaiting for bo.\n")
    expect send("ann", "undo") == nothing_to_undo and receive("bo") == ""
  })
}

test "of a move and the taking back of the one before it, only the first counts" with scenarios {
  with_server(() => {
    start_game()
    _ = send("ann", "wall 1")
    connections = ["ann", "bo"]
    lines = ["undo", "wall 3"]
    replies = simulate(only: [], () => tasks.map_index(2, i => send(connections[i], lines[i])))
    is_taken_back = replies[0].contains(ann_takes_back)
    expect replies[0].contains(nothing_to_undo) != is_taken_back
    expect replies[1].contains("Sorry. It isn't your turn.") == is_taken_back
    workers = if is_taken_back { "ann 3, bo 3" } else { "ann 2, bo 2" }
    expect look("ann").contains("Workers: {workers}\nYour turn, ann.")
  })
}

test "it's too late to take back a move once the steward has moved" with scenarios {
  with_server(() => {
    start_game()
    _ = send("bo", "quit")
    expect send("ann", "wall 1").contains("bo passes.\n")
    expect send("ann", "undo") == nothing_to_undo
    _ = send("ann", "wall 1")
    shown = send("ann", "undo")
    expect shown.starts_with(ann_takes_back) and shown.contains("[#.]  1: dry")
    expect shown.contains("Workers: ann 2, bo 0\n")
  })
}

test "a move can't be taken back once the night's frost is known" with scenarios {
  with_server(() => {
    if each(true, false) {
      start_against(:easy)
    } else {
      start_game()
      play_all(["ann water 1 4", "bo pass"])
    }

    expect send("ann", "pass").contains("Night falls")
    board = look("ann")
    expect send("ann", "undo") == nothing_to_undo and look("ann") == board
  })
}

test "a pass can be taken back after refusals and resuming, for a full turn" with scenarios {
  with_server(() => {
    (resume, _) = start_game()
    _ = send("ann", "pass")
    passed = checkpoint()
    expect send("ann", "wall 1") == "Sorry. It isn't your turn.\n"
    expect send("ann", "undo 2") == "Sorry. That isn't a command. For a list, type: help\n"
    close("ann")
    _ = send("again", resume)
    wait(170s - Duration.from_ms(checkpoint().at - passed.at))
    expect send("again", "undo").contains("Workers: ann 3, bo 3\nYour turn, ann.")

    wait(170s)
    expect send("again", "wall 1").starts_with("ann raises the wall over pond 1")
    wait(177s)
    expect receive("again") == ""
    wait(3s)
    expect receive("again").starts_with("bo has run out of time.\n")
  })
}

test "taking back a move brings a player back, and can't be repeated for time" with scenarios {
  with_server(() => {
    start_against(:hard)
    board = look("ann")
    _ = send("ann", "wall 1")
    wait(3m)
    expect receive("ann").ends_with("Everyone is away, so the game is paused.\n")
    heard = send("ann", "undo")
    expect heard.starts_with("ann is back.\n") and heard.ends_with(ann_takes_back + board)

    wait(170s)
    expect send("ann", "undo") == nothing_to_undo
    wait(10s)
    expect receive("ann").starts_with("ann has run out of time.\n")
    expect send("ann", "undo") == "ann is back.\n{board}{nothing_to_undo}"
  })
}
