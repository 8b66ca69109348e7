// Quitting or being cut off, and getting a seat back with its key.
import tasks
import server/scenarios { close, wait, write_bytes }
import ./helpers {
  join, join_for_resume_line, pass_alone, receive, seat_both, send, start_game, with_server,
}

test "the others can finish a game that a player has quit" with scenarios {
  with_server(() => {
    start_game()
    expect send("ann", "quit") == "Goodbye.\n"
    close("ann")
    expect receive("bo").contains("Your turn, bo.")
    expect pass_alone("bo", 5).ends_with("At the table: bo. To play again, type: start\n")
  })
}

test "a player who quits just as the game starts isn't waited for" with scenarios {
  with_server(() => {
    players = ["ann", "bo"]
    lines = ["quit", "start"]
    seat_both()
    replies = simulate(only: [], () => tasks.map_index(2, i => send(players[i], lines[i])))
    heard = replies[1] + receive("bo")
    expect heard.contains("A game needs at least two players.") or heard.contains("Your turn, bo.")
  })
}

test "a player who is cut off gets their seat back with their key" with scenarios {
  with_server(() => {
    (resume, _) = seat_both()
    _ = send("ann", "start")
    close("ann")
    heard = receive("bo")
    expect heard.ends_with("ann is disconnected.\n") and not heard.contains(resume)

    expect send("again", resume).contains("Your turn, ann.")
    expect send("again", "wall 1").starts_with("ann raises the wall")
  })
}

test "of several connections that resume one seat at once, only one keeps it" with scenarios {
  with_server(() => {
    (resume, _) = start_game()
    replies = simulate(only: [], () => tasks.map_index(3, i => send("c{i}", resume)))
    moved = "Your seat has moved to another connection.\n"
    expect receive("ann").ends_with(moved)
    expect replies.count(reply => reply.ends_with(moved)) == 2
    expect not receive("bo").contains("disconnected")
  })
}

test "a wrong key gets no seat, and ends the connection" with scenarios {
  with_server(() => {
    resume = join_for_resume_line("ann")
    guess = each(resume.first_bytes(resume.size - 1), resume.replace("yazd", "kerman"))
    reply = write_bytes("thief", "{guess}\n{resume}\n", 1s)
    expect reply.bytes().ends_with("Sorry. No seat at that table has that key.\n")
    expect reply.is_closed()
    expect receive("ann") == ""
  })
}

test "no part of a seat's key is heard by anyone else, from joining to the end" with scenarios {
  with_server(() => {
    var heard = join("bo")
    resume = join_for_resume_line("ann")
    key = resume.words().last() else panic("the line ends with the key")
    expect key.size == 32 and not heard.contains(key)

    heard += send("bo", "look\nstart\nwall 1")
    heard += join("cy") + send("thief", "resume yazd 0")
    _ = send("ann", "wall 1\n{resume}\n{key}")
    close("ann")
    _ = send("again", resume)
    heard += send("bo", "pass")
    wait(4m)
    _ = send("third", "{resume}\nquit")
    heard += pass_alone("bo", 5)

    for news in [
      "ann sits down", "disconnected", "connected again", "out of time", "is back", "game is over",
    ] {
      expect heard.contains(news)
    }

    for at in 0..=key.size - 8 { expect not heard.lower_ascii().contains(key[at..at + 8]) }
  })
}
