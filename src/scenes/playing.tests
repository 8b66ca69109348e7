// Taking turns, with people and with computer players.
import tasks
import server/scenarios
import ./helpers { join, pass_days, receive, send, start_game, too_few, with_server }

test "everyone hears a move, and the next player is shown the board" with scenarios {
  with_server(() => {
    start_game()
    expect send("bo", "wall 1") == "Sorry. It isn't your turn.\n"
    expect send("ann", "water 9 2") == "Sorry. There is no such pond.\n"
    expect send("ann", "water 1 2") == "ann fills pond 1 to depth 2.\nWaiting for bo.\n"

    shown = receive("bo")
    expect shown.starts_with("ann fills pond 1 to depth 2.\n\nDay 1 of 5.")
    expect shown.contains("1: ann water ~~ ") and shown.contains("Your turn, bo.")
    expect send("ann", "look").ends_with("Workers: ann 2, bo 3\nWaiting for bo.\n")
  })
}

test "of two players who reach for one pond at once, only the one on turn gets it" with scenarios {
  with_server(() => {
    start_game()
    players = ["ann", "bo"]
    _ = simulate(only: [], () => tasks.map_index(2, i => send(players[i], "water 1 3\nwater 1 3")))
    shown = send("bo", "look")
    expect shown.contains("1: ann water ~~~ ") and shown.contains("Workers: ann 2, bo 3")
  })
}

test "a lone player can invite a computer player, which moves when it has the turn" with scenarios {
  with_server(() => {
    _ = join("ann")
    expect send("ann", "start") == too_few
    expect send("ann", "invite zal easy") == "zal sits down. At the table: ann, zal (easy).\n"
    begun = send("ann", "start")
    expect begun.starts_with("\n== Winter begins. At the table: ann, zal (easy).\n")

    third = if begun.contains("6 of 6 measures") {
      "zal raises the wall over pond 1 to height 1."
    } else if begun.contains("8 of 8 measures") {
      "zal fills pond 3 to depth 2."
    } else {
      "zal fills pond 3 to depth 3."
    }

    heard = send("ann", "pass")
    fills = "zal fills pond 1 to depth 3.\nzal fills pond 2 to depth 3."
    expect heard.starts_with("ann passes.\n{fills}\n{third}\n\n== Night falls")
    morning = (heard.cut_text("== Day 2 of 5.").1 else panic("day 2 has begun")).lines()
    expect morning[1].starts_with("zal ") and morning[3].starts_with("Day 2 of 5.")
    expect heard.contains("Workers: ann 3, zal 2\nYour turn, ann.")
  })
}

test "a computer player and the steward each move for their own seat" with scenarios {
  with_server(() => {
    _ = send("ann", "join yazd ann\ninvite zal easy")
    _ = join("bo")
    _ = send("ann", "start")
    _ = send("bo", "quit")
    _ = receive("ann")
    heard = send("ann", "wall 1")
    expect heard.contains("height 1.\nzal fills pond 1 to depth 3.\nbo passes.\n\nDay 1 of 5.")
    expect heard.contains("Your turn, ann.")
  })
}

test "a table can play again when its game is over" with scenarios {
  with_server(() => {
    start_game()
    pass_days(1, 5)
    expect receive("ann").contains("ann and bo share the win.\n")
    expect send("bo", "start").contains("Day 1 of 5.")
  })
}
