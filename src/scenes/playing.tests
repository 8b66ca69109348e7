// Taking turns, with people and with computer players, from the first day to the last market.
import tasks
import server/scenarios
import ./helpers {
  join, look, pass_alone, pass_days, play_all, receive, send, start_game, too_few, with_server,
  with_weather,
}

test "everyone hears a move, and the next player is shown the board" with scenarios {
  with_server(() => {
    start_game()
    expect send("bo", "wall 1") == "Sorry. It isn't your turn.\n"
    expect send("ann", "water 9 2") == "Sorry. There is no such pond.\n"
    expect send("ann", "water 1 2") == "ann fills pond 1 to depth 2.\nWaiting for bo.\n"

    shown = receive("bo")
    expect shown.starts_with("ann fills pond 1 to depth 2.\n\nDay 1 of 5.")
    expect shown.contains("1: ann water ~~ ") and shown.contains("Your turn, bo.")
    expect send("ann", "look").ends_with("Workers: ann 2, bo 3\nWaiting for bo.\n")
  })
}

test "a badly written move is explained to its sender alone, even out of turn" with scenarios {
  with_server(() => {
    start_game()
    expect send("bo", "wall") == "Sorry. Write it as: wall POND, as in: wall 1\n"
    expect send("bo", "straw a b") == "Sorry. Write it as: straw COLUMN, as in: straw c\n"
    expect send("bo", "sell") == "Sorry. Write it as: sell COLUMN, as in: sell c\n"
    expect receive("ann") == ""
  })
}

test "of two players who reach for one pond at once, only the one on turn gets it" with scenarios {
  with_server(() => {
    start_game()
    players = ["ann", "bo"]
    _ = simulate(only: [], () => tasks.map_index(2, i => send(players[i], "water 1 3\nwater 1 3")))
    shown = send("bo", "look")
    expect shown.contains("1: ann water ~~~ ") and shown.contains("Workers: ann 2, bo 3")
  })
}

test "a lone player can invite a computer player, which moves when it has the turn" with scenarios {
  with_server(() => {
    _ = join("ann")
    expect send("ann", "start") == too_few
    expect send("ann", "invite zal easy") == "zal sits down. At the table: ann, zal (easy).\n"
    begun = send("ann", "start")
    expect begun.starts_with("\n== Winter begins. At the table: ann, zal (easy).\n")

    third = if begun.contains("6 of 6 measures") {
      "zal raises the wall over pond 1 to height 1."
    } else if begun.contains("8 of 8 measures") {
      "zal fills pond 3 to depth 2."
    } else {
      "zal fills pond 3 to depth 3."
    }

    heard = send("ann", "pass")
    fills = "zal fills pond 1 to depth 3.\nzal fills pond 2 to depth 3."
    expect heard.starts_with("ann passes.\n{fills}\n{third}\n\n== Night falls")
    morning = (heard.cut_text("== Day 2 of 5.").1 else panic("day 2 has begun")).lines()
    expect morning[1].starts_with("zal ") and morning[3].starts_with("Day 2 of 5.")
    expect heard.contains("Workers: ann 3, zal 2\nYour turn, ann.")
  })
}

test "a computer player and the steward each move for their own seat" with scenarios {
  with_server(() => {
    _ = send("ann", "join yazd ann\ninvite zal easy")
    _ = join("bo")
    _ = send("ann", "start")
    _ = send("bo", "quit")
    _ = receive("ann")
    heard = send("ann", "wall 1")
    expect heard.contains("height 1.\nzal fills pond 1 to depth 3.\nbo passes.\n\nDay 1 of 5.")
    expect heard.contains("Your turn, ann.")
  })
}

test "the last day of winter has no water and no odds, but a wall can be raised" with scenarios {
  with_server(() => {
    start_game()
    play_all(["bo quit"])
    pass_alone("ann", 4)
    board = look("ann")
    expect board.starts_with("\nDay 5 of 5.")
    expect board.contains("  Wall  Ponds\n  [..]  1: dry             2: dry\n")
    expect board.ends_with("\n  cut POND COLUMN... | straw COLUMN | pass\n")
    expect send("ann", "water 1 1") == "Sorry. The channel hasn't that much water left.\n"
    expect send("ann", "wall 1").contains("Workers: ann 2, bo 0\n")
  })
}

test "in summer, the prompt offers the columns that can be sold from" with scenarios {
  with_server(() => {
    start_game()
    play_all(["bo quit", "ann wall 1", "ann wall 1", "ann water 1 2", "ann cut 1 a c"])
    expect pass_alone("ann", 4).ends_with("\n  sell COLUMN (a, c) | pass\n")
    heard = send("ann", "sell a")
    expect heard.contains("\n\nEarly May: 1 buyer at 2 a kg.")
    expect heard.ends_with("\n  sell COLUMN (c) | pass\n")
  })
}

test "nothing melts after the last market, and what's left is unsold" with scenarios {
  with_weather(
    year => year.days[0].frost == 6 and year.heats == [1, 1, 1, 2, 2],
    () => {
      start_game()
      play_all(["bo quit", "ann wall 1", "ann wall 1", "ann water 1 3", "ann cut 1 a"])
      play_all(["ann straw a", "ann straw a", "ann straw a"])
      pass_alone("ann", 8)
      board = look("ann")
      expect board.starts_with("\nLate July: 6 buyers at 9 a kg. This is the last market.\n")
      expect board.contains("[ann02]") and board.count("[") == 1
      expect send("ann", "pass").lines() == [
        "ann passes.",
        "",
        "== The game is over, with 1 block unsold.",
        "  ann: 0 coins",
        "  bo: 0 coins",
        "ann and bo share the win.",
        "At the table: ann. To play again, type: start",
      ]
    },
  )
}

test "a table can play again when its game is over" with scenarios {
  with_server(() => {
    start_game()
    pass_days(1, 5)
    expect receive("ann").contains("ann and bo share the win.\n")
    expect send("bo", "start").contains("Day 1 of 5.")
  })
}
