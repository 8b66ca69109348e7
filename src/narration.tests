// The events are proved to be true, so these check that the words say what the events do.
import ./fixtures { steady_year }
import ./yard { Depth }

fn told(event: Event) -> Text { describe(event, Game.new(2, steady_year(6)), ["ann", "bo"]) }

test "a move is told with its player, its place and its amounts" {
  expect told(:filled(1, 2, 4)) == "bo fills pond 3 to depth 4."
  expect told(:raised(0, 3, 2)) == "ann raises the wall over pond 4 to height 2."
  expect told(:stacked(1, 0, [2, 4])) == "bo cuts pond 1, and stacks it on c, e."
  expect told(:packed(0, 1)) == "ann packs column b with straw."
  expect told(:sold(1, 3, 20, 140)) == "bo sells 20 kg from column d for 140 coins."
}

test "the night and the morning are told as they were" {
  batches: List<Batch> = [
    Batch { pond: 0, owner: 1, depth: 2, has_frozen: true },
    Batch { pond: 3, owner: 0, depth: 4, has_frozen: false },
  ]
  expect told(:night(5, batches)) == """

    == Night falls, and the frost is a 5.
      bo's pond 1 freezes: 2 blocks to cut.
      ann's pond 4 fails to freeze, and drains away.
    """
  expect told(:morning(2, 8, :hazy))
    == "== Day 3 of 5. The channel brings 8 measures, and tonight will be hazy."
  expect told(:morning(4, 0, none)) == "== Day 5, the last of winter. The channel is dry."
}

test "the heat and the markets are told as they were" {
  expect told(:melted(3, 45, 1))
    == "\n== Two weeks pass at heat 3. The pit loses 45 kg, and 1 block is gone."
  expect told(:market_opened(:early_july, 6))
    == "\n== Early July. 6 buyers come to the dome, and offer 7 a kg."
}

// Plays a game in which each player makes this many blocks, and sells them as soon as they can.
fn ending_with(blocks: [Depth]) -> Text {
  var game = Game.new(4, steady_year(6))
  for player, depth in blocks { _ = game.play(player, :water(player, depth)) }
  while game.phase is not :over {
    own = game.turn
    has_ice = game.phase is :winter(_) and game.yard.ponds[own] is :ice(_, _)
    _ = game.play(own, if has_ice { :cut(own, [2 * own]) } else { game.steward_move() })
  }

  describe(:ended, game, ["ann", "bo", "cy", "dara"])
}

test "the ending ranks the players by their coins, and names just those who have the most" {
  // Each sells 30 kg at 2. In late May, at 3, a top block is down to 15 kg and a lower one to 20.
  expect ending_with([1, 2, 1, 3]) == """

    == The game is over, with 0 blocks unsold.
      dara: 165 coins
      bo: 105 coins
      ann: 60 coins
      cy: 60 coins
    dara wins.
    """
  expect ending_with([1, 2, 2, 1]).ends_with("\nbo and cy share the win.")
}
