import ./fixtures { steady_year }
import ./game { Phase }

// Starts a game for two, and makes each move for whoever has the turn.
fn game_after(moves: [Move], first_sky: Sky = :clear) -> Game {
  var year = steady_year(6)
  year.days[0].sky = first_sky
  var current = Game.new(2, year)
  for move in moves { _ = current.play(current.turn, move) }
  current
}

test "it fills a pond deeper when the odds of freezing are better" {
  expect choose(game_after([], :cloudy)) is :water(_, 1 | 2)
  expect choose(game_after([:wall(2), :wall(2)], :clear)) is :water(2 | 3, 4)
}

test "it raises the wall over its own water, and not a rival's" {
  expect choose(game_after([:water(2, 4), :water(0, 4)])) == :wall(2)
  expect choose(game_after([:water(0, 4), :water(2, 4)])) == :wall(0)
}

test "it packs straw round its ice, holds it past the first market, and sells it for more" {
  var current = game_after([:water(0, 3), :pass, :pass]), made = List<(Phase, Move)>()
  while current.phase is not :winter(4) { _ = current.play(current.turn, :pass) }
  while current.phase is not :over {
    move: Move = if current.turn == 0 { choose(current) } else { :pass }
    if current.turn == 0 { made.push((current.phase, move)) }
    _ = current.play(current.turn, move)
  }

  expect made.any(((_, move)) => move is :straw(_)) and made.has((:summer(:early_may), :pass))
  whole_at_first_price = 3 * 30 * 2
  expect current.coins[0] > whole_at_first_price and current.pit.block_count() == 0
}
