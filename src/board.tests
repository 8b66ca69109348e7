import random
import ./fixtures { game_after, longest_names, make_moves, pass_until, steady_year }
import ./game { Move }
import ./players { PlayerCount }
import ./weather { Day }

const names: List<Name> = ["ann", "bo"]

const opening: List<Move> = [
  :water(0, 3),
  :water(1, 2),
  :wall(0),
  :water(3, 1),
  :straw(2),
  :straw(2),
  :cut(1, [2, 3]),
  :cut(0, [2, 1, 2]),
  :water(0, 4),
]

test "the winter board" {
  expect draw(game_after(opening), names) == """
    Day 2 of 5. Channel: 4 of 8 measures left. Tonight: clear.
      Wall  Ponds                                 Freezes (in 6) at depth 1 2 3 4
      [#.]  1: bo water ~~~~   2: dry                                     6 6 5 3
      [..]  3: dry             4: bo ICE x1                               6 5 3 1

      |              [ann30]              |
      |              [ann30]              |
      |       [ann30][bo 30][bo 30]       |
      +-----------------------------------+
          a      b      c**    d      e
    Workers: ann 2, bo 1
    """
}

test "the summer board" {
  var game = game_after(opening)
  pass_until(edit game, :summer(:late_may))
  _ = game.play(0, :sell(2))
  expect draw(game, names) == """
    Late May: 3 buyers at 3 a kg. Heat ahead: 1. Prices to come: 4, 5, 7, 9.

      |              [ann24]              |
      |       [ann20][bo 30][bo 20]       |
      +-----------------------------------+
          a      b      c**    d      e
    Workers: ann 2, bo 3
    Coins: ann 63, bo 0
    """
}

test "the board shows each day's own supply and sky, and each market's own heat" {
  var year = steady_year(6)
  year.days[2] = Day { flow: 5, sky: :cloudy, frost: 6 }
  year.heats = [1, 2, 1, 3, 2]
  var game = Game.new(2, year), headings = List<Text>()
  make_moves(edit game, opening)
  while game.phase is not :over {
    headings.push_unique(draw(game, names).lines()[0])
    _ = game.play(game.turn, :pass)
  }

  expect headings == [
    "Day 2 of 5. Channel: 4 of 8 measures left. Tonight: clear.",
    "Day 3 of 5. Channel: 10 of 10 measures left. Tonight: cloudy.",
    "Day 4 of 5. Channel: 8 of 8 measures left. Tonight: clear.",
    "Day 5 of 5. Ice that isn't cut today is lost.",
    "Early May: 2 buyers at 2 a kg. Heat ahead: 1. Prices to come: 3, 4, 5, 7, 9.",
    "Late May: 4 buyers at 3 a kg. Heat ahead: 2. Prices to come: 4, 5, 7, 9.",
    "Early June: 4 buyers at 4 a kg. Heat ahead: 1. Prices to come: 5, 7, 9.",
    "Late June: 4 buyers at 5 a kg. Heat ahead: 3. Prices to come: 7, 9.",
    "Early July: 6 buyers at 7 a kg. Heat ahead: 2. Prices to come: 9.",
  ]
}

test "the board shows the odds under tonight's sky" {
  (sky, odds) = each((Sky.cloudy, "5 3 1 0"), (Sky.hazy, "6 4 2 0"), (Sky.clear, "6 5 3 1"))
  var year = steady_year(6)
  year.days[0].sky = sky
  expect draw(Game.new(2, year), names).lines()[2].ends_with(odds)
}

test "the board gives nothing away about tonight's frost" {
  var mild = Game.new(2, steady_year(1)), bitter = Game.new(2, steady_year(6))
  _ = mild.play(0, :water(0, 3))
  _ = bitter.play(0, :water(0, 3))
  expect draw(mild, names) == draw(bitter, names)
}

// Each player makes all the ice they can, keeps it in a column of their own, and sells it.
fn thrifty_move(game: Game) -> Move {
  if game.phase is :summer(_) { return game.steward_move() }
  own = game.turn
  if game.yard.ponds[own] is :ice(_, _) { return :cut(own, [own]) }
  if game.yard.ponds[own] is :dry and game.yard.left >= 4 { return :water(own, 4) }
  if game.pit.stacks[own].straw < 3 { :straw(own) } else { :pass }
}

test "the board fits 80 columns when four players with long names are all rich" {
  var game = Game.new(4, steady_year(6))
  while game.phase is not :over and game.coins.any(coins => coins < 1000) {
    _ = game.play(game.turn, thrifty_move(game))
  }

  expect game.phase is not :over
  expect draw(game, longest_names).lines().filter(line => line.size > 80) == []
}

test "every board of a well played game fits 80 columns" (players: PlayerCount, seed: u32) {
  var dice = random.new(seed)
  var year = weather.roll_year(edit dice)
  if each(true, false) { year.days = steady_year(6).days }

  var game = Game.new(players, year)
  while game.phase is not :over {
    expect draw(game, longest_names[..players]).lines().filter(line => line.size > 80) == []
    _ = game.play(game.turn, thrifty_move(game))
  }
}
