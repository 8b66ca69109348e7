import random
import ./players { Player, PlayerCount }
import ./weather { Year, winter_days }

// Counts the years that a hard player in this seat wins outright, against easy players.
fn hard_wins(players: PlayerCount, seat: Player, years: Int) -> Int {
  var dice = random.new(10 * players + seat), wins = 0
  for _ in 0..years {
    var current = Game.new(players, weather.roll_year(edit dice))
    while current.phase is not :over {
      level: Level = if current.turn == seat { :hard } else { :easy }
      _ = current.play(current.turn, choose(level, current))
    }

    if current.leaders() == [seat] { wins += 1 }
  }

  wins
}

test "a hard player beats an easy one 750 times in 1,000, from the first seat" {
  set_time_limit(120s)
  expect hard_wins(2, 0, 1000) >= 750
}

test "a hard player beats an easy one 750 times in 1,000, from the second seat" {
  set_time_limit(120s)
  expect hard_wins(2, 1, 1000) >= 750
}

test "a hard player beats three easy ones 400 times in 1,000, over all seats" {
  set_time_limit(120s)
  expect [0, 1, 2, 3].sum(seat => hard_wins(4, seat, 250)) >= 400
}

// A legal move that's picked at random, which leads to positions that no computer player would.
fn careless_move(current: Game, edit dice: random.Rng) -> Move {
  loop {
    place = Size(dice.below(current.pit.stacks.size))
    move: Move = match dice.below(20) {
      0 => :pass
      1 | 2 => :wall(place)
      3 | 4 => :straw(place)
      5..=8 => :water(place, dice.between(1, 4))
      9..=12 => :sell(place)
      else => :cut(place, [dice.below(current.pit.stacks.size)])
    }

    var trial = copy current
    _ = trial.play(trial.turn, move) catch _ { continue }
    return move
  }
}

// Keeps what players have been told by this round, and takes the rest from `other`.
fn with_other_future(year: Year, other: Year, current: Game) -> Year {
  today = if current.phase is :winter(day) { Int(day) } else { winter_days }
  spells_known = if current.phase is :summer(market) { Int(market) + 1 } else { 0 }
  var mixed = other
  for day in 0..min(today + 1, winter_days - 1) {
    mixed.days[day] = year.days[day]
    if day == today { mixed.days[day].frost = other.days[day].frost }
  }

  for spell in 0..min(spells_known, year.heats.size) { mixed.heats[spell] = year.heats[spell] }
  mixed
}

test "in any position, its move is legal, and the same whatever weather is still to come" (
  level: Level,
  players: PlayerCount,
  seed: u32,
) {
  var dice = random.new(seed)
  year = weather.roll_year(edit dice)
  var current = Game.new(players, year), history = List<Move>()
  while current.phase is not :over {
    move = if dice.below(3) == 0 {
      var twin = Game.new(players, with_other_future(year, weather.roll_year(edit dice), current))
      for earlier in history { _ = twin.play(twin.turn, earlier) }
      chosen = choose(level, current)
      expect choose(level, twin) == chosen
      chosen
    } else {
      careless_move(current, edit dice)
    }

    expect current.play(current.turn, move) succeeds
    history.push(move)
  }
}
