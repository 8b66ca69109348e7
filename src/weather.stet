// A year's weather. It's all rolled before the game begins, so the rules need no randomness.
import random

pub const winter_days = 5
const summer_spells = 5  // one between each two markets

// A clear sky lets a pond's heat escape, and so adds to the night's cold.
pub table Sky | cold: Int {
  cloudy      | 0
  hazy        | 1
  clear       | 2
}

pub const die_sides = 6

// The roll of a die, which players only learn once the night has fallen.
pub type Frost = Int where 1 <= it <= die_sides

// How well the channel runs, as the measures of water that it supplies for each player.
pub type Flow = Int where 3 <= it <= 5

// A winter's day, and the night after it.
pub data Day { flow: Flow, sky: Sky, frost: Frost }

// How fast ice melts in the two weeks after a market.
pub type Heat = Int where 1 <= it <= 3

pub data Year { days: [Day; winter_days], heats: [Heat; summer_spells] }

// Middling weather, which stands in for any that hasn't been announced.
pub const usual_year = Year {
  days: [Day { flow: 4, sky: :hazy, frost: 4 }; winter_days],
  heats: [1, 1, 2, 2, 3],
}

const skies: List<Sky> = [:cloudy, :hazy, :hazy, :clear, :clear, :clear]

// The lowest and highest heat of each spell.
const heat_ranges = [(1, 1), (1, 2), (1, 2), (2, 3), (2, 3)]

pub fn roll_year(edit dice: random.Rng) -> Year {
  var days = [roll_day(edit dice); winter_days], heats = [Heat(1); summer_spells]
  for day in 1..winter_days { days[day] = roll_day(edit dice) }
  for spell, (low, high) in heat_ranges { heats[spell] = dice.between(low, high) }
  Year { days, heats }
}

fn roll_day(edit dice: random.Rng) -> Day {
  Day {
    flow: dice.between(3, 5),
    sky: skies[dice.below(skies.size)],
    frost: dice.between(1, die_sides),
  }
}

test "every kind of day comes up, and July is hotter than May" {
  var dice = random.new(1)
  years = List.filled_by(200, _ => roll_year(edit dice))
  days = years.flat_map(year => copy year.days[..])
  expect Set.of(days.map(day => (day.flow, day.sky, day.frost))).size == 3 * 3 * 6
  expect years.all(year => year.heats[0] < year.heats[4])

  heats = List.filled_by(5, spell => Set.of(years.map(year => year.heats[spell])).keys().sorted())
  expect heats == [[1], [1, 2], [1, 2], [2, 3], [2, 3]]
}
