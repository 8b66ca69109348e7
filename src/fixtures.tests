// What the tests of several modules share.
import ./command { Name }
import ./game { Event, Game, Move, Phase }
import ./weather { Day, Flow, Frost, Sky, Year, winter_days }

pub const longest_names: List<Name> = [
  "annannannann", "bobbobbobbob", "cyruscyruscy", "daradaradara",
]

// A year of clear nights that all have the same frost, and a channel that runs well.
pub fn steady_year(frost: Frost) -> Year {
  Year { days: [Day { flow: 4, sky: :clear, frost }; winter_days], heats: [1, 1, 2, 2, 3] }
}

// Makes each move for whoever has the turn, and returns the last one's events.
pub fn make_moves(edit game: Game, moves: [Move]) -> ignorable List<Event> {
  var events = List<Event>()
  for move in moves { events = game.play(game.turn, move) }
  events
}

pub fn pass_until(edit game: Game, phase: Phase) {
  while game.phase != phase { make_moves(edit game, [:pass]) }
}

// Starts a game for two, and makes these moves. `flow` and `sky` are the first day's weather.
pub fn game_after(moves: [Move], flow: Flow = 4, sky: Sky = :clear) -> Game {
  var year = steady_year(6)
  year.days[0] = Day { ..year.days[0], flow, sky }
  var game = Game.new(2, year)
  make_moves(edit game, moves)
  game
}

// A legal move for the player on turn. Players who always make it pile their ice on each other's
// in three columns, hold it through May, and then sell.
pub fn busy_move(game: Game) -> Move {
  if game.phase is :summer(market) {
    column = game.pit.uncovered(game.turn).last() else panic("a player on turn has a block to sell")
    return if market is :early_may | :late_may { :pass } else { :sell(column) }
  }

  ponds = game.yard.ponds
  if ponds.find_where(pond => pond is :ice(owner, _) and owner == game.turn) is some(frozen) {
    return :cut(frozen, [1 + frozen % 3])
  }

  if game.yard.left >= 3 and ponds.find(:dry) is some(dry) { return :water(dry, 3) }
  if game.pit.stacks.find_where(stack => stack.straw < 2) is some(bare) {
    :straw(bare)
  } else {
    :pass
  }
}

// Returns who made each of the moves that were heard.
pub fn movers_in(heard: Str) -> List<Text> {
  var movers = List<Text>()
  for line in heard.lines() {
    [name, verb, ..] = line.words().list() else continue
    if verb is "fills" | "raises" | "cuts" | "packs" | "sells" | "passes." { movers.push(name) }
  }

  movers
}
