// What the tests of several modules start from.
import ./game { Game, Move }
import ./weather { Day, Frost, Year, winter_days }

// A year of clear nights that all have the same frost, and a channel that runs well.
pub fn steady_year(frost: Frost) -> Year {
  Year { days: [Day { flow: 4, sky: :clear, frost }; winter_days], heats: [1, 1, 2, 2, 3] }
}

// A legal move for the player on turn. Players who always make it pile their ice on each other's
// in three columns, hold it through May, and then sell.
pub fn busy_move(game: Game) -> Move {
  if game.phase is :summer(market) {
    column = game.pit.uncovered(game.turn).last() else panic("a player on turn has a block to sell")
    return if market is :early_may | :late_may { :pass } else { :sell(column) }
  }

  ponds = game.yard.ponds
  if ponds.find_where(pond => pond is :ice(owner, _) and owner == game.turn) is some(frozen) {
    return :cut(frozen, [1 + frozen % 3])
  }

  if game.yard.left >= 3 and ponds.find(:dry) is some(dry) { return :water(dry, 3) }
  if game.pit.stacks.find_where(stack => stack.straw < 2) is some(bare) {
    :straw(bare)
  } else {
    :pass
  }
}
