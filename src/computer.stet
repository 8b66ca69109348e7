// The computer players. They're shown the game just as its board shows it, and nothing of the
// table, so they can't know the weather to come or tell a person from a computer.
import ./easy
import ./game { Game, Move }
import ./hard

pub type Level = easy | hard

// Returns a move for the player who has the turn.
pub fn choose(level: Level, current: Game) -> Move {
  proved require game.is_under_way(current)
  claim game.is_allowed(current, current.turn, result)
  claim never panics
  claim terminates

  known = current.as_announced()
  match level {
    :easy => easy.choose(known)
    :hard => hard.choose(known)
  }
}
