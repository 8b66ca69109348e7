// The easy computer player, who follows a fixed list of habits.
import ./game { Game, Move }
import ./pit { Pit }
import ./yard { Depth, max_wall_height }

const usual_depth = 3

// Returns a move for the player who has the turn.
pub fn choose(current: Game) -> Move {
  proved require game.is_under_way(current)
  claim game.is_allowed(current, current.turn, result)
  claim never panics
  claim terminates

  me = current.turn
  if current.phase is :summer(_) {
    return :sell(current.pit.uncovered(me).first() else panic("a player on turn has ice to sell"))
  }

  yard = current.yard
  for pond, contents in yard.ponds {
    if contents is :ice(owner, depth) and owner == me {
      return :cut(pond, shortest_columns(current.pit, depth))
    }
  }

  if yard.left > 0 and yard.ponds.find(:dry) is some(pond) {
    return :water(pond, min(yard.left, usual_depth))
  }

  for pond, contents in yard.ponds {
    if contents is :water(owner, _) and owner == me and yard.shade(pond) < max_wall_height {
      return :wall(pond)
    }
  }

  :pass
}

// Puts each block in turn on the shortest column, the leftmost if they tie.
fn shortest_columns(pit: Pit, blocks: Depth) -> List<Size> {
  proved require not pit.stacks.is_empty()
  claim result.size == blocks and result.all(column => column < pit.stacks.size)
  claim never panics

  var heights = pit.stacks.map(stack => Int(stack.blocks.size)), columns = List<Size>()
  for _ in 0..blocks {
    column = heights.find_min_by(height => height) else panic("a pit has columns")
    heights[column] += 1
    columns.push(column)
  }

  columns
}
