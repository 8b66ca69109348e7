// The hard computer player. While there are freezing nights to come, it picks a job by the ice that
// it can expect from it. It settles all else, such as where to stack and when to sell, by playing
// each choice out to the end of the game. At the last market, a sure win comes before any of that.
import ./easy
import ./game { Game, Move, workers_per_round }
import ./pit { max_straw }
import ./weather { Sky, die_sides, winter_days }
import ./yard { Depth, Height, freezing_odds, max_depth, max_wall_height, ponds_per_wall }

// What winter work is worth to it, in points that were tuned by play.
const per_block_frozen = 100
const per_pond_frozen = -40   // It takes a worker to cut.
const per_measure_drawn = 20  // No rival can have it.
const per_block_cut = 80      // Ice can wait in its pond, but the channel's water can't.
const per_night_shaded = 10
const per_bale = 5

// Returns a move for the player who has the turn. It plays on in whatever weather `current` has, so
// that must only be what has been announced.
pub fn choose(current: Game) -> Move {
  proved require game.is_under_way(current)
  claim game.is_allowed(current, current.turn, result)
  claim never panics
  claim terminates

  // A sure win comes first, and then the winter work that scores most. Playing on decides among the
  // moves that are left, and the first of them takes a tie.
  var moves = options(current)
  if current.phase is :summer(:late_july) { prefer_sure_wins(edit moves, current) }
  if current.forecast() is some(sky) { prefer_most_points(edit moves, current, sky) }

  var best = Move.pass, best_lead = Int.min_value()
  for move in moves {
    lead = final_lead(current, move)
    if lead > best_lead {
      best = move
      best_lead = lead
    }
  }

  best
}

spec fn can_choose_from(current: Game, moves: [Move]) -> Bool {
  not moves.is_empty() and every move in moves { game.is_allowed(current, current.turn, move) }
}

// Lists the legal moves that it considers.
fn options(current: Game) -> List<Move> {
  proved require game.is_under_way(current)
  claim can_choose_from(current, result)
  claim never panics

  var moves: List<Move> = [:pass]
  if current.phase is :summer(_) {
    for column in current.pit.uncovered(current.turn) { moves.push(:sell(column)) }
    return moves
  }

  for pond, contents in current.yard.ponds {
    if contents is :dry {
      for depth in 1..=min(current.yard.left, max_depth) { moves.push(:water(pond, depth)) }
    }

    if contents is :ice(owner, depth) and owner == current.turn {
      for columns in stackings(depth, current.pit.stacks.size) { moves.push(:cut(pond, columns)) }
    }

    can_raise = current.yard.shade(pond) < max_wall_height and current.forecast() is not none
    if can_raise and pond % ponds_per_wall == 0 { moves.push(:wall(pond)) }
  }

  for column, stack in current.pit.stacks {
    if stack.straw < max_straw { moves.push(:straw(column)) }
  }

  moves
}

// The blocks go either on one column or side by side.
fn stackings(blocks: Depth, width: Size) -> List<List<Size>> {
  claim every way in result { way.size == blocks and way.all(column => column < width) }

  var ways = List<List<Size>>()
  for first in 0..width {
    ways.push(List.filled(blocks, first))
    if blocks > 1 and first + blocks <= width {
      ways.push(List.filled_by(blocks, at => first + at))
    }
  }

  ways
}

// Keeps just the moves that win for sure, if there are any.
fn prefer_sure_wins(edit moves: List<Move>, current: Game) {
  proved require game.is_playable(current) and can_choose_from(current, moves)
  claim can_choose_from(current, moves)
  claim never panics

  wins = moves.filter(move => is_sure_win(current, move))
  if not wins.is_empty() { moves = wins }
}

// Whether the player can win outright by this move and more of their own in this round, with no
// rival getting a turn.
fn is_sure_win(current: Game, move: Move) -> Bool {
  proved require game.is_playable(current) and game.is_allowed(current, current.turn, move)
  claim never panics
  claim terminates

  var positions: List<Game> = [after_move(current, move)]
  for _ in 0..workers_per_round {
    invariant every position in positions { game.is_playable(position) }

    var later = List<Game>()
    for position in positions {
      if position.phase is :over {
        if position.leaders() == [current.turn] { return true }
      } else if position.turn == current.turn {
        for next in options(position) { later.push(after_move(position, next)) }
      }
    }

    positions = later
  }

  false
}

// Keeps just the moves that score most, with a night of this sky to come.
fn prefer_most_points(edit moves: List<Move>, current: Game, sky: Sky) {
  proved require current.phase is :winter(_) and can_choose_from(current, moves)
  claim can_choose_from(current, moves)
  claim never panics

  var best = List<Move>(), most_points = Int.min_value()
  for done, move in moves {
    invariant if done == 0 { most_points == Int.min_value() } else { not best.is_empty() }

    points = points_for(current, move, sky)
    if points > most_points {
      best.clear()
      most_points = points
    }

    if points == most_points { best.push(move) }
  }

  moves = best
}

// What a job is worth, with a night of this sky to come.
fn points_for(current: Game, move: Move, sky: Sky) -> Int {
  proved require current.phase is :winter(_) and game.is_allowed(current, current.turn, move)
  claim never panics

  match move {
    :water(pond, depth) => {
      expected_points(depth, current.yard.shade(pond), sky) + per_measure_drawn * depth
    }
    :wall(pond) => wall_points(current, pond, sky)
    :cut(_, columns) => per_block_cut * columns.size
    :straw(_) => per_bale
    :sell(_) | :pass => 0
  }
}

// What a pond of water is worth, by its odds of freezing tonight.
fn expected_points(depth: Depth, shade: Height, sky: Sky) -> Int {
  freezing_odds(depth, shade, sky) * (per_block_frozen * depth + per_pond_frozen) / die_sides
}

// A wall helps the water that's behind it tonight, even a rival's, and then stays for later nights.
fn wall_points(current: Game, pond: Size, sky: Sky) -> Int {
  :winter(day) = current.phase else panic("walls are raised in winter")
  shade = current.yard.shade(pond)
  first = pond - pond % ponds_per_wall
  var points = per_night_shaded * (winter_days - 2 - day)
  for contents in current.yard.ponds[first..first + ponds_per_wall] {
    :water(owner, depth) = contents else continue
    gain = expected_points(depth, shade + 1, sky) - expected_points(depth, shade, sky)
    points += if owner == current.turn { gain } else { -gain / (current.players - 1) }
  }

  points
}

// How many coins the player would end up ahead of their best rival, if they made this move and then
// everyone played like an easy player.
fn final_lead(current: Game, move: Move) -> Int {
  proved require game.is_playable(current) and game.is_allowed(current, current.turn, move)
  claim never panics
  claim terminates

  var trial = after_move(current, move)
  while trial.phase is not :over {
    decreases game.moves_left(trial)

    next = easy.choose(trial)
    trial = after_move(trial, next)
  }

  var best_rival = 0
  for player, coins in trial.coins {
    if player != current.turn { best_rival = max(best_rival, coins) }
  }

  trial.coins[current.turn] - best_rival
}

fn after_move(take position: Game, move: Move) -> Game {
  proved require game.is_playable(position) and game.is_allowed(position, position.turn, move)
  claim game.is_playable(result) and game.moves_left(result) < game.moves_left(old position)
  claim never panics

  _ = position.play(position.turn, move) catch why { panic("a legal move was refused: {why.name}") }
  position
}
