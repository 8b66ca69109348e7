// Plays whole games against a plain model, which is written from the rules that players are given
// and calls none of the game's code.
import random
import ./board
import ./fixtures { longest_names }
import ./game { Game, Move }
import ./narration
import ./players { PlayerCount }
import ./weather { Year }

data Ice { column: Int, level: Int, owner: Int, kg: Int }
data Lease { owner: Int, depth: Int, is_frozen: Bool }

// Rounds 0 to 4 are winter, 5 to 10 are summer, and 11 is the end.
type Model {
  players: Int,
  year: Year,
  round: Int = -1,
  turn: Int = 0,
  workers: List<Int> = [],
  channel: Int = 0,
  buyers: Int = 0,
  ponds: Map<Int, Lease> = Map(),
  walls: [Int; 4] = [0; 4],
  straw: [Int; 9] = [0; 9],
  ice: List<Ice> = [],
  coins: [Int; 4] = [0; 4],
}

fn Model.has_ice_at(self, column: Int, level: Int) -> Bool {
  @ice.any(ice => ice.column == column and ice.level == level)
}

fn Model.can_sell(self, ice: Ice, player: Int) -> Bool {
  ice.owner == player and not @has_ice_at(ice.column, ice.level + 1)
}

// Returns false, and changes nothing, if the rules forbid the move.
fn Model.apply(edit self, player: Int, move: Move) -> Bool {
  if @round == 11 or player != @turn { return false }
  if move is not :pass and (move is :sell(_)) != (@round >= 5) { return false }
  match move {
    :water(pond, depth) => {
      if pond >= 2 * @players or @ponds.has(pond) or depth > @channel { return false }
      @channel -= depth
      @ponds[pond] = Lease { owner: player, depth, is_frozen: false }
    }
    :wall(pond) => {
      if pond >= 2 * @players or @walls[pond / 2] == 2 { return false }
      @walls[pond / 2] += 1
    }
    :cut(pond, columns) => {
      lease = @ponds.get(pond) else return false
      if lease.owner != player or not lease.is_frozen { return false }
      if columns.size != 1 and columns.size != lease.depth { return false }
      if columns.any(column => column > 2 * @players) { return false }
      for block in 0..lease.depth {
        column = columns[block % columns.size]
        level = @ice.count(ice => ice.column == column)
        @ice.push(Ice { column, level, owner: player, kg: 30 })
      }

      _ = @ponds.swap_remove(pond)
    }
    :straw(column) => {
      if column > 2 * @players or @straw[column] == 3 { return false }
      @straw[column] += 1
    }
    :sell(column) => {
      at = @ice.find_where(ice => ice.column == column and @can_sell(ice, player)) else return false
      @coins[player] += @ice.remove(at).kg * [2, 3, 4, 5, 7, 9][@round - 5]
      @buyers -= 1
    }
    :pass => @workers[player] = 1
  }

  @workers[player] -= 1
  @find_turn(player + 1)
  true
}

fn Model.find_turn(edit self, from: Int) {
  if @round == 11 { return }
  for seat in from..from + @players {
    player = seat % @players
    has_sale = @buyers > 0 and @ice.any(ice => @can_sell(ice, player))
    if @workers[player] > 0 and (@round < 5 or has_sale) {
      @turn = player
      return
    }
  }

  @next_round()
}

fn Model.next_round(edit self) {
  if 0 <= @round < 4 { @freeze() }
  if 5 <= @round < 10 { @melt() }
  @round += 1
  if @round >= 5 and @ice.is_empty() { @round = 11 }
  @channel = if @round < 4 { @year.days[@round].flow * @players } else { 0 }
  if 5 <= @round < 11 { @buyers = [1, 2, 2, 2, 3, 3][@round - 5] * @players }
  @workers = List.filled(@players, 3)
  @find_turn(@round)
}

fn Model.freeze(edit self) {
  night = @year.days[@round]
  sky = match night.sky {
    :cloudy => 0
    :hazy => 1
    :clear => 2
  }

  for pond, lease in copy @ponds {
    if lease.is_frozen or night.frost + sky + 2 * @walls[pond / 2] >= 2 * lease.depth {
      @ponds[pond] = Lease { ..lease, is_frozen: true }
    } else {
      _ = @ponds.swap_remove(pond)
    }
  }
}

fn Model.melt(edit self) {
  thawed = @ice.map(ice => {
    sides =
      [(-1, 0), (1, 0), (0, 1)].count(((x, y)) => not @has_ice_at(ice.column + x, ice.level + y))
    Ice { ..ice, kg: ice.kg - sides * (5 - @straw[ice.column]) * @year.heats[@round - 5] }
  })

  left = thawed.filter(ice => ice.kg > 0)
  @ice = left.map(ice => Ice {
    ..ice,
    level: left.count(other => other.column == ice.column and other.level < ice.level),
  })
}

fn ice_in(game: Game) -> List<Ice> {
  var found = List<Ice>()
  for column, stack in game.pit.stacks {
    for level, block in stack.blocks {
      found.push(Ice { column, level, owner: block.owner, kg: block.kg })
    }
  }

  found
}

// Most of these are against the rules, and some name a pond or a column that isn't there.
fn any_move(edit dice: random.Rng, players: Int) -> Move {
  place = Size(dice.below(2 * players + 2))
  match dice.below(100) {
    0 => :pass
    1..=3 => :wall(place)
    4..=6 => :straw(place)
    7..=20 => :water(place, dice.between(1, 4))
    21..=40 => :sell(place)
    else => :cut(place, List.filled_by(dice.below(5), _ => Size(dice.below(2 * players + 2))))
  }
}

test "a game agrees with the model, move by move" (players: PlayerCount, seed: u32) {
  var dice = random.new(seed)
  year = weather.roll_year(edit dice)
  var game = Game.new(players, year), model = Model { players, year }
  model.next_round()

  // These follow the ice from the channel to the buyers, without regard to the rules.
  var drawn = 0, stacked = 0, sold = 0, melted = 0
  while game.phase is not :over {
    player = if dice.below(10) == 0 { dice.below(players) } else { model.turn }
    move = any_move(edit dice, players)
    is_allowed = model.apply(player, move)
    events = game.play(player, move) catch _ { [] }
    expect events.is_empty() != is_allowed
    if not is_allowed { continue }

    expect (game.phase is :over) == (model.round == 11)
    expect game.phase is :over or game.turn == model.turn
    expect ice_in(game) == model.ice.sorted_by(ice => (ice.column, ice.level))
    expect game.coins.map(coins => Int(coins)) == model.coins[..players]

    for event in events {
      expect narration.describe(event, game, longest_names[..players]) != ""
      if event is :filled(_, _, depth) { drawn += depth }
      if event is :stacked(_, _, columns) { stacked += columns.size }
      if event is :sold(_, _, _, _) { sold += 1 }
      if event is :melted(_, _, blocks_gone) { melted += blocks_gone }
    }

    expect stacked <= drawn <= year.days[..min(model.round + 1, 4)].sum(day => day.flow * players)
    expect stacked == sold + melted + ice_in(game).size
    expect board.draw(game, longest_names[..players]).lines().all(line => line.size <= 80)
  }
}
