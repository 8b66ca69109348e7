import ./fixtures { game_after, make_moves, pass_until, steady_year }
import ./pit { pit_of, set_weight }

// Returns a game for two at its first market, with these owners in each stack from the floor up.
fn summer_with(stacks: [List<Player>]) -> Game {
  var game = Game.new(2, steady_year(6))
  game.pit = pit_of(stacks)
  pass_until(edit game, :summer(:early_may))
  game
}

// Returns a game in Late July. The player who has the turn has to have a block to sell.
// This is for hard.tests. It has to be here, since no other module's tests can set a Game's fields.
pub fn last_market(
  turn: Player,
  coins: [Size],
  workers: [Size],
  buyers: Size,
  stacks: [List<(Player, Weight)>],
) -> Game {
  players = PlayerCount(coins.size)
  var pit = pit_of(stacks.map(blocks => blocks.map(((owner, _)) => owner)), players)
  for column, blocks in stacks {
    for level, (_, kg) in blocks { set_weight(edit pit, column, level, kg) }
  }

  Game {
    year: steady_year(6),
    players,
    phase: :summer(:late_july),
    turn,
    workers,
    yard: Yard.new(players, 0),
    pit,
    buyers,
    coins,
  }
}

fn Game.owners(self) -> List<List<Int>> {
  @pit.stacks.map(stack => stack.blocks.map(block => Int(block.owner)))
}

test "players place three workers each in turn, and the next seat opens the next day" {
  var game = Game.new(3, steady_year(6)), turns = List<Int>()
  for column in [0, 0, 1, 1, 2, 2, 3, 3, 4, 4, 5] {
    turns.push(game.turn)
    make_moves(edit game, [:straw(column)])
  }

  expect turns == [0, 1, 2, 0, 1, 2, 0, 1, 2, 1, 2]
  expect game.phase == :winter(1)
}

test "a pass gives up the rest of the day, and the others carry on" {
  var game = game_after([:pass, :wall(0), :wall(2)])
  expect game.turn == 1 and game.workers == [0, 1]
}

test "a move out of turn is refused" {
  var game = Game.new(2, steady_year(6))
  expect game.play(1, :pass) fails :not_your_turn
}

test "the night reports each pond that had water" {
  var game = Game.new(2, steady_year(3))
  events = make_moves(edit game, [:water(0, 2), :water(2, 3), :pass, :pass])
  batches: List<Batch> = [
    Batch { pond: 0, owner: 0, depth: 2, has_frozen: true },
    Batch { pond: 2, owner: 1, depth: 3, has_frozen: false },
  ]
  expect events == [:passed(1), :night(3, batches), :morning(1, 8, :clear)]
}

test "cut ice goes where its owner says, a block for each measure" {
  var game = game_after([:water(0, 2), :water(1, 3), :pass, :pass])
  expect game.play(1, :cut(1, [0, 1])) fails :wrong_column_count
  expect game.play(1, :cut(1, [])) fails :wrong_column_count
  expect game.play(1, :cut(1, [0, 1, 5])) fails :no_such_column
  expect game.play(1, :cut(0, [0])) fails :not_your_ice

  make_moves(edit game, [:cut(1, [1, 2, 2]), :cut(0, [1])])
  expect game.owners() == [[], [1, 0, 0], [1, 1], [], []]
  expect game.play(1, :cut(1, [0])) fails :no_ice
}

test "the channel is dry on the last day of winter" {
  var game = Game.new(2, steady_year(6))
  pass_until(edit game, :winter(4))
  expect game.forecast() is none
  expect game.play(game.turn, :water(0, 1)) fails :not_enough_water
}

test "each season has its own work" {
  var winter = Game.new(2, steady_year(6)), summer = summer_with([[0]])
  expect winter.play(0, :sell(0)) fails :not_summer
  expect summer.play(0, :straw(0)) fails :not_winter
}

test "a buried player is skipped until a sale uncovers their block" {
  var game = summer_with([[1, 0]])
  expect game.turn == 0  // Player 1 would have opened this market.
  expect game.play(0, :sell(0)) == [:sold(0, 0, 30, 60)]
  expect game.turn == 1 and game.coins == [60, 0]
}

test "a block can't be sold from under a rival's" {
  var game = summer_with([[1, 0], [1]])
  expect game.play(1, :sell(0)) fails :block_covered
}

test "a market closes when its buyers are served, and the ice melts before the next" {
  var game = summer_with([[0, 0], [1, 1]])
  events = make_moves(edit game, [:sell(1), :sell(0)])
  expect events == [:sold(0, 0, 30, 60), :melted(1, 20, 0), :market_opened(:late_may, 4)]
  expect game.play(0, :sell(0)) == [:sold(0, 0, 20, 60)]
}

test "a player who passes stays out of that market, even if their block is uncovered" {
  var game = summer_with([[1], [1, 0]])
  make_moves(edit game, [:pass, :sell(1)])
  expect game.phase == :summer(:late_may)
}

test "ice in the heart of the pit reaches late July whole" {
  var game = summer_with([[0, 0, 0], [0, 0, 0], [1, 0, 0], [0, 0, 0], [0, 0, 0]])
  for column in [1, 1, 1, 2, 2, 2, 3, 3, 3] { game.pit.pack_straw(column) }
  pass_until(edit game, :summer(:late_july))
  expect game.pit.stacks[2].blocks[0].kg == 30

  // In the bare outer stack, one open side cost 5 + 5 + 10 + 10 kg by early July.
  expect game.pit.stacks[0].blocks.is_empty()
  while game.turn == 0 { make_moves(edit game, [:sell(2)]) }
  make_moves(edit game, [:sell(2)])
  expect game.coins[1] == 270
}

test "the game ends when the ice is gone, and the most coins win" {
  var game = summer_with([[0], [], [1]])
  events = make_moves(edit game, [:sell(2), :pass, :sell(0)])
  expect events.last() == :ended and game.coins == [45, 60] and game.leaders() == [1]
  expect game.play(game.turn, :pass) fails :no_game
}

test "a winter without ice ends in a tie" {
  var game = Game.new(3, steady_year(1))
  pass_until(edit game, :over)
  expect game.leaders() == [0, 1, 2]
}

test "the steward digs out the ice that's under an absent player's" {
  var game = summer_with([[1, 0]])
  while game.turn == 0 { make_moves(edit game, [game.steward_move()]) }
  expect game.phase == :summer(:early_may) and game.pit.uncovered(1) == [0]
}
