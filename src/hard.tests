import random
import ./fixtures { game_after, pass_until }
import ./game { Phase, last_market }
import ./pit { Weight }
import ./players { Player, PlayerCount }

test "it fills a pond deeper when the odds of freezing are better" {
  expect choose(game_after([], sky: :cloudy)) is :water(_, 1 | 2)
  expect choose(game_after([:wall(2), :wall(2)], sky: :clear)) is :water(2 | 3, 4)
}

test "it raises the wall over its own water, and not a rival's" {
  expect choose(game_after([:water(2, 4), :water(0, 4)])) == :wall(2)
  expect choose(game_after([:water(0, 4), :water(2, 4)])) == :wall(0)
}

test "it packs straw round its ice, holds it past the first market, and sells it for more" {
  var current = game_after([:water(0, 3), :pass, :pass]), made = List<(Phase, Move)>()
  pass_until(edit current, :winter(4))
  while current.phase is not :over {
    move: Move = if current.turn == 0 { choose(current) } else { :pass }
    if current.turn == 0 { made.push((current.phase, move)) }
    _ = current.play(current.turn, move)
  }

  expect made.any(((_, move)) => move is :straw(_)) and made.has((:summer(:early_may), :pass))
  whole_at_first_price = 3 * 30 * 2
  expect current.coins[0] > whole_at_first_price and current.pit.block_count() == 0
}

// Lets it move until the game ends or a rival has the turn, and returns its moves.
fn play_alone(edit current: Game) -> ignorable List<Move> {
  me = current.turn
  var made = List<Move>()
  while current.phase is not :over and current.turn == me {
    move = choose(current)
    _ = current.play(me, move)
    made.push(move)
  }

  made
}

test "it sells one block and passes to win, where a second would uncover a rival's" {
  var current = last_market(
    turn: 2,
    coins: [100, 688, 660],
    workers: [3, 3, 3],
    buyers: 9,
    stacks: [[], [], [], [], [], [(1, 10), (1, 10), (2, 10), (2, 6)]],
  )
  expect play_alone(edit current) == [:sell(5), :pass]
  expect current.phase is :over and current.coins == [100, 688, 714]
}

test "it sells from one column and passes to win, leaving a rival buried in another" {
  var current = last_market(
    turn: 3,
    coins: [260, 810, 981, 957],
    workers: [each(0, 3), 3, 2, 3],
    buyers: 11,
    stacks: [[], [], [], [(3, 12)], [(1, 18), (1, 18), (1, 6), (3, 6)]],
  )
  expect play_alone(edit current) == [:sell(3), :pass]
  expect current.phase is :over and current.coins == [260, 810, 981, 1065]
}

// About half of the blocks are the seller's, and at least one of those is uncovered.
fn random_stacks(
  players: PlayerCount,
  seller: Player,
  edit dice: random.Rng,
) -> List<List<(Player, Weight)>> {
  var stacks = List.filled(dice.between(1, 2 * players + 1), List<(Player, Weight)>())
  for _ in 0..dice.below(12) {
    owner: Player = if dice.below(2) == 0 { seller } else { dice.below(players) }
    stacks[dice.below(stacks.size)].push((owner, dice.between(1, 30)))
  }

  stacks[dice.below(stacks.size)].push((seller, dice.between(1, 30)))
  stacks
}

// Moves at random, and returns what that earns if it ends the game before a rival has a turn.
fn earned_alone(take current: Game, edit dice: random.Rng) -> Int? {
  me = current.turn
  at_first = current.coins[me]
  while current.phase is not :over {
    if current.turn != me { return none }
    moves = current.pit.uncovered(me).map(column => Move.sell(column)) + [:pass]
    _ = current.play(me, moves[dice.below(moves.size)])
  }

  current.coins[me] - at_first
}

test "at the last market, if any moves of its own would win by a coin, it wins on its own" (
  players: PlayerCount,
  seed: u32,
) {
  var dice = random.new(seed)
  for _ in 0..20 {
    me: Player = dice.below(players)
    stacks = random_stacks(players, me, edit dice)
    buyers = dice.between(1, 3 * players)
    var workers = List.filled_by(players, _ => Size(dice.below(4)))
    workers[me] = dice.between(1, 3)
    var coins = List.filled(players, Size(100))
    earned = earned_alone(last_market(me, coins, workers, buyers, stacks), edit dice) else continue

    coins[me] += 1
    coins[(me + dice.between(1, players - 1)) % players] += earned
    var current = last_market(me, coins, workers, buyers, stacks)
    play_alone(edit current)
    expect current.phase is :over and current.leaders() == [me]
  }
}
