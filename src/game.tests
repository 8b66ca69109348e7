import ./fixtures { steady_year }

// Makes each move for whoever has the turn, and returns the last one's events.
fn Game.play_all(edit self, moves: [Move]) -> ignorable List<Event> {
  var events = List<Event>()
  for move in moves { events = @play(@turn, move) }
  events
}

fn Game.pass_until(edit self, phase: Phase) {
  while @phase != phase { @play_all([:pass]) }
}

fn Game.owners(self) -> List<List<Int>> {
  @pit.stacks.map(stack => stack.blocks.map(block => Int(block.owner)))
}

test "players place three workers each in turn, and the next seat opens the next day" {
  var game = Game.new(3, steady_year(6)), turns = List<Int>()
  for column in [0, 0, 1, 1, 2, 2, 3, 3, 4, 4, 5] {
    turns.push(game.turn)
    game.play_all([:straw(column)])
  }

  expect turns == [0, 1, 2, 0, 1, 2, 0, 1, 2, 1, 2]
  expect game.phase == :winter(1)
}

test "a pass gives up the rest of the day, and the others carry on" {
  var game = Game.new(2, steady_year(6))
  game.play_all([:pass, :wall(0), :wall(0)])
  expect game.turn == 1 and game.workers == [0, 1]
}

test "a move out of turn is refused" {
  var game = Game.new(2, steady_year(6))
  expect game.play(1, :pass) fails :not_your_turn
}

test "the night reports each pond that had water" {
  var game = Game.new(2, steady_year(3))
  events = game.play_all([:water(0, 2), :water(2, 3), :pass, :pass])
  batches: List<Batch> = [
    Batch { pond: 0, owner: 0, depth: 2, has_frozen: true },
    Batch { pond: 2, owner: 1, depth: 3, has_frozen: false },
  ]
  expect events == [:passed(1), :night(3, batches), :morning(1, 8, :clear)]
}

test "cut ice goes where its owner says, a block for each measure" {
  var game = Game.new(2, steady_year(6))
  game.play_all([:water(0, 2), :water(1, 3), :pass, :pass])
  expect game.play(1, :cut(1, [0, 1])) fails :wrong_column_count
  expect game.play(1, :cut(1, [])) fails :wrong_column_count
  expect game.play(1, :cut(1, [0, 1, 5])) fails :no_such_column
  expect game.play(1, :cut(0, [0])) fails :not_your_ice

  game.play_all([:cut(1, [1, 2, 2]), :cut(0, [1])])
  expect game.owners() == [[], [1, 0, 0], [1, 1], [], []]
  expect game.play(1, :cut(1, [0])) fails :no_ice
}

test "the channel is dry on the last day of winter" {
  var game = Game.new(2, steady_year(6))
  game.pass_until(:winter(5))
  expect game.forecast() is none
  expect game.play(game.turn, :water(0, 1)) fails :not_enough_water
}
