// Builds a pit of fresh blocks from each stack's owners, from the floor up.
pub fn pit_of(stacks: [List<Player>], players: PlayerCount = 2) -> Pit {
  var pit = Pit.new(players)
  for column, owners in stacks {
    for owner in owners { pit.stack(owner, column) }
  }

  pit
}

// No other module's tests can change a block themselves.
pub fn set_weight(edit pit: Pit, column: Size, level: Size, kg: Weight) {
  pit.stacks[column].blocks[level].kg = kg
}

fn Pit.weights(self) -> List<List<Int>> {
  @stacks.map(stack => stack.blocks.map(block => Int(block.kg)))
}

test "outer blocks melt first, and an enclosed one not at all" {
  var pit = pit_of([[0], [1, 0], [0], [], [1]])
  pit.melt(1)
  expect pit.weights() == [[20], [30, 15], [20], [], [15]]
}

test "straw slows the melting of its own stack, whoever's blocks are in it" {
  var pit = pit_of([[0, 1], [], [0, 1], [], [0, 1]])
  for column in [2, 4, 4, 4] { pit.pack_straw(column) }
  expect pit.pack_straw(4) fails :straw_full
  expect pit.pack_straw(5) fails :no_such_column
  pit.melt(2)
  expect pit.weights() == [[10], [], [14, 6], [], [22, 18]]
}

test "straw outlasts a sale, the heat and the last block in its column" {
  var pit = pit_of([[0, 0]])
  pit.pack_straw(0)
  _ = pit.take_top(0, 0)
  pit.melt(1)
  expect pit.stacks[0] == Stack { blocks: [Block { owner: 0, kg: 18 }], straw: 1 }
  pit.melt(3)
  expect pit.stacks[0] == Stack { blocks: [], straw: 1 }
}

test "a block that melts away covers its neighbors until then, and those above it settle" {
  var pit = pit_of([[0, 1], [0, 0], [0]])
  set_weight(edit pit, column: 0, level: 0, kg: 2)
  pit.melt(1)
  expect pit.weights() == [[20], [30, 20], [20], [], []]
  expect pit.stacks[0].blocks[0].owner == 1
}

test "a block can be taken only from the top, and only by its owner" {
  var pit = pit_of([[0, 1], [1]])
  expect pit.uncovered(0) == [] and pit.uncovered(1) == [0, 1]
  expect pit.take_top(0, 0) fails :block_covered
  expect pit.take_top(0, 1) fails :no_block
  expect pit.take_top(0, 2) fails :no_block
  expect pit.take_top(0, 5) fails :no_such_column

  expect pit.take_top(1, 0) == Block { owner: 1, kg: 30 }
  expect pit.take_top(0, 0) == Block { owner: 0, kg: 30 }
  expect pit.take_top(0, 0) fails :no_block
}

type Column = Int where 0 <= it < 5

test "who owns the blocks makes no difference to how they melt" (
  blocks: List<(Column, Player, Player)>,
  heats: [Heat; 5],
) {
  var one = Pit.new(2), other = Pit.new(2)
  for (column, owner, other_owner) in blocks {
    one.stack(owner, column)
    other.stack(other_owner, column)
  }

  for heat in heats {
    one.melt(heat)
    other.melt(heat)
    expect one.weights() == other.weights()
  }
}
