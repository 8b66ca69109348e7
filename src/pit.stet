// The pit that everyone's ice shares: one row of stacks, seen from the side.
import ./players { Player, PlayerCount }
import ./refusal { Refusal }
import ./weather { Heat }

pub const fresh_kg = 30
pub const max_straw = 3

// What an exposed side loses at the lowest heat. Each bale of straw saves one kilogram of it.
pub const bare_side_kg = 5

pub type Weight = Int where 0 <= it <= fresh_kg
pub type Bales = Int where 0 <= it <= max_straw

pub data Block { owner: Player, kg: Weight }

// The blocks go from the floor up, so none can hang in the air.
pub data Stack { blocks: List<Block> = [], straw: Bales = 0 }

pub type Pit { pub readonly stacks: List<Stack> }
  claim @stacks.size <= 9

pub fn Pit.new(players: PlayerCount) -> Pit {
  claim result.stacks.size == 2 * players + 1
  claim every stack in result.stacks { stack.blocks.is_empty() and stack.straw == 0 }

  Pit { stacks: List.filled(2 * players + 1, Stack {}) }
}

pub fn Pit.block_count(self) -> Int { @stacks.sum(stack => stack.blocks.size) }

pub fn Pit.total_kg(self) -> Int {
  claim result == kg_in(@stacks) and 0 <= result <= 270 << 48

  @stacks.sum(stack => stack.total_kg())
}

pub spec fn kg_in(stacks: [Stack]) -> Int {
  stacks.sum(stack => stack.blocks.sum(block => block.kg))
}

fn Stack.total_kg(self) -> Int {
  claim never panics
  claim result == @blocks.sum(block => block.kg) and 0 <= result <= 30 << 48

  @blocks.sum(block => Int(block.kg))
}

pub fn Pit.has_column(self, column: Size) -> Bool { column < @stacks.size }

// Puts a fresh block on top of a stack.
pub fn Pit.stack(edit self, owner: Player, column: Size) {
  require @has_column(column)

  // The pit gains one block of 30 kg, and nothing else in it changes.
  claim @stacks.size == (old @stacks).size
  claim @stacks[column].blocks == old @stacks[column].blocks + [Block { owner, kg: 30 }]
  claim @stacks[column].straw == old @stacks[column].straw
  claim every other, stack in @stacks { other == column or stack == (old @stacks)[other] }

  @stacks[column].blocks.push(Block { owner, kg: fresh_kg })
}

// Straw protects a whole stack, including other players' blocks and those that come later.
pub fn Pit.pack_straw(edit self, column: Size) {
  claim succeeds == (column < (old @stacks).size and old @stacks[column].straw < 3)
  claim if succeeds {
    before = old @stacks[column]
    @stacks == (old @stacks).with_item_at(column, Stack { ..before, straw: before.straw + 1 })
  }

  claim if fails { self == old self }

  if not @has_column(column) { fail Refusal.no_such_column }
  if @stacks[column].straw == max_straw { fail Refusal.straw_full }
  @stacks[column].straw += 1
}

// Returns the columns that have one of the player's blocks on top.
pub fn Pit.uncovered(self, player: Player) -> List<Size> {
  claim every column in result { column < @stacks.size and is_on_top(@stacks[column], player) }
  claim result.is_empty() == not @stacks.any(stack => is_on_top(stack, player))

  var columns = List<Size>()
  for column, stack in @stacks {
    if stack.blocks.last() is some(top) and top.owner == player { columns.push(column) }
  }

  columns
}

// Takes the seller's block off the top of a stack. Apart from melting, ice has no other way out.
pub fn Pit.take_top(edit self, seller: Player, column: Size) -> Block {
  claim succeeds == (column < (old @stacks).size and is_on_top(old @stacks[column], seller))

  // The block that leaves was the top one, and nothing else in the pit changes.
  claim if succeeds {
    result.owner == seller and old @stacks[column].blocks == @stacks[column].blocks + [result]
  }

  claim if succeeds { @stacks[column].straw == old @stacks[column].straw }
  claim @stacks.size == (old @stacks).size
  claim every other, stack in @stacks { other == column or stack == (old @stacks)[other] }
  claim if fails { self == old self }

  if not @has_column(column) { fail Refusal.no_such_column }
  edit blocks = @stacks[column].blocks
  if not blocks.any(block => block.owner == seller) { fail Refusal.no_block }
  if blocks[blocks.size - 1].owner != seller { fail Refusal.block_covered }
  blocks.remove(blocks.size - 1)
}

pub spec fn is_on_top(stack: Stack, player: Player) -> Bool {
  stack.blocks.last() is some(top) and top.owner == player
}

// Counts which of a block's top, left and right have no block against them. The pit's own walls
// give no cover, so its outer blocks melt first.
pub fn Pit.exposed_sides(self, column: Size, level: Size) -> Int {
  require @has_column(column)
  claim result == open_sides(@stacks, column, level)

  var sides = 3
  if level + 1 < @stacks[column].blocks.size { sides -= 1 }
  if column > 0 and level < @stacks[column - 1].blocks.size { sides -= 1 }
  if column + 1 < @stacks.size and level < @stacks[column + 1].blocks.size { sides -= 1 }
  sides
}

// All blocks melt at once, as they stood beforehand. Then those above a block that's gone settle.
pub fn Pit.melt(edit self, heat: Heat) {
  claim @stacks.size == (old @stacks).size
  claim every column, stack in @stacks { stack.blocks == after_heat(old @stacks, column, heat) }
  claim every column, stack in @stacks { stack.straw == (old @stacks)[column].straw }

  @stacks = List.filled_by(@stacks.size, column => Stack {
    blocks: @thawed(column, heat).filter(block => block.kg > 0),
    straw: @stacks[column].straw,
  })
}

// Returns a stack's blocks as the heat would leave them, with a weight of 0 for any that's gone.
fn Pit.thawed(self, column: Size, heat: Heat) -> List<Block> {
  require @has_column(column)
  claim result == shrunk(@stacks, column, heat)

  // Ice never grows, a block that's enclosed loses nothing, and no straw saves one that isn't.
  claim every level, block in @stacks[column].blocks {
    if open_sides(@stacks, column, level) == 0 or block.kg == 0 {
      result[level].kg == block.kg
    } else {
      result[level].kg < block.kg
    }
  }

  stack = @stacks[column]
  kg_per_side = (bare_side_kg - stack.straw) * heat
  List.filled_by(stack.blocks.size, level => {
    block = stack.blocks[level]
    Block { ..block, kg: max(block.kg - @exposed_sides(column, level) * kg_per_side, 0) }
  })
}

// The melting rule: the blocks that a spell of heat leaves in a column, from the floor up.
pub spec fn after_heat(stacks: [Stack], column: Int, heat: Heat) -> [Block] {
  shrunk(stacks, column, heat).filter(block => block.kg > 0)
}

spec fn shrunk(stacks: [Stack], column: Int, heat: Heat) -> [Block] {
  stack = stacks.get(column) else return []
  range_list(0, stack.blocks.size).map(level => {
    loss = open_sides(stacks, column, level) * (5 - stack.straw) * heat
    Block { owner: stack.blocks[level].owner, kg: max(stack.blocks[level].kg - loss, 0) }
  })
}

// These see where the blocks are, but not whose they are.
spec fn open_sides(stacks: [Stack], column: Int, level: Int) -> Int {
  air(stacks, column - 1, level) + air(stacks, column + 1, level) + air(stacks, column, level + 1)
}

spec fn air(stacks: [Stack], column: Int, level: Int) -> Int {
  if 0 <= column < stacks.size and level < stacks[column].blocks.size { 0 } else { 1 }
}
