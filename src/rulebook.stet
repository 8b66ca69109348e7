// The terms that the claims in game.stet use. None of this is built. It's written from what the
// `rules` command tells players, and apart from the code, so that one slip can't change both.
part of game

// Rounds 0 to 4 are winter's days, 5 to 10 are the markets, and 11 is the end.
spec fn round_of(game: Game) -> Int {
  match game.phase {
    :winter(day) => day
    :summer(market) => 5 + Int(market)
    :over => 11
  }
}

// The measures that the weather brings down the channel in this round.
spec fn supply_of(game: Game) -> Int {
  if game.phase is :winter(day) and day < 4 { game.year.days[day].flow * game.players } else { 0 }
}

spec fn water_drawn(move: Move) -> Int {
  if move is :water(_, depth) { depth } else { 0 }
}

// A pond as a move leaves it, before any night falls.
spec fn pond_after(game: Game, at: Int, player: Player, move: Move) -> Pond {
  match move {
    :water(pond, depth) if pond == at => :water(player, depth)
    :cut(pond, _) if pond == at => :dry
    else => game.yard.ponds.get(at) else :dry
  }
}

// How many blocks a cut puts on a column.
spec fn cut_onto(game: Game, column: Int, pond: Int, named: [Size]) -> Int {
  if named.size != 1 { return named.count(each => each == column) }
  if named[0] == column and game.yard.ponds.get(pond) is some(:ice(_, depth)) { depth } else { 0 }
}

spec fn fresh_blocks(owner: Player, count: Int) -> [Block] {
  range_list(0, count).map(_ => Block { owner, kg: 30 })
}

spec fn blocks_cut(game: Game, column: Int, player: Player, move: Move) -> [Block] {
  :cut(pond, named) = move else return []
  fresh_blocks(player, cut_onto(game, column, pond, named))
}

// The pit as a move in summer leaves it, before any of it melts.
spec fn stacks_after_sale(game: Game, move: Move) -> [Stack] {
  stacks = game.pit.stacks
  if move is :sell(column) and stacks.get(column) is some(stack) and stack.blocks.size > 0 {
    stacks.with_item_at(column, Stack { ..stack, blocks: stack.blocks[..stack.blocks.size - 1] })
  } else {
    stacks
  }
}

// The heat that follows this round. Only the first five markets have one.
spec fn heat_after(game: Game) -> Heat? {
  if 5 <= round_of(game) < 10 { game.year.heats[round_of(game) - 5] } else { none }
}
