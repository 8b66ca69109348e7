// The terms that the claims about a game use. None of this is built. It's written from what the
// `rules` command tells players, and apart from the code, so that one slip can't change both.
part of game

// Whether `after` is what a move makes of `before`, with the weather if the move ends a round.
spec fn follows_rules(before: Game, after: Game, player: Player, move: Move) -> Bool {
  round_follows(before, after)
    and channel_follows(before, after, move)
    and ponds_follow(before, after, player, move)
    and blocks_follow(before, after, player, move)
    and cover_follows(before, after, move)
}

// No round comes twice. None is skipped either, except that summer ends when the pit is empty.
spec fn round_follows(before: Game, after: Game) -> Bool {
  has_run_out = round_of(before) >= 4 and after.pit.stacks.all(stack => stack.blocks.is_empty())
  after.phase == before.phase
    or round_of(after) == if has_run_out { 11 } else { round_of(before) + 1 }
}

// The supply comes once, in the morning, and then only goes down by what's drawn.
spec fn channel_follows(before: Game, after: Game, move: Move) -> Bool {
  if after.phase != before.phase { return after.yard.left == supply_of(after) }
  after.yard.left == before.yard.left - water_drawn(move)
}

// A pond only changes if it's filled or cut, or by that night's sky and frost.
spec fn ponds_follow(before: Game, after: Game, player: Player, move: Move) -> Bool {
  every at, pond in after.yard.ponds {
    worked = pond_after(before, at, player, move)
    if before.phase is :winter(day) and day < 4 and after.phase != before.phase {
      night = before.year.days[day]
      pond == yard.overnight(worked, after.yard.walls[at / 2], night.sky, night.frost)
    } else {
      pond == worked
    }
  }
}

// In winter the pit only gains the blocks that are cut. In summer it loses the block that's sold,
// and it melts once as each market but the last closes, at the heat that was announced.
spec fn blocks_follow(before: Game, after: Game, player: Player, move: Move) -> Bool {
  after.pit.stacks.size == before.pit.stacks.size and every column, stack in after.pit.stacks {
    stack.blocks
      == if before.phase is :winter(_) {
        before.pit.stacks[column].blocks + blocks_cut(before, column, player, move)
      } else if after.phase != before.phase and heat_after(before) is some(heat) {
        pit.after_heat(stacks_after_sale(before, move), column, heat)
      } else {
        stacks_after_sale(before, move)[column].blocks
      }
  }
}

// Straw and walls go up by one when they're worked on, and never come down.
spec fn cover_follows(before: Game, after: Game, move: Move) -> Bool {
  if after.players != before.players { return false }
  is_straw_right = every column, stack in after.pit.stacks {
    packed = if move is :straw(at) and at == column { 1 } else { 0 }
    stack.straw == before.pit.stacks[column].straw + packed
  }

  is_straw_right and every wall, height in after.yard.walls {
    raised = if move is :wall(pond) and pond / 2 == wall { 1 } else { 0 }
    height == before.yard.walls[wall] + raised
  }
}

// Rounds 0 to 4 are winter's days, 5 to 10 are the markets, and 11 is the end.
spec fn round_of(game: Game) -> Int {
  match game.phase {
    :winter(day) => day
    :summer(market) => 5 + Int(market)
    :over => 11
  }
}

pub spec fn nights_fallen(current: Game) -> Int {
  if current.phase is :winter(day) { day } else { 4 }
}

spec fn markets_opened(current: Game) -> Int {
  match current.phase {
    :winter(_) => 0
    :summer(market) => Int(market) + 1
    :over => 6
  }
}

pub spec fn is_two_markets_ahead(later: Game, earlier: Game) -> Bool {
  later.phase is :summer(_) and markets_opened(later) - markets_opened(earlier) >= 2
}

// The measures that the weather brings down the channel in this round.
spec fn supply_of(game: Game) -> Int {
  if game.phase is :winter(day) and day < 4 { game.year.days[day].flow * game.players } else { 0 }
}

spec fn water_drawn(move: Move) -> Int {
  if move is :water(_, depth) { depth } else { 0 }
}

// A pond as a move leaves it, before any night falls.
spec fn pond_after(game: Game, at: Int, player: Player, move: Move) -> Pond {
  match move {
    :water(pond, depth) if pond == at => :water(player, depth)
    :cut(pond, _) if pond == at => :dry
    else => game.yard.ponds.get(at) else :dry
  }
}

// How many blocks a cut puts on a column.
spec fn cut_onto(game: Game, column: Int, pond: Int, named: [Size]) -> Int {
  if named.size != 1 { return named.count(each => each == column) }
  if named[0] == column and game.yard.ponds.get(pond) is some(:ice(_, depth)) { depth } else { 0 }
}

spec fn fresh_blocks(owner: Player, count: Int) -> [Block] {
  range_list(0, count).map(_ => Block { owner, kg: 30 })
}

spec fn blocks_cut(game: Game, column: Int, player: Player, move: Move) -> [Block] {
  :cut(pond, named) = move else return []
  fresh_blocks(player, cut_onto(game, column, pond, named))
}

// The pit as a move in summer leaves it, before any of it melts.
spec fn stacks_after_sale(game: Game, move: Move) -> [Stack] {
  stacks = game.pit.stacks
  if move is :sell(column) and stacks.get(column) is some(stack) and stack.blocks.size > 0 {
    stacks.with_item_at(column, Stack { ..stack, blocks: stack.blocks[..stack.blocks.size - 1] })
  } else {
    stacks
  }
}

// The heat that follows this round. Only the first five markets have one.
spec fn heat_after(game: Game) -> Heat? {
  if 5 <= round_of(game) < 10 { game.year.heats[round_of(game) - 5] } else { none }
}

// All the water and ice there is, in measures and blocks, which count the same.
spec fn stock_of(game: Game) -> Int {
  game.yard.left + in_ponds(game.yard.ponds) + in_pit(game.pit.stacks)
}

spec fn in_ponds(ponds: [Pond]) -> Int {
  ponds.sum(pond => match pond {
    :dry => 0
    :water(_, depth) | :ice(_, depth) => depth
  })
}

spec fn in_pit(stacks: [Stack]) -> Int { stacks.sum(stack => stack.blocks.size) }

pub spec fn is_allowed(game: Game, player: Player, move: Move) -> Bool {
  refusal_of(game, player, move) is none
}

// Why a move is refused, or none if it's legal.
pub spec fn refusal_of(game: Game, player: Player, move: Move) -> Refusal? {
  if game.phase is :over { return :no_game }
  if player != game.turn { return :not_your_turn }
  if game.phase is :winter(_) and move is :sell(_) { return :not_summer }
  if game.phase is :summer(_) and move is not (:sell(_) | :pass) { return :not_winter }
  match move {
    :water(pond, depth) => {
      contents = game.yard.ponds.get(pond) else return :no_such_pond
      if contents is not :dry { return :pond_in_use }
      if depth > game.yard.left { :not_enough_water } else { none }
    }
    :wall(pond) => {
      height = game.yard.walls.get(pond / 2) else return :no_such_pond
      if height == 2 { :wall_finished } else { none }
    }
    :cut(pond, columns) => {
      contents = game.yard.ponds.get(pond) else return :no_such_pond
      :ice(owner, depth) = contents else return :no_ice
      if owner != player { return :not_your_ice }
      if columns.size != 1 and columns.size != depth { return :wrong_column_count }
      if columns.any(column => column >= game.pit.stacks.size) { :no_such_column } else { none }
    }
    :straw(column) => {
      stack = game.pit.stacks.get(column) else return :no_such_column
      if stack.straw == 3 { :straw_full } else { none }
    }
    :sell(column) => {
      stack = game.pit.stacks.get(column) else return :no_such_column
      if pit.is_on_top(stack, player) { return none }
      if stack.blocks.any(block => block.owner == player) { :block_covered } else { :no_block }
    }
    :pass => none
  }
}

// The turn goes to the next seat that can move, and the round ends just when none can. Each round
// is opened by the next seat, with three workers each.
pub spec fn turn_follows(before: Game, after: Game, player: Player, move: Move) -> Bool {
  if player >= before.players { return false }
  left = if move is :pass { 0 } else { before.workers[player] - 1 }
  workers = workers_of(before).with_item_at(player, left)
  buyers = before.buyers - if move is :sell(_) { 1 } else { 0 }
  next = first_to_move(before.phase, workers, buyers, stacks_after_sale(before, move), player + 1)
  turn_passes(before, after, workers, buyers, next)
}

spec fn turn_passes(before: Game, after: Game, workers: [Int], buyers: Int, next: Int?) -> Bool {
  if next is some(seat) {
    return after.phase == before.phase
      and after.turn == seat
      and workers_of(after) == workers
      and after.buyers == buyers
  }

  after.phase != before.phase
    and after.workers.all(each => each == 3)
    and after.buyers
      == (if after.phase is :summer(market) {
        market.buyers_per_player * after.players
      } else {
        buyers
      })
    and after.turn == (first_in(after, round_of(after)) else before.turn)
}

spec fn workers_of(game: Game) -> [Int] { game.workers.map(each => Int(each)) }

spec fn first_in(game: Game, start: Int) -> Int? {
  first_to_move(game.phase, workers_of(game), game.buyers, game.pit.stacks, start)
}

spec fn first_to_move(
  phase: Phase,
  workers: [Int],
  buyers: Int,
  stacks: [Stack],
  start: Int,
) -> Int? {
  if workers.is_empty() { return none }
  seats = [start, start + 1, start + 2, start + 3].map(seat => seat % workers.size)
  seats.first_where(seat => can_move(phase, workers, buyers, stacks, seat))
}

spec fn can_move(phase: Phase, workers: [Int], buyers: Int, stacks: [Stack], seat: Int) -> Bool {
  has_sale =
    buyers > 0 and stacks.any(stack => stack.blocks.last() is some(top) and top.owner == seat)
  workers.get(seat) is some(left)
    and left > 0
    and (phase is :winter(_) or (phase is :summer(_) and has_sale))
}

// What holds between moves, though not partway through one.
pub spec fn is_playable(game: Game) -> Bool {
  (game.phase is :over or has_move(game, game.turn)) and are_coins_bounded(game)
}

pub spec fn is_under_way(game: Game) -> Bool { is_playable(game) and game.phase is not :over }

// No game lasts longer than this, since a round has at most 12 workers.
pub spec fn moves_left(game: Game) -> Int { 13 * (11 - round_of(game)) + game.workers.sum() }

spec fn has_move(game: Game, player: Int) -> Bool {
  can_move(game.phase, workers_of(game), game.buyers, game.pit.stacks, player)
}

// No worker earns more than 30 kg at 9 coins. This is only here to show that coins can't overflow.
spec fn are_coins_bounded(game: Game) -> Bool {
  every player, coins in game.coins {
    coins + 270 * game.workers[player] <= 270 * 3 * (round_of(game) + 1)
  }
}

// What players are told of a move, and of the end of the round if it brings that about.
pub spec fn events_of(before: Game, after: Game, player: Player, move: Move) -> [Event] {
  ponds = range_list(0, before.yard.ponds.size).map(at => pond_after(before, at, player, move))
  [move_event(before, player, move)]
    + round_events(before, ponds, stacks_after_sale(before, move), after)
}

spec fn move_event(game: Game, player: Player, move: Move) -> Event {
  match move {
    :water(pond, depth) => :filled(player, pond, depth)
    :wall(pond) => :raised(player, pond, (game.yard.walls.get(pond / 2) else 0) + 1)
    :cut(pond, named) => {
      if named is [only] and game.yard.ponds.get(pond) is some(:ice(_, depth)) {
        :stacked(player, pond, range_list(0, depth).map(_ => only))
      } else {
        :stacked(player, pond, named)
      }
    }
    :straw(column) => :packed(player, column)
    :sell(column) => {
      kg: Weight = game.pit.stacks.get(column)?.blocks.last()?.kg else 0
      :sold(player, column, kg, if game.phase is :summer(market) { kg * market.price } else { 0 })
    }
    :pass => :passed(player)
  }
}

// What's announced between rounds. `ponds` and `stacks` are as the round's last move left them.
spec fn round_events(before: Game, ponds: [Pond], stacks: [Stack], after: Game) -> [Event] {
  if after.phase == before.phase { return [] }
  if before.phase is :winter(day) and after.phase is :winter(tomorrow) {
    sky: Sky? = if tomorrow < 4 { before.year.days[tomorrow].sky } else { none }
    return [
      :night(before.year.days[day].frost, night_report(ponds, after.yard.ponds)),
      :morning(tomorrow, after.yard.supplied, sky),
    ]
  }

  opening: Event = if after.phase is :summer(market) {
    :market_opened(market, after.buyers)
  } else {
    :ended
  }

  heat = heat_after(before) else return [opening]
  [melt_event(heat, stacks, after.pit.stacks), opening]
}

spec fn melt_event(heat: Heat, before: [Stack], after: [Stack]) -> Event {
  kg = Int.of(pit.kg_in(before) - pit.kg_in(after)) else 0
  gone = Int.of(in_pit(before) - in_pit(after)) else 0
  :melted(heat, kg, gone)
}

spec fn night_report(evening: [Pond], morning: [Pond]) -> [Batch] {
  claim result.size <= evening.size

  last = evening.last() else return []
  at = evening.size - 1
  earlier = night_report(evening[..at], morning)
  :water(owner, depth) = last else return earlier
  pond = Size.of(at) else return earlier
  earlier + [Batch { pond, owner, depth, has_frozen: morning.get(at) is not some(:dry) }]
}

// This and the next two are for secrecy.stet.
pub spec fn differ_only_in_frost(one: Game, other: Game) -> Bool {
  one == Game { ..other, year: one.year }
    and one.year.heats == other.year.heats
    and every day in 0..5 {
      one.year.days[day].flow == other.year.days[day].flow
        and one.year.days[day].sky == other.year.days[day].sky
    }
}

pub spec fn frost_tonight(game: Game) -> Frost? {
  if game.phase is :winter(day) and day < 4 { game.year.days[day].frost } else { none }
}

// Two games that stand the same, with the same sky forecast for tonight or the same heat ahead.
// Today's supply is in the yard. All the rest of their weather may differ.
pub spec fn look_the_same(one: Game, other: Game) -> Bool {
  one == Game { ..other, year: one.year } and match one.phase {
    :winter(day) => day == 4 or one.year.days[day].sky == other.year.days[day].sky
    else => heat_after(one) == heat_after(other)
  }
}
