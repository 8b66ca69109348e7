// One game: whose turn it is, what each move does, and what the weather does between rounds.
// A round is a winter's day or a summer's market. In each, players place one worker at a turn.
part rulebook

import ./market { Market }
import ./pit { Block, Pit, Stack, Weight }
import ./players { Player, PlayerCount }
import ./refusal { Refusal }
import ./weather { Day, Frost, Heat, Sky, Year, winter_days }
import ./yard { Depth, Pond, Yard }

pub const workers_per_round = 3

pub type DayNumber = Int where 0 <= it < winter_days
pub type Phase = winter(day: DayNumber) | summer(market: Market) | over

// Ponds and columns are counted from 0.
pub type Move =
  | water(pond: Size, depth: Depth)
  | wall(pond: Size)
  | cut(pond: Size, columns: List<Size>)  // a column for each block, or one for all of them
  | straw(column: Size)
  | sell(column: Size)
  | pass

// What became of a pond's water overnight.
pub data Batch { pond: Size, owner: Player, depth: Depth, has_frozen: Bool }

// Something that happened, for the players to be told.
pub type Event =
  | filled(player: Player, pond: Size, depth: Depth)
  | raised(player: Player, pond: Size, height: Int)
  | stacked(player: Player, pond: Size, columns: List<Size>)
  | packed(player: Player, column: Size)
  | sold(player: Player, column: Size, kg: Weight, coins: Size)
  | passed(player: Player)
  | night(frost: Frost, batches: List<Batch>)
  | morning(day: DayNumber, supply: Size, sky: Sky?)
  | market_opened(market: Market, buyers: Size)
  | melted(heat: Heat, kg: Int, blocks_gone: Int)
  | ended

pub type Game {
  year: Year,  // This is private, since it has the rolls that are still to come.
  pub readonly players: PlayerCount,
  pub readonly phase: Phase = :winter(0),
  pub readonly turn: Player = 0,
  pub readonly workers: List<Size>,  // how many each player has left in this round
  pub readonly yard: Yard,
  pub readonly pit: Pit,
  pub readonly buyers: Size = 0,  // how many are left at this market
  pub readonly coins: List<Size>,
}
  claim @turn < @players and @workers.size == @players and @coins.size == @players
  claim @workers.all(workers => workers <= 3)
  claim @yard.walls.size == @players and @pit.stacks.size == 2 * @players + 1
  claim every stack in @pit.stacks { stack.blocks.all(block => block.owner < @players) }
  // The channel's supply is the weather's. Yard claims that no more than that is drawn.
  claim @yard.supplied == supply_of(self)
  claim every method { @year == old @year and @players == old @players }
  // Whatever the rules say, nothing but a new day's supply adds to the water and ice in the game,
  // and nobody is paid unless that stock goes down by a block. So no block is paid for twice.
  claim every method {
    brought = if @phase == old @phase { 0 } else { supply_of(self) }
    paid_for = if @coins == old @coins { 0 } else { 1 }
    stock_of(self) + paid_for <= stock_of(old self) + brought
  }

pub fn Game.new(players: PlayerCount, year: Year) -> Game {
  claim result.players == players and result.year == year and result.phase == :winter(0)
  claim result.turn == 0 and result.workers.all(workers => workers == 3) and result.buyers == 0
  claim result.yard.ponds.all(pond => pond is :dry) and result.yard.walls.all(wall => wall == 0)
  claim result.pit.stacks.all(stack => stack.blocks.is_empty() and stack.straw == 0)
  claim result.coins.all(coins => coins == 0)
  claim is_playable(result)

  Game {
    year,
    players,
    workers: List.filled(players, Size(workers_per_round)),
    yard: Yard.new(players, supply_on(0, players, year)),
    pit: Pit.new(players),
    coins: List.filled(players, Size(0)),
  }
}

// Ice from the last night could never be cut, so the channel is dry on the last day.
fn supply_on(day: DayNumber, players: PlayerCount, year: Year) -> Size {
  if day == winter_days - 1 { 0 } else { year.days[day].flow * players }
}

// Returns the forecast for tonight, or none if there are no more freezing nights.
pub fn Game.forecast(self) -> Sky? {
  claim if @phase is :winter(day) and day < 4 {
    result == @year.days[day].sky
  } else {
    result is none
  }

  if @phase is :winter(day) and day < winter_days - 1 { @year.days[day].sky } else { none }
}

// Returns the heat that will follow this market, or none if it's the last or it isn't summer.
pub fn Game.heat_ahead(self) -> Heat? {
  claim result == heat_after(self)

  if @phase is :summer(market) { @year.heats.get(Int(market)) } else { none }
}

// The last day of winter has no forecast, and no night's frost follows it.
pub fn Game.has_night_fallen_since(self, earlier: Game) -> Bool {
  earlier.forecast() is not none and @phase != earlier.phase
}

// Whether the market that's open now is at least the second to have opened since then.
pub fn Game.has_second_market_opened_since(self, earlier: Game) -> Bool {
  next = if earlier.phase is :summer(market) { Int(market) + 1 } else { 0 }
  @phase is :summer(market) and Int(market) > next
}

// Returns the game as its players know it. Only the weather that the board shows is real, and the
// rest is the same in every game, so even playing on in the copy gives nothing away.
pub fn Game.as_announced(self) -> Game {
  claim look_the_same(result, self)
  claim never panics

  var year = weather.usual_year
  if @phase is :winter(day) and @forecast() is some(sky) {
    year.days[day] = Day { ..year.days[day], flow: @year.days[day].flow, sky }
  }

  if @phase is :summer(market) and @heat_ahead() is some(heat) { year.heats[Int(market)] = heat }
  Game { ..self, year }
}

// Returns the players who have the most coins. A tie is shared.
pub fn Game.leaders(self) -> List<Player> {
  claim never panics
  claim every player, coins in @coins { result.has(player) == (coins == @coins.max()) }
  claim every player in result { player < @players }

  var leaders = List<Player>()
  for player, coins in @coins {
    if @coins.all(other => other <= coins) { leaders.push(player) }
  }

  leaders
}

// The move that's made for an absent player. It sells what it can, so that blocks which nobody is
// playing for don't keep the others' ice buried.
pub fn Game.steward_move(self) -> Move {
  claim @phase is :over or is_allowed(self, @turn, result)
  claim (result is :sell(_))
    == (@phase is :summer(_) and @pit.stacks.any(stack => pit.is_on_top(stack, @turn)))
  claim result is :sell(_) | :pass

  if @phase is :summer(_) and @pit.uncovered(@turn).first() is some(column) {
    :sell(column)
  } else {
    :pass
  }
}

// Makes a player's move, and plays on until somebody has a choice to make or the game is over.
pub fn Game.play(edit self, player: Player, move: Move) -> List<Event> {
  proved require is_playable(self)
  claim never panics
  claim if succeeds { player == old @turn and old @phase is not :over }
  claim succeeds == is_allowed(old self, player, move)
  claim if fails why { refusal_of(old self, player, move) == why }
  claim if fails { self == old self }

  // Each move brings the end nearer, and hands the turn to the next player who can move.
  claim if succeeds { is_playable(self) }
  claim if succeeds { moves_left(self) < moves_left(old self) }
  claim if succeeds { turn_follows(old self, self, player, move) }

  // Players are told just what happened.
  claim if succeeds { result == events_of(old self, self, player, move) }

  // The rounds, the channel, the ponds, the walls and the pit change just as rulebook.stet says.
  claim if succeeds { follows_rules(old self, self, player, move) }

  // A sale is of the seller's own block, with nothing on top of it.
  claim if succeeds and move is :sell(column) { pit.is_on_top(old @pit.stacks[column], player) }

  // Only a sale earns coins, and it pays its seller the day's price for the block's weight.
  claim if succeeds and move is :sell(column) {
    old @phase is :summer(market)
      and (old @pit.stacks[column].blocks).last() is some(top)
      and @coins[player] == old @coins[player] + top.kg * market.price
  } else {
    @coins == old @coins
  }

  claim every other, coins in @coins { other == player or coins == (old @coins)[other] }

  if @phase is :over { fail Refusal.no_game }
  if player != @turn { fail Refusal.not_your_turn }

  event = if @phase is :summer(market) { @trade(player, move, market) } else { @work(player, move) }
  var events: List<Event> = [event]
  @workers[player] = if move is :pass { 0 } else { @workers[player] - 1 }
  @hand_on_turn(edit events)
  events
}

fn Game.work(edit self, player: Player, move: Move) -> Event {
  proved require @phase is :winter(_) and player == @turn
  claim @phase == old @phase
  claim if succeeds { follows_rules(old self, self, player, move) }
  claim if succeeds { result == move_event(old self, player, move) }

  match move {
    :water(pond, depth) => {
      @yard.fill(player, pond, depth)
      :filled(player, pond, depth)
    }
    :wall(pond) => {
      @yard.raise_wall(pond)
      :raised(player, pond, @yard.shade(pond))
    }
    :cut(pond, columns) => @cut(player, pond, columns)
    :straw(column) => {
      @pit.pack_straw(column)
      :packed(player, column)
    }
    :sell(_) => fail Refusal.not_summer
    :pass => :passed(player)
  }
}

fn Game.trade(edit self, player: Player, move: Move, market: Market) -> Event {
  proved require @phase == :summer(market) and player == @turn and is_playable(self)
  claim never panics
  claim @phase == old @phase
  claim if succeeds { follows_rules(old self, self, player, move) }
  claim if succeeds { result == move_event(old self, player, move) }

  match move {
    :sell(column) => {
      block = @pit.take_top(player, column)
      payment = block.kg * market.price
      @coins[player] += payment
      @buyers -= 1
      :sold(player, column, block.kg, payment)
    }
    :pass => :passed(player)
    :water(_, _) | :wall(_) | :cut(_, _) | :straw(_) => fail Refusal.not_winter
  }
}

fn Game.cut(edit self, player: Player, pond: Size, named: [Size]) -> Event {
  proved require player == @turn

  // The pond's ice all goes into the pit, a block for each measure, and the pond is left dry.
  claim if succeeds {
    old @yard.ponds[pond] is :ice(owner, _)
      and owner == player
      and @yard.ponds == (old @yard.ponds).with_item_at(pond, :dry)
  }

  claim if succeeds {
    every column, stack in @pit.stacks {
      before = old @pit.stacks[column]
      stack.straw == before.straw
        and stack.blocks
          == before.blocks + fresh_blocks(player, cut_onto(old self, column, pond, named))
    }
  }

  blocks = @yard.blocks_to_cut(player, pond)
  columns = if named is [only] { List.filled(blocks, only) } else { copy named }
  if columns.size != blocks { fail Refusal.wrong_column_count }
  if not columns.all(column => @pit.has_column(column)) { fail Refusal.no_such_column }

  @yard.clear_ice(pond)
  for done, column in columns {
    invariant @pit.stacks.size == (old @pit.stacks).size
    invariant in_pit(@pit.stacks) == in_pit(old @pit.stacks) + done
    invariant every at, stack in @pit.stacks {
      before = old @pit.stacks[at]
      stack.straw == before.straw
        and stack.blocks
          == before.blocks + fresh_blocks(player, columns[..done].count(c => c == at))
    }

    @pit.stack(player, column)
  }

  :stacked(player, pond, columns)
}

fn Game.hand_on_turn(edit self, edit events: List<Event>) {
  proved require @phase is not :over
  claim never panics
  claim follows_rules(old self, self, @turn, :pass)
  claim events == old events + round_events(old self, old @yard.ponds, old @pit.stacks, self)
  claim turn_passes(
    old self,
    self,
    workers_of(old self),
    old @buyers,
    first_in(old self, old @turn + 1),
  )

  if @first_to_act(@turn + 1) is some(next) {
    @turn = next
    return
  }

  @end_round(edit events)
  opener = @rounds_played() else return
  @turn = @first_to_act(opener) else panic("somebody can act in a new round")
}

// The right to open a round moves one seat on each time. Returns none once the game is over.
fn Game.rounds_played(self) -> Size? {
  match @phase {
    :winter(day) => day
    :summer(market) => winter_days + Int(market)
    :over => none
  }
}

// Goes once round the table from `start`, which may be past the last seat.
fn Game.first_to_act(self, start: Size) -> Player? {
  claim result == first_in(self, start)

  for offset in 0..@players {
    player = (start + offset) % @players
    if @can_act(player) { return player }
  }

  none
}

// A player with nothing to sell is skipped, but gets a turn if a sale uncovers one of their blocks.
fn Game.can_act(self, player: Player) -> Bool {
  claim result == has_move(self, player)

  @workers[player] > 0 and match @phase {
    :winter(_) => true
    :summer(_) => @buyers > 0 and not @pit.uncovered(player).is_empty()
    :over => false
  }
}

fn Game.end_round(edit self, edit events: List<Event>) {
  proved require @phase is not :over
  claim never panics
  claim @phase != old @phase and follows_rules(old self, self, @turn, :pass)
  claim events == old events + round_events(old self, old @yard.ponds, old @pit.stacks, self)
  claim @phase is :over or any player in 0..@players { has_move(self, player) }

  match @phase {
    :winter(day) if day < winter_days - 1 => @pass_night(edit events, day)
    :winter(_) => @open_market(edit events, :early_may)
    :summer(market) => {
      if @heat_ahead() is some(heat) { @melt(edit events, heat) }
      @open_market(edit events, market.next())
    }
    :over => panic("a finished game has no rounds")
  }

  @workers = List.filled(@players, Size(workers_per_round))

  // In winter anyone can move, and in summer the owner of any top block can.
  prove if @phase is :winter(_) { has_move(self, 0) }
  prove every stack in @pit.stacks {
    if @phase is :summer(_) and stack.blocks.last() is some(top) { has_move(self, top.owner) }
  }
}

fn Game.pass_night(edit self, edit events: List<Event>, day: DayNumber) {
  proved require @phase == :winter(day)

  tonight = @year.days[day]
  evening = @yard.ponds
  @yard.pass_night(tonight.sky, tonight.frost, supply_on(day + 1, @players, @year))
  @phase = :winter(day + 1)
  events.push(:night(tonight.frost, batches_of(evening, @yard.ponds)))
  events.push(:morning(day + 1, @yard.supplied, @forecast()))
}

fn batches_of(evening: [Pond], morning: [Pond]) -> List<Batch> {
  proved require evening.size == morning.size
  claim never panics
  claim result == night_report(evening, morning)

  var batches = List<Batch>()
  for pond, contents in evening {
    invariant batches == night_report(evening[..pond], morning)

    :water(owner, depth) = contents else continue
    batches.push(Batch { pond, owner, depth, has_frozen: morning[pond] is not :dry })
  }

  batches
}

fn Game.melt(edit self, edit events: List<Event>, heat: Heat) {
  claim events == old events + [melt_event(heat, old @pit.stacks, @pit.stacks)]

  kg = @pit.total_kg()
  blocks = @pit.block_count()
  @pit.melt(heat)
  events.push(:melted(heat, kg - @pit.total_kg(), blocks - @pit.block_count()))
}

// Ends the game instead if there's no market left, or no ice.
fn Game.open_market(edit self, edit events: List<Event>, next: Market?) {
  proved require supply_of(self) == 0

  if next is some(market) and @pit.block_count() > 0 {
    @phase = :summer(market)
    @buyers = market.buyers_per_player * @players
    events.push(:market_opened(market, @buyers))
  } else {
    @phase = :over
    events.push(:ended)
  }
}
