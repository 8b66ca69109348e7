// One table of players. The code calls it a room, since `table` is a word of the language.
// Nothing here does any input or output: what the players should be told goes into a list.
import ./board
import ./command { Name }
import ./computer { Level }
import ./game { Game, Move, Phase }
import ./labels
import ./narration
import ./players { Player, PlayerCount, max_players }
import ./refusal { Refusal }
import ./seat_key { SeatKey }
import ./weather { Year }

pub const turn_time = 3m
const deserted_time = 15m

// Identifies one connection. It's never used for another.
pub type ClientId = distinct Int

pub data Message { to: ClientId, text: Text }

// How a game ended, in the words that its table was told, and the keys of the people who played it.
pub data Ending { text: Text, keys: List<SeatKey> }

type Occupant = person(key: SeatKey) | computer(level: Level)

// A person's seat has no client if they were disconnected during the game. The key gets it back.
// A person is away after they quit or run out of time, and the steward then moves for them.
type Seat { name: Name, occupant: Occupant, client: ClientId? = none, is_away: Bool = false }
  claim if @occupant is :computer(_) { @client is none and not @is_away }

fn Seat.is_computer(self) -> Bool { @occupant is :computer(_) }

fn Seat.key(self) -> SeatKey? {
  if @occupant is :person(key) { key } else { none }
}

fn Seat.has_key(self, key: SeatKey) -> Bool { @occupant is :person(own) and own.matches(key) }

// Returns the move that's made for this seat, or none if a person is here to choose it.
fn Seat.automatic_move(self, current: Game) -> Move? {
  proved require game.is_under_way(current)

  if @occupant is :computer(level) { return computer.choose(level, current) }
  if @is_away { current.steward_move() } else { none }
}

// What has become of the last move that a person made. The player who had the turn in `before` is
// the one who typed it.
type LastMove = final | revocable(before: Game) | taken_back

// During a game, a seat's position is its player's number.
pub type Room {
  seats: List<Seat> = [],
  game: Game? = none,
  last_move: LastMove = :final,
  last_shown: Phase = :over,
  deadline: MonotonicTime? = none,  // for this turn, or none if there's no game or it's paused
  pub readonly deserted_since: MonotonicTime? = none,
  ending: Ending? = none,  // of the game that has just ended, until it's taken
}
  claim if @game is some(current) { game.is_playable(current) and current.players == @seats.size }
  claim @seats.size <= 4
  claim if @game is none { @last_move is :final }
  // Only an earlier position of the game that's under way can be gone back to.
  claim if @last_move is :revocable(before) {
    @game is some(current)
      and game.is_under_way(before)
      and before.players == current.players
      and game.moves_left(before) > game.moves_left(current)
  }
  // Computer players never have a table to themselves.
  claim @seats.is_empty() or @seats.any(seat => seat.occupant is :person(_))
  // A game only waits for a person who isn't away. While anyone is connected, their clock runs.
  claim every pub method {
    if waits_fairly(old self) { waits_fairly(self) }
  }
  // Coming, going and looking neither add time to a turn nor take any away. `resume` claims this
  // and the next for itself, with an exception for a turn that ran out in a deserted game.
  claim every pub method except [start, play, undo, quit, enforce_deadline, resume] {
    old @deadline is none or @deadline == old @deadline
  }
  // Nor does anything else: a running clock is only set again once the game has changed.
  claim every pub method except [resume] {
    if @game == old @game and old @deadline is not none {
      @deadline is none or @deadline == old @deadline
    }
  }
  // Nobody moves for a person unless they're away, which takes quitting or running out of time.
  claim every pub method except [play, quit, enforce_deadline] {
    before Room.make_move(_, _, mover, _) { is_automatic(old self, mover) }
  }
  claim every pub method except [quit, enforce_deadline] {
    if waits_fairly(old self) {
      every player in 0..@seats.size { not is_away(self, player) or is_away(old self, player) }
    }
  }
  // A game only changes by a move or by taking one back, and nobody loses their place in it.
  claim every pub method except [undo] {
    if waits_fairly(old self) and old @game is not none {
      @game == old @game or Room.make_move called
    }
  }
  claim every pub method {
    if old @game is not none and @game is not none { has_same_players(old self, self) }
  }
  // Only the steward's move, or a person's, makes it too late to take one back.
  claim every pub method except [play, undo] {
    if @game is not none {
      @last_move == if has_moved_for_person(old self) { :final } else { old @last_move }
    }
  }
  // Each `undo` lowers this limit and nothing raises it, so they can't keep a game going for ever.
  claim every pub method {
    if old @game is not none { undos_left(self) <= undos_left(old self) }
  }
  // A night that has fallen, and shown its frost, is never still to come.
  claim every pub method {
    if old @game is some(was) and @game is some(current) {
      nights_fallen(current) >= nights_fallen(was)
    }
  }
  // Each market shows a heat as it opens, and no game goes back past more than one.
  claim every pub method {
    if old @game is some(was) and @game is some(current) { not is_two_markets_ahead(was, current) }
  }
  // A game that everyone is cut off from stays as they left it, and the wait for them is timed from
  // when the last one went.
  claim every pub method {
    if is_deserted(old self) {
      @game == old @game
        and (every player in 0..@seats.size { is_away(self, player) == is_away(old self, player) })
        and (not is_deserted(self) or @deserted_since == old @deserted_since)
    }
  }
  // No move is made in a game that is left paused. `play` says the same of computer players.
  claim every pub method except [play] {
    if waits_fairly(old self) and is_paused(self) { Room.make_move never called }
  }
  claim every pub method {
    if knows_if_deserted(old self) { knows_if_deserted(self) }
  }
  // Whenever a game leaves the table, there's an ending for just its players. Nothing else makes
  // one.
  claim every pub method except [take_ending] {
    if old @game is not none and @game is none {
      @ending is some(ending) and is_for_players_of(old self, ending)
    } else if waits_fairly(old self) {
      @ending == old @ending
    }
  }

spec fn is_for_players_of(room: Room, ending: Ending) -> Bool {
  ending.keys
    == room.seats.filter_map(seat => if seat.occupant is :person(key) { key } else { none })
}

spec fn has_same_players(before: Room, after: Room) -> Bool {
  after.seats.size == before.seats.size and every player, seat in after.seats {
    seat.name == before.seats[player].name and seat.occupant == before.seats[player].occupant
  }
}

spec fn is_open_to(room: Room, name: Name) -> Bool {
  room.game is none and room.seats.all(seat => labels.of_owner(seat.name) != labels.of_owner(name))
}

// All keep their seats when a person joins, except the last computer player at a full table.
spec fn staying_for_person(seats: [Seat]) -> [Seat] {
  if seats.size < 4 { return seats }
  last = seats.find_last_where(seat => seat.occupant is :computer(_)) else return seats
  seats[..last] + seats[last + 1..]
}

spec fn is_deserted(room: Room) -> Bool {
  room.game is not none and room.seats.all(seat => seat.client is none)
}

spec fn knows_if_deserted(room: Room) -> Bool {
  (room.deserted_since is not none) == is_deserted(room)
    and (room.game is not none or is_every_person_connected(room))
}

spec fn is_every_person_connected(room: Room) -> Bool {
  room.seats.all(seat => seat.occupant is :computer(_) or seat.client is not none)
}

spec fn is_paused(room: Room) -> Bool {
  room.game is not none and room.seats.all(seat => seat.occupant is :computer(_) or seat.is_away)
}

spec fn is_computer(room: Room, player: Int) -> Bool {
  room.seats.get(player) is some(seat) and seat.occupant is :computer(_)
}

// Whether the server makes this player's moves.
spec fn is_automatic(room: Room, player: Int) -> Bool {
  is_computer(room, player) or is_away(room, player)
}

spec fn is_away(room: Room, player: Int) -> Bool {
  room.seats.get(player) is some(seat) and seat.is_away
}

spec fn has_winter_work(room: Room, player: Int) -> Bool {
  room.game is some(current)
    and current.phase is :winter(_)
    and current.workers.get(player) is some(workers)
    and workers > 0
    and not is_automatic(room, player)
}

spec fn sits_at(room: Room, player: Int, client: ClientId) -> Bool {
  room.seats.get(player) is some(seat) and seat.client == client
}

spec fn is_late(room: Room, player: Int, now: MonotonicTime) -> Bool {
  room.game is some(current)
    and current.turn == player
    and room.deadline is some(due)
    and now >= due
}

spec fn nights_fallen(current: Game) -> Int {
  if current.phase is :winter(day) { day } else { 4 }
}

spec fn markets_opened(current: Game) -> Int {
  match current.phase {
    :winter(_) => 0
    :summer(market) => Int(market) + 1
    :over => 6
  }
}

spec fn is_two_markets_ahead(later: Game, earlier: Game) -> Bool {
  later.phase is :summer(_) and markets_opened(later) - markets_opened(earlier) >= 2
}

// A limit on how many more moves can be taken back in this game.
spec fn undos_left(room: Room) -> Int {
  current = room.game else return 0
  match room.last_move {
    :final => game.moves_left(current) + 1
    :revocable(before) => game.moves_left(before) + 1
    :taken_back => game.moves_left(current)
  }
}

// Whether this call has made a move for a person, whether they typed it or the steward chose it.
spec fn has_moved_for_person(room: Room) -> Bool {
  any Room.make_move(_, _, mover, _) returned _ { not is_computer(room, mover) }
}

spec fn waits_fairly(room: Room) -> Bool {
  current = room.game else return room.deadline is none and room.seats.all(seat => not seat.is_away)
  if current.phase is :over { return false }
  if is_paused(room) { return room.deadline is none }
  not is_automatic(room, current.turn) and (room.deadline is not none or is_deserted(room))
}

// Whenever a clock is started, it has three minutes on it.
spec fn gives_a_full_turn(before: Room, after: Room, now: MonotonicTime) -> Bool {
  after.deadline is none
    or after.deadline == now + 3m
    or (after.deadline == before.deadline and after.game == before.game)
}

pub fn Room.new() -> Room {
  claim waits_fairly(result) and knows_if_deserted(result)

  Room {}
}

// A room closes when it has no seats, or when everyone has been disconnected for a while.
pub fn Room.should_close(self, now: MonotonicTime) -> Bool {
  claim if knows_if_deserted(self) {
    if result { @seats.all(seat => seat.client is none) }
  }

  claim if @seats.all(seat => seat.occupant is :computer(_)) { result }
  claim if is_deserted(self) and @deserted_since is some(since) { result == (now - since >= 15m) }

  @seats.is_empty() or (@deserted_since is some(since) and now - since >= deserted_time)
}

pub fn Room.join(edit self, edit mail: List<Message>, client: ClientId, name: Name, key: SeatKey) {
  claim succeeds == (is_open_to(old self, name) and staying_for_person(old @seats).size < 4)
  claim if succeeds {
    @seats == staying_for_person(old @seats) + [Seat { name, occupant: :person(key), client }]
  } else {
    self == old self
  }

  @add_seat(edit mail, Seat { name, occupant: :person(key), client })
}

// Seats a computer player, for a person who is at the table.
pub fn Room.invite(edit self, edit mail: List<Message>, name: Name, level: Level) {
  require not @seats.is_empty()
  claim succeeds == (is_open_to(old self, name) and (old @seats).size < 4)
  claim if succeeds {
    @seats == old @seats + [Seat { name, occupant: :computer(level) }]
  } else {
    self == old self
  }

  @add_seat(edit mail, Seat { name, occupant: :computer(level) })
}

pub fn Room.dismiss(edit self, edit mail: List<Message>, name: Str) {
  // Nobody else can be dismissed, and least of all a person.
  claim if succeeds {
    any player, seat in old @seats {
      seat.name == name
        and seat.occupant is :computer(_)
        and @seats == (old @seats)[..player] + (old @seats)[player + 1..]
    }
  } else {
    self == old self
  }

  if @game is not none { fail Refusal.game_under_way }
  player = @seats.find_where(seat => seat.is_computer() and seat.name == name)
    else fail Refusal.no_such_computer
  @remove_seat(edit mail, player)
}

// At a full table, the computer player in the latest seat makes way for a person.
fn Room.add_seat(edit self, edit mail: List<Message>, newcomer: Seat) {
  proved require not (@seats.is_empty() and newcomer.is_computer())

  if @game is not none { fail Refusal.game_under_way }
  makes_way: Player? = if @seats.size < max_players {
    none
  } else if newcomer.is_computer() {
    fail Refusal.table_full
  } else {
    @seats.find_last_where(seat => seat.is_computer()) else fail Refusal.table_full
  }

  if @seats.any(seat => labels.of_owner(seat.name) == labels.of_owner(newcomer.name)) {
    fail Refusal.name_taken
  }

  if makes_way is some(player) { @remove_seat(edit mail, player) }
  @seats.push(newcomer)
  @tell_all(edit mail, "{newcomer.name} sits down. {@roll_call()}")
}

fn Room.remove_seat(edit self, edit mail: List<Message>, player: Player) {
  proved require @game is none

  leaver = @seats.remove(player)
  clear_if_no_people(edit @seats)
  @tell_all(edit mail, "{leaver.name} leaves. {@roll_call()}")
}

// Computer players leave with the last person, and so the room closes.
fn clear_if_no_people(edit seats: List<Seat>) {
  if seats.all(seat => seat.is_computer()) { seats.clear() }
}

pub fn Room.has_key(self, key: SeatKey) -> Bool {
  claim result == @seats.any(seat => seat.occupant == :person(key))

  @seats.any(seat => seat.has_key(key))
}

pub fn Room.is_playing(self) -> Bool { @game is not none }

// Moves the seat that has this key to a new connection. Returns the old one if it's still open,
// which it is when a network has dropped it without a word.
pub fn Room.resume(
  edit self,
  edit mail: List<Message>,
  client: ClientId,
  key: SeatKey,
  now: MonotonicTime,
) -> ClientId? {
  // A key gets its own seat and no other, and a wrong one changes nothing.
  claim succeeds == (old @seats).any(seat => seat.occupant == :person(key))
  claim every player, seat in @seats {
    seat == (old @seats)[player] or (seat.occupant == :person(key) and seat.client == client)
  }

  claim if succeeds {
    @seats.any(seat => seat.occupant == :person(key) and seat.client == client)
  }

  claim if fails { self == old self and mail == old mail }
  claim gives_a_full_turn(old self, self, now)

  // Nobody comes back to a deserted game and finds that its turn is already lost. (The last test
  // only leaves out the latest time that there is, to which nothing can be added.)
  claim if succeeds and waits_fairly(old self) and is_deserted(old self) and now < now + 3m {
    if @deadline is some(due) { now < due }
  }

  // Such a turn gets three more minutes if it has run out. No other running clock is touched.
  spec has_run_out = is_deserted(old self) and not (old @deadline is some(due) and now < due)
  claim if succeeds and has_run_out and not is_paused(old self) {
    @deadline == now + 3m
  } else {
    old @deadline is none or @deadline == old @deadline
  }

  player = @seats.find_where(seat => seat.has_key(key)) else fail Refusal.wrong_key

  // The turn may have run out while nobody was connected, and so lately that its clock still runs.
  needs_time = @deadline is none or (@is_everyone_disconnected() and @is_overdue(now))
  if @game is not none and needs_time and not @is_everyone_away() { @deadline = now + turn_time }

  previous = replace(edit @seats[player].client, client)
  @deserted_since = none
  @tell_all(edit mail, "{@seats[player].name} is connected again.")
  @look(edit mail, client)
  previous
}

pub fn Room.disconnect(edit self, edit mail: List<Message>, client: ClientId, now: MonotonicTime) {
  claim if is_deserted(self) { @deserted_since == now }

  player = @seat_of(client)
  if @game is none {
    @remove_seat(edit mail, player)
  } else {
    @seats[player].client = none
    @tell_all(edit mail, "{@seats[player].name} is disconnected.")
    if @is_everyone_disconnected() { @deserted_since = now }
  }
}

pub fn Room.start(edit self, edit mail: List<Message>, year: Year, now: MonotonicTime) {
  claim succeeds == (old @game is none and 2 <= (old @seats).size <= 4)
  claim gives_a_full_turn(old self, self, now)

  if @game is not none { fail Refusal.game_under_way }
  @game = Game.new(PlayerCount.of(@seats.size) else fail Refusal.too_few_players, year)
  @tell_all(edit mail, "\n== Winter begins. {@roll_call()}")
  @begin_turn(edit mail, now)
}

pub fn Room.look(self, edit mail: List<Message>, client: ClientId) {
  game = @game else return mail.push(Message { to: client, text: @roll_call() })
  mail.push(Message { to: client, text: @view(game, @seat_of(client)) })
}

pub fn Room.play(
  edit self,
  edit mail: List<Message>,
  client: ClientId,
  move: Move,
  now: MonotonicTime,
) {
  claim before Room.make_move(_, _, mover, made) {
    is_automatic(old self, mover) or (sits_at(old self, mover, client) and made == move)
  }

  claim before Room.make_move(_, _, mover, _) {
    not (is_computer(old self, mover) and is_paused(old self))
  }

  // A legal move is made, and the next player gets a full three minutes.
  claim succeeds
    == (old @game is some(current) and game.is_allowed(current, (old self).seat_of(client), move))
  claim if succeeds {
    Room.make_move called and (@deadline is none or @deadline == now + 3m)
  }

  // This move can then be taken back, unless it's a second try or the steward has moved after it.
  // No earlier one can.
  claim if succeeds and @last_move is :revocable(before) { before == old @game }
  claim if succeeds and @game is not none and not is_away(old self, (old self).seat_of(client)) {
    has_steward_moved = any Room.make_move(_, _, mover, _) returned _ { is_away(old self, mover) }
    (@last_move is :revocable(_)) == not (old @last_move is :taken_back or has_steward_moved)
  }

  claim if fails { self == old self and mail == old mail }

  before = @game else fail Refusal.no_game
  is_second_try = @last_move is :taken_back
  @make_move(edit mail, @seat_of(client), move)
  if not is_second_try { @last_move = :revocable(before) }
  @begin_turn(edit mail, now)
}

// Takes back the client's last move, and any that computer players have made since. Call
// `mark_present` first, or the turn could go back to a player who is away.
pub fn Room.undo(edit self, edit mail: List<Message>, client: ClientId, now: MonotonicTime) {
  require not @seats[@seat_of(client)].is_away
  claim succeeds
    == (old @game is some(current)
      and old @last_move is :revocable(before)
      and before.turn == (old self).seat_of(client)
      and nights_fallen(before) == nights_fallen(current)
      and not is_two_markets_ahead(current, before))

  // The game is just as it was when this client had the turn, and they get one second try.
  claim if succeeds {
    old @last_move is :revocable(before)
      and @game == before
      and sits_at(old self, before.turn, client)
      and @seats == old @seats
      and @last_move is :taken_back
      and @deadline == now + 3m
      and undos_left(self) < undos_left(old self)
  }

  claim if fails { self == old self and mail == old mail }

  current = @game else fail Refusal.no_game
  player = @seat_of(client)
  :revocable(before) = @last_move else fail Refusal.nothing_to_undo
  is_too_late = has_night_fallen(before, current) or has_second_market_opened(before, current)
  if before.turn != player or is_too_late { fail Refusal.nothing_to_undo }

  @game = before
  @last_move = :taken_back
  @deadline = now + turn_time
  @tell_all(edit mail, "{@seats[player].name} takes back a move.")
  @last_shown = :over  // Everyone is shown the board, as when a round begins.
  @show_turn(edit mail)
}

// Going back past a night would let everyone play that day knowing its frost. The last day of
// winter has no forecast, and no frost follows it.
fn has_night_fallen(before: Game, current: Game) -> Bool {
  before.forecast() is not none and current.phase != before.phase
}

// Each market shows the heat that will follow it, and only one may be seen early.
fn has_second_market_opened(before: Game, current: Game) -> Bool {
  next = if before.phase is :summer(market) { Int(market) + 1 } else { 0 }
  current.phase is :summer(market) and Int(market) > next
}

pub fn Room.is_overdue(self, now: MonotonicTime) -> Bool { @deadline is some(due) and now >= due }

pub fn Room.enforce_deadline(edit self, edit mail: List<Message>, now: MonotonicTime) {
  claim gives_a_full_turn(old self, self, now)
  claim before Room.make_move(_, _, mover, _) {
    is_automatic(old self, mover) or is_late(old self, mover, now)
  }

  claim every player in 0..@seats.size {
    not is_away(self, player) or is_away(old self, player) or is_late(old self, player, now)
  }

  claim every player in 0..@seats.size {
    if is_late(old self, player, now) and not is_deserted(old self) {
      is_away(self, player) or @game is none
    }
  }

  if not @is_overdue(now) { return }

  // Nobody is kept waiting, so the clock just stops until one of them is back.
  if @is_everyone_disconnected() {
    @deadline = none
    return
  }

  player = @game?.turn else panic("only a game has a deadline")
  @tell_all(edit mail, "{@seats[player].name} has run out of time.")
  @mark_away(edit mail, player, now)
}

pub fn Room.quit(edit self, edit mail: List<Message>, client: ClientId, now: MonotonicTime) {
  claim before Room.make_move(_, _, mover, _) {
    is_automatic(old self, mover) or sits_at(old self, mover, client)
  }

  claim every player in 0..@seats.size {
    not is_away(self, player) or is_away(old self, player) or sits_at(old self, player, client)
  }

  claim @game is none or is_away(self, (old self).seat_of(client))
  claim gives_a_full_turn(old self, self, now)

  player = @seat_of(client)
  if @game is not none and not @seats[player].is_away { @mark_away(edit mail, player, now) }
}

fn Room.mark_away(edit self, edit mail: List<Message>, player: Player, now: MonotonicTime) {
  require not @seats[player].is_computer()
  claim @game is none or is_away(self, player)
  claim before Room.make_move(_, _, mover, _) { is_automatic(old self, mover) or mover == player }
  claim if is_paused(self) { Room.make_move never called }

  @seats[player].is_away = true
  @tell_all(edit mail, "The steward moves for {@seats[player].name} until they type: look")
  if @game?.turn == player { @begin_turn(edit mail, now) }
}

// Gives a player who was away their moves back. This adds no time to a turn that's running.
// Returns whether it let the steward or a computer player move.
pub fn Room.mark_present(
  edit self,
  edit mail: List<Message>,
  client: ClientId,
  now: MonotonicTime,
) -> ignorable Bool {
  claim not is_away(self, (old self).seat_of(client))
  claim gives_a_full_turn(old self, self, now)
  claim if waits_fairly(old self) { result == (Room.make_move called) }

  player = @seat_of(client)
  if not replace(edit @seats[player].is_away, false) { return false }
  @tell_all(edit mail, "{@seats[player].name} is back.")
  before = @game
  if @deadline is none { @begin_turn(edit mail, now) }
  @game != before
}

pub fn Room.take_ending(edit self) -> Ending? { @ending.take() }

fn Room.is_everyone_away(self) -> Bool { @seats.all(seat => seat.is_computer() or seat.is_away) }

fn Room.is_everyone_disconnected(self) -> Bool { @seats.all(seat => seat.client is none) }

// Claims name this and not Game.play, which a hard player also calls to try moves on its own copy.
fn Room.make_move(edit self, edit mail: List<Message>, player: Player, move: Move) {
  claim before Game.play(played, mover, made) {
    played == old @game and mover == player and made == move
  }

  claim if succeeds { Game.play.calls.size == 1 }
  claim every other in 0..@seats.size {
    if other != player and has_winter_work(old self, other) { has_winter_work(self, other) }
  }

  claim succeeds == (old @game is some(current) and game.is_allowed(current, player, move))
  claim @seats == old @seats and @deadline == old @deadline
  claim if fails { self == old self and mail == old mail }
  claim if succeeds {
    @game is some(now)
      and old @game is some(was)
      and game.moves_left(now) < game.moves_left(was)
      and nights_fallen(now) >= nights_fallen(was)
      and @last_move == if is_computer(old self, player) { old @last_move } else { :final }
  }

  var game = @game else fail Refusal.no_game
  for event in game.play(player, move) {
    @tell_all(edit mail, narration.describe(event, game, @names()))
  }

  @game = game

  // Only a computer player's move can be taken back along with an earlier one.
  if not @seats[player].is_computer() { @last_move = :final }
}

// Lets the steward and the computer players move until a person who's here has the turn, and starts
// their clock. With nobody here the game is paused, so that a break doesn't play it out to the end.
fn Room.begin_turn(edit self, edit mail: List<Message>, now: MonotonicTime) {
  // Their moves are never refused, and come to an end.
  claim Room.make_move never failed
  claim terminates

  claim before Room.make_move(_, _, mover, _) {
    is_automatic(old self, mover) and not is_paused(old self)
  }

  // A computer player makes its own choice, and the steward makes his.
  claim before Room.make_move(room, _, mover, made) {
    room.game is some(current)
      and game.is_under_way(current)
      and room.seats.get(mover) is some(seat)
      and made == match seat.occupant {
        :computer(level) => computer.choose(level, current)
        :person(_) => current.steward_move()
      }
  }

  claim if is_paused(self) { Room.make_move never called }
  claim every player in 0..@seats.size { not is_away(self, player) or is_away(old self, player) }
  claim if old @game is not none { waits_fairly(self) }
  claim @deadline is none or @deadline == now + 3m
  claim if @game is some(current) and @deadline is not none {
    not is_automatic(old self, current.turn)
  }

  claim if @game is some(current) {
    @ending == old @ending
      and @seats == old @seats
      and old @game is some(was)
      and game.moves_left(current) <= game.moves_left(was)
      and nights_fallen(current) >= nights_fallen(was)
      and @last_move == if has_moved_for_person(old self) { :final } else { old @last_move }
  } else {
    @ending is some(ending)
      and is_for_players_of(old self, ending)
      and is_every_person_connected(self)
  }

  claim if old @game is some(was)
      and was.phase is not :over
      and not is_automatic(old self, was.turn) {
    @game == old @game
  }

  claim if old @game is some(was) and was.phase is not :over {
    (@game != old @game) == (Room.make_move called)
  }

  claim undos_left(self) <= undos_left(old self)

  // A day of winter doesn't end while a person who's here has a worker left.
  claim every player in 0..(old @seats).size {
    if has_winter_work(old self, player) { has_winter_work(self, player) }
  }

  @deadline = none
  loop {
    decreases if @game is some(current) { game.moves_left(current) } else { 0 }
    invariant @last_move == if has_moved_for_person(old self) { :final } else { old @last_move }

    game = @game else panic("there are only turns in a game")
    if game.phase is :over {
      text = narration.describe_ending(game, @names())
      @ending = Ending { text, keys: @seats.filter_map(seat => seat.key()) }
      return @clear_table(edit mail)
    }

    if @is_everyone_away() {
      return @tell_all(edit mail, "Everyone is away, so the game is paused.")
    }

    move = @seats[game.turn].automatic_move(game) else break
    @make_move(edit mail, game.turn, move) catch why {
      panic("an automatic move was refused: {why.name}")
    }
  }

  @deadline = now + turn_time
  @show_turn(edit mail)
}

fn Room.clear_table(edit self, edit mail: List<Message>) {
  @game = none
  @last_move = :final
  @last_shown = :over
  @seats.retain(seat => seat.is_computer() or seat.client is not none)
  clear_if_no_people(edit @seats)
  for edit seat in @seats { seat.is_away = false }
  @tell_all(edit mail, "{@roll_call()} To play again, type: start")
}

// Shows the board to the player who has the turn, and to everyone if a round has just begun.
fn Room.show_turn(edit self, edit mail: List<Message>) {
  game = @game else panic("there are only turns in a game")
  is_new_round = replace(edit @last_shown, game.phase) != game.phase
  for player, seat in @seats {
    to = seat.client else continue
    sees_board = is_new_round or player == game.turn
    text = if sees_board { @view(game, player) } else { @status(game, player) }
    mail.push(Message { to, text })
  }
}

fn Room.view(self, game: Game, player: Player) -> Text {
  "\n{board.draw(game, @names())}\n{@status(game, player)}"
}

fn Room.status(self, game: Game, player: Player) -> Text {
  if player == game.turn { return narration.prompt(game, @names()) }
  "Waiting for {@seats[game.turn].name}."
}

fn Room.seat_of(self, client: ClientId) -> Player {
  @seats.find_where(seat => seat.client == client) else panic("the client has no seat here")
}

fn Room.names(self) -> List<Name> { @seats.map(seat => seat.name) }

fn Room.roll_call(self) -> Text {
  listed = @seats.map(seat => match seat.occupant {
    :person(_) => "{seat.name}"
    :computer(level) => "{seat.name} ({level.name})"
  })

  "At the table: {listed.join(", ")}."
}

fn Room.tell_all(self, edit mail: List<Message>, text: Str) {
  for seat in @seats {
    if seat.client is some(to) { mail.push(Message { to, text }) }
  }
}
