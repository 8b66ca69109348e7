// How people leave a game and come back to it. A game is paused if every person is away, and
// deserted if none of them is connected.
part of room

fn Room.is_everyone_away(self) -> Bool { @seats.all(seat => seat.is_computer() or seat.is_away) }

fn Room.is_everyone_disconnected(self) -> Bool { @seats.all(seat => seat.client is none) }

pub fn Room.disconnect(edit self, edit mail: List<Message>, client: ClientId, now: MonotonicTime) {
  claim if is_deserted(self) { @deserted_since == now }

  player = @seat_of(client)
  if @game is none {
    @remove_seat(edit mail, player)
  } else {
    @seats[player].client = none
    @tell_all(edit mail, "{@seats[player].name} is disconnected.")
    if @is_everyone_disconnected() { @deserted_since = now }
  }
}

pub fn Room.quit(edit self, edit mail: List<Message>, client: ClientId, now: MonotonicTime) {
  claim before Room.make_move(_, _, mover, _) {
    is_automatic(old self, mover) or sits_at(old self, mover, client)
  }

  claim every player in 0..@seats.size {
    not is_away(self, player) or is_away(old self, player) or sits_at(old self, player, client)
  }

  claim @game is none or is_away(self, (old self).seat_of(client))
  claim gives_a_full_turn(old self, self, now)

  player = @seat_of(client)
  if @game is not none and not @seats[player].is_away { @mark_away(edit mail, player, now) }
}

fn Room.mark_away(edit self, edit mail: List<Message>, player: Player, now: MonotonicTime) {
  require not @seats[player].is_computer()
  claim @game is none or is_away(self, player)
  claim before Room.make_move(_, _, mover, _) { is_automatic(old self, mover) or mover == player }
  claim if is_paused(self) { Room.make_move never called }

  @seats[player].is_away = true
  @tell_all(edit mail, "The steward moves for {@seats[player].name} until they type: look")
  if @game?.turn == player { @advance(edit mail, now) }
}

// A game moves on if a player's return lets the steward or a computer player move.
pub type Comeback = same_board | moved_on

// Gives a player who was away their moves back, and restarts the game if it was paused. This adds
// no time to a turn that's running.
pub fn Room.mark_present(
  edit self,
  edit mail: List<Message>,
  client: ClientId,
  now: MonotonicTime,
) -> ignorable Comeback {
  claim not is_away(self, (old self).seat_of(client))
  claim gives_a_full_turn(old self, self, now)
  claim if waits_fairly(old self) { (result is :moved_on) == (Room.make_move called) }

  player = @seat_of(client)
  if not replace(edit @seats[player].is_away, false) { return :same_board }
  @tell_all(edit mail, "{@seats[player].name} is back.")
  before = @game
  if @clock is :paused { @advance(edit mail, now) }
  if @game == before { :same_board } else { :moved_on }
}

// Moves the seat that has this key to a new connection, and brings its player back if they were
// away. Returns the old connection if it's still open, which it is when a network has dropped it
// without a word.
pub fn Room.resume(
  edit self,
  edit mail: List<Message>,
  client: ClientId,
  key: SeatKey,
  now: MonotonicTime,
) -> ClientId? {
  // Only a wrong key is refused, and it changes nothing.
  claim succeeds == (old @seats).any(seat => seat.occupant == :person(key))
  claim if fails { self == old self and mail == old mail }

  // The connection gets that key's seat, and its player isn't left away.
  claim before Room.reconnect(_, _, to, given, _) { to == client and given == key }
  claim if succeeds { Room.mark_present(client: client) returned _ }

  // The game is found as it was left, unless it was paused and so starts again.
  claim if old @clock is not :paused { @game == old @game }
  claim gives_a_full_turn(old self, self, now)

  // Nobody comes back to a deserted game and finds that its turn is already lost. (The last test
  // only leaves out the latest time that there is, to which nothing can be added.)
  claim if succeeds and waits_fairly(old self) and is_deserted(old self) and now < now + 3m {
    if @clock is :running(due) { now < due }
  }

  // Such a turn gets three more minutes if it has run out. No other running clock is touched.
  spec has_run_out = is_deserted(old self) and old @clock is :running(due) and now >= due
  claim if succeeds and has_run_out {
    @clock == :running(now + 3m)
  } else {
    old @clock is not :running(_) or @clock == old @clock
  }

  previous = @reconnect(edit mail, client, key, now)
  @mark_present(edit mail, client, now)
  previous
}

fn Room.reconnect(
  edit self,
  edit mail: List<Message>,
  client: ClientId,
  key: SeatKey,
  now: MonotonicTime,
) -> ClientId? {
  // A key gets its own seat and no other.
  claim every player, seat in @seats {
    seat == (old @seats)[player] or (seat.occupant == :person(key) and seat.client == client)
  }

  claim if succeeds {
    @seats.any(seat => seat.occupant == :person(key) and seat.client == client)
  }

  // Somebody is connected again before anything happens in the game.
  claim is_left_as_it_was(old self, self)

  player = @seats.find_where(seat => seat.has_key(key)) else fail Refusal.wrong_key
  if @is_everyone_disconnected() and @clock.has_run_out(now) { @start_clock(now) }

  previous = replace(edit @seats[player].client, client)
  @deserted_since = none
  @tell_all(edit mail, "{@seats[player].name} is connected again.")
  @look(edit mail, client)
  previous
}
