// A game from its start to its end: the moves that people type, and what follows each.
part of room

pub fn Room.start(edit self, edit mail: List<Message>, year: Year, now: MonotonicTime) {
  claim succeeds == (old @game is none and 2 <= (old @seats).size <= 4)
  claim gives_a_full_turn(old self, self, now)

  if @game is not none { fail Refusal.game_under_way }
  @game = Game.new(PlayerCount.of(@seats.size) else fail Refusal.too_few_players, year)
  @tell_all(edit mail, "\n== Winter begins. {@roll_call()}")
  @advance(edit mail, now)
}

pub fn Room.play(
  edit self,
  edit mail: List<Message>,
  client: ClientId,
  move: Move,
  now: MonotonicTime,
) {
  claim before Room.make_move(_, _, mover, made) {
    is_automatic(old self, mover) or (sits_at(old self, mover, client) and made == move)
  }

  claim before Room.make_move(_, _, mover, _) {
    not (is_computer(old self, mover) and is_paused(old self))
  }

  // A legal move is made, and the next player gets a full three minutes.
  claim succeeds
    == (old @game is some(current) and game.is_allowed(current, (old self).seat_of(client), move))
  claim if succeeds {
    Room.make_move called and (@clock is not :running(_) or @clock == :running(now + 3m))
  }

  // This move can then be taken back, unless it's a second try or the steward has moved after it.
  // No earlier one can.
  claim if succeeds and @last_move is :revocable(before) { before == old @game }
  claim if succeeds and @game is not none and not is_away(old self, (old self).seat_of(client)) {
    has_steward_moved = any Room.make_move(_, _, mover, _) returned _ { is_away(old self, mover) }
    (@last_move is :revocable(_)) == not (old @last_move is :taken_back or has_steward_moved)
  }

  claim if fails { self == old self and mail == old mail }

  before = @game else fail Refusal.no_game
  is_second_try = @last_move is :taken_back
  @make_move(edit mail, @seat_of(client), move)
  if not is_second_try { @last_move = :revocable(before) }
  @advance(edit mail, now)
}

// Claims name this and not Game.play, which a hard player also calls to try moves on its own copy.
fn Room.make_move(edit self, edit mail: List<Message>, player: Player, move: Move) {
  claim before Game.play(played, mover, made) {
    played == old @game and mover == player and made == move
  }

  claim if succeeds { Game.play.calls.size == 1 }
  claim every other in 0..@seats.size {
    if other != player and has_winter_work(old self, other) { has_winter_work(self, other) }
  }

  claim succeeds == (old @game is some(current) and game.is_allowed(current, player, move))
  claim @seats == old @seats and @clock == old @clock
  claim if fails { self == old self and mail == old mail }
  claim if succeeds {
    @game is some(current)
      and old @game is some(was)
      and game.moves_left(current) < game.moves_left(was)
      and game.nights_fallen(current) >= game.nights_fallen(was)
      and @last_move == if is_computer(old self, player) { old @last_move } else { :final }
  }

  var current = @game else fail Refusal.no_game
  for event in current.play(player, move) {
    @tell_all(edit mail, narration.describe(event, current, @names()))
  }

  @game = current

  // Only a computer player's move can be taken back along with an earlier one.
  if not @seats[player].is_computer() { @last_move = :final }
}

// Takes the game on from where it stands, until it ends, pauses or waits for a person who's here.
fn Room.advance(edit self, edit mail: List<Message>, now: MonotonicTime) {
  // It always gets there. Whoever it waits for was here already, and gets a full three minutes.
  claim terminates
  claim waits_fairly(self)
  claim if @clock is :running(deadline) {
    deadline == now + 3m and @game is some(current) and not is_automatic(old self, current.turn)
  }

  // Nobody is sent away, and a person who's here and has the turn keeps it.
  claim every player in 0..@seats.size { not is_away(self, player) or is_away(old self, player) }
  claim if old @game is some(was)
      and was.phase is not :over
      and not is_automatic(old self, was.turn) {
    @game == old @game
  }

  // The seats only change if the game ends. Its result is then for all who played, though only
  // those who are still connected keep their seats.
  claim if @game is not none {
    @seats == old @seats and @ending == old @ending
  } else {
    @ending is some(ending)
      and is_for_players_of(old self, ending)
      and is_every_person_connected(self)
  }

  // A game pauses just as it stood.
  claim if is_paused(self) { Room.make_move never called }

  @make_automatic_moves(edit mail)
  if @game?.phase == :over {
    @end_game(edit mail)
  } else if @is_everyone_away() {
    @pause(edit mail)
  } else {
    @begin_turn(edit mail, now)
  }
}

fn Room.begin_turn(edit self, edit mail: List<Message>, now: MonotonicTime) {
  proved require @game is not none

  @start_clock(now)
  @show_turn(edit mail)
}

fn Room.pause(edit self, edit mail: List<Message>) {
  proved require @game is not none

  @clock = :paused
  @tell_all(edit mail, "Everyone is away, so the game is paused.")
}

// Leaves the game's result for `take_ending`, and clears the table for the next game.
fn Room.end_game(edit self, edit mail: List<Message>) {
  current = @game else panic("only a game can end")
  text = narration.describe_ending(current, @names())
  @ending = Ending { text, keys: @seats.filter_map(seat => seat.key()) }

  @game = none
  @last_move = :final
  @round_shown = none
  @clock = :no_game
  @seats.retain(seat => seat.is_computer() or seat.client is not none)
  clear_if_no_people(edit @seats)
  for edit seat in @seats { seat.is_away = false }
  @tell_all(edit mail, "{@roll_call()} To play again, type: start")
}

pub fn Room.is_playing(self) -> Bool { @game is not none }

pub fn Room.take_ending(edit self) -> Ending? { @ending.take() }
