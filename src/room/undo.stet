// Taking back a move.
part of room

// What has become of the last move that a person made. The player who had the turn in `before` is
// the one who typed it.
type LastMove = final | revocable(before: Game) | taken_back

// Takes back the client's last move, and any that computer players have made since. Call
// `mark_present` first, or the turn could go back to a player who is away.
pub fn Room.undo(edit self, edit mail: List<Message>, client: ClientId, now: MonotonicTime) {
  require not @seats[@seat_of(client)].is_away
  claim succeeds
    == (old @game is some(current)
      and old @last_move is :revocable(before)
      and before.turn == (old self).seat_of(client)
      and game.nights_fallen(before) == game.nights_fallen(current)
      and not game.is_two_markets_ahead(current, before))

  // The game is just as it was when this client had the turn, and they get one second try.
  claim if succeeds {
    old @last_move is :revocable(before)
      and @game == before
      and sits_at(old self, before.turn, client)
      and @seats == old @seats
      and @last_move is :taken_back
      and @clock == :running(now + 3m)
      and undos_left(self) < undos_left(old self)
  }

  claim if fails { self == old self and mail == old mail }

  current = @game else fail Refusal.no_game
  player = @seat_of(client)
  :revocable(before) = @last_move else fail Refusal.nothing_to_undo
  if before.turn != player or has_shown_too_much(before, current) { fail Refusal.nothing_to_undo }

  @game = before
  @last_move = :taken_back
  @start_clock(now)
  @tell_all(edit mail, "{@seats[player].name} takes back a move.")
  @show_board_to_all(edit mail)
}

// Going back past a night would let everyone play that day knowing its frost. Each market shows the
// heat that will follow it, and only one of those may be seen early.
fn has_shown_too_much(before: Game, current: Game) -> Bool {
  current.has_night_fallen_since(before) or current.has_second_market_opened_since(before)
}
