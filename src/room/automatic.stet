// The moves that the server makes: a computer player's, and the steward's for a person who is away.
part of room

// Moves until the game is over or a person who's here has the turn. It makes no move if nobody is
// here, so that a break doesn't play the game out to its end.
fn Room.make_automatic_moves(edit self, edit mail: List<Message>) {
  // These moves are never refused, and come to an end.
  claim Room.make_move never failed
  claim terminates

  // None is made for a person who's here, or in a paused game.
  claim before Room.make_move(_, _, mover, _) {
    is_automatic(old self, mover) and not is_paused(old self)
  }

  // A computer player makes its own choice, and the steward makes his.
  claim before Room.make_move(room, _, mover, made) {
    room.game is some(current)
      and game.is_under_way(current)
      and room.seats.get(mover) is some(seat)
      and made == match seat.occupant {
        :computer(level) => computer.choose(level, current)
        :person(_) => current.steward_move()
      }
  }

  // The game only goes forward, and only the steward's moves make it too late for `undo`.
  claim self == Room { ..old self, game: @game, last_move: @last_move }
  claim old @game is some(was)
    and @game is some(current)
    and game.moves_left(current) <= game.moves_left(was)
    and game.nights_fallen(current) >= game.nights_fallen(was)
  claim @last_move == if has_moved_for_person(old self) { :final } else { old @last_move }
  claim undos_left(self) <= undos_left(old self)

  // `mark_present` compares the game before and after, to tell whether anyone has moved.
  claim (@game != old @game) == (Room.make_move called)

  // A day of winter doesn't end while a person who's here has a worker left.
  claim every player in 0..@seats.size {
    if has_winter_work(old self, player) { has_winter_work(self, player) }
  }

  loop {
    decreases if @game is some(current) { game.moves_left(current) } else { 0 }
    invariant @last_move == if has_moved_for_person(old self) { :final } else { old @last_move }

    current = @game else panic("there are only moves in a game")
    if current.phase is :over or @is_everyone_away() { return }
    move = @seats[current.turn].automatic_move(current) else return
    @make_move(edit mail, current.turn, move) catch why {
      panic("an automatic move was refused: {why.name}")
    }
  }
}

// Returns the move that's made for this seat, or none if a person is here to choose it.
fn Seat.automatic_move(self, current: Game) -> Move? {
  proved require game.is_under_way(current)

  if @occupant is :computer(level) { return computer.choose(level, current) }
  if @is_away { current.steward_move() } else { none }
}
