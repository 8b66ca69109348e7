// What the people at the table are shown and told.
part of room

pub fn Room.look(self, edit mail: List<Message>, client: ClientId) {
  current = @game else return mail.push(Message { to: client, text: @roll_call() })
  mail.push(Message { to: client, text: @view(current, @seat_of(client)) })
}

// Shows the board to the player who has the turn, and to everyone if a round has just begun.
fn Room.show_turn(edit self, edit mail: List<Message>) {
  current = @game else panic("there are only turns in a game")
  if @round_shown != current.phase { return @show_board_to_all(edit mail) }
  for player, seat in @seats {
    to = seat.client else continue
    text = if player == current.turn { @view(current, player) } else { @status(current, player) }
    mail.push(Message { to, text })
  }
}

fn Room.show_board_to_all(edit self, edit mail: List<Message>) {
  current = @game else panic("only a game has a board")
  @round_shown = current.phase
  for player, seat in @seats {
    if seat.client is some(to) { mail.push(Message { to, text: @view(current, player) }) }
  }
}

fn Room.view(self, current: Game, player: Player) -> Text {
  "\n{board.draw(current, @names())}\n{@status(current, player)}"
}

fn Room.status(self, current: Game, player: Player) -> Text {
  if player == current.turn { return narration.prompt(current, @names()) }
  "Waiting for {@seats[current.turn].name}."
}

fn Room.names(self) -> List<Name> { @seats.map(seat => seat.name) }

fn Room.roll_call(self) -> Text {
  listed = @seats.map(seat => match seat.occupant {
    :person(_) => "{seat.name}"
    :computer(level) => "{seat.name} ({level.name})"
  })

  "At the table: {listed.join(", ")}."
}

fn Room.tell_all(self, edit mail: List<Message>, text: Str) {
  for seat in @seats {
    if seat.client is some(to) { mail.push(Message { to, text }) }
  }
}
