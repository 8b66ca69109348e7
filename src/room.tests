import ./fixtures { steady_year }

type Step = join | start | move | disconnect | resume | quit | look | stall

const names: List<Name> = ["ann", "bob", "cy", "dara"]

// Each player's client has their number, and their key is their name.
fn Room.take_step(
  edit self,
  edit mail: List<Message>,
  who: Player,
  step: Step,
  now: MonotonicTime,
) {
  client = ClientId(who)
  is_seated = @seats.any(seat => seat.client == client)
  match step {
    :join if not is_seated => @join(edit mail, client, names[who], names[who])
    :resume if not is_seated => {
      _ = @resume(edit mail, client, names[who])
      @mark_present(edit mail, client, now)
    }
    :stall => @enforce_deadline(edit mail, now)
    :start if is_seated => @start(edit mail, steady_year(6), now)
    :disconnect if is_seated => @disconnect(edit mail, client, now)
    :quit if is_seated => @quit(edit mail, client, now)
    :look if is_seated => @mark_present(edit mail, client, now)
    :move if is_seated => {
      @mark_present(edit mail, client, now)
      @play(edit mail, client, :pass, now)
    }
    else => {}
  }
}

test "however players come and go, a game only waits for one who is here, and not for ever" (
  steps: List<(Player, Step)>,
) {
  var room = Room.new(), now = Clock.monotonic(), mail = List<Message>()
  opening: List<(Player, Step)> = [(0, :join), (1, :join), (2, :join), (0, :start)]
  for (who, step) in opening + steps {
    if step is :stall { now += turn_time }
    mail.clear()
    room.take_step(edit mail, who, step, now) catch _ {}
    expect mail.all(message => room.seats.any(seat => seat.client == message.to))

    if room.game is some(game) and not room.seats.all(seat => seat.is_away) {
      expect not room.seats[game.turn].is_away
      expect room.is_overdue(now + turn_time) and not room.is_overdue(now)
    } else {
      expect room.deadline is none
    }

    if room.seats.all(seat => seat.client is none) { expect room.should_close(now + 15m) }
  }
}
