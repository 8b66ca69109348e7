// The time limits: how long a turn may take, and how long a deserted game is kept.
part of room

pub const turn_time = 3m
const deserted_time = 15m

pub fn Room.is_overdue(self, now: MonotonicTime) -> Bool { @deadline is some(due) and now >= due }

pub fn Room.enforce_deadline(edit self, edit mail: List<Message>, now: MonotonicTime) {
  claim gives_a_full_turn(old self, self, now)
  claim before Room.make_move(_, _, mover, _) {
    is_automatic(old self, mover) or is_late(old self, mover, now)
  }

  claim every player in 0..@seats.size {
    not is_away(self, player) or is_away(old self, player) or is_late(old self, player, now)
  }

  claim every player in 0..@seats.size {
    if is_late(old self, player, now) and not is_deserted(old self) {
      is_away(self, player) or @game is none
    }
  }

  if not @is_overdue(now) { return }

  // Nobody is kept waiting, so the clock just stops until one of them is back.
  if @is_everyone_disconnected() {
    @deadline = none
    return
  }

  player = @game?.turn else panic("only a game has a deadline")
  @tell_all(edit mail, "{@seats[player].name} has run out of time.")
  @mark_away(edit mail, player, now)
}

// A room closes when it has no seats, or when everyone has been disconnected for a while.
pub fn Room.should_close(self, now: MonotonicTime) -> Bool {
  claim if knows_if_deserted(self) {
    if result { @seats.all(seat => seat.client is none) }
  }

  claim if @seats.all(seat => seat.occupant is :computer(_)) { result }
  claim if is_deserted(self) and @deserted_since is some(since) { result == (now - since >= 15m) }

  @seats.is_empty() or (@deserted_since is some(since) and now - since >= deserted_time)
}
