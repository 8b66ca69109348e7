// The time limits: how long a turn may take, and how long a deserted game is kept.
part of room

pub const turn_time = 3m
const deserted_time = 15m

type TurnClock = no_game | paused | running(deadline: MonotonicTime)

fn TurnClock.has_run_out(self, now: MonotonicTime) -> Bool {
  self is :running(deadline) and now >= deadline
}

fn Room.start_clock(edit self, now: MonotonicTime) {
  proved require @game is not none

  @clock = :running(now + turn_time)
}

// Whether the turn has to be taken from its player. A deserted game keeps nobody waiting, so its
// deadline is left to pass, and `resume` starts the clock again.
pub fn Room.is_overdue(self, now: MonotonicTime) -> Bool {
  @clock.has_run_out(now) and not @is_everyone_disconnected()
}

pub fn Room.enforce_deadline(edit self, edit mail: List<Message>, now: MonotonicTime) {
  claim gives_a_full_turn(old self, self, now)
  claim before Room.make_move(_, _, mover, _) {
    is_automatic(old self, mover) or is_late(old self, mover, now)
  }

  claim every player in 0..@seats.size {
    not is_away(self, player) or is_away(old self, player) or is_late(old self, player, now)
  }

  claim every player in 0..@seats.size {
    if is_late(old self, player, now) and not is_deserted(old self) {
      is_away(self, player) or @game is none
    }
  }

  if not @is_overdue(now) { return }
  player = @game?.turn else panic("only a game has a deadline")
  @tell_all(edit mail, "{@seats[player].name} has run out of time.")
  @mark_away(edit mail, player, now)
}

// A room closes when it has no seats, or when everyone has been disconnected for a while.
pub fn Room.should_close(self, now: MonotonicTime) -> Bool {
  claim if knows_if_deserted(self) {
    if result { @seats.all(seat => seat.client is none) }
  }

  claim if @seats.all(seat => seat.occupant is :computer(_)) { result }
  claim if is_deserted(self) and @deserted_since is some(since) { result == (now - since >= 15m) }

  @seats.is_empty() or (@deserted_since is some(since) and now - since >= deserted_time)
}
