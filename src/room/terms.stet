// The terms that a room's claims use. None of this is built. It's written apart from the code, so
// that one slip can't change both.
part of room

spec fn sits_at(room: Room, player: Int, client: ClientId) -> Bool {
  room.seats.get(player) is some(seat) and seat.client == client
}

spec fn is_computer(room: Room, player: Int) -> Bool {
  room.seats.get(player) is some(seat) and seat.occupant is :computer(_)
}

spec fn is_away(room: Room, player: Int) -> Bool {
  room.seats.get(player) is some(seat) and seat.is_away
}

// Whether the server makes this player's moves.
spec fn is_automatic(room: Room, player: Int) -> Bool {
  is_computer(room, player) or is_away(room, player)
}

spec fn is_open_to(room: Room, name: Name) -> Bool {
  room.game is none and room.seats.all(seat => labels.of_owner(seat.name) != labels.of_owner(name))
}

// All keep their seats when a person joins, except the last computer player at a full table.
spec fn staying_for_person(seats: [Seat]) -> [Seat] {
  if seats.size < 4 { return seats }
  last = seats.find_last_where(seat => seat.occupant is :computer(_)) else return seats
  seats[..last] + seats[last + 1..]
}

spec fn is_for_players_of(room: Room, ending: Ending) -> Bool {
  ending.keys
    == room.seats.filter_map(seat => if seat.occupant is :person(key) { key } else { none })
}

spec fn is_paused(room: Room) -> Bool {
  room.game is not none and room.seats.all(seat => seat.occupant is :computer(_) or seat.is_away)
}

spec fn is_deserted(room: Room) -> Bool {
  room.game is not none and room.seats.all(seat => seat.client is none)
}

spec fn is_left_as_it_was(before: Room, after: Room) -> Bool {
  after.game == before.game
    and every player in 0..after.seats.size { is_away(after, player) == is_away(before, player) }
}

spec fn knows_if_deserted(room: Room) -> Bool {
  (room.deserted_since is not none) == is_deserted(room)
    and (room.game is not none or is_every_person_connected(room))
}

spec fn is_every_person_connected(room: Room) -> Bool {
  room.seats.all(seat => seat.occupant is :computer(_) or seat.client is not none)
}

spec fn waits_fairly(room: Room) -> Bool {
  current =
    room.game else return room.clock is :no_game and room.seats.all(seat => not seat.is_away)
  if current.phase is :over { return false }
  if is_paused(room) { return room.clock is :paused }
  not is_automatic(room, current.turn) and room.clock is :running(_)
}

// Whenever a clock is started, it has three minutes on it.
spec fn gives_a_full_turn(before: Room, after: Room, now: MonotonicTime) -> Bool {
  after.clock is not :running(_)
    or after.clock == :running(now + 3m)
    or (after.clock == before.clock and after.game == before.game)
}

spec fn is_late(room: Room, player: Int, now: MonotonicTime) -> Bool {
  room.game is some(current)
    and current.turn == player
    and room.clock is :running(due)
    and now >= due
}

// Whether this call has made a move for a person, whether they typed it or the steward chose it.
spec fn has_moved_for_person(room: Room) -> Bool {
  any Room.make_move(_, _, mover, _) returned _ { not is_computer(room, mover) }
}

// A limit on how many more moves can be taken back in this game.
spec fn undos_left(room: Room) -> Int {
  current = room.game else return 0
  match room.last_move {
    :final => game.moves_left(current) + 1
    :revocable(before) => game.moves_left(before) + 1
    :taken_back => game.moves_left(current)
  }
}

spec fn has_winter_work(room: Room, player: Int) -> Bool {
  room.game is some(current)
    and current.phase is :winter(_)
    and current.workers.get(player) is some(workers)
    and workers > 0
    and not is_automatic(room, player)
}
