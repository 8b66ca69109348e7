// Who sits at the table, and how seats are taken and given up between games.
part of room

type Occupant = person(key: SeatKey) | computer(level: Level)

// A person's seat has no client if they were disconnected during the game. The key gets it back.
// A person is away after they quit or run out of time, and the steward then moves for them.
type Seat { name: Name, occupant: Occupant, client: ClientId? = none, is_away: Bool = false }
  claim if @occupant is :computer(_) { @client is none and not @is_away }

fn Seat.is_computer(self) -> Bool { @occupant is :computer(_) }

fn Seat.key(self) -> SeatKey? {
  if @occupant is :person(key) { key } else { none }
}

fn Seat.has_key(self, key: SeatKey) -> Bool { @occupant is :person(own) and own.matches(key) }

pub fn Room.join(edit self, edit mail: List<Message>, client: ClientId, name: Name, key: SeatKey) {
  claim succeeds == (is_open_to(old self, name) and staying_for_person(old @seats).size < 4)
  claim if succeeds {
    @seats == staying_for_person(old @seats) + [Seat { name, occupant: :person(key), client }]
  } else {
    self == old self
  }

  @add_seat(edit mail, Seat { name, occupant: :person(key), client })
}

// Seats a computer player, for a person who is at the table.
pub fn Room.invite(edit self, edit mail: List<Message>, name: Name, level: Level) {
  require not @seats.is_empty()
  claim succeeds == (is_open_to(old self, name) and (old @seats).size < 4)
  claim if succeeds {
    @seats == old @seats + [Seat { name, occupant: :computer(level) }]
  } else {
    self == old self
  }

  @add_seat(edit mail, Seat { name, occupant: :computer(level) })
}

pub fn Room.dismiss(edit self, edit mail: List<Message>, name: Str) {
  // Nobody else can be dismissed, and least of all a person.
  claim if succeeds {
    any player, seat in old @seats {
      seat.name == name
        and seat.occupant is :computer(_)
        and @seats == (old @seats)[..player] + (old @seats)[player + 1..]
    }
  } else {
    self == old self
  }

  if @game is not none { fail Refusal.game_under_way }
  player = @seats.find_where(seat => seat.is_computer() and seat.name == name)
    else fail Refusal.no_such_computer
  @remove_seat(edit mail, player)
}

// At a full table, the computer player in the latest seat makes way for a person.
fn Room.add_seat(edit self, edit mail: List<Message>, newcomer: Seat) {
  proved require not (@seats.is_empty() and newcomer.is_computer())

  if @game is not none { fail Refusal.game_under_way }
  makes_way: Player? = if @seats.size < max_players {
    none
  } else if newcomer.is_computer() {
    fail Refusal.table_full
  } else {
    @seats.find_last_where(seat => seat.is_computer()) else fail Refusal.table_full
  }

  if @seats.any(seat => labels.of_owner(seat.name) == labels.of_owner(newcomer.name)) {
    fail Refusal.name_taken
  }

  if makes_way is some(player) { @remove_seat(edit mail, player) }
  @seats.push(newcomer)
  @tell_all(edit mail, "{newcomer.name} sits down. {@roll_call()}")
}

fn Room.remove_seat(edit self, edit mail: List<Message>, player: Player) {
  proved require @game is none

  leaver = @seats.remove(player)
  clear_if_no_people(edit @seats)
  @tell_all(edit mail, "{leaver.name} leaves. {@roll_call()}")
}

// Computer players leave with the last person, and so the room closes.
fn clear_if_no_people(edit seats: List<Seat>) {
  if seats.all(seat => seat.is_computer()) { seats.clear() }
}

pub fn Room.has_key(self, key: SeatKey) -> Bool {
  claim result == @seats.any(seat => seat.occupant == :person(key))

  @seats.any(seat => seat.has_key(key))
}

fn Room.seat_of(self, client: ClientId) -> Player {
  @seats.find_where(seat => seat.client == client) else panic("the client has no seat here")
}
