// One table of players. The code calls it a room, since `table` is a word of the language.
// Nothing here does any input or output: what the players should be told goes into a list.
import ./command { Name }
import ./players { max_players }
import ./refusal { Refusal }

// Identifies one connection. It's never used for another.
pub type ClientId = distinct Int

pub data Message { to: ClientId, text: Text }

type Seat { name: Name, client: ClientId }

pub type Room { seats: List<Seat> = [] }

pub fn Room.new() -> Room { Room {} }

pub fn Room.is_empty(self) -> Bool { @seats.is_empty() }

pub fn Room.join(edit self, edit mail: List<Message>, client: ClientId, name: Name) {
  if @seats.size >= max_players { fail Refusal.table_full }
  if @seats.any(seat => seat.name == name) { fail Refusal.name_taken }

  @seats.push(Seat { name, client })
  @tell_all(edit mail, "{name} sits down. {@roll_call()}")
}

pub fn Room.disconnect(edit self, edit mail: List<Message>, client: ClientId) {
  seat = @seats.remove(@seat_of(client))
  @tell_all(edit mail, "{seat.name} leaves. {@roll_call()}")
}

fn Room.seat_of(self, client: ClientId) -> Size {
  @seats.find_where(seat => seat.client == client) else panic("the client has no seat here")
}

fn Room.roll_call(self) -> Text {
  "At the table: {@seats.map(seat => seat.name[..]).join(", ")}."
}

fn Room.tell_all(self, edit mail: List<Message>, text: Str) {
  for seat in @seats { mail.push(Message { to: seat.client, text }) }
}
