// The state that all connections share: the rooms, the results, and what each client has yet to be
// sent. A change runs on a draft, so if it fails or panics, the state stays as it was.
import codec
import random
import shared_state { SharedState, Table, Tx, Visitor }
import tasks
import ./command { Name, Request }
import ./refusal { Refusal }
import ./results { GameResult, Results }
import ./room { ClientId, Message, Room }
import ./seat_key { SeatKey }
import ./weather { Year }

const max_outbox_size = 64 << 10  // A client that falls further behind than this is disconnected.
const max_deserted_rooms = 10_000
const output_added = tasks.Notify.new()

pub shared port Shared = SharedState<Lobby>

// What a client has yet to be sent. If `is_last` is set, its connection ends after that.
pub data Outbox { text: Text = "", is_last: Bool = false }

type Client { outbox: Outbox = Outbox {}, room: Name? = none }

pub type Lobby {
  rooms: Table<Name, Room> = Table(),
  clients: Table<ClientId, Client> = Table(),
  results: Results = Results.new(),
  connections_opened: Int = 0,
  deserted_limit: Size = max_deserted_rooms,
}

fn Lobby.visit_tables(edit self, edit visitor: Visitor) {
  @rooms.visit(edit visitor)
  @clients.visit(edit visitor)
  @results.visit_tables(edit visitor)
}

pub fn new() -> SharedState<Lobby> { shared_state.new(Lobby {}, Lobby.visit_tables) }

// Is woken whenever the client's outbox grows.
pub fn output_signal(client: ClientId) -> tasks.Notify { output_added.derive(Int(client)) }

pub fn Lobby.connect(edit self) -> ClientId {
  @connections_opened += 1
  client = ClientId(@connections_opened)
  @clients.put(client, Client {})
  client
}

pub fn Lobby.disconnect(edit self, edit tx: Tx, client: ClientId) {
  @leave_room(edit tx, client)
  @clients.remove(client)
}

fn Lobby.leave_room(edit self, edit tx: Tx, client: ClientId) {
  room_name = @clients.at_to_edit(client).room.take() else return
  now = Clock.monotonic()
  @change_room(edit tx, room_name, (room, mail) => room.disconnect(edit mail, client, now))
}

pub fn Lobby.join(edit self, edit tx: Tx, client: ClientId, room_name: Name, player: Name) {
  if @clients.at(client).room is not none { fail Refusal.already_seated }
  if not @is_open(room_name, Clock.monotonic()) { @open_room(room_name) }

  // This is the only place that has a new key's text, and only its owner may be told it.
  key_text = codec.hex(Random.bytes(16))
  key = SeatKey(key_text)
  @change_room(edit tx, room_name, (room, mail) => room.join(edit mail, client, player, key))
  @clients.at_to_edit(client).room = room_name
  @tell(edit tx, client, "Once two to four are seated, any of you can type: start")
  @tell(edit tx, client, "If you're cut off during the game, type: resume {room_name} {key_text}")
}

// A room whose time is up counts as closed, though the timekeeper may take a second to remove it.
fn Lobby.is_open(self, room_name: Name, now: MonotonicTime) -> Bool {
  @rooms.has(room_name) and not @rooms.at(room_name).should_close(now)
}

// A room that's in use has a connection, and the listener limits those and shares them out among
// addresses. A deserted room has none, so if there are too many, the oldest makes way.
fn Lobby.open_room(edit self, room_name: Name) {
  if @rooms.size() >= @deserted_limit {
    var deserted = 0, oldest: (MonotonicTime, Name)? = none
    @rooms.each((name, room) => {
      since = room.deserted_since else return
      deserted += 1
      if oldest is not some((earliest, _)) or since < earliest { oldest = (since, name) }
    })

    if deserted >= @deserted_limit and oldest is some((_, name)) { @rooms.remove(name) }
  }

  @rooms.put(room_name, Room.new())
}

// Shows the result of the key's last game unless it's in another, and gives back any seat it has.
pub fn Lobby.resume(edit self, edit tx: Tx, client: ClientId, room_name: Name, key: SeatKey) {
  // A key that has no seat here gets none, changes no table and no result, and tells nobody else.
  claim if not ((old @rooms).get(room_name) is some(room) and room.has_key(key)) {
    identical(@rooms, old @rooms)
      and identical(@results, old @results)
      and @clients.get(client)?.room == (old @clients).get(client)?.room
      and every other: ClientId {
        other == client or @clients.get(other) == (old @clients).get(other)
      }
  }

  if @clients.at(client).room is not none { fail Refusal.already_seated }

  now = Clock.monotonic()
  last_result = @results.find(room_name, key.digest(), now)
  if not (@is_open(room_name, now) and @rooms.at(room_name).has_key(key)) {
    @tell(edit tx, client, last_result else fail Refusal.wrong_key)
    return @tell(edit tx, client, "Your seat is gone. To play again, type: join TABLE NAME")
  }

  if last_result is some(text) and not @rooms.at(room_name).is_playing() {
    @tell(edit tx, client, text)
  }

  previous =
    @change_room(edit tx, room_name, (room, mail) => room.resume(edit mail, client, key, now))
  @clients.at_to_edit(client).room = room_name
  if previous is some(replaced) {
    @clients.at_to_edit(replaced).room = none
    @hang_up(edit tx, replaced, "Your seat has moved to another connection.")
  }
}

// Returns the rooms in which a time limit has run out.
pub fn Lobby.rooms_due(self) -> List<Name> {
  now = Clock.monotonic()
  @rooms.keys_where((_, room) => room.is_overdue(now) or room.should_close(now))
}

// Acts on a room's time limits, if they're still due.
pub fn Lobby.enforce_time_limits(edit self, edit tx: Tx, room_name: Name) {
  if not @rooms.has(room_name) { return }
  now = Clock.monotonic()
  @change_room(edit tx, room_name, (room, mail) => room.enforce_deadline(edit mail, now))
}

pub fn Lobby.has_seat(self, client: ClientId) -> Bool { @clients.at(client).room is not none }

pub fn Lobby.quit(edit self, edit tx: Tx, client: ClientId) {
  @hang_up(edit tx, client, "Goodbye.")
  room_name = @clients.at(client).room else return
  now = Clock.monotonic()
  @change_room(edit tx, room_name, (room, mail) => room.quit(edit mail, client, now))
  @leave_room(edit tx, client)  // A game could start before the connection has closed.
}

// Any request brings its player back if they were away. Returns the reason to refuse the request if
// that has made one. This doesn't fail with it, since a failure would undo the return too.
pub fn Lobby.bring_back(edit self, edit tx: Tx, client: ClientId, request: Request) -> Refusal? {
  room_name = try @clients.at(client).room
  now = Clock.monotonic()
  comeback =
    @change_room(edit tx, room_name, (room, mail) => room.mark_present(edit mail, client, now))

  // A move was chosen for the board as it stood. Once others have moved, it would be played on one
  // that its player hasn't seen, perhaps on another day.
  if comeback is :moved_on and request is :play(_) { :moved_on } else { none }
}

// Call `bring_back` first, in a change of its own, so that the player stays back if this fails.
pub fn Lobby.request(edit self, edit tx: Tx, client: ClientId, request: Request) {
  room_name = @clients.at(client).room else fail Refusal.not_seated
  now = Clock.monotonic()
  @change_room(edit tx, room_name, (room, mail) => match request {
    :start => room.start(edit mail, new_year(), now)
    :look => room.look(edit mail, client)
    :play(move) => room.play(edit mail, client, move, now)
    // allow(slow-guard): It looks through four seats at most.
    :undo => room.undo(edit mail, client, now)
    :invite(name, level) => room.invite(edit mail, name, level)
    :dismiss(name) => room.dismiss(edit mail, name)
  })
}

fn new_year() -> Year {
  var dice = random.new(Random.below(Int.max_value()))
  weather.roll_year(edit dice)
}

// Changes a room, keeps the result if its game has ended, delivers what it has to say, and closes
// it if it's no longer in use.
fn Lobby.change_room<R: Owned, E>(
  edit self,
  edit tx: Tx,
  room_name: Name,
  change: fn(edit Room, edit List<Message>) -> R fails E,
) -> R fails E {
  var mail = List<Message>()
  outcome = change(edit @rooms.at_to_edit(room_name), edit mail)
  now = Clock.monotonic()
  if @rooms.at_to_edit(room_name).take_ending() is some(ending) {
    keys = ending.keys.map(key => key.digest())
    @results.add(GameResult { room: room_name, keys, text: ending.text, ended_at: now })
  }

  if @rooms.at(room_name).should_close(now) { @rooms.remove(room_name) }
  for message in mail { @tell(edit tx, message.to, message.text) }
  outcome
}

// Adds one or more lines to a client's outbox.
pub fn Lobby.tell(edit self, edit tx: Tx, client: ClientId, text: Str) {
  edit outbox = @clients.at_to_edit(client).outbox
  if outbox.is_last { return }
  outbox.is_last = outbox.text.size + text.size > max_outbox_size
  outbox.text.add(if outbox.is_last { "You fell too far behind.\n" } else { "{text}\n" })
  tx.wake_all(output_signal(client))
}

pub fn Lobby.has_output(self, client: ClientId) -> Bool { @clients.at(client).outbox.text != "" }

pub fn Lobby.take_outbox(edit self, client: ClientId) -> Outbox {
  edit outbox = @clients.at_to_edit(client).outbox
  replace(edit outbox, Outbox { is_last: outbox.is_last })
}

// Sends a last line, after which the client's connection ends.
pub fn Lobby.hang_up(edit self, edit tx: Tx, client: ClientId, text: Str) {
  @tell(edit tx, client, text)
  @clients.at_to_edit(client).outbox.is_last = true
}
