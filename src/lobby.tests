import codec
import tasks

// Starts a game for two, and returns its clients.
fn Lobby.start_game(edit self, edit tx: Tx, room_name: Name) -> ignorable List<ClientId> {
  clients: List<ClientId> = [@connect(), @connect()]
  @join(edit tx, clients[0], room_name, "ann")
  @join(edit tx, clients[1], room_name, "bob")
  @request(edit tx, clients[0], :start)
  clients
}

test "a full server gives up its longest deserted game, and never one that's being played" {
  var lobby = Lobby { deserted_limit: 2 }, tx = Tx.for_test()
  lobby.start_game(edit tx, "live")
  for room_name in [Name("first"), Name("second")] {
    for client in lobby.start_game(edit tx, room_name) { lobby.disconnect(edit tx, client) }
    _ = tasks.sleep(1s)
  }

  lobby.start_game(edit tx, "third")
  expect lobby.rooms.keys().sorted() == ["live", "second", "third"]
  lobby.start_game(edit tx, "fourth")
  expect lobby.rooms.keys().sorted() == ["fourth", "live", "second", "third"]
}

test "players who sit at tables and do nothing don't keep a newcomer from opening one" {
  var lobby = Lobby { deserted_limit: 3 }, tx = Tx.for_test()
  for number in 0..3 { lobby.join(edit tx, lobby.connect(), "t{number}", "idler") }

  newcomer = lobby.connect()
  lobby.join(edit tx, newcomer, "yazd", "ann")
  expect lobby.take_outbox(newcomer).text.starts_with("ann sits down.")
}

type Traffic = sit | play | leave(which: u8)

test "anyone can open a table, and it only costs a game if too many are deserted" (
  steps: List<Traffic>,
) {
  var lobby = Lobby { deserted_limit: 2 }, tx = Tx.for_test()
  var occupied = List<(Name, List<ClientId>)>(), deserted = List<Name>()
  for number, step in steps {
    _ = tasks.sleep(1ms)
    room_name = Name("t{number}")
    if step is :sit | :play and deserted.size >= 2 { _ = deserted.remove(0) }
    match step {
      :sit => {
        client = lobby.connect()
        lobby.join(edit tx, client, room_name, "ann")
        occupied.push((room_name, [client]))
      }
      :play => occupied.push((room_name, lobby.start_game(edit tx, room_name)))
      :leave(which) => {
        if occupied.is_empty() { continue }
        (left, clients) = occupied.remove(which % occupied.size)
        for client in clients { lobby.disconnect(edit tx, client) }
        if clients.size > 1 { deserted.push(left) }
      }
    }

    // Nothing else is kept, so memory only grows with the connections, which the listener limits.
    expect lobby.rooms.keys().sorted() == (occupied.map(each => each.0) + deserted).sorted()
    expect lobby.clients.size() == occupied.sum(each => each.1.size)
  }
}

test "a client that doesn't take its output is dropped, and its game goes on" {
  var lobby = Lobby {}, tx = Tx.for_test()
  [slow, other] = lobby.start_game(edit tx, "yazd") else panic("there are two")
  for _ in 0..1000 { lobby.request(edit tx, slow, :look) }
  outbox = lobby.take_outbox(slow)
  expect outbox.is_last and outbox.text.ends_with("You fell too far behind.\n")
  expect outbox.text.size < (64 << 10) + 100
  expect not lobby.take_outbox(other).is_last
}

test "each game has its own weather, so one game says nothing of the next one's frost" {
  var lobby = Lobby {}, tx = Tx.for_test(), frosts = Set<Text>()
  for number in 0..120 {
    clients = lobby.start_game(edit tx, "t{number}")
    for client in clients { lobby.request(edit tx, client, :play(:pass)) }
    (_, night) = lobby.take_outbox(clients[0]).text.cut_text("the frost is a ")
    frosts.add((night else panic("the night has fallen")).first_bytes(1))
  }

  expect frosts.keys().sorted() == ["1", "2", "3", "4", "5", "6"]
}

// Rolls the same weather every time. The second key is made of `secret`, and the rest of 0s.
shared type LoadedDice { secret: u8, keys_made: Int = 0 }

LoadedDice is Random {
  fn below(self, _n: Int) -> Int { 0 }

  fn bytes(edit self, n: Int) -> List<u8> {
    @keys_made += 1
    List.filled(n, if @keys_made == 2 { @secret } else { 0 })
  }
}

type Step = join | start | look | pass | stall | quit | reconnect | guess
type Who = ann | bob | cy

// Returns all that bob and cy are told. Ann has to join second, and her key is made of `byte`.
fn heard_by_others(byte: u8, steps: [(Who, Step)]) -> List<Text> {
  with Random = LoadedDice { secret: byte } {
    var lobby = Lobby {}, tx = Tx.for_test(), heard = List<Text>()
    var clients: List<ClientId> = [lobby.connect(), lobby.connect(), lobby.connect()]
    for (who, step) in steps {
      own_key = codec.hex(List.filled(16, if who is :ann { byte } else { 0 }))
      edit client = clients[Int(who)]
      _ = lobby.take_step(edit tx, edit client, who, step, SeatKey(own_key)) catch why {
        if who is not :ann { heard.push(why.reason) }
      }

      for other in clients[1..] { heard.push(lobby.take_outbox(other).text) }
    }

    heard
  }
}

fn Lobby.take_step(
  edit self,
  edit tx: Tx,
  edit client: ClientId,
  who: Who,
  step: Step,
  key: SeatKey,
) {
  if step is :start | :look | :pass { @mark_present(edit tx, client) }  // as talk.run_line does
  match step {
    :join => @join(edit tx, client, "yazd", Name(who.name))
    :start => @request(edit tx, client, :start)
    :look => @request(edit tx, client, :look)
    :pass => @request(edit tx, client, :play(:pass))
    :stall => {
      _ = tasks.sleep(3m)
      @enforce_time_limits(edit tx, "yazd")
    }
    :quit => @quit(edit tx, client)
    :reconnect => {
      @disconnect(edit tx, client)
      client = @connect()
      @resume(edit tx, client, "yazd", key)
    }
    :guess => @resume(edit tx, client, "yazd", SeatKey("1111"))
  }
}

test "nothing that others are told depends on a player's key" (steps: List<(Who, Step)>) {
  opening: List<(Who, Step)> = [(:bob, :join), (:ann, :join)]
  expect heard_by_others(0x11, opening + steps) == heard_by_others(0xee, opening + steps)
}

test "once a player has quit, no game waits for them, however slowly their connection closes" (
  steps: List<(Who, Step)>,
) {
  var lobby = Lobby {}, tx = Tx.for_test(), gone = List<Who>()
  var clients: List<ClientId> = [lobby.connect(), lobby.connect(), lobby.connect()]
  for (who, step) in Who.all.map(who => (who, Step.join)) + steps {
    if gone.has(who) { continue }
    if step is :quit and lobby.has_seat(clients[Int(who)]) { gone.push(who) }
    lobby.take_step(edit tx, edit clients[Int(who)], who, step, SeatKey("lost")) catch _ {}

    heard = clients.map(client => lobby.take_outbox(client).text).join("")
    for leaver in gone { expect not heard.contains("Waiting for {leaver.name}.") }
  }
}
