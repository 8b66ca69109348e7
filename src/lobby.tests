import codec
import tasks
import ./game { Move }

// Starts a game for two, and returns its clients.
fn Lobby.start_game(edit self, edit tx: Tx, room_name: Name) -> ignorable List<ClientId> {
  clients: List<ClientId> = [@connect(), @connect()]
  @join(edit tx, clients[0], room_name, "ann")
  @join(edit tx, clients[1], room_name, "bob")
  @request(edit tx, clients[0], :start)
  clients
}

test "a full server gives up its longest deserted game, and never one that's being played" {
  var lobby = Lobby { deserted_limit: 2 }, tx = Tx.for_test()
  lobby.start_game(edit tx, "live")
  for room_name in [Name("first"), Name("second")] {
    for client in lobby.start_game(edit tx, room_name) { lobby.disconnect(edit tx, client) }
    _ = tasks.sleep(1s)
  }

  lobby.start_game(edit tx, "third")
  expect lobby.rooms.keys().sorted() == ["live", "second", "third"]
  lobby.start_game(edit tx, "fourth")
  expect lobby.rooms.keys().sorted() == ["fourth", "live", "second", "third"]
}

test "players who sit at tables and do nothing don't keep a newcomer from opening one" {
  var lobby = Lobby { deserted_limit: 3 }, tx = Tx.for_test()
  for number in 0..3 { lobby.join(edit tx, lobby.connect(), "t{number}", "idler") }

  newcomer = lobby.connect()
  lobby.join(edit tx, newcomer, "yazd", "ann")
  expect lobby.take_outbox(newcomer).text.starts_with("ann sits down.")
}

type Traffic = sit | play | leave(which: u8)

test "anyone can open a table, and it only costs a game if too many are deserted" (
  steps: List<Traffic>,
) {
  var lobby = Lobby { deserted_limit: 2 }, tx = Tx.for_test()
  var occupied = List<(Name, List<ClientId>)>(), deserted = List<Name>()
  for number, step in steps {
    _ = tasks.sleep(1ms)
    room_name = Name("t{number}")
    if step is :sit | :play and deserted.size >= 2 { _ = deserted.remove(0) }
    match step {
      :sit => {
        client = lobby.connect()
        lobby.join(edit tx, client, room_name, "ann")
        occupied.push((room_name, [client]))
      }
      :play => occupied.push((room_name, lobby.start_game(edit tx, room_name)))
      :leave(which) => {
        if occupied.is_empty() { continue }
        (left, clients) = occupied.remove(which % occupied.size)
        for client in clients { lobby.disconnect(edit tx, client) }
        if clients.size > 1 { deserted.push(left) }
      }
    }

    // Nothing else is kept, so memory only grows with the connections, which the listener limits.
    expect lobby.rooms.keys().sorted() == (occupied.map(each => each.0) + deserted).sorted()
    expect lobby.clients.size() == occupied.sum(each => each.1.size)
  }
}

test "a client that doesn't take its output is dropped, and its game goes on" {
  var lobby = Lobby {}, tx = Tx.for_test()
  [slow, other] = lobby.start_game(edit tx, "yazd") else panic("there are two")
  for _ in 0..1000 { lobby.request(edit tx, slow, :look) }
  outbox = lobby.take_outbox(slow)
  expect outbox.is_last and outbox.text.ends_with("You fell too far behind.\n")
  expect outbox.text.size < (64 << 10) + 100
  expect not lobby.take_outbox(other).is_last
}

test "each game has its own weather, so one game says nothing of the next one's frost" {
  var lobby = Lobby {}, tx = Tx.for_test(), frosts = Set<Text>()
  for number in 0..120 {
    clients = lobby.start_game(edit tx, "t{number}")
    for client in clients { lobby.request(edit tx, client, :play(:pass)) }
    (_, night) = lobby.take_outbox(clients[0]).text.cut_text("the frost is a ")
    frosts.add((night else panic("the night has fallen")).first_bytes(1))
  }

  expect frosts.keys().sorted() == ["1", "2", "3", "4", "5", "6"]
}

// Rolls the same weather every time. The second key is made of `secret`, and the rest of 0s.
shared type LoadedDice { secret: u8, keys_made: Int = 0 }

LoadedDice is Random {
  fn below(self, _n: Int) -> Int { 0 }

  fn bytes(edit self, n: Int) -> List<u8> {
    @keys_made += 1
    List.filled(n, if @keys_made == 2 { @secret } else { 0 })
  }
}

type Step = join | start | look | pass | undo | stall | quit | reconnect | guess
type Who = ann | bob | cy

// Returns all that bob and cy are told. Ann has to join second, and her key is made of `byte`.
fn heard_by_others(byte: u8, steps: [(Who, Step)]) -> List<Text> {
  with Random = LoadedDice { secret: byte } {
    var lobby = Lobby {}, tx = Tx.for_test(), heard = List<Text>()
    var clients: List<ClientId> = [lobby.connect(), lobby.connect(), lobby.connect()]
    for (who, step) in steps {
      own_key = codec.hex(List.filled(16, if who is :ann { byte } else { 0 }))
      edit client = clients[Int(who)]
      _ = lobby.take_step(edit tx, edit client, who, step, SeatKey(own_key)) catch why {
        if who is not :ann { heard.push(why.reason) }
      }

      for other in clients[1..] { heard.push(lobby.take_outbox(other).text) }
    }

    heard
  }
}

// Runs a request as talk does.
fn Lobby.run_request(edit self, edit tx: Tx, client: ClientId, request: Request) {
  if @bring_back(edit tx, client, request) is some(why) { fail why }
  @request(edit tx, client, request)
}

fn Lobby.take_step(
  edit self,
  edit tx: Tx,
  edit client: ClientId,
  who: Who,
  step: Step,
  key: SeatKey,
) {
  match step {
    :join => @join(edit tx, client, "yazd", Name(who.name))
    :start => @run_request(edit tx, client, :start)
    :look => @run_request(edit tx, client, :look)
    :pass => @run_request(edit tx, client, :play(:pass))
    :undo => @run_request(edit tx, client, :undo)
    :stall => {
      _ = tasks.sleep(3m)
      @enforce_time_limits(edit tx, "yazd")
    }
    :quit => @quit(edit tx, client)
    :reconnect => {
      @disconnect(edit tx, client)
      client = @connect()
      @resume(edit tx, client, "yazd", key)
    }
    :guess => @resume(edit tx, client, "yazd", SeatKey("1111"))
  }
}

test "nothing that others are told depends on a player's key" (steps: List<(Who, Step)>) {
  opening: List<(Who, Step)> = [(:bob, :join), (:ann, :join)]
  expect heard_by_others(0x11, opening + steps) == heard_by_others(0xee, opening + steps)
}

test "nothing that others are told depends on a key that has a result" (steps: List<(Who, Step)>) {
  var game: List<(Who, Step)> = [(:bob, :join), (:ann, :join), (:bob, :start), (:ann, :quit)]
  game.append(List.filled(5, (Who.bob, Step.pass)))
  game.append([(:ann, :reconnect), (:bob, :reconnect)])
  heard = heard_by_others(0x11, game + steps)
  expect heard.any(text => text.starts_with("== The game is over"))
  expect heard == heard_by_others(0xee, game + steps)
}

test "once a player has quit, no game waits for them, however slowly their connection closes" (
  steps: List<(Who, Step)>,
) {
  var lobby = Lobby {}, tx = Tx.for_test(), gone = List<Who>()
  var clients: List<ClientId> = [lobby.connect(), lobby.connect(), lobby.connect()]
  for (who, step) in Who.all.map(who => (who, Step.join)) + steps {
    if gone.has(who) { continue }
    if step is :quit and lobby.has_seat(clients[Int(who)]) { gone.push(who) }
    lobby.take_step(edit tx, edit clients[Int(who)], who, step, SeatKey("lost")) catch _ {}

    heard = clients.map(client => lobby.take_outbox(client).text).join("")
    for leaver in gone { expect not heard.contains("Waiting for {leaver.name}.") }
  }
}

// Seats a player at "yazd", and returns their connection and their key.
fn Lobby.seat(edit self, edit tx: Tx, name: Name) -> (ClientId, SeatKey) {
  client = @connect()
  @join(edit tx, client, "yazd", name)
  (client, SeatKey(@take_outbox(client).text.words().last() else panic("the key comes last")))
}

test "a game that ends with nobody left to hear it has a result" {
  var lobby = Lobby {}, tx = Tx.for_test()
  (ann, key) = lobby.seat(edit tx, "ann")
  (bob, _) = lobby.seat(edit tx, "bob")
  lobby.request(edit tx, ann, :start)
  for client in [ann, bob, bob, ann, ann, bob, bob, ann, ann] {
    lobby.request(edit tx, client, :play(:pass))
  }

  lobby.disconnect(edit tx, ann)
  lobby.quit(edit tx, bob)
  expect lobby.rooms.is_empty()

  again = lobby.connect()
  lobby.resume(edit tx, again, "yazd", key)
  expect lobby.take_outbox(again).text.contains("ann and bob share the win.\nYour seat is gone.")
  expect lobby.rooms.is_empty()
}

test "a deserted game that is pushed out unfinished has no result" {
  var lobby = Lobby { deserted_limit: 1 }, tx = Tx.for_test()
  (ann, key) = lobby.seat(edit tx, "ann")
  (bob, _) = lobby.seat(edit tx, "bob")
  lobby.request(edit tx, ann, :start)
  for client in [ann, bob] { lobby.disconnect(edit tx, client) }
  lobby.start_game(edit tx, "kerman")
  expect lobby.resume(edit tx, lobby.connect(), "yazd", key) fails :wrong_key
}

// Makes a different key and different weather each time.
shared type CountingDice { keys_made: Int = 0 }

CountingDice is Random {
  fn below(self, n: Int) -> Int { @keys_made % n }

  fn bytes(edit self, n: Int) -> List<u8> {
    @keys_made += 1
    List.filled_by(n, at => u8.wrap(@keys_made >> (8 * (at % 4))))
  }
}

// A plain model of what one key is owed. `last` has its last game's number, result and time.
type Holder {
  key: SeatKey,
  client: ClientId?,
  has_seat: Bool = true,
  last: (Int, Text, MonotonicTime)? = none,
}

// Plays the game out, and returns the result that the first holder hears.
fn Lobby.finish_game(edit self, edit tx: Tx, holders: [Holder]) -> Text {
  clients = holders.filter_map(holder => holder.client)
  var heard = ""
  while not heard.contains("To play again") {
    for client in clients {
      _ = @bring_back(edit tx, client, :look)
      for move in [Move.sell(0), :cut(0, [0]), :water(0, 2), :pass] {
        @request(edit tx, client, :play(move)) catch _ { continue }
        break
      }
    }

    news = clients.map(client => @take_outbox(client).text)[0]
    heard += news
    if news == "" {  // The game is waiting for someone who is cut off.
      _ = tasks.sleep(3m)
      @enforce_time_limits(edit tx, "yazd")
    }
  }

  (_, rest) = heard.cut_text("== The game is over")
  "== The game is over" + (rest else panic("there was no result")).cut_text("At the table").0
}

type Happening = join | start | finish | wait | quit(u8) | cut_off(u8) | resume(u8)

test "whatever happens at a table, each key gets the result and the seat that it's owed" (
  happenings: List<Happening>,
) with Random = CountingDice {} {
  var lobby = Lobby { results: Results.new(limit: 2) }, tx = Tx.for_test()
  var holders = List<Holder>(), is_playing = false, games = 0
  opening: List<Happening> = [:join, :join, :join, :start, :finish]
  for happening in opening + happenings {
    seated = holders.count(holder => holder.has_seat)
    match happening {
      :join if not is_playing and seated < 4 => {
        (client, key) = lobby.seat(edit tx, Name("{holders.size}"))
        holders.push(Holder { key, client })
      }
      :start | :finish if seated >= 2 => {
        if not is_playing {
          lobby.request(edit tx, holders[0].client else panic("gone"), :start)
        }

        is_playing = happening is :start
        if happening is :finish {
          text = lobby.finish_game(edit tx, holders)
          games += 1
          for edit holder in holders {
            if holder.has_seat { holder.last = (games, text, Clock.monotonic()) }
          }
        }
      }
      :wait => _ = tasks.sleep(5m)
      :quit(which) | :cut_off(which) => {
        // The first holder stays, to hear how each game ends.
        edit holder = holders[1 + which % (holders.size - 1)]
        client = holder.client.take() else continue
        if happening is :quit(_) { lobby.quit(edit tx, client) }
        lobby.disconnect(edit tx, client)
      }
      :resume(which) => {
        lobby.check_resume(edit tx, edit holders[which % holders.size], is_playing, games)
      }
      else => {}
    }

    for edit holder in holders {
      if holder.client is none and not is_playing { holder.has_seat = false }
    }

    for holder in holders {
      if not holder.has_seat {
        var gone = copy holder
        lobby.check_resume(edit tx, edit gone, is_playing, games)
      }
    }
  }
}

// Resumes on a new connection, and compares what that's told with the model. Two results are kept.
fn Lobby.check_resume(edit self, edit tx: Tx, edit holder: Holder, is_playing: Bool, games: Int) {
  var owed = ""
  if holder.last is some((game, text, at)) and games - game < 2 and Clock.monotonic() < at + 15m {
    if not (holder.has_seat and is_playing) { owed = text }
  }

  for other in @clients.keys() { _ = @take_outbox(other) }
  before = copy @rooms.at("yazd")
  client = @connect()
  if not holder.has_seat and owed == "" {
    expect @resume(edit tx, client, "yazd", holder.key) fails :wrong_key
  } else {
    @resume(edit tx, client, "yazd", holder.key)
    heard = @take_outbox(client).text
    if holder.has_seat {
      expect heard.starts_with(owed) and heard.count("The game is over") == owed.count("is over")
      expect @has_seat(client)
      holder.client = client
      return
    }

    expect heard == "{owed}Your seat is gone. To play again, type: join TABLE NAME\n"
  }

  expect not @has_seat(client) and @rooms.at("yazd") == before
  expect not @clients.any((other, _) => @has_output(other))
  @disconnect(edit tx, client)
}

test "a table closes with its last person's seat, and its computer players go too" {
  var lobby = Lobby {}, tx = Tx.for_test()
  (ann, _) = lobby.seat(edit tx, "ann")
  lobby.request(edit tx, ann, :invite("zal", :hard))
  for _ in 0..each(0, 1, 2) {
    lobby.request(edit tx, ann, :start)
    for _ in 0..5 { lobby.request(edit tx, ann, :play(:pass)) }
    expect lobby.take_outbox(ann).text.ends_with("ann, zal (hard). To play again, type: start\n")
  }

  if each(true, false) { lobby.quit(edit tx, ann) } else { lobby.disconnect(edit tx, ann) }
  expect lobby.rooms.is_empty()
}

test "a deserted game with a computer player makes way like any other" {
  var lobby = Lobby { deserted_limit: 1 }, tx = Tx.for_test()
  (ann, _) = lobby.seat(edit tx, "ann")
  lobby.request(edit tx, ann, :invite("zal", :easy))
  lobby.request(edit tx, ann, :start)
  lobby.disconnect(edit tx, ann)
  expect lobby.rooms.keys() == ["yazd"]
  lobby.start_game(edit tx, "kerman")
  expect lobby.rooms.keys() == ["kerman"]
}
