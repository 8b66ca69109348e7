import tasks

// Starts a game for two, and returns its clients.
fn Lobby.start_game(edit self, edit tx: Tx, room_name: Name) -> ignorable List<ClientId> {
  clients: List<ClientId> = [@connect(), @connect()]
  @join(edit tx, clients[0], room_name, "ann")
  @join(edit tx, clients[1], room_name, "bob")
  @request(edit tx, clients[0], :start)
  clients
}

test "a full server gives up its longest deserted game, and never one that's being played" {
  var lobby = Lobby { room_limit: 3 }, tx = Tx.for_test()
  lobby.start_game(edit tx, "live")
  for room_name in [Name("first"), Name("second")] {
    for client in lobby.start_game(edit tx, room_name) { lobby.disconnect(edit tx, client) }
    _ = tasks.sleep(1s)
  }

  lobby.start_game(edit tx, "third")
  expect lobby.rooms.keys().sorted() == ["live", "second", "third"]
  lobby.start_game(edit tx, "fourth")
  expect lobby.start_game(edit tx, "fifth") fails :server_full
}

test "a client that doesn't take its output is dropped, and its game goes on" {
  var lobby = Lobby {}, tx = Tx.for_test()
  [slow, other] = lobby.start_game(edit tx, "yazd") else panic("there are two")
  for _ in 0..1000 { lobby.request(edit tx, slow, :look) }
  outbox = lobby.take_outbox(slow)
  expect outbox.is_last and outbox.text.ends_with("You fell too far behind.\n")
  expect outbox.text.size < (64 << 10) + 100
  expect not lobby.take_outbox(other).is_last
}

test "each game has its own weather, so one game says nothing of the next one's frost" {
  var lobby = Lobby {}, tx = Tx.for_test(), frosts = Set<Text>()
  for number in 0..120 {
    clients = lobby.start_game(edit tx, "t{number}")
    for client in clients { lobby.request(edit tx, client, :play(:pass)) }
    (_, night) = lobby.take_outbox(clients[0]).text.cut_text("the frost is a ")
    frosts.add((night else panic("the night has fallen")).first_bytes(1))
  }

  expect frosts.keys().sorted() == ["1", "2", "3", "4", "5", "6"]
}
