import ./seat_key { SeatKey }

fn key_of(name: Str) -> KeyDigest { SeatKey(name).digest() }

fn game_of(names: [Str], text: Str, ended_at: MonotonicTime) -> GameResult {
  GameResult { room: "yazd", keys: names.map(name => key_of(name)), text, ended_at }
}

test "a result is found for 15 minutes, with a player's key and its table's name" {
  var results = Results.new(), now = Clock.monotonic()
  results.add(game_of(["ann", "bo"], "ann wins.", now))
  expect results.find("yazd", key_of("bo"), now + 15m - 1ms) == "ann wins."
  expect results.find("yazd", key_of("bo"), now + 15m) is none
  expect results.find("kerman", key_of("bo"), now) is none
  expect results.find("yazd", key_of("cy"), now) is none
}

test "the result of a game makes way when 10,000 more have ended" {
  var results = Results.new(), now = Clock.monotonic()
  for number in 0..10_000 { results.add(game_of(["p{number}"], "game {number}", now)) }
  expect results.find("yazd", key_of("p0"), now) == "game 0"

  results.add(game_of(["ann"], "one more", now))
  expect results.find("yazd", key_of("p0"), now) is none
  expect results.find("yazd", key_of("p1"), now) == "game 1"
}

type Who = ann | bo | cy | dara

test "each key finds the last of its games that are kept, and nothing else is kept" (
  games: List<(Who, Who)>,
) {
  var results = Results.new(limit: 3), now = Clock.monotonic()
  for number, (one, other) in games {
    results.add(game_of([one.name, other.name], "game {number}", now))

    var keys_kept = 0
    for who in Who.all {
      last = games[..number + 1].find_last_where(game => game.0 == who or game.1 == who)
      found = results.find("yazd", key_of(who.name), now)
      if last is some(played) and number - played < 3 {
        expect found == "game {played}"
        keys_kept += 1
      } else {
        expect found is none
      }
    }

    expect results.games.size() == min(number + 1, 3) and results.last_game.size() == keys_kept
  }
}
