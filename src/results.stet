// The results of the games that ended last. They're kept apart from the rooms, which may close or
// play again meanwhile.
import shared_state { Table, Visitor }
import ./command { Name }
import ./seat_key { KeyDigest }

const result_time = 15m
const max_results = 10_000

pub data GameResult { room: Name, keys: List<KeyDigest>, text: Text, ended_at: MonotonicTime }

// Games are numbered in the order that they end.
pub type Results {
  games: Table<Int, GameResult> = Table(),
  last_game: Table<KeyDigest, Int> = Table(),
  games_ended: Int = 0,
  limit: Size,
}
  // No more games are kept than the limit allows.
  claim every number: Int {
    if @games.has(number) { @games_ended - @limit < number <= @games_ended }
  }
  // A key only leads to a game that it played.
  claim every key: KeyDigest {
    if @last_game.get(key) is some(number) {
      @games.get(number) is some(game) and game.keys.has(key)
    }
  }

spec fn last_of(results: Results, key: KeyDigest) -> GameResult? {
  results.games.get(try results.last_game.get(key))
}

pub fn Results.new(limit: Size = max_results) -> Results {
  claim result.limit == limit and every key: KeyDigest { last_of(result, key) is none }

  Results { limit }
}

pub fn Results.visit_tables(edit self, edit visitor: Visitor) {
  @games.visit(edit visitor)
  @last_game.visit(edit visitor)
}

// If that makes too many, the oldest makes way.
pub fn Results.add(edit self, take game: GameResult) {
  // This is now its players' last game. Anyone else's stays, unless it's the one that makes way.
  claim @games_ended == old @games_ended + 1 and @limit == old @limit
  claim every key in game.keys { @limit == 0 or last_of(self, key) == game }
  claim every key: KeyDigest {
    if not game.keys.has(key) {
      makes_way = (old self).last_game.get(key) == @games_ended - @limit
      if makes_way {
        last_of(self, key) is none
      } else {
        last_of(self, key) == last_of(old self, key)
      }
    }
  }

  @games_ended += 1
  for done, key in game.keys {
    invariant every other: KeyDigest {
      if game.keys[..done].has(other) {
        @last_game.get(other) == @games_ended
      } else {
        @last_game.get(other) == (old self).last_game.get(other)
      }
    }

    @last_game.put(key, @games_ended)
  }

  @games.put(@games_ended, game)

  oldest = @games_ended - @limit
  dropped = @games.get(oldest) else return
  spec before = @last_game
  for done, key in dropped.keys {
    invariant every other: KeyDigest {
      if dropped.keys[..done].has(other) and before.get(other) == oldest {
        @last_game.get(other) is none
      } else {
        @last_game.get(other) == before.get(other)
      }
    }

    if @last_game.get(key) == oldest { @last_game.remove(key) }
  }

  @games.remove(oldest)
}

// Returns the result of the last game that this key finished, if that was lately and in this room.
pub fn Results.find(self, room: Name, key: KeyDigest, now: MonotonicTime) -> Text? {
  claim if last_of(self, key) is some(game) and game.room == room and now - game.ended_at < 15m {
    result == game.text and game.keys.has(key)
  } else {
    result is none
  }

  game = @games.at(try @last_game.get(key))
  if game.room == room and now - game.ended_at < result_time { game.text } else { none }
}
