// The results of the games that ended last. They're kept apart from the rooms, which may close or
// play again meanwhile.
import shared_state { Table, Visitor }
import ./command { Name }
import ./seat_key { KeyDigest }

const result_time = 15m
const max_results = 10_000

pub data GameResult { room: Name, keys: List<KeyDigest>, text: Text, ended_at: MonotonicTime }

// Games are numbered in the order that they end.
pub type Results {
  games: Table<Int, GameResult> = Table(),
  last_game: Table<KeyDigest, Int> = Table(),
  games_ended: Int = 0,
  limit: Size,
}

pub fn Results.new(limit: Size = max_results) -> Results { Results { limit } }

pub fn Results.visit_tables(edit self, edit visitor: Visitor) {
  @games.visit(edit visitor)
  @last_game.visit(edit visitor)
}

// If that makes too many, the oldest makes way.
pub fn Results.add(edit self, take game: GameResult) {
  @games_ended += 1
  for key in game.keys { @last_game.put(key, @games_ended) }
  @games.put(@games_ended, game)

  oldest = @games_ended - @limit
  dropped = @games.get(oldest) else return
  for key in dropped.keys {
    if @last_game.get(key) == oldest { @last_game.remove(key) }
  }

  @games.remove(oldest)
}

// Returns the result of the last game that this key finished, if that was lately and in this room.
pub fn Results.find(self, room: Name, key: KeyDigest, now: MonotonicTime) -> Text? {
  game = @games.at(try @last_game.get(key))
  if game.room == room and now - game.ended_at < result_time { game.text } else { none }
}
