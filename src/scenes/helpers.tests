// What the scenes in this folder share. A scene runs the real main on a simulated network and
// clock, so a wait takes no time and a race can be repeated.
import random
import server/scenarios { write_bytes }
import ../computer { Level }
import ../help
import ../main
import ../weather { Year }

pub type Person = ann | bo

pub const shared_win: Str = """
  == The game is over, with 0 blocks unsold.
    ann: 0 coins
    bo: 0 coins
  ann and bo share the win.

  """
pub const seat_is_gone: Str = "Your seat is gone. To play again, type: join TABLE NAME\n"

pub const too_few: Str =
  "Sorry. A game needs at least two players. To add one, type: invite NAME easy\n"

const flags = ["--listen", "127.0.0.1:8090"]

pub fn with_server(scenario: fn()) { scenarios.run(main.main, settings: flags, scenario) }

// Runs a server on which every game has the same weather, of the kind that's wanted.
pub fn with_weather(is_wanted: fn(Year) -> Bool, scenario: fn()) {
  seed = first_seed_for(is_wanted)
  scenarios.run(() => serve_with_seed(seed), settings: flags, scenario)
}

fn first_seed_for(is_wanted: fn(Year) -> Bool) -> Size {
  var seed = Size(0)
  loop {
    var dice = random.new(seed)
    if is_wanted(weather.roll_year(edit dice)) { return seed }
    seed += 1
  }
}

fn serve_with_seed(seed: Size) -> u8 {
  with Random = FixedSeed { seed } { main.main() }
}

// The lobby rolls a game's weather from one random number. Keys stay random.
shared type FixedSeed { seed: Size }

FixedSeed is Random {
  fn below(self, n: Int) -> Int {
    if n > 0 { @seed % n } else { 0 }
  }

  forward bytes
}

// Sends a line on the named connection, which stays open, and returns what arrives within a second.
pub fn send(connection: Str, line: Str) -> Text {
  write_bytes(connection, "{line}\n", 1s).bytes().utf8_lossy()
}

pub fn receive(connection: Str) -> Text { write_bytes(connection, "", 1s).bytes().utf8_lossy() }

// Sends a line on a connection that's new, and returns what follows the welcome.
pub fn send_first(connection: Str, line: Str) -> Text {
  send(connection, line).strip_prefix("{help.welcome}\n") else panic("the connection isn't new")
}

// Returns what `look` shows, without anything that had arrived before it.
pub fn look(connection: Str) -> Text {
  _ = receive(connection)
  send(connection, "look")
}

// Seats a player at the table "yazd", on a connection that has the player's name.
pub fn join(name: Str) -> Text { send(name, "join yazd {name}") }

// Seats a player, and returns the line that gets their seat back.
pub fn join_for_resume_line(name: Str) -> Text {
  join(name).cut_text("during the game, type: ").1?.trim() else panic("no key was given")
}

// Seats ann and then bo, and returns their resume lines.
pub fn seat_both() -> ignorable (Text, Text) {
  (join_for_resume_line("ann"), join_for_resume_line("bo"))
}

// Starts a game for ann and bo, and returns their resume lines. Neither has anything left to read.
pub fn start_game() -> ignorable (Text, Text) {
  lines = seat_both()
  play_all(["ann start"])
  _ = receive("bo")
  lines
}

// Starts a game for ann and the computer player zal, and returns her resume line.
pub fn start_against(level: Level) -> ignorable Text {
  line = join_for_resume_line("ann")
  _ = send("ann", "invite zal {level.name}\nstart")
  line
}

// Each moves in turn, as in "ann wall 1".
pub fn play_all(moves: [Str]) {
  for named in moves {
    (name, move) = named.cut(' ')
    expect not send(name, move else panic("a move follows the name")).contains("Sorry.")
  }
}

// Has ann and bo pass in turn on these days of winter, which are counted from 1.
pub fn pass_days(first: Int, last: Int) {
  for day in first..=last {
    play_all(if day % 2 == 1 { ["ann pass", "bo pass"] } else { ["bo pass", "ann pass"] })
  }
}

// Passes for a player who has no other person to wait for, and returns what they hear.
pub fn pass_alone(connection: Str, rounds: Size) -> ignorable Text {
  send(connection, "pass\n".repeat(rounds))
}

const wrong_key: Str = "Sorry. No seat at that table has that key.\n"

pub fn expect_wrong_key(connection: Str, line: Str) {
  reply = write_bytes(connection, "{line}\n", 1s)
  expect reply.bytes().utf8_lossy() == "{help.welcome}\n{wrong_key}"
  expect reply.is_closed()
}
