// Reads the lines that players type.
import ./computer { Level }
import ./game { Move }
import ./labels
import ./refusal { Refusal }
import ./seat_key { SeatKey }
import ./yard { Depth }

const max_name_size = 12

// Other players see a name, so it holds nothing that could pass for the server's own words.
pub type Name = Text where 1 <= it.size <= max_name_size and it.bytes.all(byte => is_in_name(byte))

fn is_in_name(byte: u8) -> Bool { byte is 'a'..='z' | '0'..='9' }

pub type Command =
  | join(room: Name, player: Name)
  | resume(room: Name, key: SeatKey)
  | at_table(Request)
  | help
  | rules
  | quit

// What only a player who has a seat can ask for.
pub type Request =
  | start
  | look
  | play(Move)
  | undo
  | invite(name: Name, level: Level)
  | dismiss(name: Text)

// Returns none for a blank line. Capitals and extra spaces make no difference.
pub fn parse(line: [u8]) -> Command? {
  text = line.utf8_lossy().lower_ascii()
  words = text.words().list()
  match words {
    [] => none
    ["join", room, player] => :join(parse_name(room), parse_name(player))
    ["join", ..] => fail Refusal.bad_join
    ["resume", room, key] => :resume(parse_name(room), SeatKey(key))
    ["resume", ..] => fail Refusal.bad_resume
    ["help"] => :help
    ["rules"] => :rules
    ["quit"] => :quit
    ["start"] => :at_table(:start)
    ["look"] => :at_table(:look)
    ["undo"] => :at_table(:undo)
    ["invite", name, word] if Level.from_name(word) is some(level) => {
      :at_table(:invite(parse_name(name), level))
    }
    ["invite", ..] => fail Refusal.bad_invite
    ["dismiss", name] => :at_table(:dismiss(name))
    ["dismiss", ..] => fail Refusal.bad_dismiss
    [verb, ..] => :at_table(:play(parse_move(verb, words[1..])))
  }
}

fn parse_move(verb: Str, details: [Str]) -> Move {
  match verb {
    "water" => {
      [pond, depth] = details else fail Refusal.bad_water
      :water(parse_pond(pond), parse_depth(depth))
    }
    "wall" => {
      [pond] = details else fail Refusal.bad_wall
      :wall(parse_pond(pond))
    }
    "cut" => {
      if details.size < 2 { fail Refusal.bad_cut }
      :cut(parse_pond(details[0]), details[1..].map(column => parse_column(column)))
    }
    "straw" => {
      [column] = details else fail Refusal.bad_straw
      :straw(parse_column(column))
    }
    "sell" => {
      [column] = details else fail Refusal.bad_sell
      :sell(parse_column(column))
    }
    "pass" if details.is_empty() => :pass
    else => fail Refusal.not_a_command
  }
}

fn parse_pond(word: Str) -> Size { labels.parse_pond(word) else fail Refusal.no_such_pond }

fn parse_column(word: Str) -> Size { labels.parse_column(word) else fail Refusal.no_such_column }

fn parse_depth(word: Str) -> Depth {
  Depth.of(word.to_int() else fail Refusal.bad_depth) else fail Refusal.bad_depth
}

fn parse_name(word: Str) -> Name { Name.of(word) else fail Refusal.bad_name }
