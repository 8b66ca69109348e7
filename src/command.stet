// Reads the lines that players type.
import ./refusal { Refusal }

const max_name_size = 12

// Other players see a name, so it holds nothing that could pass for the server's own words.
pub type Name = Text where 1 <= it.size <= max_name_size and it.bytes.all(byte => is_in_name(byte))

fn is_in_name(byte: u8) -> Bool { byte is 'a'..='z' | '0'..='9' }

pub type Command = join(room: Name, player: Name) | quit

// Returns none for a blank line. Capitals and extra spaces make no difference.
pub fn parse(line: [u8]) -> Command? {
  text = line.utf8_lossy().lower_ascii()
  match text.words().list() {
    [] => none
    ["join", room, player] => :join(parse_name(room), parse_name(player))
    ["join", ..] => fail Refusal.bad_join
    ["quit"] => :quit
    else => fail Refusal.not_a_command
  }
}

fn parse_name(word: Str) -> Name { Name.of(word) else fail Refusal.bad_name }
