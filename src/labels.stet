// How ponds, columns and players are labeled, both on the board and in commands.

pub const tag_size = 3

// Ponds are numbered from 1.
pub fn of_pond(pond: Size) -> Int { pond + 1 }

pub fn parse_pond(word: Str) -> Size? {
  number = try word.to_int()
  if number >= 1 { Size.of(number - 1) } else { none }
}

// Columns are lettered from a.
pub fn of_column(column: Size) -> Char { Char(u8('a' + column)) }

pub fn parse_column(word: Str) -> Size? {
  [letter] = word.bytes else return none
  if letter is 'a'..='z' { letter - 'a' } else { none }
}

// The board knows a player by the start of their name.
pub fn of_owner(name: Str) -> Str { name.first_bytes(tag_size) }
