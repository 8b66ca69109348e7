fn move_in(line: Str) -> Move {
  some(:at_table(:play(move))) = parse(line) else panic("that isn't a move")
  move
}

test "ponds are numbered from 1, and columns lettered from a" {
  expect move_in("water 1 4") == :water(0, 4)
  expect move_in(" WALL  8 ") == :wall(7)
  expect move_in("cut 2 a C c") == :cut(1, [0, 2, 2])
  expect move_in("straw i") == :straw(8)
  expect move_in("sell b") == :sell(1)
  expect move_in("pass") == :pass
}

test "a move that's badly written says what's wrong" {
  expect parse("water 1") fails :bad_water
  expect parse("water 1 {each("0", "5", "-1", "x", "99999999999999999999")}") fails :bad_depth
  expect parse(
    "wall {each("0", "a", "-9223372036854775808", "9223372036854775807")}"
  ) fails :no_such_pond
  expect parse("cut 1") fails :bad_cut
  expect parse("sell {each("1", "ab", "é")}") fails :no_such_column
  expect parse("pass the salt") fails :not_a_command
}

test "no bytes make the parser panic" (line: List<u8>) {
  _ = parse(line) catch _ { none }
}
