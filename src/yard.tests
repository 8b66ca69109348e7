test "the channel can be drained to the last measure, and no further" {
  var yard = Yard.new(2, 6)
  yard.fill(0, 0, 4)
  expect yard.fill(1, 1, 3) fails :not_enough_water
  expect yard.fill(1, 0, 1) fails :pond_in_use
  expect yard.fill(1, 4, 1) fails :no_such_pond
  yard.fill(1, 1, 2)
  expect yard.left == 0
  expect yard.fill(0, 2, 1) fails :not_enough_water
}

test "water that nobody drew is gone by morning" {
  var yard = Yard.new(2, 8)
  yard.pass_night(:clear, 6, 4)
  expect yard.left == 4
}

test "a wall shades both of its ponds, whoever fills them, and no others" {
  var yard = Yard.new(2, 9)
  yard.raise_wall(1)
  yard.fill(0, 0, 3)
  yard.fill(1, 1, 3)
  yard.fill(0, 2, 3)
  yard.pass_night(:clear, 2, 0)
  expect yard.ponds == [:ice(0, 3), :ice(1, 3), :dry, :dry]
}

test "a wall stops at its full height" {
  var yard = Yard.new(2, 0)
  for pond in [2, 3] { yard.raise_wall(pond) }
  expect yard.walls == [0, 2]
  expect yard.raise_wall(3) fails :wall_finished
  expect yard.raise_wall(4) fails :no_such_pond
}

test "on one night, a shallow pond freezes where a deep one fails" {
  var yard = Yard.new(2, 6)
  yard.fill(0, 0, 2)
  yard.fill(0, 1, 4)
  yard.pass_night(:hazy, 3, 0)
  expect yard.ponds[..2] == [:ice(0, 2), :dry]
}

test "ice keeps until its owner cuts it" {
  var yard = Yard.new(2, 2)
  yard.fill(1, 0, 2)
  expect yard.blocks_to_cut(1, 0) fails :no_ice
  yard.pass_night(:clear, 6, 0)
  yard.pass_night(:cloudy, 1, 0)
  expect yard.blocks_to_cut(0, 0) fails :not_your_ice
  expect yard.blocks_to_cut(1, 0) == 2
  yard.clear_ice(0)
  expect yard.blocks_to_cut(1, 0) fails :no_ice
}

expect [1, 2, 3, 4].map(depth => freezing_odds(depth, 0, :clear)) == [6, 5, 3, 1]
expect [1, 2, 3, 4].map(depth => freezing_odds(depth, 0, :cloudy)) == [5, 3, 1, 0]
expect [1, 2, 3, 4].map(depth => freezing_odds(depth, 2, :clear)) == [6, 6, 6, 5]
