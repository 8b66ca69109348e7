import ./fixtures { game_after, pass_until }

test "it fills the lowest dry pond 3 deep, or with what's left" {
  expect choose(game_after([:pass])) == :water(0, 3)
  expect choose(game_after([:water(0, 1)])) == :water(1, 3)

  two_filled: List<Move> = [:pass, :water(0, 3), :water(1, 3)]
  expect choose(game_after(two_filled, flow: 3)) == :wall(0)
  expect choose(game_after(two_filled, flow: 4)) == :water(2, 2)
  expect choose(game_after(two_filled, flow: 5)) == :water(2, 3)
}

test "with no dry pond, it raises a wall over its own water and not a rival's" {
  expect choose(game_after([:water(0, 1), :water(3, 1), :water(1, 1), :water(2, 1), :pass]))
    == :wall(2)
}

test "it skips a finished wall, and passes when there's nothing else to do" {
  expect choose(game_after([:wall(0), :water(0, 4), :wall(0), :water(2, 4), :pass])) == :wall(2)
  expect choose(game_after([:wall(0), :water(0, 4), :wall(0), :water(1, 4), :pass])) == :pass
  expect choose(game_after([:water(0, 4), :straw(0), :water(1, 4)])) == :pass
}

test "it cuts its own lowest pond first, and stacks each block on the shortest column" {
  frozen: List<Move> = [:water(0, 2), :water(3, 3), :pass, :water(1, 3), :pass]
  expect choose(game_after(frozen)) == :cut(1, [0, 1, 2])
  expect choose(game_after(frozen + [:cut(1, [0, 1, 2]), :pass])) == :cut(3, [3, 4, 0])
  expect choose(game_after(frozen + [:cut(1, [0, 1, 2]), :cut(0, [3])])) == :cut(3, [4, 0, 1])
}

test "in summer it sells its leftmost uncovered block" {
  var current = game_after([:water(0, 1), :water(1, 3), :pass, :pass, :cut(1, [0, 2, 4])])
  _ = current.play(0, :cut(0, [0]))
  pass_until(edit current, :summer(:early_may))
  expect current.turn == 1 and choose(current) == :sell(2)
}
