import ./samples { detour_oak, drawn_oak }

fn expect_a_good_puzzle(age: Age, number: Size) {
  puzzle = grow(age, number)
  shape = puzzle.oak.shape
  expect shape.layer_count == age.layers and shape.ridges[0] is not none
  expect shape.ridges.count(ridge => ridge is not none) == age.ridges
  expect shape.is_loose.count(is_loose => is_loose) == age.loose
  expect age.min_moves <= puzzle.way_out.size <= age.max_moves()
  expect puzzle.way_out.count(move => move == :push) >= age.min_pushes

  var pose = copy puzzle.start
  for move in puzzle.way_out { expect puzzle.oak.attempt(edit pose, move) == :gave }
  expect pose.is_free()
  expect route.shortest(puzzle.oak, puzzle.start, [:pull, :left, :right]) is none
}

test "a young oak of any number has a way out, which needs a push" (number: Size) {
  expect_a_good_puzzle(:young, number)
}

test "so do older oaks" {
  set_time_limit(120s)
  expect_a_good_puzzle(each(Age.old, Age.ancient), each(1, 2))
}

test "a number always gives the same oak" {
  expect grow(:young, 7) == grow(:young, 7)
  expect grow(:young, 7) != grow(:young, 8)
}

test "an oak isn't verified if it's sealed, or if the horn doesn't fit" {
  expect Puzzle.verified(detour_oak(), Pose { reach: 2 }) is not none
  expect Puzzle.verified(detour_oak(), Pose { reach: 1 }) is none
  expect Puzzle.verified(detour_oak(), Pose { reach: 4 }) is none
  expect Puzzle.verified(drawn_oak([0], ["########", "........"]), Pose { reach: 2 }) is none
}
