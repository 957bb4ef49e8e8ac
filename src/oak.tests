import ./samples { detour_oak, drawn_oak, loose_oak }

test "a ridge passes through notches, and wood stops it" {
  oak = detour_oak()
  var pose = Pose { reach: 2 }
  expect oak.attempt(edit pose, :pull) == :resisted(0)
  expect oak.attempt(edit pose, each(Move.left, Move.right)) == :resisted(1)
  expect pose == Pose { reach: 2 }

  for move in [Move.push, :right, :right, :pull, :pull, :pull] {
    expect oak.attempt(edit pose, move) == :gave
  }

  expect pose == Pose { reach: 0, twist: 2 }
}

test "the horn goes no deeper than the last layer, and no further out than free" {
  var deepest = Pose { reach: 3 }, free = Pose { reach: 0 }
  expect detour_oak().attempt(edit deepest, :push) == :end_of_travel
  expect detour_oak().attempt(edit free, :pull) == :end_of_travel
}

test "only the shallowest layer that resists is felt" {
  oak = drawn_oak([0, 0, 0], ["..######", ".#######", ".#######"])
  var pose = Pose { reach: 3 }
  expect oak.attempt(edit pose, :right) == :resisted(1)
  expect oak.attempt(edit pose, :left) == :resisted(0)
}

test "a twist goes around the circle" {
  oak = drawn_oak([0], [".######."])
  var pose = Pose { reach: 1 }
  expect oak.attempt(edit pose, :left) == :gave and pose.twist == 7
  expect oak.attempt(edit pose, :right) == :gave and pose.twist == 0
}

test "a loose layer turns only while a ridge is in it" {
  oak = loose_oak()
  var pose = Pose { reach: 3 }
  expect oak.attempt(edit pose, :right) == :gave and pose.turns[1] == 0
  expect oak.attempt(edit pose, :pull) == :resisted(1)

  for move in [Move.left, :pull, :right] { expect oak.attempt(edit pose, move) == :gave }
  expect pose.turns[1] == 1
  expect oak.attempt(edit pose, :pull) == :gave and pose.turns[1] == 1
}

test "a blocked twist doesn't turn a loose layer" {
  oak = drawn_oak([0, 0], [".#######~", ".#######"])
  var pose = Pose { reach: 2 }
  expect oak.attempt(edit pose, :right) == :resisted(1)
  expect pose == Pose { reach: 2 }
}
