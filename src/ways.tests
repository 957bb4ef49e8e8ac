import random
import ./samples { detour_oak, drawn_oak, loose_oak }

test "the way out may begin by pushing deeper" {
  start = Pose { reach: 2 }
  expect shortest(detour_oak(), start) == [:push, :right, :right, :pull, :pull, :pull]
  expect shortest(detour_oak(), start, [:pull, :left, :right]) is none
}

test "a ridge rides a loose layer around to the next notch" {
  expect shortest(loose_oak(), Pose { reach: 3 }) == [:pull, :right, :pull, :pull]
  oak = drawn_oak([0], ["##.#####", ".#######~"])
  expect shortest(oak, Pose { reach: 2 }) == [:right, :right, :pull, :pull]
}

test "a free horn needs no moves, and a sealed one has no way out" {
  expect shortest(detour_oak(), Pose { reach: 0 }) == []
  expect shortest(drawn_oak([0], ["########", "........"]), Pose { reach: 2 }) is none
}

test "a way to a place may pass through freedom, and a place inside solid wood has none" {
  oak = drawn_oak([0], [".#.#####"])
  start = Pose { reach: 1 }
  expect shortest(oak, start, goal: :place(Pose { reach: 1, twist: 2 }))
    == [:pull, :right, :right, :push]
  expect shortest(oak, start, goal: :place(Pose { reach: 1, twist: 1 })) is none
}

test "one search gives the distance to each place" {
  places = [Pose { reach: 1, twist: 2 }, Pose { reach: 1, twist: 1 }, Pose { reach: 1 }]
  expect distances_to(drawn_oak([0], [".#.#####"]), Pose { reach: 1 }, places) == [4, none, 0]
}

test "of equally short ways, it takes the first in the order pull, push, left, right" {
  oak = drawn_oak([0], List.filled(3, "........"))
  start = Pose { reach: 2 }
  expect shortest(oak, start, goal: :place(Pose { reach: 1, twist: 1 })) == [:pull, :right]
  expect shortest(oak, start, goal: :place(Pose { reach: 3, twist: 4 }))
    == [:push, :left, :left, :left, :left]
}

test "the check refuses a way that's blocked or stops short" {
  start = Pose { reach: 2 }
  expect not passes_replay(detour_oak(), start, [:pull, :pull], :freedom)
  expect not passes_replay(detour_oak(), start, [:push, :right, :right, :pull, :pull], :freedom)
}

// Lists the poses that each number of moves can reach, until that finds no more.
fn fewest_moves(oak: Oak, start: Pose) -> Int? {
  var reached = Set.of([start]), moves = 0
  while not reached.any(pose => pose.is_free()) {
    before = reached.keys()
    for pose in before {
      for move in Move.all {
        var next = copy pose
        _ = oak.attempt(edit next, move)
        reached.add(next)
      }
    }

    if reached.size == before.size { return none }
    moves += 1
  }

  moves
}

test "the search finds a way out if there is one, and none is shorter" (seed: u32) {
  var rng = random.new(seed)
  oak = samples.random_oak(edit rng)
  start = samples.random_start
  expect shortest(oak, start)?.size == fewest_moves(oak, start)
}
