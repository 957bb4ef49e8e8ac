import ./samples { detour_oak, drawn_oak }

// These numbers are from README.md, and mustn't be read from the table of ages that they check.
data Promise { layers: Int, loose: Int, ridges: Int, min_moves: Int, max_moves: Int }

table promised(age: Age) -> Promise {
  :young   => Promise { layers: 5, loose: 1, ridges: 2, min_moves: 12, max_moves: 16 }
  :old     => Promise { layers: 7, loose: 2, ridges: 3, min_moves: 22, max_moves: 29 }
  :ancient => Promise { layers: 10, loose: 3, ridges: 4, min_moves: 40, max_moves: 53 }
}

test "each age asks for the moves that README.md promises" {
  age = each(Age.all)
  expect age.min_moves == promised(age).min_moves and age.max_moves() == promised(age).max_moves
}

// README.md gives no numbers for these, but other ones would give other oaks.
expect Age.all.map(age => age.min_pushes) == [1, 3, 6]

// Tries every move from every pose, apart from those that would turn a layer.
fn escapes_with_layers_still(oak: Oak, start: Pose) -> Bool {
  var seen = Set.of([start]), waiting: List<Pose> = [start]
  while waiting.pop() is some(pose) {
    for move in Move.all {
      var next = pose
      _ = oak.attempt(edit next, move)
      if next.turns == start.turns and not seen.has(next) {
        seen.add(next)
        waiting.push(next)
      }
    }
  }

  seen.any(pose => pose.is_free())
}

test "a way out may have to turn a loose layer, or just pass through it" {
  start = Pose { reach: 2 }
  turning = drawn_oak([0], ["##.#####", ".#######~"])
  passing = drawn_oak([0], ["..######", ".#######~"])
  expect not escapes_with_layers_still(turning, start)
  expect escapes_with_layers_still(passing, start)
  expect Puzzle.verified(turning, start)?.needs_a_loose_layer() == true
  expect Puzzle.verified(passing, start)?.needs_a_loose_layer() == false
}

fn expect_a_good_puzzle(age: Age, number: Size) {
  puzzle = grow(age, number)
  shape = puzzle.oak.shape
  promise = promised(age)
  expect shape.layer_count == promise.layers and shape.ridges[0] is not none
  expect shape.ridges.count(ridge => ridge is not none) == promise.ridges
  expect shape.is_loose.count(is_loose => is_loose) == promise.loose
  expect shape.is_loose[..promise.layers].count(is_loose => is_loose) == promise.loose
  expect puzzle.start == Pose { reach: promise.layers - 1 }
  expect promise.min_moves <= puzzle.way_out.size <= promise.max_moves
  expect puzzle.way_out.count(move => move == :push) >= age.min_pushes

  var pose = copy puzzle.start
  for move in puzzle.way_out { expect puzzle.oak.attempt(edit pose, move) == :gave }
  expect pose.is_free()
  expect ways.shortest(puzzle.oak, puzzle.start, [:pull, :left, :right]) is none
  expect not escapes_with_layers_still(puzzle.oak, puzzle.start)
}

test "a young oak of any number has a way out, which needs a push and a loose layer" (
  number: Size,
) {
  expect_a_good_puzzle(:young, number)
}

test "so do older oaks" {
  set_time_limit(120s)
  expect_a_good_puzzle(each(Age.old, Age.ancient), each(1, 2))
}

// Few numbers get as far as the last two checks in `grow` with an oak that fails one. These do.
test "an oak that suits its age is still passed over if it needs no loose layer, or no push" {
  set_time_limit(120s)
  (age, number) = each((Age.young, 14), (Age.young, 99), (Age.old, 14), (Age.young, 1471))
  expect_a_good_puzzle(age, number)
}

test "a number always gives the same oak" {
  expect grow(:young, 7) == grow(:young, 7)
  expect grow(:young, 7) != grow(:young, 8)
}

// Players share oaks by their numbers, so a change that fails here takes their oaks away.
test "a number gives the oak that it gave in earlier versions" {
  set_time_limit(120s)
  expect grow(:young, 7).oak
    == drawn_oak([6, none, none, 1], ["....##.#", "##.#.###~", ".#.##...", ".###....", ".#.###.."])
  expect grow(:young, 1 << 56).oak
    == drawn_oak([1, none, 3, none], ["#.##...#", "#.....##", "..######~", "...##.#.", "...#.##."])
  expect grow(:old, 7).oak == drawn_oak(
    [5, none, none, 1, none, 6],
    ["##.....#", "#...####~", "..##.##.", ".##.##.#~", "...##..#", "#.##..#.", ".###..#."],
  )
  expect grow(:ancient, 7).oak == drawn_oak(
    [3, 4, none, 5, none, none, 7, none, none],
    [
      "#.#....#", "..##.#.#~", "###...#.~", "###.....", "##....#.", "###...#.~", "#....###",
      "##....#.", ".#..#.##", "##....#.",
    ],
  )
}

test "an oak isn't verified if it's sealed, or if the horn doesn't fit" {
  expect Puzzle.verified(detour_oak(), Pose { reach: 2 }) is not none
  expect Puzzle.verified(detour_oak(), Pose { reach: 1 }) is none
  expect Puzzle.verified(detour_oak(), Pose { reach: 4 }) is none
  expect Puzzle.verified(drawn_oak([0], ["########", "........"]), Pose { reach: 2 }) is none
}
