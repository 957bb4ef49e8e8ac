// The lemmas behind ways.stet, and the terms that only its proofs use. First come those about any
// way, and then why the search finds a way whenever there is one, and a shortest one.
part of ways

pub proof fn ways_join(
  oak: Oak,
  start: Pose,
  first: [Move],
  middle: Pose,
  second: [Move],
  goal: Goal,
) {
  require leads_to(oak, start, first, :place(middle)), leads_to(oak, middle, second, goal)

  claim leads_to(oak, start, first + second, goal)

  if first.first() is some(move) and oak.shape.moved(start, move) is some(next) {
    ways_join(oak, next, first[1..], middle, second, goal)
  }
}

// So someone who follows any part of a hint, and then asks again, still gets out by a shortest way.
pub proof fn rest_is_shortest(oak: Oak, pose: Pose, way: [Move]) {
  require is_shortest_way(oak, pose, way, :freedom), way.size > 0

  claim oak.shape.moved(pose, way[0]) is some(next)
    and is_shortest_way(oak, next, way[1..], :freedom)

  if oak.shape.moved(pose, way[0]) is some(next) {
    prove every plan: Plan {
      if leads_out(oak, next, plan.moves) { plan.moves.size >= way.size - 1 }
    } by {
      longer = Plan { moves: [way[0]] + plan.moves }
      prove is_allowed_way(oak, pose, Move.all, longer.moves, :freedom)
    }
  }
}

pub proof fn no_way_beats_the_shortest(
  oak: Oak,
  start: Pose,
  best: [Move],
  other: [Move],
  goal: Goal,
) {
  require is_shortest_way(oak, start, best, goal), leads_to(oak, start, other, goal)

  claim other.size >= best.size
}

// For each pose that the search has seen, the number of moves by which it got there.
type Distances = SpecMap<Pose, Int>

spec fn distance(distances: Distances, pose: Pose) -> Int { distances.get(pose) else 0 }

// Reversing the move into a pose leads to one that's a move nearer the start.
spec fn are_linked(
  oak: Oak,
  start: Pose,
  arrived_by: Map<Pose, Move?>,
  distances: Distances,
) -> Bool {
  every pose: Pose {
    distances.has(pose) == arrived_by.has(pose)
      and if arrived_by.get(pose) is some(arrival) {
        oak.fits(pose) and distance(distances, pose) < arrived_by.size and match arrival {
          some(move) => oak.shape.moved(pose, horn.opposite(move)) is some(before)
            and oak.shape.moved(before, move) == pose
            and distances.get(before) == distance(distances, pose) - 1
          none => pose == start and distance(distances, pose) == 0
        }
      }
  }
}

// The queue has the poses that are `level` moves away, and then those that are one more.
spec fn is_in_order(distances: Distances, waiting: [Pose], level: Int) -> Bool {
  (every pose: Pose {
    if distances.has(pose) { distance(distances, pose) <= level + 1 }
  })
    and (every i in 0..waiting.size {
      distances.has(waiting[i]) and distance(distances, waiting[i]) >= level
    })
    and every j in 0..waiting.size {
      every i in 0..j {
        distance(distances, waiting[i]) <= distance(distances, waiting[j])
      }
    }
}

// The pose isn't the goal, and wherever these moves lead from it has been seen, at most a move
// further.
spec fn is_expanded(oak: Oak, moves: [Move], goal: Goal, distances: Distances, pose: Pose) -> Bool {
  not goal.is_met(oak.shape, pose) and every move in moves {
    if oak.shape.moved(pose, move) is some(next) and oak.fits(next) {
      distances.has(next) and distance(distances, next) <= distance(distances, pose) + 1
    }
  }
}

// No pose that was seen has been dropped.
spec fn is_explored(
  oak: Oak,
  allowed: [Move],
  goal: Goal,
  distances: Distances,
  waiting: [Pose],
  current: Pose?,
) -> Bool {
  every pose: Pose {
    if distances.has(pose) {
      current == pose or waiting.has(pose) or is_expanded(oak, allowed, goal, distances, pose)
    }
  }
}

spec fn is_expanded_below(
  oak: Oak,
  allowed: [Move],
  goal: Goal,
  distances: Distances,
  level: Int,
) -> Bool {
  every pose: Pose {
    if distances.has(pose) and distance(distances, pose) < level {
      is_expanded(oak, allowed, goal, distances, pose)
    }
  }
}

// A way to the goal gets at most one level further with each move, and can't end at an expanded
// pose.
proof fn way_reaches_level(
  oak: Oak,
  pose: Pose,
  allowed: [Move],
  goal: Goal,
  distances: Distances,
  level: Int,
  way: [Move],
) {
  require is_expanded_below(oak, allowed, goal, distances, level), distances.has(pose)
  require is_allowed_way(oak, pose, allowed, way, goal)

  claim distance(distances, pose) + way.size >= level

  if distance(distances, pose) < level
      and way.first() is some(move)
      and oak.shape.moved(pose, move) is some(next) {
    way_reaches_level(oak, next, allowed, goal, distances, level, way[1..])
  }
}

proof fn none_is_shorter(
  oak: Oak,
  start: Pose,
  allowed: [Move],
  goal: Goal,
  distances: Distances,
  level: Int,
) {
  require is_expanded_below(oak, allowed, goal, distances, level), distances.get(start) == 0

  claim takes_at_least(oak, start, allowed, goal, level)

  prove every plan: Plan {
    if is_allowed_way(oak, start, allowed, plan.moves, goal) { plan.moves.size >= level }
  } by {
    way_reaches_level(oak, start, allowed, goal, distances, level, plan.moves)
  }
}

proof fn there_is_no_way(oak: Oak, start: Pose, allowed: [Move], goal: Goal, distances: Distances) {
  require is_explored(oak, allowed, goal, distances, [], none), distances.get(start) == 0

  claim has_no_way(oak, start, allowed, goal)

  prove every plan: Plan {
    if is_allowed_way(oak, start, allowed, plan.moves, goal) { false }
  } by {
    way_reaches_level(oak, start, allowed, goal, distances, plan.moves.size + 1, plan.moves)
  }
}

// Once the search has seen all that it can, a way never leaves what it saw, or gets there sooner.
proof fn way_stays_in_sight(oak: Oak, pose: Pose, distances: Distances, way: [Move], place: Pose) {
  require is_explored(oak, Move.all, :nowhere, distances, [], none), distances.has(pose)
  require leads_to(oak, pose, way, :place(place))

  claim distances.has(place) and distance(distances, place) <= distance(distances, pose) + way.size

  if way.first() is some(move) and oak.shape.moved(pose, move) is some(next) {
    way_stays_in_sight(oak, next, distances, way[1..], place)
  }
}

proof fn no_way_beats_the_search(oak: Oak, start: Pose, distances: Distances, place: Pose) {
  require is_explored(oak, Move.all, :nowhere, distances, [], none), distances.get(start) == 0

  claim if can_reach(oak, start, place) { distances.has(place) }
  claim takes_at_least(oak, start, Move.all, :place(place), distance(distances, place))

  prove every plan: Plan {
    if leads_to(oak, start, plan.moves, :place(place)) {
      distances.has(place) and plan.moves.size >= distance(distances, place)
    }
  } by {
    way_stays_in_sight(oak, start, distances, plan.moves, place)
  }
}
