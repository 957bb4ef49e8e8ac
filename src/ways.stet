// Ways through an oak, and out of it. A way is a series of moves that all succeed.
// This file has the code, and the terms of its public claims. Every lemma is in ways_proof.stet.
part ways_proof

import ./chart { Chart }
import ./horn { Move, Pose, Shape }
import ./oak { Oak }

// Where a way has to end. A search for `nowhere` sees every pose that can be reached.
pub type Goal = freedom | place(Pose) | untried_on(Chart) | nowhere

pub fn Goal.is_met(self, shape: Shape, pose: Pose) -> Bool {
  match self {
    :freedom => pose.is_free()
    :place(place) => pose == place
    :untried_on(chart) => Move.all.any(move => chart.forecast(shape, pose, move) is :untried)
    :nowhere => false
  }
}

// Each move of the way succeeds in turn, and they leave the horn at the goal.
pub spec fn leads_to(oak: Oak, pose: Pose, way: [Move], goal: Goal) -> Bool {
  move = way.first() else return goal.is_met(oak.shape, pose)
  oak.shape.moved(pose, move) is some(next)
    and oak.fits(next)
    and leads_to(oak, next, way[1..], goal)
}

pub spec fn leads_out(oak: Oak, pose: Pose, way: [Move]) -> Bool {
  leads_to(oak, pose, way, :freedom)
}

// Any list of moves, even one that's too long for code to hold. With it, a claim can speak of every
// way that there could be.
pub spec data Plan { moves: [Move] }

pub spec fn is_allowed_way(
  oak: Oak,
  start: Pose,
  allowed: [Move],
  way: [Move],
  goal: Goal,
) -> Bool {
  leads_to(oak, start, way, goal) and every move in way { allowed.has(move) }
}

pub spec fn has_no_way(oak: Oak, start: Pose, allowed: [Move], goal: Goal) -> Bool {
  every plan: Plan { not is_allowed_way(oak, start, allowed, plan.moves, goal) }
}

// No way to the goal by the allowed moves takes fewer than `count`.
pub spec fn takes_at_least(oak: Oak, start: Pose, allowed: [Move], goal: Goal, count: Int) -> Bool {
  every plan: Plan {
    if is_allowed_way(oak, start, allowed, plan.moves, goal) { plan.moves.size >= count }
  }
}

pub spec fn is_shortest_way(oak: Oak, start: Pose, way: [Move], goal: Goal) -> Bool {
  leads_to(oak, start, way, goal) and takes_at_least(oak, start, Move.all, goal, way.size)
}

pub spec fn can_reach(oak: Oak, start: Pose, place: Pose) -> Bool {
  any plan: Plan { leads_to(oak, start, plan.moves, :place(place)) }
}

// Some way to the place takes this many moves, and none takes fewer.
pub spec fn is_distance(oak: Oak, start: Pose, place: Pose, count: Int) -> Bool {
  takes_at_least(oak, start, Move.all, :place(place), count) and any plan: Plan {
    leads_to(oak, start, plan.moves, :place(place)) and plan.moves.size == count
  }
}

pub spec fn is_distance_or_unreachable(oak: Oak, start: Pose, place: Pose, length: Int?) -> Bool {
  if length is some(count) {
    is_distance(oak, start, place, count)
  } else {
    not can_reach(oak, start, place)
  }
}

// Plays the moves, to check `leads_to` at run time. The search is proved to pass, so this only
// guards a build whose claims haven't been proved.
fn passes_replay(oak: Oak, start: Pose, way: [Move], goal: Goal) -> Bool {
  claim if oak.fits(start) { result == leads_to(oak, start, way, goal) }

  var pose = start
  for done, move in way {
    invariant if oak.fits(start) {
      oak.fits(pose) and leads_to(oak, start, way, goal) == leads_to(oak, pose, way[done..], goal)
    }

    if oak.attempt(edit pose, move) is not :gave { return false }
  }

  goal.is_met(oak.shape, pose)
}

// Returns a shortest way to the goal that uses only the allowed moves, or none if there isn't one.
// Of two that are as short, it's the one whose move comes first in `allowed` where they first
// differ.
pub fn shortest(
  oak: Oak,
  start: Pose,
  allowed: [Move] = Move.all,
  goal: Goal = :freedom,
) -> List<Move>? {
  proved require oak.fits(start)

  claim never panics
  claim match result {
    some(way) =>
      leads_to(oak, start, way, goal) and takes_at_least(oak, start, allowed, goal, way.size)
    none => has_no_way(oak, start, allowed, goal)
  }

  seen = search(oak, start, allowed, goal)
  end = try seen.found
  way = rebuild_way(oak, end, seen.arrived_by, proof_only(start), seen.distances)
  proof ways_join(oak, start, way, end, [], goal)
  if not passes_replay(oak, start, way, goal) { panic("the search's way doesn't lead to its goal") }

  way
}

// Returns the length of a shortest way to each place, or none if there's no way. One search serves
// for all of them.
pub fn distances_to(oak: Oak, start: Pose, places: [Pose]) -> List<Int?> {
  proved require oak.fits(start)

  claim result.size == places.size
  claim every i in 0..places.size { is_distance_or_unreachable(oak, start, places[i], result[i]) }

  seen = search(oak, start, Move.all, :nowhere)
  var lengths = List<Int?>()
  for done, place in places {
    invariant lengths.size == done
    invariant every i in 0..done {
      is_distance_or_unreachable(oak, start, places[i], lengths[i])
    }

    proof no_way_beats_the_search(oak, start, seen.distances, place)
    if seen.arrived_by.has(place) {
      way = rebuild_way(oak, place, seen.arrived_by, proof_only(start), seen.distances)
      lengths.push(way.size)
    } else {
      lengths.push(none)
    }
  }

  lengths
}

// The poses that a search has seen, and the one that met its goal.
data Search { arrived_by: Map<Pose, Move?>, distances: ProofOnly<Distances>, found: Pose? }

// A breadth-first search over poses.
fn search(oak: Oak, start: Pose, allowed: [Move], goal: Goal) -> Search {
  proved require oak.fits(start)

  claim are_linked(oak, start, result.arrived_by, result.distances)
  claim match result.found {
    some(end) => goal.is_met(oak.shape, end)
      and result.distances.has(end)
      and takes_at_least(oak, start, allowed, goal, distance(result.distances, end))
    none => has_no_way(oak, start, allowed, goal)
      and is_explored(oak, allowed, goal, result.distances, [], none)
      and result.distances.get(start) == 0
  }

  var arrived_by = Map<Pose, Move?>(), waiting = Deque<Pose>()
  arrived_by[start] = none
  waiting.push_back(start)
  spec var distances = SpecMap<Pose, Int>().with_entry(start, 0)
  spec var level = 0
  while waiting.pop_front() is some(pose) {
    invariant distances.get(start) == 0
    invariant are_linked(oak, start, arrived_by, distances)
    invariant is_in_order(distances, waiting.items(), level)
    invariant is_explored(oak, allowed, goal, distances, waiting.items(), none)

    spec level = distance(distances, pose)
    if goal.is_met(oak.shape, pose) {
      proof none_is_shorter(oak, start, allowed, goal, distances, level)
      return Search { arrived_by, distances: proof_only(distances), found: pose }
    }

    for tried, move in allowed {
      invariant distances.get(start) == 0 and distances.get(pose) == level
      invariant are_linked(oak, start, arrived_by, distances)
      invariant is_in_order(distances, waiting.items(), level)
      invariant is_explored(oak, allowed, goal, distances, waiting.items(), pose)
      invariant is_expanded(oak, allowed[..tried], goal, distances, pose)

      var next = pose
      if oak.attempt(edit next, move) is :gave and not arrived_by.has(next) {
        proof horn.opposite_returns(oak.shape, pose, move)
        arrived_by[next] = move
        waiting.push_back(next)
        spec distances = distances.with_entry(next, level + 1)
      }
    }
  }

  proof there_is_no_way(oak, start, allowed, goal, distances)
  Search { arrived_by, distances: proof_only(distances), found: none }
}

// Moves are reversible, so the last move into each pose is enough to find the pose before it.
fn rebuild_way(
  oak: Oak,
  end: Pose,
  arrived_by: Map<Pose, Move?>,
  start: ProofOnly<Pose>,
  distances: ProofOnly<Distances>,
) -> List<Move> {
  proved require are_linked(oak, start, arrived_by, distances), distances.has(end)

  claim result.size == distance(distances, end) and leads_to(oak, start, result, :place(end))

  var way = List<Move>(), pose = end
  while arrived_by[pose] is some(move) {
    invariant distances.has(pose)
      and way.size + distance(distances, pose) == distance(distances, end)
    invariant leads_to(oak, pose, way.reversed(), :place(end))

    way.push(move)
    pose = oak.shape.moved(pose, horn.opposite(move)) else panic("every move can be reversed")
  }

  way.reversed()
}
