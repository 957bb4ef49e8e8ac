// Ways out of an oak.
import ./horn { Move, Pose }
import ./oak { Oak }

// Each move of the route succeeds in turn, and they leave the horn free.
pub spec fn leads_out(oak: Oak, pose: Pose, route: [Move]) -> Bool {
  move = route.first() else return pose.is_free()
  oak.shape.moved(pose, move) is some(next) and oak.fits(next) and leads_out(oak, next, route[1..])
}

// Plays the route, to check it.
fn is_way_out(oak: Oak, start: Pose, route: [Move]) -> Bool {
  claim if oak.fits(start) { result == leads_out(oak, start, route) }

  var pose = start
  for done, move in route {
    invariant if oak.fits(start) {
      oak.fits(pose) and leads_out(oak, start, route) == leads_out(oak, pose, route[done..])
    }

    if oak.attempt(edit pose, move) is not :gave { return false }
  }

  pose.is_free()
}

// Returns a shortest way out that uses only the allowed moves, or none if there isn't one.
pub fn shortest(oak: Oak, start: Pose, allowed: [Move] = Move.all) -> List<Move>? {
  claim if oak.fits(start) and result is some(route) { leads_out(oak, start, route) }

  route = try search(oak, start, allowed)
  if not is_way_out(oak, start, route) { panic("the search's route doesn't lead out") }
  route
}

// A breadth-first search over poses.
fn search(oak: Oak, start: Pose, allowed: [Move]) -> List<Move>? {
  var arrived_by = Map<Pose, Move?>(), waiting = Deque<Pose>()
  arrived_by[start] = none
  waiting.push_back(start)
  while waiting.pop_front() is some(pose) {
    if pose.is_free() { return route_to(oak, pose, arrived_by) }
    for move in allowed {
      var next = pose
      if oak.attempt(edit next, move) is :gave and not arrived_by.has(next) {
        arrived_by[next] = move
        waiting.push_back(next)
      }
    }
  }

  none
}

// Moves are reversible, so the last move into each pose is enough to find the pose before it.
fn route_to(oak: Oak, end: Pose, arrived_by: Map<Pose, Move?>) -> List<Move> {
  var route = List<Move>(), pose = end
  while arrived_by[pose] is some(move) {
    route.push(move)
    pose = oak.shape.moved(pose, horn.opposite(move)) else panic("every move can be reversed")
  }

  route.reversed()
}
