// The trail: the moves that led from the start to where the horn is, and why it can be retraced.
import ./horn { Move, Pose, opposite }
import ./oak { Oak }
import ./puzzle { Puzzle }
import ./route { Goal }

// Reversing the trail, from its last move to its first, succeeds and ends at the start.
pub spec fn retraces(oak: Oak, pose: Pose, trail: [Move], start: Pose) -> Bool {
  last = trail.last() else return pose == start
  oak.shape.moved(pose, opposite(last)) is some(before)
    and oak.fits(before)
    and retraces(oak, before, trail[..trail.size - 1], start)
}

// These are the opposites of the trail's moves, from its last back to the `kept` that stay.
pub spec fn is_reversal(way_back: [Move], trail: [Move], kept: Size) -> Bool {
  way_back.size == trail.size - kept
    and every i in 0..way_back.size { way_back[i] == opposite(trail[trail.size - 1 - i]) }
}

// Reverses the last move of the trail, and returns the move that did so.
pub fn step_back(puzzle: Puzzle, edit pose: Pose, edit trail: List<Move>) -> Move {
  proved require trail.size > 0,
    puzzle.oak.fits(pose),
    retraces(puzzle.oak, pose, trail, puzzle.start)

  claim never panics
  claim trail == (old trail)[..(old trail).size - 1] and result == opposite((old trail)[trail.size])
  claim puzzle.oak.shape.moved(old pose, result) == pose

  back = opposite(trail.remove(trail.size - 1))
  if puzzle.oak.attempt(edit pose, back) is not :gave { panic("every move can be reversed") }
  back
}

pub proof fn trail_grows(oak: Oak, start: Pose, pose: Pose, trail: [Move], move: Move, next: Pose) {
  require oak.fits(pose), oak.shape.moved(pose, move) == next, retraces(oak, pose, trail, start)

  claim retraces(oak, next, trail + [move], start)

  horn.opposite_returns(oak.shape, pose, move)
}

pub proof fn trail_leads_here(oak: Oak, pose: Pose, trail: [Move], start: Pose) {
  require oak.fits(pose), retraces(oak, pose, trail, start)

  claim oak.fits(start) and route.leads_to(oak, start, trail, :place(pose))

  if trail.last() is some(last) and oak.shape.moved(pose, opposite(last)) is some(before) {
    trail_leads_here(oak, before, trail[..trail.size - 1], start)
    route.ways_join(oak, start, trail[..trail.size - 1], before, [last], :place(pose))
  }
}

// Goes back along the trail, and then takes a way from the start.
pub spec fn by_the_start(trail: [Move], way: [Move]) -> [Move] {
  last = trail.last() else return way
  [opposite(last)] + by_the_start(trail[..trail.size - 1], way)
}

pub proof fn way_by_the_start(
  oak: Oak,
  start: Pose,
  pose: Pose,
  trail: [Move],
  way: [Move],
  goal: Goal,
) {
  require retraces(oak, pose, trail, start), route.leads_to(oak, start, way, goal)

  claim route.leads_to(oak, pose, by_the_start(trail, way), goal)

  if trail.last() is some(last) and oak.shape.moved(pose, opposite(last)) is some(before) {
    way_by_the_start(oak, start, before, trail[..trail.size - 1], way, goal)
  }
}

pub proof fn trail_has_one_end(oak: Oak, start: Pose, trail: [Move], one: Pose, other: Pose) {
  require oak.fits(one), retraces(oak, one, trail, start)
  require oak.fits(other), retraces(oak, other, trail, start)

  claim one == other

  if trail.last() is some(last)
      and oak.shape.moved(one, opposite(last)) is some(before_one)
      and oak.shape.moved(other, opposite(last)) is some(before_other) {
    trail_has_one_end(oak, start, trail[..trail.size - 1], before_one, before_other)
  }
}
