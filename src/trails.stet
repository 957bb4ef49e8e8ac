// A trail has the moves that led from the start to where the horn is. Here are its rules, and the
// lemmas about going back along it.
import ./horn { Move, Pose, opposite }
import ./oak { Oak }
import ./puzzle { Puzzle }
import ./ways { Goal }

// How a move came to be made.
pub type Origin = typed | walk_start | walk_rest

// A trail has a step for each move, so its size is the count of moves.
pub data Step { move: Move, origin: Origin }

// The steps that these moves add to a trail if they're typed.
pub spec fn typed(moves: [Move]) -> [Step] { moves.map(move => Step { move, origin: :typed }) }

// The steps that a walk adds to a trail.
pub spec fn walked(way: [Move]) -> [Step] {
  range_list(0, way.size)
    .map(i => Step { move: way[i], origin: if i == 0 { :walk_start } else { :walk_rest } })
}

pub spec fn moves_of(trail: [Step]) -> [Move] { trail.map(step => step.move) }

// No walk has lost its start, or has a typed move inside it. So a trail is a series of legs, each
// of which is one typed move or one whole walk.
pub spec fn has_whole_walks(trail: [Step]) -> Bool {
  every i in 0..trail.size {
    if trail[i].origin is :walk_rest { i > 0 and trail[i - 1].origin is not :typed }
  }
}

// What `undo` does to a trail: it takes off the last leg, if there is one.
pub spec fn drops_last_leg(before: [Step], after: [Step]) -> Bool {
  if before.is_empty() { return after.is_empty() }
  after.size < before.size
    and after == before[..after.size]
    and before[after.size].origin is not :walk_rest
    and every i in after.size + 1..before.size { before[i].origin is :walk_rest }
}

// Reversing the trail, from its last move to its first, succeeds and ends at the start.
pub spec fn retraces(oak: Oak, pose: Pose, trail: [Step], start: Pose) -> Bool {
  last = trail.last() else return pose == start
  oak.shape.moved(pose, opposite(last.move)) is some(before)
    and oak.fits(before)
    and retraces(oak, before, trail[..trail.size - 1], start)
}

// These are the opposites of the trail's moves, from its last back to the `kept` that stay.
pub spec fn is_reversal(way_back: [Move], trail: [Step], kept: Size) -> Bool {
  way_back.size == trail.size - kept
    and every i in 0..way_back.size { way_back[i] == opposite(trail[trail.size - 1 - i].move) }
}

// Reverses the last move of the trail, and returns the move that did so.
pub fn step_back(puzzle: Puzzle, edit pose: Pose, edit trail: List<Step>) -> Move {
  proved require trail.size > 0,
    puzzle.oak.fits(pose),
    retraces(puzzle.oak, pose, trail, puzzle.start)

  claim never panics
  claim trail == (old trail)[..(old trail).size - 1]
    and result == opposite((old trail)[trail.size].move)
  claim puzzle.oak.shape.moved(old pose, result) == pose

  back = opposite(trail.remove(trail.size - 1).move)
  if puzzle.oak.attempt(edit pose, back) is not :gave { panic("every move can be reversed") }
  back
}

// So `undo` takes off all of a walk, and nothing that came before it.
pub proof fn walk_is_one_leg(trail: [Step], way: [Move], after: [Step]) {
  require way.size > 0, drops_last_leg(trail + walked(way), after)

  claim after == trail
}

pub proof fn trail_grows(oak: Oak, start: Pose, pose: Pose, trail: [Step], step: Step, next: Pose) {
  require oak.fits(pose),
    oak.shape.moved(pose, step.move) == next,
    retraces(oak, pose, trail, start)

  claim retraces(oak, next, trail + [step], start)

  horn.opposite_returns(oak.shape, pose, step.move)
}

pub proof fn trail_leads_here(oak: Oak, pose: Pose, trail: [Step], start: Pose) {
  require oak.fits(pose), retraces(oak, pose, trail, start)

  claim oak.fits(start) and ways.leads_to(oak, start, moves_of(trail), :place(pose))

  if trail.last() is some(last) and oak.shape.moved(pose, opposite(last.move)) is some(before) {
    trail_leads_here(oak, before, trail[..trail.size - 1], start)
    ways.ways_join(oak, start, moves_of(trail[..trail.size - 1]), before, [last.move], :place(pose))
  }
}

// Goes back along the trail, and then takes a way from the start.
pub spec fn by_the_start(trail: [Step], way: [Move]) -> [Move] {
  last = trail.last() else return way
  [opposite(last.move)] + by_the_start(trail[..trail.size - 1], way)
}

pub proof fn way_by_the_start(
  oak: Oak,
  start: Pose,
  pose: Pose,
  trail: [Step],
  way: [Move],
  goal: Goal,
) {
  require retraces(oak, pose, trail, start), ways.leads_to(oak, start, way, goal)

  claim ways.leads_to(oak, pose, by_the_start(trail, way), goal)

  if trail.last() is some(last) and oak.shape.moved(pose, opposite(last.move)) is some(before) {
    way_by_the_start(oak, start, before, trail[..trail.size - 1], way, goal)
  }
}

pub proof fn trail_has_one_end(oak: Oak, start: Pose, trail: [Step], one: Pose, other: Pose) {
  require oak.fits(one), retraces(oak, one, trail, start)
  require oak.fits(other), retraces(oak, other, trail, start)

  claim one == other

  if trail.last() is some(last)
      and oak.shape.moved(one, opposite(last.move)) is some(before_one)
      and oak.shape.moved(other, opposite(last.move)) is some(before_other) {
    trail_has_one_end(oak, start, trail[..trail.size - 1], before_one, before_other)
  }
}
