// The proofs behind game.stet, in two groups: why a way that the chart shows stays open as the
// chart grows, and then what holds of a whole game. Those about a trail alone are in trails.stet.
part of game

// Whatever has room in the narrow oak has room in the wide one.
spec fn is_within(narrow: Oak, wide: Oak) -> Bool {
  narrow.shape == wide.shape and every layer in 0..horn.max_layers {
    every slot in 0..horn.slot_count {
      if narrow.notches[layer][slot] { wide.notches[layer][slot] }
    }
  }
}

// The known oak has room for the horn, for its whole trail, and for a way to each named place.
spec fn is_charted(
  known: Oak,
  start: Pose,
  pose: Pose,
  trail: [Step],
  places: Map<Name, Pose>,
) -> Bool {
  known.fits(pose)
    and trails.retraces(known, pose, trail, start)
    and every _, place in places { ways.can_reach(known, start, place) }
}

proof fn way_suits_wider(narrow: Oak, wide: Oak, pose: Pose, way: [Move], goal: Goal) {
  require is_within(narrow, wide), ways.leads_to(narrow, pose, way, goal)

  claim ways.leads_to(wide, pose, way, goal)

  if way.first() is some(move) and narrow.shape.moved(pose, move) is some(next) {
    way_suits_wider(narrow, wide, next, way[1..], goal)
  }
}

proof fn step_is_sure(narrow: Oak, wide: Oak, pose: Pose, way: [Move], goal: Goal) {
  require is_within(narrow, wide), narrow.fits(pose), way.size > 0
  require ways.leads_to(narrow, pose, way, goal)

  claim wide.fits(pose) and wide.shape.moved(pose, way[0]) is some(next) and wide.fits(next)
}

proof fn stays_charted(
  narrow: Oak,
  wide: Oak,
  start: Pose,
  pose: Pose,
  trail: [Step],
  places: Map<Name, Pose>,
) {
  require is_within(narrow, wide), is_charted(narrow, start, pose, trail, places)

  claim is_charted(wide, start, pose, trail, places)

  prove every _, place in places { ways.can_reach(wide, start, place) } by {
    prove every plan: ways.Plan {
      if ways.leads_to(narrow, start, plan.moves, :place(place)) {
        ways.can_reach(wide, start, place)
      }
    } by {
      way_suits_wider(narrow, wide, start, plan.moves, :place(place))
    }
  }
}

// Whatever the player has done, there's still a way out.
pub proof fn is_never_trapped(game: Game) {
  claim ways.leads_out(
    game.puzzle.oak,
    game.pose,
    trails.by_the_start(game.trail, game.puzzle.way_out),
  )

  puzzle = game.puzzle
  trails.way_by_the_start(puzzle.oak, puzzle.start, game.pose, game.trail, puzzle.way_out, :freedom)
}

// Whatever the player has done, the chart shows a way to each named place.
pub proof fn places_stay_in_reach(game: Game) {
  claim every _, place in game.places { ways.can_reach(game.known_oak(), game.pose, place) }

  known = game.known_oak()
  start = game.puzzle.start
  prove every _, place in game.places { ways.can_reach(known, game.pose, place) } by {
    prove every plan: ways.Plan {
      if ways.leads_to(known, start, plan.moves, :place(place)) {
        ways.can_reach(known, game.pose, place)
      }
    } by {
      trails.way_by_the_start(known, start, game.pose, game.trail, plan.moves, :place(place))
    }
  }
}

// A walk gives nothing away: it's the same whatever notches the oak really has.
pub proof fn walk_ignores_hidden_wood(one: Game, other: Game, destination: Destination) {
  require one.shape() == other.shape(), one.chart == other.chart, one.pose == other.pose
  require identical(one.places, other.places)

  claim one.way_to(destination) == other.way_to(destination)
  claim one.distances() == other.distances()
}

// Each move of a walk succeeds in the real oak, and in any other that the chart is true of.
pub proof fn walk_is_never_blocked(game: Game, destination: Destination, oak: Oak) {
  require oak.shape == game.shape(), game.chart.is_true_of(oak)

  claim if game.way_to(destination) is some(way) {
    game.goal_for(destination) is some(goal) and ways.leads_to(oak, game.pose, way, goal)
  }

  if game.way_to(destination) is some(way) and game.goal_for(destination) is some(goal) {
    way_suits_wider(game.known_oak(), oak, game.pose, way, goal)
  }
}

// So when undo cuts the trail back to what it was before a walk, the horn and every loose layer are
// as they were then, whatever was done and undone in between.
pub proof fn trail_decides_the_place(earlier: Game, later: Game) {
  require earlier.puzzle == later.puzzle, earlier.trail == later.trail

  claim earlier.pose == later.pose

  trails.trail_has_one_end(
    earlier.puzzle.oak, earlier.puzzle.start, earlier.trail, earlier.pose, later.pose,
  )
}

// After any walk that makes a move, one undo puts the horn and every loose layer back.
pub fn walks_are_reversible(start: Game, destination: Destination) -> Bool {
  claim result

  var game = copy start
  way = game.walk(destination) else return true
  if way.is_empty() { return true }
  _ = game.undo()
  proof trails.walk_is_one_leg(start.trail, way, game.trail)
  proof trail_decides_the_place(start, game)
  game.pose == start.pose and game.trail == start.trail
}

// When a hint says that the chart shows the way, `go out` makes just the moves of the hint's way.
pub fn charted_hints_are_walked(start: Game) -> Bool {
  claim result

  var game = copy start
  hint = game.hint()
  if not hint.is_on_chart { return true }
  game.walk(:out) == hint.way_out
    and game.trail.map(step => step.move) == start.trail.map(step => step.move) + hint.way_out
}
