// One attempt to free the unicorn: the oak, where the horn is, and what the player has learned.
part game_proof

import ./chart { Chart }
import ./horn { Move, Pose, Shape }
import ./oak { Feel, Oak }
import ./place { Destination, Name }
import ./puzzle { Puzzle }
import ./trails { Step }
import ./ways { Goal }

// The moves by which `undo` went back.
pub type Undone = move(Move) | walk(List<Move>)

// A shortest way out, and whether it's the one that `go out` would walk.
pub data Hint { way_out: List<Move>, is_on_chart: Bool }

pub type Game {
  puzzle: Puzzle,  // This is private, so that the screen can't give the notches away.
  pub readonly pose: Pose,
  pub readonly chart: Chart,
  pub readonly trail: List<Step> = [],  // the moves that led here, less those that were undone
  pub readonly places: Map<Name, Pose> = Map(),
  pub readonly bumps: Int = 0,
  pub readonly hints: Int = 0,
}
  claim @puzzle.oak.fits(@pose)
  claim @chart.is_true_of(@puzzle.oak)
  claim trails.retraces(@puzzle.oak, @pose, @trail, @puzzle.start)
  claim is_charted(@chart.known_oak(@puzzle.oak.shape), @puzzle.start, @pose, @trail, @places)
  claim trails.has_whole_walks(@trail)

  // Nothing that the player does changes the oak, rubs out a mark or lowers a count.
  claim every method {
    @puzzle == old @puzzle
      and @chart.keeps(old @chart)
      and @bumps >= old @bumps
      and @hints >= old @hints
  }

  // Only an attempt can put anything on the chart.
  claim every method except [attempt] { @chart == old @chart }

  // Only `hint` and `walk` charge for a hint, and they do so only if they give the player a move.
  claim every method except [hint, walk] { @hints == old @hints }

  // Each of these four says in its own claims what it does to the trail.
  claim every method except [attempt, walk, undo, restart] { @trail == old @trail }

  // So names outlast undo and restart.
  claim every method except [name_place, forget] { identical(@places, old @places) }

pub fn Game.new(take puzzle: Puzzle) -> Game {
  claim result.puzzle == puzzle and result.pose == puzzle.start
  claim result.trail.is_empty() and result.bumps == 0 and result.hints == 0
  claim result.places.is_empty()
  claim every other: Oak {
    if other.shape == puzzle.oak.shape {
      result.chart.is_true_of(other) == other.fits(puzzle.start)
    }
  }

  Game { puzzle, pose: puzzle.start, chart: Chart(puzzle.oak.shape, puzzle.start) }
}

pub fn Game.shape(self) -> read Shape { @puzzle.oak.shape }

fn Game.known_oak(self) -> Oak { @chart.known_oak(@shape()) }

pub spec fn Game.fits(self, pose: Pose) -> Bool { @puzzle.oak.fits(pose) }

pub fn Game.fewest_moves(self) -> Int { @puzzle.way_out.size }

pub fn Game.attempt(edit self, move: Move) -> Feel {
  claim @puzzle.oak.feels(old @pose, move, result)
  claim if result is :gave { @shape().moved(old @pose, move) == @pose } else { @pose == old @pose }
  claim @trail == if result is :gave { old @trail + trails.typed([move]) } else { old @trail }
  claim @bumps == old @bumps + if result is :resisted(_) { 1 } else { 0 }

  // The chart rules out every oak that would have felt different, and none that would have felt the
  // same.
  claim every other: Oak {
    if other.shape == @shape() {
      @chart.is_true_of(other)
        == ((old @chart).is_true_of(other) and other.feels(old @pose, move, result))
    }
  }

  shape = @puzzle.oak.shape
  tried = shape.moved(@pose, move) else return :end_of_travel
  spec known_before = @known_oak()
  feel = @puzzle.oak.attempt(edit @pose, move)
  if feel is :resisted(layer) {
    @chart.record(shape, tried, layer)
    proof stays_charted(
      known_before,
      @chart.known_oak(shape),
      @puzzle.start,
      old @pose,
      @trail,
      @places,
    )
    @bumps += 1
  } else {
    @chart.record(shape, tried, none)
    step = Step { move, origin: :typed }
    spec known = @chart.known_oak(shape)
    proof stays_charted(known_before, known, @puzzle.start, old @pose, @trail, @places)
    proof trails.trail_grows(known, @puzzle.start, old @pose, @trail, step, @pose)
    proof trails.trail_grows(@puzzle.oak, @puzzle.start, old @pose, @trail, step, @pose)
    @trail.push(step)
  }

  feel
}

// Reverses the last move of the trail, or the whole walk if that move ended one.
pub fn Game.undo(edit self) -> Undone? {
  claim never panics
  claim identical(self, Game { ..old self, pose: @pose, trail: @trail })
  claim trails.drops_last_leg(old @trail, @trail)
  claim (result is none) == (old @trail).is_empty()
  claim (result is some(:move(_))) == ((old @trail).last()?.origin == :typed)
  claim match result {
    some(:move(back)) => trails.is_reversal([back], old @trail, @trail.size)
      and @shape().moved(old @pose, back) == @pose
    some(:walk(way_back)) => trails.is_reversal(way_back, old @trail, @trail.size)
    none => @pose == old @pose
  }

  leg_start = try @trail.find_last_where(step => step.origin is not :walk_rest)
  if @trail[leg_start].origin is :typed {
    return :move(trails.step_back(@puzzle, edit @pose, edit @trail))
  }

  var way_back = List<Move>()
  while @trail.size > leg_start {
    way_back.push(trails.step_back(@puzzle, edit @pose, edit @trail))
  }

  :walk(way_back)
}

// Puts the horn and the loose layers back as they began, and keeps the chart and the counts.
pub fn Game.restart(edit self) {
  claim identical(self, Game { ..old self, pose: @pose, trail: @trail })
  claim @pose == @puzzle.start and @trail.is_empty()

  proof trails.trail_leads_here(@known_oak(), @pose, @trail, @puzzle.start)
  @pose = @puzzle.start
  @trail.clear()
}

pub fn Game.name_place(edit self, name: Name) {
  claim identical(self, Game { ..old self, places: @places })
  claim @places.get(name) == @pose
  claim every other: Name {
    other == name or @places.get(other) == (old @places).get(other)
  }

  proof trails.trail_leads_here(@known_oak(), @pose, @trail, @puzzle.start)
  @places[name] = @pose
}

// Returns false if no place has this name.
pub fn Game.forget(edit self, name: Name) -> Bool {
  claim identical(self, Game { ..old self, places: @places })
  claim result == (old @places).has(name) and not @places.has(name)
  claim every other: Name {
    other == name or @places.get(other) == (old @places).get(other)
  }

  @places.swap_remove(name) is not none
}

// Returns the names in alphabetical order, each with the length of the walk there.
pub fn Game.distances(self) -> List<(Name, Int)> {
  claim never panics
  claim result.map(entry => entry.0) == @places.keys().sorted()
  claim every (name, count) in result {
    @places.get(name) is some(place) and ways.is_distance(@known_oak(), @pose, place, count)
  }

  names = @places.keys().sorted()
  found = ways.distances_to(@known_oak(), @pose, names.map(name => @places[name]))
  proof places_stay_in_reach(self)
  List.filled_by(names.size, i => (names[i], found[i] else panic("every place can be reached")))
}

// Takes the shortest way that the chart shows, and returns its moves. Returns none if it shows no
// way there, or if no place has that name.
pub fn Game.walk(edit self, destination: Destination) -> List<Move>? {
  spec before = old self
  claim result == before.way_to(destination)
  claim if result is not none { before.is_at(destination, @pose) }
  claim @bumps == before.bumps
  claim if result is some(way) and way.size > 0 {
    @trail == before.trail + trails.walked(way)
      and @hints == before.hints + if destination is :named(_) { 0 } else { 1 }
  } else {
    identical(self, before)
  }

  way = try @way_to(destination)
  if way.is_empty() { return way }

  spec known = @known_oak()
  spec goal = @goal_for(destination) else Goal.nowhere
  if destination is :untried | :out { @hints += 1 }
  for done, move in way {
    // A walk stays within what the chart shows, which is why the real oak can't block it.
    invariant known.fits(@pose) and trails.retraces(known, @pose, @trail, @puzzle.start)

    step = Step { move, origin: if done == 0 { :walk_start } else { :walk_rest } }
    spec from = @pose
    proof step_is_sure(known, @puzzle.oak, @pose, way[done..], goal)
    feel = @puzzle.oak.attempt(edit @pose, move)
    prove feel is :gave  // So the panic below is never reached.
    if feel is not :gave { panic("a walk is never blocked") }
    proof trails.trail_grows(known, @puzzle.start, from, @trail, step, @pose)
    @trail.push(step)
  }

  way
}

pub fn Game.way_to(self, destination: Destination) -> List<Move>? {
  claim never panics
  claim match @goal_for(destination) {
    some(goal) => match result {
      some(way) => ways.is_shortest_way(@known_oak(), @pose, way, goal)
      none => ways.has_no_way(@known_oak(), @pose, Move.all, goal)
    }
    none => result is none
  }

  claim if destination is :named(name) { (result is not none) == @places.has(name) }

  proof places_stay_in_reach(self)
  ways.shortest(@known_oak(), @pose, goal: try @goal_for(destination))
}

pub spec fn Game.is_at(self, destination: Destination, pose: Pose) -> Bool {
  match destination {
    :named(name) => @places.get(name) == pose
    :untried => any move in Move.all { @chart.forecast(@shape(), pose, move) is :untried }
    :out => pose.is_free()
  }
}

fn Game.goal_for(self, destination: Destination) -> Goal? {
  claim every pose: Pose {
    (result is some(goal) and goal.is_met(@shape(), pose)) == @is_at(destination, pose)
  }

  match destination {
    :named(name) => :place(try @places.get(name))
    :untried => :untried_on(@chart)
    :out => :freedom
  }
}

// Returns a shortest way out from here, which is empty if the horn is free. It's the chart's way,
// unless the chart shows none that's so short.
pub fn Game.hint(edit self) -> Hint {
  claim ways.is_shortest_way(@puzzle.oak, @pose, result.way_out, :freedom)
  claim if result.is_on_chart {
    @way_to(:out) == result.way_out
  } else {
    result.way_out == @way_out()
      and if @way_to(:out) is some(longer) { longer.size > result.way_out.size }
  }

  claim identical(self, Game { ..old self, hints: @hints })
  claim @hints == old @hints + if result.way_out.is_empty() { 0 } else { 1 }

  shortest = @way_out()
  if not shortest.is_empty() { @hints += 1 }

  // The chart's way is a way out of the real oak too, so it can't be shorter than the shortest.
  proof walk_is_never_blocked(self, :out, @puzzle.oak)
  proof if @way_to(:out) is some(way) {
    ways.no_way_beats_the_shortest(@puzzle.oak, @pose, shortest, way, :freedom)
  }

  if @way_to(:out) is some(charted) and charted.size == shortest.size {
    return Hint { way_out: charted, is_on_chart: true }
  }

  Hint { way_out: shortest, is_on_chart: false }
}

fn Game.way_out(self) -> List<Move> {
  claim never panics
  claim ways.is_shortest_way(@puzzle.oak, @pose, result, :freedom)

  proof is_never_trapped(self)
  ways.shortest(@puzzle.oak, @pose) else panic("the search missed a way out")
}
