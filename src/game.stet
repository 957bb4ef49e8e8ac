// One attempt to free the unicorn: the oak, where the horn is, and what the player has learned.
import ./chart { Chart }
import ./horn { Move, Pose, Shape, opposite }
import ./oak { Feel, Oak }
import ./place { Destination, Name }
import ./puzzle { Puzzle }
import ./route { Goal }

// A walk's moves are `trail[began..ended]`.
data Walk { began: Size, ended: Size }

// The moves by which `undo` went back.
pub type Undone = move(Move) | walk(List<Move>)

pub type Game {
  puzzle: Puzzle,  // This is private, so that the screen can't give the notches away.
  pub readonly pose: Pose,
  pub readonly chart: Chart,
  pub readonly trail: List<Move> = [],  // the moves that led here, less those that were undone
  walks: List<Walk> = [],               // the walks that are in the trail, in order
  pub readonly places: Map<Name, Pose> = Map(),
  pub readonly bumps: Int = 0,
  pub readonly hints: Int = 0,
}
  claim @puzzle.oak.fits(@pose)
  claim @chart.is_true_of(@puzzle.oak)
  claim retraces(@puzzle.oak, @pose, @trail, @puzzle.start)

  // Nothing that the player does changes the oak, rubs out a mark or lowers a count.
  claim every method {
    @puzzle == old @puzzle
      and @chart.keeps(old @chart)
      and @bumps >= old @bumps
      and @hints >= old @hints
  }

  // Only an attempt can put anything on the chart.
  claim every method except [attempt] { @chart == old @chart }

  // Only `hint` and `walk` charge for a hint, and they do so only if they give the player a move.
  claim every method except [hint, walk] { @hints == old @hints }

  // So names outlast undo and restart.
  claim every method except [name_place, forget] { identical(@places, old @places) }

// Reversing the trail, from its last move to its first, succeeds and ends at the start.
spec fn retraces(oak: Oak, pose: Pose, trail: [Move], start: Pose) -> Bool {
  last = trail.last() else return pose == start
  oak.shape.moved(pose, opposite(last)) is some(before)
    and oak.fits(before)
    and retraces(oak, before, trail[..trail.size - 1], start)
}

proof fn trail_grows(puzzle: Puzzle, pose: Pose, trail: [Move], move: Move, next: Pose) {
  require puzzle.oak.fits(pose), puzzle.oak.shape.moved(pose, move) == next
  require retraces(puzzle.oak, pose, trail, puzzle.start)

  claim retraces(puzzle.oak, next, trail + [move], puzzle.start)

  horn.opposite_returns(puzzle.oak.shape, pose, move)
}

pub fn Game.new(take puzzle: Puzzle) -> Game {
  claim result.puzzle == puzzle and result.pose == puzzle.start
  claim result.trail.is_empty() and result.bumps == 0 and result.hints == 0
  claim result.places.is_empty()
  claim every other: Oak {
    if other.shape == puzzle.oak.shape {
      result.chart.is_true_of(other) == other.fits(puzzle.start)
    }
  }

  Game { puzzle, pose: puzzle.start, chart: Chart(puzzle.oak.shape, puzzle.start) }
}

pub fn Game.shape(self) -> read Shape { @puzzle.oak.shape }

pub spec fn Game.fits(self, pose: Pose) -> Bool { @puzzle.oak.fits(pose) }

pub fn Game.fewest_moves(self) -> Int { @puzzle.way_out.size }

pub fn Game.attempt(edit self, move: Move) -> Feel {
  claim @puzzle == old @puzzle and @puzzle.oak.feels(old @pose, move, result)
  claim if result is :gave { @shape().moved(old @pose, move) == @pose } else { @pose == old @pose }
  claim @chart.keeps(old @chart)
  claim @trail == if result is :gave { old @trail + [move] } else { old @trail }
  claim @bumps == old @bumps + if result is :resisted(_) { 1 } else { 0 }

  // The chart rules out every oak that would have felt different, and none that would have felt the
  // same.
  claim every other: Oak {
    if other.shape == @shape() {
      @chart.is_true_of(other)
        == ((old @chart).is_true_of(other) and other.feels(old @pose, move, result))
    }
  }

  shape = @puzzle.oak.shape
  tried = shape.moved(@pose, move) else return :end_of_travel
  feel = @puzzle.oak.attempt(edit @pose, move)
  if feel is :resisted(layer) {
    @chart.record(shape, tried, layer)
    @bumps += 1
  } else {
    @chart.record(shape, tried, none)
    proof trail_grows(@puzzle, old @pose, @trail, move, @pose)
    @trail.push(move)
  }

  feel
}

pub spec fn Game.size_after_undo(self) -> Int {
  if @walks.last() is some(walk) and walk.ended == @trail.size { return walk.began }
  max(@trail.size - 1, 0)
}

// Reverses the last move of the trail, or the whole walk if that move ended one.
pub fn Game.undo(edit self) -> Undone? {
  claim never panics
  claim identical(self, Game { ..old self, pose: @pose, trail: @trail, walks: @walks })
  claim @trail == (old @trail)[..(old self).size_after_undo()]

  if @trail.is_empty() { return none }
  if @walks.last() is some(walk) and walk.ended == @trail.size {
    var way_back = List<Move>()
    while @trail.size > walk.began {
      way_back.push(step_back(@puzzle.oak, edit @pose, edit @trail))
    }

    _ = @walks.pop()
    return :walk(way_back)
  }

  :move(step_back(@puzzle.oak, edit @pose, edit @trail))
}

// Reverses the last move of the trail, and returns the move that did so.
fn step_back(oak: Oak, edit pose: Pose, edit trail: List<Move>) -> Move {
  back = opposite(trail.remove(trail.size - 1))
  if oak.attempt(edit pose, back) is not :gave { panic("every move can be reversed") }
  back
}

// Puts the horn and the loose layers back as they began, and keeps the chart and the counts.
pub fn Game.restart(edit self) {
  claim identical(self, Game { ..old self, pose: @pose, trail: @trail, walks: @walks })
  claim @pose == @puzzle.start and @trail.is_empty()

  @pose = @puzzle.start
  @trail.clear()
  @walks.clear()
}

pub fn Game.name_place(edit self, name: Name) {
  claim identical(self, Game { ..old self, places: @places })
  claim @places.get(name) == @pose
  claim every other: Name {
    other == name or @places.get(other) == (old @places).get(other)
  }

  @places[name] = @pose
}

// Returns false if no place has this name.
pub fn Game.forget(edit self, name: Name) -> Bool {
  claim identical(self, Game { ..old self, places: @places })
  claim result == (old @places).has(name) and not @places.has(name)
  claim every other: Name {
    other == name or @places.get(other) == (old @places).get(other)
  }

  @places.swap_remove(name) is not none
}

// Returns the names in alphabetical order, each with the length of the walk there.
pub fn Game.distances(self) -> List<(Name, Int)> {
  names = @places.keys().sorted()
  found = route.distances_to(@chart.known_oak(@shape()), @pose, names.map(name => @places[name]))
  List.filled_by(names.size, i => (names[i], found[i] else panic("every place can be reached")))
}

// Takes the shortest way that the chart shows, and returns its moves. Returns none if it shows no
// way there, or if no place has that name.
pub fn Game.walk(edit self, destination: Destination) -> List<Move>? {
  claim @hints
    == old @hints
      + if destination is :untried | :out and result is some(way) and way.size > 0 { 1 } else { 0 }

  way = try @way_to(destination)
  if way.is_empty() { return way }

  if destination is :untried | :out { @hints += 1 }
  @walks.push(Walk { began: @trail.size, ended: @trail.size + way.size })
  for move in way {
    if @puzzle.oak.attempt(edit @pose, move) is not :gave { panic("a walk is never blocked") }
    @trail.push(move)
  }

  way
}

fn Game.way_to(self, destination: Destination) -> List<Move>? {
  route.shortest(@chart.known_oak(@shape()), @pose, goal: try @goal_for(destination))
}

fn Game.goal_for(self, destination: Destination) -> Goal? {
  match destination {
    :named(name) => :place(try @places.get(name))
    :untried => :untried_on(@chart)
    :out => :freedom
  }
}

// Returns a shortest way out from here, which is empty if the horn is free.
pub fn Game.hint(edit self) -> List<Move> {
  claim route.is_shortest_way(@puzzle.oak, @pose, result, :freedom)
  claim identical(self, Game { ..old self, hints: @hints })
  claim @hints == old @hints + if result.is_empty() { 0 } else { 1 }

  way_out = @way_out()
  if not way_out.is_empty() { @hints += 1 }
  way_out
}

fn Game.way_out(self) -> List<Move> {
  claim never panics
  claim route.is_shortest_way(@puzzle.oak, @pose, result, :freedom)

  proof is_never_trapped(self)
  route.shortest(@puzzle.oak, @pose) else panic("the search missed a way out")
}

// Goes back along the trail, and then takes the way out from the start.
spec fn escape(trail: [Move], way_out: [Move]) -> [Move] {
  last = trail.last() else return way_out
  [opposite(last)] + escape(trail[..trail.size - 1], way_out)
}

proof fn escape_leads_out(puzzle: Puzzle, pose: Pose, trail: [Move]) {
  require retraces(puzzle.oak, pose, trail, puzzle.start)

  claim route.leads_out(puzzle.oak, pose, escape(trail, puzzle.way_out))

  if trail.last() is some(last) and puzzle.oak.shape.moved(pose, opposite(last)) is some(before) {
    escape_leads_out(puzzle, before, trail[..trail.size - 1])
  }
}

// Whatever the player has done, there's still a way out.
pub proof fn is_never_trapped(game: Game) {
  claim route.leads_out(game.puzzle.oak, game.pose, escape(game.trail, game.puzzle.way_out))

  escape_leads_out(game.puzzle, game.pose, game.trail)
}
