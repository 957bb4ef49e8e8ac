// Grows oaks. The same age and number always give the same one.
import random
import ./horn { Move, Pose, Reach, Shape, Slot, max_layers, slot_count }
import ./oak { Oak }
import ./ways

// The last two columns are about the shortest way out.
pub table Age | layers: Reach | loose: Size | ridges: Size | min_moves: Int | min_pushes: Int {
  young       | 5             | 1           | 2            | 12             | 1
  old         | 7             | 2           | 3            | 22             | 3
  ancient     | 10            | 3           | 4            | 40             | 6
}

fn Age.max_moves(self) -> Int { @min_moves * 4 / 3 }

pub type Puzzle {
  pub readonly oak: Oak,
  pub readonly start: Pose,
  pub readonly way_out: List<Move>,
}
  claim @oak.fits(@start) and ways.is_shortest_way(@oak, @start, @way_out, :freedom)

// Returns none unless the horn fits in the oak and can get out of it.
pub fn Puzzle.verified(oak: Oak, start: Pose) -> Puzzle? {
  claim if result is some(puzzle) { puzzle.oak == oak and puzzle.start == start }
  claim if result is none and oak.fits(start) { ways.has_no_way(oak, start, Move.all, :freedom) }

  if start.reach > oak.shape.layer_count or oak.resisting_layer(start) is not none { return none }
  Puzzle { oak, start, way_out: try ways.shortest(oak, start) }
}

// Some horns make poor puzzles whatever the wood, so each gets only this many changes.
const changes_per_horn = 400

// Starts from an oak that the horn can be pulled straight out of, and moves its notches one at a
// time. A change is kept if there's still a way out, and it suits the age no worse.
pub fn grow(age: Age, number: Size) -> Puzzle {
  // These numbers are from README.md, so that a slip in the table of ages can't change them too.
  claim match age {
    :young => result.oak.shape.layer_count == 5 and 12 <= result.way_out.size <= 16
    :old => result.oak.shape.layer_count == 7 and 22 <= result.way_out.size <= 29
    :ancient => result.oak.shape.layer_count == 10 and 40 <= result.way_out.size <= 53
  }

  claim result.start == Pose { reach: result.oak.shape.layer_count - 1 }
  claim result.every_way_pushes() and result.every_way_turns_a_layer()

  var rng = random.stream(number, Int(age))
  loop {
    var puzzle = easy_puzzle(age, edit rng)
    for _ in 0..changes_per_horn {
      invariant puzzle.oak.shape.layer_count == age.layers
        and puzzle.start == Pose { reach: age.layers - 1 }

      oak = with_notch_moved(puzzle.oak, edit rng)
      changed = Puzzle.verified(oak, puzzle.start) else continue
      if changed.misfit(age) <= puzzle.misfit(age) { puzzle = changed }
      if puzzle.misfit(age) == 0 and puzzle.needs_a_push() and puzzle.needs_a_loose_layer() {
        return puzzle
      }
    }
  }
}

// How far the way out is from what the age asks for. Pushes are rare, so they count for more.
fn Puzzle.misfit(self, age: Age) -> Int {
  pushes = @way_out.count(move => move == :push)
  max(age.min_moves - @way_out.size, 0)
    + max(@way_out.size - age.max_moves(), 0)
    + 3 * max(age.min_pushes - pushes, 0)
}

spec fn Puzzle.every_way_pushes(self) -> Bool {
  every plan: ways.Plan {
    if ways.leads_out(@oak, @start, plan.moves) { plan.moves.has(:push) }
  }
}

spec fn Puzzle.every_way_turns_a_layer(self) -> Bool {
  every plan: ways.Plan {
    if ways.leads_out(@oak, @start, plan.moves) { turns_a_layer(@oak.shape, @start, plan.moves) }
  }
}

spec fn turns_a_layer(shape: Shape, pose: Pose, moves: [Move]) -> Bool {
  move = moves.first() else return false
  next = shape.moved(pose, move) else return false
  next.turns != pose.turns or turns_a_layer(shape, next, moves[1..])
}

fn Puzzle.needs_a_push(self) -> Bool {
  claim if result { @every_way_pushes() }

  ways.shortest(@oak, @start, [:pull, :left, :right]) is none
}

// Whether the horn would be trapped if the loose layers were fixed.
fn Puzzle.needs_a_loose_layer(self) -> Bool {
  claim if result { @every_way_turns_a_layer() }

  fixed = Oak { ..@oak, shape: Shape { ..@oak.shape, is_loose: [false; max_layers] } }
  prove every plan: ways.Plan {
    if ways.leads_out(@oak, @start, plan.moves)
        and not turns_a_layer(@oak.shape, @start, plan.moves) {
      ways.is_allowed_way(fixed, @start, Move.all, plan.moves, :freedom)
    }
  } by {
    still_way_suits_fixed_layers(@oak, fixed, @start, plan.moves)
  }

  ways.shortest(fixed, @start) is none
}

// A way out that turns no layer is also a way out of the same oak with its layers fixed.
proof fn still_way_suits_fixed_layers(oak: Oak, fixed: Oak, pose: Pose, moves: [Move]) {
  require fixed == Oak { ..oak, shape: Shape { ..oak.shape, is_loose: [false; max_layers] } }
  require ways.leads_out(oak, pose, moves), not turns_a_layer(oak.shape, pose, moves)

  claim ways.leads_out(fixed, pose, moves)

  if moves.first() is some(move) and oak.shape.moved(pose, move) is some(next) {
    still_way_suits_fixed_layers(oak, fixed, next, moves[1..])
  }
}

fn easy_puzzle(age: Age, edit rng: random.Rng) -> Puzzle {
  claim result.oak.shape.layer_count == age.layers
    and result.start == Pose { reach: age.layers - 1 }

  shape = random_shape(age, edit rng)
  ridge_slots = shape.ridges.filter_map(ridge => ridge)
  var notches = [[false; slot_count]; max_layers]
  for layer in 0..age.layers {
    for slot in ridge_slots { notches[layer][slot] = true }

    // A ridge can twist freely in a loose layer, so spare notches would make it no obstacle at all.
    if shape.is_loose[layer] { continue }
    wanted = rng.between(4, 5)
    while notches[layer].count(is_notch => is_notch) < wanted {
      notches[layer][rng.below(slot_count)] = true
    }
  }

  // There's one more layer behind the tip, so even the first move may have to be a push.
  start = Pose { reach: age.layers - 1 }
  Puzzle.verified(Oak { shape, notches }, start) else panic("each ridge has a straight way out")
}

fn random_shape(age: Age, edit rng: random.Rng) -> Shape {
  // The tip always has a ridge, so the horn isn't free until its last ridge is.
  var ridges: List<Slot?> = List.filled(age.layers - 1, none)
  spots_from_tip = [0] + rng.sample(List.filled_by(age.layers - 2, i => i + 1), age.ridges - 1)
  slots = rng.sample(List.filled_by(slot_count, slot => slot), age.ridges)
  for i, from_tip in spots_from_tip { ridges[from_tip] = slots[i] }

  var is_loose = [false; max_layers]
  for layer in rng.sample(List.filled_by(age.layers - 1, i => i + 1), age.loose) {
    is_loose[layer] = true
  }

  Shape { ridges, layer_count: age.layers, is_loose }
}

// Swaps a notch with solid wood in one layer.
fn with_notch_moved(take oak: Oak, edit rng: random.Rng) -> Oak {
  edit ring = oak.notches[rng.below(oak.shape.layer_count)]
  loop {
    a = rng.below(slot_count)
    b = rng.below(slot_count)
    if ring[a] != ring[b] {
      ring.swap(a, b)
      return oak
    }
  }
}
