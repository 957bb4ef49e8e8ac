// A model of the tree as a carpenter would build it. Each ridge has its own layer and slot, and a
// loose layer's ring of wood really is turned, along with what's known of it.
import ./chart { Mark }
import ./horn { Move }
import ./oak { Feel, Oak }

pub data Cell { is_notch: Bool, is_known: Bool }
pub data Ring { cells: List<Cell>, is_loose: Bool, turn: Int = 0 }
pub data Ridge { layer: Int, slot: Int }                  // A layer below 0 is the open air.
pub data Tree { rings: List<Ring>, ridges: List<Ridge> }  // The tip's ridge is the last.

pub fn Tree.new(oak: Oak, reach: Int) -> Tree {
  var tree = Tree { rings: [], ridges: [] }
  for layer in 0..oak.shape.layer_count {
    cells = oak.notches[layer].map(is_notch => Cell { is_notch, is_known: false })
    tree.rings.push(Ring { cells, is_loose: oak.shape.is_loose[layer] })
  }

  for from_tip, ridge in reverse oak.shape.ridges {
    slot = ridge else continue
    layer = reach - 1 - from_tip
    tree.ridges.push(Ridge { layer, slot })
    tree.rings[layer].cells[slot].is_known = true
  }

  tree
}

pub fn Tree.attempt(edit self, move: Move) -> Feel {
  tip = @ridges[@ridges.size - 1].layer
  if move == :pull and tip < 0 { return :end_of_travel }
  if move == :push and tip == @rings.size - 1 { return :end_of_travel }

  (down, around) = match move {
    :pull => (-1, 0)
    :push => (1, 0)
    :left => (0, 7)
    :right => (0, 1)
  }

  var after = copy self
  for i, ridge in copy @ridges {
    layer = ridge.layer + down
    slot = (ridge.slot + around) % 8
    after.ridges[i] = Ridge { layer, slot }
    if layer < 0 { continue }
    if down == 0 and @rings[layer].is_loose {
      for at, cell in @rings[layer].cells { after.rings[layer].cells[(at + around) % 8] = cell }
      after.rings[layer].turn = (@rings[layer].turn + around) % 8
      continue
    }

    @rings[layer].cells[slot].is_known = true
    after.rings[layer].cells[slot].is_known = true
    if not @rings[layer].cells[slot].is_notch { return :resisted(layer) }
  }

  self = after
  :gave
}

pub fn Cell.mark(self) -> Mark {
  if not @is_known { :unknown } else if @is_notch { :notch } else { :wood }
}

pub fn Tree.is_free(self) -> Bool { @ridges.all(ridge => ridge.layer < 0) }

// Draws the chart as README.md describes it, with nothing from the real screen.
pub fn Tree.picture(self) -> List<Text> {
  var lines = List<Text>()
  for layer in min(@ridges[0].layer, 0)..0 {
    ridge = @ridges.first_where(ridge => ridge.layer == layer)
    lines.push(
      "   open air" + if ridge is some(out) { " ".repeat(4 + 2 * out.slot) + "@" } else { "" }
    )
  }

  for layer, ring in @rings {
    var line = if layer < 9 { "    depth {layer + 1}  " } else { "   depth {layer + 1}  " }
    line.add(if ring.is_loose { "( " } else { "| " })
    for slot, cell in ring.cells {
      line.add(
        if @ridges.has(Ridge { layer, slot }) {
          "@ "
        } else if not cell.is_known {
          "? "
        } else if cell.is_notch {
          ". "
        } else {
          "# "
        }
      )
    }

    lines.push(line + if ring.is_loose { ")" } else { "|" })
  }

  lines.push("  heartwood  + - - - - - - - - +")
  lines.push(
    "pull: {@forecast(:pull)}   push: {@forecast(:push)}   left: {@forecast(:left)}   right: {@forecast(:right)}"
  )
  lines
}

// A move is blocked if it would be with a notch in every unknown cell, and open if it would be with
// wood in every one.
fn Tree.forecast(self, move: Move) -> Text {
  match @feel_if_unknown_is_notch(true, move) {
    :resisted(layer) => "wood at {layer + 1}"
    :end_of_travel => if move == :pull { "free" } else { "heartwood" }
    :gave => if @feel_if_unknown_is_notch(false, move) is :gave { "open" } else { "untried" }
  }
}

pub fn Tree.untried_move(self) -> Move? {
  Move.all.first_where(move => @forecast(move) == "untried")
}

fn Tree.feel_if_unknown_is_notch(self, is_notch: Bool, move: Move) -> Feel {
  var guess = copy self
  for edit ring in guess.rings {
    for edit cell in ring.cells {
      if not cell.is_known { cell.is_notch = is_notch }
    }
  }

  guess.attempt(move)
}

// Where the tip's ridge is, and how each ring is turned.
pub fn Tree.place(self) -> List<Int> {
  tip = @ridges[@ridges.size - 1]
  [tip.layer, tip.slot] + @rings.map(ring => ring.turn)
}

// A walk, as positions in `walking_order`, and the tree as it would leave it.
pub data Walked { steps: List<Int>, tree: Tree }

const walking_order = [Move.pull, :push, :left, :right]

pub fn Walked.moves(self) -> List<Move> { @steps.map(step => walking_order[step]) }

// Tries all walks of one length before any that's longer. It compares those that tie, and doesn't
// rely on the order in which it finds them.
pub fn Tree.best_walk(self, is_there: fn(Tree) -> Bool) -> Walked? {
  var ends: List<Walked> = [Walked { steps: [], tree: self }], nearer = Set<List<Int>>()
  while not ends.is_empty() {
    arrived = ends.filter(end => is_there(end.tree))
    if arrived.min_by(end => end.steps) is some(best) { return best }
    for end in ends { nearer.add(end.tree.place()) }

    var further = Map<List<Int>, Walked>()
    for end in ends {
      for step, move in reverse walking_order {
        if end.tree.feel_if_unknown_is_notch(false, move) is not :gave { continue }
        var longer = Walked { steps: end.steps + [step], tree: end.tree }
        expect longer.tree.attempt(move) == :gave
        place = longer.tree.place()
        if nearer.has(place) { continue }
        if further.get(place) is some(rival) and rival.steps < longer.steps { continue }
        further[place] = longer
      }
    }

    ends = further.values()
  }

  none
}
