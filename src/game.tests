import random
import ./chart { Mark }
import ./samples { detour_oak, random_oak, random_start }

fn game_in(oak: Oak, start: Pose) -> Game {
  Game(Puzzle.verified(oak, start) else panic("the sample has a way out"))
}

fn random_game(edit rng: random.Rng) -> Game {
  loop {
    if Puzzle.verified(random_oak(edit rng), random_start) is some(puzzle) { return Game(puzzle) }
  }
}

test "a hint may call for pushing deeper first" {
  var game = game_in(detour_oak(), Pose { reach: 2 })
  expect game.hint().first() == :push and game.hints == 1
}

test "undo skips blocked attempts, and stops at the start" {
  var game = game_in(detour_oak(), Pose { reach: 2 })
  expect game.attempt(:push) == :gave and game.attempt(:left) == :resisted(2)
  expect game.undo() == :pull and game.undo() is none
  expect game.pose == Pose { reach: 2 } and game.bumps == 1
}

test "after any wandering, each hint is one move nearer to freedom" (seed: u32, moves: List<Move>) {
  var rng = random.new(seed), game = random_game(edit rng)
  for move in moves { _ = game.attempt(move) }
  for left in reverse 1..=game.hint().size {
    way_out = game.hint()
    expect way_out.size == left and game.attempt(way_out[0]) == :gave
  }

  expect game.pose.is_free()
}

// A model of the tree as a carpenter would build it. Each ridge has its own place, and a loose
// layer's ring of wood really is turned, along with what's known of it.
data Cell { is_notch: Bool, is_known: Bool }
data Ring { cells: List<Cell>, is_loose: Bool }
data Ridge { layer: Int, slot: Int }                  // A layer below 0 is the open air.
data Tree { rings: List<Ring>, ridges: List<Ridge> }  // The tip's ridge is the last.

fn Tree.new(oak: Oak, reach: Int) -> Tree {
  var tree = Tree { rings: [], ridges: [] }
  for layer in 0..oak.shape.layer_count {
    cells = oak.notches[layer].map(is_notch => Cell { is_notch, is_known: false })
    tree.rings.push(Ring { cells, is_loose: oak.shape.is_loose[layer] })
  }

  for from_tip, ridge in reverse oak.shape.ridges {
    slot = ridge else continue
    layer = reach - 1 - from_tip
    tree.ridges.push(Ridge { layer, slot })
    tree.rings[layer].cells[slot].is_known = true
  }

  tree
}

fn Tree.attempt(edit self, move: Move) -> Feel {
  tip = @ridges[@ridges.size - 1].layer
  if move == :pull and tip < 0 { return :end_of_travel }
  if move == :push and tip == @rings.size - 1 { return :end_of_travel }

  (down, around) = match move {
    :pull => (-1, 0)
    :push => (1, 0)
    :left => (0, 7)
    :right => (0, 1)
  }

  var after = copy self
  for i, ridge in copy @ridges {
    layer = ridge.layer + down
    slot = (ridge.slot + around) % 8
    after.ridges[i] = Ridge { layer, slot }
    if layer < 0 { continue }
    if down == 0 and @rings[layer].is_loose {
      for at, cell in @rings[layer].cells { after.rings[layer].cells[(at + around) % 8] = cell }
      continue
    }

    @rings[layer].cells[slot].is_known = true
    after.rings[layer].cells[slot].is_known = true
    if not @rings[layer].cells[slot].is_notch { return :resisted(layer) }
  }

  self = after
  :gave
}

fn Cell.mark(self) -> Mark {
  if not @is_known { :unknown } else if @is_notch { :notch } else { :wood }
}

test "the game feels and charts as the model does" (seed: u32) {
  var rng = random.new(seed), game = random_game(edit rng)
  var tree = Tree(game.puzzle.oak, game.pose.reach)
  for _ in 0..200 {
    if rng.chance(0.2) and game.undo() is some(back) {
      expect tree.attempt(back) == :gave
    } else {
      move = Move.all[rng.below(4)]
      expect game.attempt(move) == tree.attempt(move)
    }

    for layer, ring in tree.rings {
      for at, cell in ring.cells {
        expect game.chart.marks[layer][(at + 8 - game.pose.turns[layer]) % 8] == cell.mark()
      }
    }
  }
}

// The oak that a hopeful player imagines, with a notch wherever the chart doesn't show wood.
fn hoped_for(game: Game) -> Oak {
  var notches = [[true; horn.slot_count]; horn.max_layers]
  for layer, ring in game.chart.marks {
    for slot, mark in ring { notches[layer][slot] = mark != :wood }
  }

  Oak { shape: game.shape(), notches }
}

test "a player who has only the chart gets out, though not at the first try" {
  set_time_limit(120s)
  var game = Game(puzzle.grow(each(puzzle.Age.all), each(1..=3)))
  while not game.pose.is_free() {
    plan = route.shortest(hoped_for(game), game.pose) else panic("the chart shows no way out")
    for move in plan {
      if game.attempt(move) is not :gave { break }
    }
  }

  expect game.bumps > 0
}
