import random
import ./model { Tree }
import ./samples { detour_oak, game_in, random_puzzle }

test "a hint may call for pushing deeper first" {
  var game = game_in(detour_oak(), reach: 2)
  expect game.hint().way_out.first() == :push and game.hints == 1
}

test "undo skips blocked attempts, and stops at the start" {
  var game = game_in(detour_oak(), reach: 2)
  expect game.attempt(:push) == :gave and game.attempt(:left) == :resisted(2)
  expect game.undo() == :move(:pull) and game.undo() is none
  expect game.pose == Pose { reach: 2 } and game.bumps == 1
}

test "undo takes back a whole walk, once the moves after it are undone" {
  var game = game_in(detour_oak(), reach: 2)
  game.name_place("home")
  for move in [Move.push, :right] { expect game.attempt(move) == :gave }
  game.name_place("deep")
  expect game.walk(:named("home")) == [:left, :pull]
    and game.walk(:named("deep")) == [:push, :right]
  expect game.walk(:named("deep")) == []
  expect game.attempt(:right) == :gave and game.attempt(:right) == :resisted(2)

  expect game.undo() == :move(:left)
  expect game.undo() == :walk([:left, :pull]) and game.pose == Pose { reach: 2 }
  expect game.undo() == :walk([:push, :right]) and game.pose == Pose { reach: 3, twist: 1 }
  expect game.undo() == :move(:left) and game.trail == [Step { move: :push, origin: :typed }]
}

test "typed moves aren't taken for a walk that was undone or restarted" {
  var game = game_in(detour_oak(), reach: 2)
  for move in [Move.push, :right] { expect game.attempt(move) == :gave }
  game.name_place("deep")
  game.restart()
  expect game.walk(:named("deep")) == [:push, :right]
  if each(true, false) { game.restart() } else { _ = game.undo() }
  for move in [Move.push, :right] { expect game.attempt(move) == :gave }
  expect game.undo() == :move(:left)
}

test "after any wandering, each hint is one move nearer to freedom" (seed: u32, moves: List<Move>) {
  var rng = random.new(seed), game = Game(random_puzzle(edit rng))
  for move in moves { _ = game.attempt(move) }
  for left in reverse 1..=game.hint().way_out.size {
    way_out = game.hint().way_out
    expect way_out.size == left and game.attempt(way_out[0]) == :gave
  }

  expect game.pose.is_free()
}

test "the game feels and charts as the model does" (seed: u32) {
  var rng = random.new(seed), game = Game(random_puzzle(edit rng))
  var tree = Tree(game.puzzle.oak, game.pose.reach)
  for _ in 0..200 {
    if rng.chance(0.2) and game.undo() is some(:move(back)) {
      expect tree.attempt(back) == :gave
    } else {
      move = Move.all[rng.below(4)]
      expect game.attempt(move) == tree.attempt(move)
    }

    for layer, ring in tree.rings {
      for at, cell in ring.cells {
        expect game.chart.marks[layer][(at + 8 - game.pose.turns[layer]) % 8] == cell.mark()
      }
    }
  }
}

// The oak that a hopeful player imagines, with a notch wherever the chart doesn't show wood.
fn hoped_for(game: Game) -> Oak {
  var notches = [[true; horn.slot_count]; horn.max_layers]
  for layer, ring in game.chart.marks {
    for slot, mark in ring { notches[layer][slot] = mark != :wood }
  }

  Oak { shape: game.shape(), notches }
}

test "a player who has only the chart gets out, though not at the first try" {
  set_time_limit(120s)
  var game = Game(puzzle.grow(each(puzzle.Age.all), each(1..=3)))
  while not game.pose.is_free() {
    plan = ways.shortest(hoped_for(game), game.pose) else panic("the chart shows no way out")
    for move in plan {
      if game.attempt(move) is not :gave { break }
    }
  }

  expect game.bumps > 0
}
