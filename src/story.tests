import ./samples { drawn_oak, game_in, loose_oak }

fn uncharted_hint(way_out: [Move]) -> Text { hint(Hint { way_out, is_on_chart: false }) }

test uncharted_hint {
  [:pull]                      => "Hint: pull once. Freedom is 1 move away."
  [:push, :push, :left, :push] => "Hint: go deeper first, and push twice. Freedom is 4 moves away."
  [:left, :left, :left, :pull] => "Hint: twist left 3 times. Freedom is 4 moves away."
  []                           => "The unicorn is free, and needs no hints."
}

test "a hint says when the chart shows the way, unless the unicorn is free" {
  expect hint(Hint { way_out: [:push, :left, :pull], is_on_chart: true })
    == "Hint: go deeper first, and push once. Freedom is 3 moves away. Your chart shows the way."
  expect hint(Hint { way_out: [], is_on_chart: true }) == "The unicorn is free, and needs no hints."
}

test "each attempt is told, with the loose layers that it turned" {
  oak = drawn_oak([0, 0, 0], List.filled(3, ".#######~"))
  var game = game_in(oak, reach: 3)
  var told = List<Text>()
  for move in [
    Move.push,
    :left,
    :pull,
    :right,
    :pull,
    :left,
    :pull,
    :pull,
    :left,
    :push,
    :right,
    :push,
  ] {
    feel = game.attempt(move)
    told.push(attempt(game, move, feel))
  }

  expect told == [
    "You push, but the tip is against the heartwood.",
    "You twist left, and depths 1, 2 and 3 creak around with the horn.",
    "You pull, and the horn slides out a little.",
    "You twist right, and depths 1 and 2 creak around with the horn.",
    "You pull, and the horn slides out a little.",
    "You twist left, and depth 1 creaks around with the horn.",
    "You pull, and the horn slides out a little.",
    "The horn is already free.",
    "You twist left, and the horn turns.",
    "You push, but depth 1 resists.",
    "You twist right, and the horn turns.",
    "You push, and the horn sinks deeper.",
  ]
}

test "a loose layer between two ridges isn't said to turn" {
  var game = game_in(loose_oak(), reach: 3)
  feel = game.attempt(:right)
  expect attempt(game, :right, feel) == "You twist right, and the horn turns."
}

test "freedom is told with the score" {
  oak = drawn_oak([0], ["..######"])
  var game = game_in(oak, reach: 1)
  for move in [Move.left, :right, :pull] { _ = game.attempt(move) }
  expect freedom(game)[1] == "Your way out took 2 moves, and the shortest takes 1."
  expect freedom(game)[2] == "You met solid wood 1 time, and took 0 hints."
}
