import ./samples { game_in, loose_oak }

fn screen_after(moves: [Move]) -> Text {
  var game = game_in(loose_oak(), reach: 3)
  for move in moves { _ = game.attempt(move) }
  draw(game).join("\n")
}

test "a new chart shows the ridges and nothing of the wood" {
  expect screen_after([]) == """
        depth 1  | ? ? ? ? @ ? ? ? |
        depth 2  ( ? ? ? ? ? ? ? ? )
        depth 3  | @ ? ? ? ? ? ? ? |
      heartwood  + - - - - - - - - +
    pull: untried   push: heartwood   left: untried   right: untried
    """
}

test "attempts fill in the chart" {
  expect screen_after([:left, :right, :pull]) == """
        depth 1  | ? ? ? . . @ ? ? |
        depth 2  ( ? # ? ? ? ? ? ? )
        depth 3  | . @ ? ? ? ? ? # |
      heartwood  + - - - - - - - - +
    pull: wood at 2   push: heartwood   left: open   right: untried
    """
}

test "marks turn with a loose layer, and ridges that are out stay in sight" {
  expect screen_after([:right, :pull, :left, :pull, :right, :pull]) == """
       open air              @
       open air
        depth 1  | ? @ ? ? . . ? ? |
        depth 2  ( ? . # ? ? ? ? ? )
        depth 3  | . . ? ? ? ? ? ? |
      heartwood  + - - - - - - - - +
    pull: open   push: open   left: untried   right: untried
    """
}
