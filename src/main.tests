// These tests run the real main on a simulated machine.
import server/scenarios { run_command }

// Returns what's printed in reply to the input, after the opening.
fn replies(input: Str) -> Text {
  opening = run_command("--number 4").stdout
  played = run_command("--number 4", input: input)
  expect played.exit_code == 0 and played.stderr == ""
  played.stdout.strip_prefix(opening) else panic("the same oak opens in the same way")
}

fn with_game(scene: fn()) { scenarios.run(main, autostart: false, scene) }

test "a line of moves stops at the first that's blocked" with scenarios {
  with_game(() => {
    expect replies("pull twist left dd\n") == """
      You pull, and the horn slides out a little.
      You twist left, but depth 3 resists.
      You stop there, with 2 moves untried.

         open air    @
          depth 1  | . ? ? ? ? ? ? ? |
          depth 2  ( ? ? ? ? ? ? ? ? )
          depth 3  | ? ? ? ? ? # @ ? |
          depth 4  | ? ? ? ? ? ? . ? |
          depth 5  | ? ? ? ? ? ? ? ? |
        heartwood  + - - - - - - - - +
      pull: untried   push: open   left: wood at 3   right: untried


      """
  })
}

test "the way out ends the line of moves, and even its last pull can be undone" with scenarios {
  with_game(() => {
    told = replies("wddssaawwddwww ssss\nhint\nundo\nhint\n")
    expect told.contains("Your way out took 14 moves, and none is shorter.")
    expect told.contains("The unicorn is free, and needs no hints.")
    expect told.ends_with("Hint: pull once. Freedom is 1 move away.\n\n")
  })
}

test "a hint or a mistyped line leaves the chart as it was" with scenarios {
  with_game(() => {
    expect replies(each("hint", "pull pul", "new elm", "help", "undo") + "\nchart")
      .ends_with(replies("chart"))
  })
}

test "restart keeps the chart, and new doesn't" with scenarios {
  with_game(() => {
    restarted = replies("wa\nrestart")
    expect restarted.contains("depth 3  | ? ? ? ? ? # . ? |\n    depth 4  | ? ? ? ? ? ? @ ? |")
    expect replies("wa\nrestart\nundo").ends_with("There's no move to undo.\n\n")
    expect replies("wa\nnew 4\nchart").ends_with(replies("chart"))
  })
}

test "undo and restart take moves off the final count, but not hints or blocked moves"
    with scenarios {
  with_game(() => {
    told = replies("hint\nwa\nhint\n{each("undo", "restart")}\nwddssaawwddwww")
    expect told.contains("Your way out took 14 moves, and none is shorter.")
    expect told.contains("You met solid wood 1 time, and took 2 hints.")
  })
}

test "new starts every count again" with scenarios {
  with_game(() => {
    told = replies("hint\nwa\nnew 4\nwddssaawwddwww")
    expect told.contains("Your way out took 14 moves, and none is shorter.")
    expect told.contains("You met solid wood 0 times, and took 0 hints.")
  })
}

test "new keeps the age unless it's given one" with scenarios {
  with_game(() => {
    expect replies("new").starts_with("This is young oak ")
    expect replies("new old 1\nnew 2").contains("This is old oak 2.")
  })
}

test "nothing is read after quit" with scenarios {
  with_game(() => { expect replies("quit\npull\n") == "" })
}

test "options choose the oak, and a wrong one is refused" with scenarios {
  with_game(() => {
    expect run_command("--age old --number 1").stdout.contains("This is old oak 1.")
    expect run_command(each("--age elm", "--number -1")).exit_code == 2
  })
}
