// These tests run the real main on a simulated machine.
import server/scenarios { run_command }
import ./model { Tree }

// Returns what's printed in reply to the input, after the opening.
fn replies(input: Str) -> Text {
  opening = run_command("--number 4").stdout
  played = run_command("--number 4", input: input)
  expect played.exit_code == 0 and played.stderr == ""
  played.stdout.strip_prefix(opening) else panic("the same oak opens in the same way")
}

fn with_game(scene: fn()) { scenarios.run(main, autostart: false, scene) }

test "a line of moves stops at the first that's blocked" with scenarios {
  with_game(() => {
    expect replies("pull twist left dd\n") == """
      You pull, and the horn slides out a little.
      You twist left, but depth 3 resists.
      You stop there, with 2 moves untried.

         open air    @
          depth 1  | . ? ? ? ? ? ? ? |
          depth 2  ( ? ? ? ? ? ? ? ? )
          depth 3  | ? ? ? ? ? # @ ? |
          depth 4  | ? ? ? ? ? ? . ? |
          depth 5  | ? ? ? ? ? ? ? ? |
        heartwood  + - - - - - - - - +
      pull: untried   push: open   left: wood at 3   right: untried


      """
  })
}

test "the way out ends the line of moves, and even its last pull can be undone" with scenarios {
  with_game(() => {
    told = replies("wddssaawwddwww ssss\nhint\nundo\nhint\n")
    expect told.contains("Your way out took 14 moves, and none is shorter.")
    expect told.contains("The unicorn is free, and needs no hints.")
    expect told.ends_with("Hint: pull once. Freedom is 1 move away. Your chart shows the way.\n\n")
  })
}

test "a hint doesn't go by a charted way that's longer than the shortest" with scenarios {
  with_game(() => {
    told = replies("new 39\naasdwasdwwaawww\nrestart\nhint\ngo out")
    expect told.contains("Hint: twist left twice. Freedom is 13 moves away.\n\nYou walk 15 moves:")
  })
}

test "a hint or a mistyped line leaves the chart as it was" with scenarios {
  with_game(() => {
    expect replies(each("hint", "pull pul", "new elm", "help", "undo") + "\nchart")
      .ends_with(replies("chart"))
  })
}

test "restart keeps the chart, and new doesn't" with scenarios {
  with_game(() => {
    restarted = replies("wa\nrestart")
    expect restarted.contains("depth 3  | ? ? ? ? ? # . ? |\n    depth 4  | ? ? ? ? ? ? @ ? |")
    expect replies("wa\nrestart\nundo").ends_with("There's no move to undo.\n\n")
    expect replies("wa\nnew 4\nchart").ends_with(replies("chart"))
  })
}

// Plays the lines and then a shortest way out, and returns the score's line of other counts. The
// lines have to leave the horn at the start, with no moves on the count.
fn final_counts(lines: Str) -> Text {
  told = replies("{lines}\nwddssaawwddwww").lines()
  at = told.find_last_where(line => line.starts_with("Your way out")) else panic("it has a score")
  expect told[at] == "Your way out took 14 moves, and none is shorter."
  told[at + 1]
}

test "the final counts keep hints and blocked moves through undo and restart, but not through new"
    with scenarios {
  with_game(() => {
    (lines, counts) = each(
      ("", "0 times, and took 0 hints"),
      ("hint\nwa\nhint\nundo", "1 time, and took 2 hints"),
      ("hint\nwa\nhint\nrestart", "1 time, and took 2 hints"),
      ("hint\nwa\nnew 4", "0 times, and took 0 hints"),
      ("wddssaawwddwww\nhint\nrestart", "0 times, and took 0 hints"),  // A free horn gets no hint.
    )

    expect final_counts(lines) == "You met solid wood {counts}."
  })
}

test "new keeps the age unless it's given one" with scenarios {
  with_game(() => {
    expect replies("new").starts_with("This is young oak ")
    expect replies("new old 1\nnew 2").contains("This is old oak 2.")
  })
}

test "nothing is read after quit" with scenarios {
  with_game(() => { expect replies("quit\npull\n") == "" })
}

test "no key, alone or beside a move's, ends the game or loses the chart or a name" with scenarios {
  with_game(() => {
    (before, after) = each(("", ""), ("w", ""), ("", "a"), ("", " w"))
    slips = List.filled_by(128, key => "{before}{Char(u8(key))}{after}\n").join("")
    told = replies("wddssaawwddwww\nname x\nrestart\n{slips}restart\ngo x")
    expect told.contains("You walk 14 moves: wddssaawwddwww.")
  })
}

test "options choose the oak, and a wrong one is refused" with scenarios {
  with_game(() => {
    expect run_command("--age old --number 1").stdout.contains("This is old oak 1.")

    (option, value) = each(("--age", "elm"), ("--number", "-1"), ("--number", "72057594037927937"))
    refused = run_command("{option} {value}")
    expect refused.exit_code == 2 and refused.stdout == "" and refused.stderr.contains(option)
  })
}

test "an option or new gives the very oak that its age and number name" with scenarios {
  set_time_limit(120s)
  with_game(() => {
    (age, number) = each((Age.young, 1 << 56), (Age.old, 7), (Age.ancient, 7))
    named = puzzle.grow(age, number)
    heading = "This is {age} oak {number}. Its shortest way out takes {named.way_out.size} moves."
    legend = "@ ridge   . notch   # wood   ? unknown   ( ) loose layer"
    picture = Tree(named.oak, named.start.reach).picture().join("\n")
    introduction = "{heading}\n{legend}\n\n{picture}\n\n"
    way_out = named.way_out.map(move => "{move}").join(" ")

    by_option = run_command("--age {age} --number {number}", input: way_out).stdout
    by_new = replies("new {age} {number}\n{way_out}")
    for told in [by_option, by_new] {
      expect told.contains(introduction) and told.contains("and none is shorter.")
    }
  })
}

test "without a number, the oak is picked at random, and can be played again by its number"
    with scenarios {
  with_game(() => {
    var by_option = Set<Text>(), by_new = Set<Text>()
    for _ in 0..4 {
      by_option.add(run_command("").stdout)
      by_new.add(replies("new"))
    }

    expect by_option.size > 1 and by_new.size > 1
    for told in by_new {
      number = told.words().get(4) else panic("the heading has a number")
      expect replies("new {number.trim_suffix(".")}") == told
    }
  })
}

test "undo tells of the move that goes back" with scenarios {
  with_game(() => {
    expect replies("w\nundo").contains("\n\nYou push, and the horn sinks deeper.\n\n")
  })
}

test "a blocked line says how many of its moves are untried, if any are" with scenarios {
  with_game(() => {
    expect replies("wa").contains("resists.\n\n")
    expect replies("wad").contains("resists.\nYou stop there, with 1 move untried.\n\n")
  })
}

test "a mistyped line gets advice" with scenarios {
  with_game(() => {
    expect replies("pul").starts_with("That isn't a command.")
    expect replies("new elm").starts_with("After new may come an age")
  })
}

test "a name outlasts undo and restart, until it's forgotten or the oak is new" with scenarios {
  with_game(() => {
    expect replies("name Fork\nforget FORK\nforget fork")
      == "This place is now fork.\n\nYou forget fork.\n\nNo place is named fork.\n\n"
    expect replies("w\nname fork\n{each("undo", "restart")}\nforget fork")
      .ends_with("You forget fork.\n\n")
    expect replies("name fork\nnew 4\nforget fork").ends_with("No place is named fork.\n\n")
  })
}

test "help prints the help and nothing else" with scenarios {
  with_game(() => { expect replies("help") == "{story.help}\n\n" })
}

test "help explains the commands about places, and says which count as hints" with scenarios {
  with_game(() => {
    told = replies("help")
    for usage in ["name NAME", "forget NAME", "places", "go NAME", "go untried", "go out"] {
      expect told.contains("\n  {usage}  ")
    }

    expect told.contains(`"go untried" and "go out" each count as` + "\none hint")
  })
}

// Each is a whole game. Its first line has the options, and a line that begins with > is typed.
const transcripts = embed "transcripts/"

test "whole games go as their transcripts say" with scenarios {
  set_time_limit(120s)
  with_game(() => {
    (_, bytes) = transcripts[each(0..transcripts.size)]
    lines = bytes.utf8_lossy().lines().map(line => "{line}\n")
    typed = lines[1..].filter_map(line => line.strip_prefix("> ")).join("")
    printed = lines[1..].filter(line => not line.starts_with("> ")).join("")
    played = run_command(lines[0].trim_prefix("$ ").trim(), input: typed)
    expect played.exit_code == 0 and played.stderr == "" and played.stdout == printed
  })
}
