import cli
import io
import ./puzzle { Age }
import ./session { Session }
import ./story

// Ease a unicorn's horn out of an oak. Type help in the game for its commands.
data Options {
  age: Age = :young,  // older oaks are harder
  number: Size?,      // play this oak, and not one picked at random
}

Options is cli.Cli { age as "--age", number as "--number N" }

fn print_paragraph(lines: [Text]) {
  for line in lines { Console.print(line) }
  Console.print("")
}

fn main() -> u8 {
  options = cli.read<Options>("unicorn") catch e { return cli.report(e) }
  var session = Session(options.age, options.number), input = io.stdin()
  print_paragraph([story.opening])
  print_paragraph(session.introduction())

  loop {
    next_line = input.read_line() catch e { return io.report(1, "unicorn: {e}") }
    line = next_line else return 0
    print_paragraph(session.answer(line.utf8_lossy()) else return 0)
  }
}
