// Carries out the player's commands, and returns the lines to print.
import ./command { Command }
import ./game { Game }
import ./horn { Move }
import ./place { Destination, Name }
import ./puzzle { Age }
import ./screen
import ./story
import ./trails

pub type Session { age: Age, number: Size, game: Game }

// Any number names an oak, but one that's picked for the player is short enough to remember.
const highest_picked_number = 9999

pub fn Session.new(age: Age, chosen: Size?) -> Session {
  number = chosen else (1 + Random.below(highest_picked_number))
  Session { age, number, game: Game(puzzle.grow(age, number)) }
}

pub fn Session.introduction(self) -> List<Text> {
  claim screen.ends_with_chart(result, @game)

  shortest = @game.fewest_moves()
  @with_full_chart("This is {@age} oak {@number}. Its shortest way out takes {shortest} moves.")
}

// Returns the reply to a line that the player typed, or none if it ends the game.
pub fn Session.answer(edit self, line: Str) -> List<Text>? {
  claim (result is none) == command.is_only(line, "quit")
  claim command.is_well_formed_new(line) or @game.chart.keeps((old @game).chart)
  claim if command.is_only(line, "q") { identical(self, old self) }

  order = command.parse(line) catch mistake { return [mistake.advice] }
  @respond(order)
}

fn Session.respond(edit self, command: Command) -> List<Text>? {
  claim (result is none) == (command is :quit)

  // A reply ends with the chart of the game as the command left it, or else with the score, unless
  // it's just one message.
  claim if result is some(lines) {
    screen.ends_with_chart(lines, @game) or match command {
      :moves(_) => ends_with_score(lines, @game)
      :undo => (old @game).trail.is_empty() and lines.size == 1
      :go(destination) => lines.size == 1 or (destination is :out and ends_with_score(lines, @game))
      :name(_) | :forget(_) | :hint | :help => lines.size == 1
      :places => lines == story.places(@game.distances())
      :chart | :restart | :new(_, _) | :quit => false
    }
  }

  claim command is :moves(_) | :new(_, _) or @game.chart == (old @game).chart
  claim command is :new(_, _) or @game.chart.keeps((old @game).chart)

  // What each command does to the score.
  spec before = old @game
  claim match command {
    :moves(moves) => has_played(before, moves, @game)
    :undo => trails.drops_last_leg(before.trail, @game.trail)
      and @game.bumps == before.bumps
      and @game.hints == before.hints
    :restart =>
      @game.trail.is_empty() and @game.bumps == before.bumps and @game.hints == before.hints
    :hint => @game.pose == before.pose
      and @game.trail == before.trail
      and @game.bumps == before.bumps
      and @game.hints == before.hints + if before.pose.is_free() { 0 } else { 1 }
    :new(_, _) => @game.trail.is_empty() and @game.bumps == 0 and @game.hints == 0
    :name(_) | :forget(_) => has_same_score(before, @game)
    :go(destination) => has_walked(before, destination, @game)
    :places | :chart | :help | :quit => identical(@game, before)
  }

  // What each command does to the names.
  claim match command {
    :name(name) => @game.places.get(name) == before.pose and keeps_other_names(before, name, @game)
    :forget(name) => not @game.places.has(name) and keeps_other_names(before, name, @game)
    :new(_, _) => @game.places.is_empty()
    else => identical(@game.places, before.places)
  }

  match command {
    :moves(moves) => @play(moves)
    :name(name) => {
      @game.name_place(name)
      ["This place is now {name}."]
    }
    :forget(name) => [if @game.forget(name) { "You forget {name}." } else { story.no_such(name) }]
    :places => story.places(@game.distances())
    :go(destination) => @walk(destination)
    :undo => @undo()
    :hint => [story.hint(@game.hint())]
    :chart => @with_full_chart("This is {@age} oak {@number}.")
    :help => [story.help]
    :quit => none
    :restart => {
      @game.restart()
      @with_chart(["You ease the horn back to where it first stuck."])
    }
    :new(age, number) => {
      self = Session(age else @age, number)
      @introduction()
    }
  }
}

spec fn ends_with_score(lines: [Text], game: Game) -> Bool {
  score = story.freedom(game)
  game.pose.is_free() and lines.last_items(score.size) == score
}

spec fn has_same_score(before: Game, after: Game) -> Bool {
  after.trail == before.trail and after.bumps == before.bumps and after.hints == before.hints
}

spec fn keeps_other_names(before: Game, name: Name, after: Game) -> Bool {
  every other: Name {
    other == name or after.places.get(other) == before.places.get(other)
  }
}

// A walk's moves count as typed ones do. One that the game thought out costs a hint too.
spec fn has_walked(before: Game, destination: Destination, after: Game) -> Bool {
  if before.way_to(destination) is some(way) and way.size > 0 {
    before.is_at(destination, after.pose)
      and after.trail == before.trail + trails.walked(way)
      and after.bumps == before.bumps
      and after.hints == before.hints + if destination is :untried | :out { 1 } else { 0 }
  } else {
    identical(after, before)
  }
}

// The trail gains the first moves of the line, and stops short only if the horn was just freed or
// the next move fails. That move is counted if wood resisted it.
spec fn has_played(before: Game, moves: [Move], after: Game) -> Bool {
  made = after.trail.size - before.trail.size
  if not (0 <= made <= moves.size) { return false }

  is_freed = made > 0 and moves[made - 1] == :pull and after.pose.is_free()
  after.trail == before.trail + trails.typed(moves[..made])
    and after.hints == before.hints
    and if made == moves.size or is_freed {
      after.bumps == before.bumps
    } else if after.shape().moved(after.pose, moves[made]) is some(next) {
      not after.fits(next) and after.bumps == before.bumps + 1
    } else {
      after.bumps == before.bumps
    }
}

// The moves stop at one that fails or frees the horn, since the rest were planned without knowing.
fn Session.play(edit self, moves: [Move]) -> List<Text> {
  claim screen.ends_with_chart(result, @game) or ends_with_score(result, @game)
  claim has_played(old @game, moves, @game)
  claim @game.chart.keeps((old @game).chart)
  claim identical(@game.places, (old @game).places)

  var lines = List<Text>()
  for at, move in moves {
    invariant @game.trail == (old @game).trail + trails.typed(moves[..at])
    invariant not (at > 0 and moves[at - 1] == :pull and @game.pose.is_free())

    was_free = @game.pose.is_free()
    feel = @game.attempt(move)
    lines.push(story.attempt(@game, move, feel))
    if @game.pose.is_free() and not was_free { return lines + story.freedom(@game) }
    if feel is not :gave {
      untried = moves.size - at - 1
      if untried > 0 {
        lines.push("You stop there, with {untried.with_noun("move")} untried.")
      }

      break
    }
  }

  @with_chart(lines)
}

fn Session.walk(edit self, destination: Destination) -> List<Text> {
  claim has_walked(old @game, destination, @game)

  way = @game.walk(destination) else return [story.no_way(destination)]
  if way.is_empty() { return ["You're there already."] }
  told = "You walk {story.keys(way)}."
  if destination is :out { [told] + story.freedom(@game) } else { @with_chart([told]) }
}

fn Session.undo(edit self) -> List<Text> {
  undone = @game.undo() else return ["There's no move to undo."]
  match undone {
    :move(back) => @with_chart([story.attempt(@game, back, :gave)])
    :walk(way_back) => @with_chart(["You walk back {story.keys(way_back)}."])
  }
}

fn Session.with_chart(self, lines: [Text]) -> List<Text> {
  claim screen.ends_with_chart(result, @game)

  lines + [""] + screen.draw(@game)
}

fn Session.with_full_chart(self, heading: Str) -> List<Text> {
  @with_chart([heading, screen.legend])
}
