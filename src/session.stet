// Carries out the player's commands, and returns the lines to print. story.stet words them.
part session_promises

import ./command { Command }
import ./game { Game }
import ./horn { Move }
import ./place { Destination, Name }
import ./puzzle { Age }
import ./screen
import ./story
import ./trails

pub type Session { age: Age, number: Size, game: Game }

// Any number names an oak, but one that's picked for the player is short enough to remember.
const highest_picked_number = 9999

pub fn Session.new(age: Age, chosen: Size?) -> Session {
  number = chosen else (1 + Random.below(highest_picked_number))
  Session { age, number, game: Game(puzzle.grow(age, number)) }
}

pub fn Session.introduction(self) -> List<Text> {
  claim screen.ends_with_chart(result, @game)

  @with_full_chart(story.introduction(@age, @number, @game.fewest_moves()))
}

// Returns the reply to a line that the player typed, or none if it ends the game.
pub fn Session.answer(edit self, line: Str) -> List<Text>? {
  claim (result is none) == command.is_only(line, "quit")
  claim command.is_well_formed_new(line) or @game.chart.keeps((old @game).chart)
  claim if command.is_only(line, "q") { identical(self, old self) }

  order = command.parse(line) catch mistake { return [story.advice(mistake)] }
  @respond(order)
}

fn Session.respond(edit self, command: Command) -> List<Text>? {
  claim (result is none) == (command is :quit)

  // Each command has one rule, in session_promises.stet.
  spec before = old @game
  spec reply = result else []
  claim match command {
    :moves(moves) => has_played(before, moves, @game, reply)
    :name(name) => has_named(before, name, @game, reply)
    :forget(name) => has_forgotten(before, name, @game, reply)
    :places => has_listed_places(before, @game, reply)
    :go(destination) => has_walked(before, destination, @game, reply)
    :undo => has_undone(before, @game, reply)
    :hint => has_hinted(before, @game, reply)
    :chart => has_only_drawn(before, @game, reply)
    :help => has_only_replied(before, @game, reply)
    :quit => identical(@game, before)
    :restart => has_restarted(before, @game, reply)
    :new(_, _) => has_begun_again(@game, reply)
  }

  match command {
    :moves(moves) => @play(moves)
    :name(name) => {
      @game.name_place(name)
      [story.named(name)]
    }
    :forget(name) => [story.forget(name, was_named: @game.forget(name))]
    :places => story.places(@game.distances())
    :go(destination) => @walk(destination)
    :undo => @undo()
    :hint => [story.hint(@game.hint())]
    :chart => @with_full_chart(story.heading(@age, @number))
    :help => [story.help]
    :quit => none
    :restart => {
      @game.restart()
      @with_chart([story.restarted])
    }
    :new(age, number) => {
      self = Session(age else @age, number)
      @introduction()
    }
  }
}

// The moves stop at one that fails or frees the horn, since the rest were planned without knowing.
fn Session.play(edit self, moves: [Move]) -> List<Text> {
  claim has_played(old @game, moves, @game, result)

  var lines = List<Text>()
  for at, move in moves {
    invariant @game.trail == (old @game).trail + trails.typed(moves[..at])
    invariant not (at > 0 and moves[at - 1] == :pull and @game.pose.is_free())

    was_free = @game.pose.is_free()
    feel = @game.attempt(move)
    lines.push(story.attempt(@game, move, feel))
    if @game.pose.is_free() and not was_free { return lines + story.freedom(@game) }
    if feel is not :gave {
      untried = moves.size - at - 1
      if untried > 0 { lines.push(story.stopped(untried)) }
      break
    }
  }

  @with_chart(lines)
}

fn Session.walk(edit self, destination: Destination) -> List<Text> {
  claim has_walked(old @game, destination, @game, result)

  way = @game.walk(destination) else return [story.no_way(destination)]
  if way.is_empty() { return [story.already_there] }
  told = story.walked(way)
  if destination is :out { [told] + story.freedom(@game) } else { @with_chart([told]) }
}

fn Session.undo(edit self) -> List<Text> {
  claim has_undone(old @game, @game, result)

  undone = @game.undo() else return [story.nothing_to_undo]
  match undone {
    :move(back) => @with_chart([story.attempt(@game, back, :gave)])
    :walk(way_back) => @with_chart([story.walked_back(way_back)])
  }
}

fn Session.with_chart(self, lines: [Text]) -> List<Text> {
  claim screen.ends_with_chart(result, @game)

  lines + [""] + screen.draw(@game)
}

fn Session.with_full_chart(self, heading: Str) -> List<Text> {
  @with_chart([heading, screen.legend])
}
