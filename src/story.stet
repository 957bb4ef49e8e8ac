// Puts what happens into words. Every sentence that the game says is here, and screen.stet draws
// the chart, with its labels and its legend.
import ./command { Mistake }
import ./game { Game, Hint }
import ./horn { Move }
import ./oak { Feel }
import ./place { Destination, Name }
import ./puzzle { Age }
import ./screen { depth_name }

pub const opening = """
  THE UNICORN AND THE OAK

  A unicorn has charged an oak, and is stuck fast. Ease its horn out.
  Each ridge on the horn needs a notch to pass through, and the notches are hidden.
  Type pull, push, left or right (or w, s, a, d), or else hint, help or quit.
  """

pub const help = """
  The chart shows the oak from the bark down. Each row is a ring of wood around
  the horn, so its two ends join. A move succeeds only if every ridge has room.
  If it's blocked, nothing moves, and you feel the shallowest depth that resists.
  A loose layer turns with the horn while a ridge is in it, and then stays put.

    pull, push    (w, s)  move the horn one layer out or in
    left, right   (a, d)  twist the horn by one notch
    name NAME             name the place where you are, in 1 to 20 letters
    forget NAME           drop a name
    places                list the names, and how far away each place is
    go NAME               walk to a named place
    go untried            walk to the nearest place that has an untried move
    go out                walk to freedom, if the chart shows a way
    hint          (h)     ask how a shortest way out begins
    undo          (u)     reverse your last move, or your whole last walk
    restart               go back to the start, and keep the chart
    chart         (c)     show the chart again
    new [AGE] [NUMBER]    try another oak: young, old or ancient
    help (?), quit

  A line may hold several moves, as in "push left left" or "saa".
  They stop at the first that's blocked.

  A place is the horn's depth and twist, and how every loose layer is turned.
  A walk makes only moves that the chart calls open, and as few as it can.
  Its moves count as typed ones do. "go untried" and "go out" each count as
  one hint if they make a move.
  """

pub table advice(mistake: Mistake) -> Str {
  :unknown_word => "That isn't a command. Try pull, push, left, right, hint or help."
  :bad_new      => "After new may come an age (young, old or ancient) and then a number, as in: new old 7"
  :bad_name     => "After name, forget or go comes one name of 1 to 20 letters."
  :taken_name   => "The names out and untried are taken."
  :lone_q       => "To leave, type quit. Your chart won't be saved."
}

pub const already_there = "You're there already."
pub const nothing_to_undo = "There's no move to undo."
pub const restarted = "You ease the horn back to where it first stuck."

pub fn heading(age: Age, number: Size) -> Text { "This is {age} oak {number}." }

pub fn introduction(age: Age, number: Size, fewest_moves: Int) -> Text {
  "{heading(age, number)} Its shortest way out takes {fewest_moves} moves."
}

table action(move: Move) -> Str {
  :pull  => "pull"
  :push  => "push"
  :left  => "twist left"
  :right => "twist right"
}

// Tells of an attempt that the game has just made.
pub fn attempt(game: Game, move: Move, feel: Feel) -> Text {
  match feel {
    :resisted(layer) => "You {action(move)}, but {depth_name(layer)} resists."
    :end_of_travel if move == :pull => "The horn is already free."
    :end_of_travel => "You push, but the tip is against the heartwood."
    :gave => "You {action(move)}, and {motion(game, move)}."
  }
}

fn motion(game: Game, move: Move) -> Text {
  if move == :pull { return "the horn slides out a little" }
  if move == :push { return "the horn sinks deeper" }

  var carried = List<Text>()
  for layer in 0..game.shape().layer_count {
    if game.shape().carries(game.pose, layer) { carried.push("{layer + 1}") }
  }

  match carried {
    [] => "the horn turns"
    [depth] => "depth {depth} creaks around with the horn"
    [.., last] =>
      "depths {carried[..carried.size - 1].join(", ")} and {last} creak around with the horn"
  }
}

pub fn stopped(untried: Int) -> Text { "You stop there, with {untried.with_noun("move")} untried." }

// Gives away only the first move of a way out, and how many times in a row it's made.
pub fn hint(given: Hint) -> Text {
  way_out = given.way_out
  first = way_out.first() else return "The unicorn is free, and needs no hints."
  times = match way_out.find_where(move => move != first) else way_out.size {
    1 => "once"
    2 => "twice"
    count => "{count} times"
  }

  advice = if first == :push { "go deeper first, and push" } else { action(first) }
  told = "Hint: {advice} {times}. Freedom is {way_out.size.with_noun("move")} away."
  if given.is_on_chart { "{told} Your chart shows the way." } else { told }
}

pub fn walked(way: [Move]) -> Text { "You walk {count_and_keys(way)}." }

pub fn walked_back(way_back: [Move]) -> Text { "You walk back {count_and_keys(way_back)}." }

fn count_and_keys(way: [Move]) -> Text {
  var told = "{way.size.with_noun("move")}: "
  for move in way { told.push(command.key_for(move)) }
  told
}

pub fn places(distances: [(Name, Int)]) -> List<Text> {
  if distances.is_empty() { return ["No place has a name."] }
  distances.map(((name, moves)) => {
    if moves == 0 { "{name}: here" } else { "{name}: {moves.with_noun("move")} away" }
  })
}

pub fn named(name: Name) -> Text { "This place is now {name}." }

pub fn forget(name: Name, was_named: Bool) -> Text {
  if was_named { "You forget {name}." } else { no_such(name) }
}

fn no_such(name: Name) -> Text { "No place is named {name}." }

pub fn no_way(destination: Destination) -> Text {
  match destination {
    :named(name) => no_such(name)
    :untried => "The chart leaves nothing to try."
    :out => "The chart shows no way out yet."
  }
}

pub fn freedom(game: Game) -> List<Text> {
  moves = game.trail.size
  best = if moves == game.fewest_moves() {
    "and none is shorter"
  } else {
    "and the shortest takes {game.fewest_moves()}"
  }

  [
    "Pop! The unicorn sits down hard in the bluebells, free, and glares at the oak.",
    "Your way out took {moves.with_noun("move")}, {best}.",
    "You met solid wood {game.bumps.with_noun("time")}, and took {game.hints.with_noun("hint")}.",
    "Type new for another oak, restart to try this one again, or quit.",
  ]
}
