import random
import ./horn { opposite }
import ./model { Tree }
import ./oak { Oak }
import ./puzzle { Puzzle }
import ./samples { random_puzzle }
import ./ways

// A move that was typed, or a whole walk, with the place where it began.
data Leg { moves: List<Move>, is_walk: Bool, began_at: List<Int> }

// Someone who plays a session, and does the same to the model. The session's own trail and counts
// are never read.
data Player {
  session: Session,
  tree: Tree,
  oak: Oak,
  fewest_moves: Int,
  legs: List<Leg> = [],
  places: Map<Text, List<Int>> = Map(),
  bumps: Int = 0,
  hints: Int = 0,
}

fn Player.new(given: Puzzle) -> Player {
  session = Session { age: :young, number: 0, game: Game(given) }
  player = Player {
    session,
    tree: Tree(given.oak, given.start.reach),
    oak: given.oak,
    fewest_moves: given.way_out.size,
  }

  player.expect_chart(player.session.introduction())
  player
}

fn Player.move_count(self) -> Int { @legs.sum(leg => leg.moves.size) }

fn Player.say(edit self, line: Str) -> List<Text> {
  @session.answer(line) else panic("the player doesn't quit")
}

// The chart is all that follows a reply's empty line.
fn Player.expect_chart(self, reply: [Text]) {
  gap = reply.find_where(line => line.is_empty()) else panic("the reply has a chart")
  expect reply[gap + 1..].join("\n") == @tree.picture().join("\n")
}

fn Player.expect_score(edit self, lines: [Text]) {
  expect lines.size == 4 and lines[0].starts_with("Pop!")
  expect lines[1].starts_with("Your way out took {@move_count()} move")
  expect lines[1].ends_with("none is shorter.") == (@move_count() == @fewest_moves)
  expect lines[2].starts_with("You met solid wood {@bumps} time")
  expect lines[2].contains(", and took {@hints} hint")
  @expect_chart(@say("chart"))
}

fn Player.play(edit self, moves: [Move]) {
  reply = @say(moves.map(move => "{move}").join(" "))
  for at, move in moves {
    was_free = @tree.is_free()
    began_at = @tree.place()
    feel = @tree.attempt(move)
    if feel is :resisted(layer) {
      @bumps += 1
      expect reply[at].ends_with(", but depth {layer + 1} resists.")
    }

    expect reply[at].contains(", and ") == (feel is :gave)
    if feel is not :gave { break }
    @legs.push(Leg { moves: [move], is_walk: false, began_at })
    if @tree.is_free() and not was_free { return @expect_score(reply[at + 1..]) }
  }

  @expect_chart(reply)
}

fn Player.name_place(edit self, name: Str) {
  expect @say("name {name}") == ["This place is now {name}."]
  @places[name] = @tree.place()
}

fn Player.forget(edit self, name: Str) {
  expect @say("forget {name}")
    == [if @places.has(name) { "You forget {name}." } else { "No place is named {name}." }]
  @places.swap_remove(name)
}

fn Player.list_places(edit self) {
  var lines = List<Text>()
  for name, place in @places {
    walked = @tree.best_walk(tree => tree.place() == place) else panic("there's a way back")
    lines.push(match walked.steps.size {
      0 => "{name}: here"
      1 => "{name}: 1 move away"
      count => "{name}: {count} moves away"
    })
  }

  expect @say("places") == if lines.is_empty() { ["No place has a name."] } else { lines.sorted() }
}

fn spelled(moves: [Move]) -> Text {
  keys = moves.map(move => ["w", "s", "a", "d"][Int(move)]).join("")
  if moves.size == 1 { "1 move: {keys}" } else { "{moves.size} moves: {keys}" }
}

fn Player.go(edit self, name: Str) {
  reply = @say("go {name}")
  best = @tree.best_walk(tree => match name {
    "out" => tree.is_free()
    "untried" => tree.untried_move() is not none
    else => @places.get(name) == tree.place()
  })

  walked = best else {
    expect not @places.has(name)
    expect reply == [
      match name {
        "out" => "The chart shows no way out yet."
        "untried" => "The chart leaves nothing to try."
        else => "No place is named {name}."
      },
    ]

    return
  }

  moves = walked.moves()
  if moves.is_empty() {
    expect reply == ["You're there already."]
    return
  }

  @legs.push(Leg { moves, is_walk: true, began_at: @tree.place() })
  @tree = walked.tree
  if name is "out" | "untried" { @hints += 1 }
  expect reply[0] == "You walk {spelled(moves)}."
  if name == "out" { return @expect_score(reply[1..]) }
  expect reply[1] == ""
  @expect_chart(reply)
}

fn Player.take_back(edit self, leg: Leg) -> List<Move> {
  way_back = leg.moves.reversed().map(move => opposite(move))
  for move in way_back { expect @tree.attempt(move) == :gave }
  expect @tree.place() == leg.began_at
  way_back
}

fn Player.undo(edit self) {
  reply = @say("undo")
  if @legs.pop() is some(last) {
    way_back = @take_back(last)
    expect (reply[..2] == ["You walk back {spelled(way_back)}.", ""]) == last.is_walk
    @expect_chart(reply)
  } else {
    expect reply == ["There's no move to undo."]
  }
}

fn Player.restart(edit self) {
  while @legs.pop() is some(last) { _ = @take_back(last) }
  @expect_chart(@say("restart"))
}

// The way that a hint should go by, and whether it should say that the chart shows it. The model
// finds the chart's way, and the proved search finds the real tree's.
fn Player.way_to_hint(self) -> (List<Move>, Bool) {
  shortest = ways.shortest(@oak, @session.game.pose) else panic("there's a way out")
  charted = @tree.best_walk(tree => tree.is_free()) else return (shortest, false)
  if charted.steps.size > shortest.size { (shortest, false) } else { (charted.moves(), true) }
}

// Does what the hint's words say, and returns how far away it said that freedom was.
fn Player.follow_hint(edit self) -> Int {
  told = @say("hint")[0]
  if @tree.is_free() {
    expect told == "The unicorn is free, and needs no hints."
    return 0
  }

  @hints += 1
  (way, is_on_chart) = @way_to_hint()
  expect told.ends_with(if is_on_chart { " away. Your chart shows the way." } else { " away." })
  words = told.words().map(word => word.trim_suffix("."))
  at = words.find_where(word => Move.from_name(word) is not none) else panic("it names a move")
  times = match words[at + 1] {
    "once" => 1
    "twice" => 2
    count => count.to_int() else panic("it says how often")
  }

  move = Move.from_name(words[at]) else panic("it was found")
  expect way[..times] == List.filled(times, move) and way.get(times) != move
  expect told.contains(". Freedom is {way.size} move")

  before = @move_count()
  @play(way[..times])
  expect @move_count() == before + times
  way.size
}

fn Player.escape(edit self) {
  var promised_end: Int? = none
  while not @tree.is_free() {
    end = @move_count() + @follow_hint()
    expect end == (promised_end else end) and @move_count() <= end
    expect @tree.is_free() == (@move_count() == end)
    promised_end = end
  }
}

// Random moves alone stay near the start, so hints take the player through the rest of the oak.
fn Player.wander(edit self, edit rng: random.Rng, steps: Int) {
  for _ in 0..steps {
    name = ["fork", "a", "forks"][rng.below(3)]
    match rng.below(54) {
      0 => @restart()
      1..=4 => @undo()
      5..=14 => _ = @follow_hint()
      15..=18 => @name_place(name)
      19 => @forget(name)
      20..=24 => @go(name)
      25 => @list_places()
      26..=27 => @go("untried")
      28 => @go("out")
      else => @play(List.filled_by(rng.between(1, 3), _ => Move.all[rng.below(4)]))
    }
  }
}

fn expect_to_match_the_model(given: Puzzle, edit rng: random.Rng) {
  var player = Player(given)
  for _ in 0..2 {
    player.wander(edit rng, 81)
    player.escape()
  }
}

test "every chart and score that's printed is the model's, at each age" {
  set_time_limit(120s)
  number = each(3..=5)
  var rng = random.new(number)
  expect_to_match_the_model(puzzle.grow(each(Age.all), number), edit rng)
}

test "so are they in an oak of random notches and loose layers" (seed: u32) {
  set_time_limit(120s)
  var rng = random.new(seed)
  given = random_puzzle(edit rng)
  expect_to_match_the_model(given, edit rng)
}

test "go untried leads a player over all that can be charted, and then go out is a shortest way" {
  set_time_limit(120s)
  var player = Player(puzzle.grow(:young, each(1..=5)))
  loop {
    player.go("untried")
    player.play([player.tree.untried_move() else break])
  }

  player.restart()
  player.go("out")
  expect player.move_count() == player.fewest_moves
}
