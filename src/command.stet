// Reads a line that the player typed.
import ./horn { Move }
import ./place { Destination, Name }
import ./puzzle { Age }

pub type Command =
  | moves(List<Move>)
  | name(Name)
  | forget(Name)
  | places
  | go(Destination)
  | hint
  | undo
  | restart
  | chart
  | new(age: Age?, number: Size?)
  | help
  | quit

pub type Mistake = unknown_word | bad_new | bad_name | taken_name | lone_q

spec fn words_of(line: Str) -> List<List<u8>> { line.lower_ascii().bytes.word_list() }

// The line has just this word, in either case and with any spaces around it.
pub spec fn is_only(line: Str, word: Str) -> Bool { words_of(line) == [word.bytes] }

// The line is `new [AGE] [NUMBER]`.
pub spec fn is_well_formed_new(line: Str) -> Bool {
  words = words_of(line)
  words.size > 0 and words[0] == "new".bytes and match words.size {
    1 => true
    2 => is_age(words[1]) or is_number(words[1])
    3 => is_age(words[1]) and is_number(words[2])
    else => false
  }
}

spec fn is_age(word: [u8]) -> Bool {
  word == "young".bytes or word == "old".bytes or word == "ancient".bytes
}

spec fn is_number(word: [u8]) -> Bool {
  word.parse_digits(10) is some(number) and number <= 1 << 56
}

pub fn parse(line: Str) -> Command {
  // Nothing is saved, so the two commands that give up the chart have to be typed in full.
  claim (succeeds and result is :quit) == is_only(line, "quit")
  claim (succeeds and result is :new(_, _)) == is_well_formed_new(line)
  claim never panics

  lower = line.lower_ascii()
  words = lower.words().list()
  match words {
    [] | ["chart"] | ["c"] => :chart
    ["hint"] | ["h"] => :hint
    ["undo"] | ["u"] => :undo
    ["places"] => :places
    ["restart"] => :restart
    ["help"] | ["?"] => :help
    ["quit"] => :quit
    ["q"] => fail Mistake.lone_q  // It's next to w and a, so it may well be a slip.
    ["name", ..] => :name(parse_name(words[1..]))
    ["forget", ..] => :forget(parse_name(words[1..]))
    ["go", "untried"] => :go(:untried)
    ["go", "out"] => :go(:out)
    ["go", ..] => :go(:named(parse_name(words[1..])))
    ["new", ..] => parse_new(words[1..]) else fail Mistake.bad_new
    else => :moves(parse_moves(words) else fail Mistake.unknown_word)
  }
}

fn parse_name(words: [Str]) -> Name {
  [word] = words else fail Mistake.bad_name
  if word is "out" | "untried" { fail Mistake.taken_name }
  Name.of(word) else fail Mistake.bad_name
}

fn parse_new(words: [Str]) -> Command? {
  match words {
    [] => :new(none, none)
    [word] if Age.from_name(word) is some(age) => :new(age, none)
    [number] => :new(none, try parse_number(number))
    [age, number] => :new(try Age.from_name(age), try parse_number(number))
    else => none
  }
}

fn parse_number(word: Str) -> Size? { Size.of(try word.parse_digits(10)) }

fn parse_moves(words: [Str]) -> List<Move>? {
  var moves = List<Move>()
  for at, word in words {
    if word == "twist" and words.get(at + 1) is some("left" | "right") { continue }
    if Move.from_name(word) is some(move) {
      moves.push(move)
    } else {
      for key in word.bytes { moves.push(try move_for_key(key)) }
    }
  }

  moves
}

// The keys point the way that the ridges move on the chart.
table move_for_key(key: u8) -> Move? {
  'w'  => :pull
  's'  => :push
  'a'  => :left
  'd'  => :right
  else => none
}

// Each move's key is found in the table above, once, as the program is built. A table that went
// from moves to keys would make a long line slower to read.
const keys: List<u8> = Move.all.map(move => find_key(move))

fn find_key(move: Move) -> u8 {
  for key in 0..256 {
    if move_for_key(u8(key)) == move { return u8(key) }
  }

  panic("every move has a key")
}

pub fn key_for(move: Move) -> u8 { keys[Int(move)] }
