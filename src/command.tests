test parse {
  "pull"                => :moves([:pull])
  "  Twist LEFT\tpush " => :moves([:left, :push])
  "wsad right"          => :moves([:pull, :push, :left, :right, :right])
  ""                    => :chart
  "c"                   => :chart
  "u"                   => :undo
  "h"                   => :hint
  "undo"                => :undo
  "restart"             => :restart
  "?"                   => :help
  "quit"                => :quit
  "new"                 => :new(none, none)
  "new old"             => :new(:old, none)
  "new 0"               => :new(none, 0)
  "new ancient 12"      => :new(:ancient, 12)
  " NAME  Fork "        => :name("fork")
  "name pull"           => :name("pull")
  "go W"                => :go(:named("w"))
  "go untried"          => :go(:untried)
  "GO OUT"              => :go(:out)
  "Places"              => :places
  "name q"              => :name("q")
  "go quit"             => :go(:named("quit"))
  "forget z"            => :forget("z")
}

test "one word that isn't a move spoils the whole line" {
  expect parse(
    each("pull sideways", "wwx", "twist", "twist pull", "pull hint", "pull 2", "é")
  ) fails :unknown_word
}

test "q is told how to leave only if it's alone on its line" {
  expect parse(each("q", "Q", " \tq  ")) fails :lone_q
  expect parse(each("qq", "wq", "q w", "q q", "qui", "quit w", "w quit")) fails :unknown_word
}

test "new takes only an age and a number" {
  expect parse(
    each("new elm", "new -1", "new 7 old", "new old 7 8", "new 99999999999999999999")
  ) fails :bad_new
}

test "a name is one word of 1 to 20 letters from a to z" {
  verb = each("name", "forget", "go")
  expect parse("{verb} {"x".repeat(20)}") succeeds
  rest = each("", "a1", "a-b", "é", "`", "\{", "to fork", "fork w", "out out", "x".repeat(21))
  expect parse("{verb} {rest}") fails :bad_name
}

test "out and untried can't be named or forgotten" {
  expect parse("{each("name", "forget")} {each("out", "untried", "Out")}") fails :taken_name
}

test "a command about places stands alone on its line" {
  expect parse(
    each("w name fork", "pull forget fork", "w go fork", "places fork", "w places")
  ) fails :unknown_word
}
