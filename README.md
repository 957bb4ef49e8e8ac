# The Unicorn and the Oak

A disentangling puzzle for the terminal. A unicorn's horn is stuck in an oak, and each of its ridges
needs a hidden notch to pass through a layer of wood. You pull, push and twist, and feel only which
depth resists. A chart keeps what you've learned, and there are hints.

    stet build
    tmp/main                            # a young oak, picked at random
    tmp/main --age ancient --number 7   # young, old or ancient; a number always gives the same oak

## Playing
Type `pull`, `push`, `left` or `right`, or their keys `w`, `s`, `a` and `d`. A line may hold several
moves. The other commands are `hint`, `undo`, `restart`, `chart`, `new`, `help` and `quit`.
With `--number 4`, the line `pull left` gives:

    You pull, and the horn slides out a little.
    You twist left, but depth 3 resists.

       open air    @
        depth 1  | . ? ? ? ? ? ? ? |
        depth 2  ( ? ? ? ? ? ? ? ? )
        depth 3  | ? ? ? ? ? # @ ? |
        depth 4  | ? ? ? ? ? ? . ? |
        depth 5  | ? ? ? ? ? ? ? ? |
      heartwood  + - - - - - - - - +
    pull: untried   push: open   left: wood at 3   right: untried

`@` is a ridge, `.` a notch, `#` wood and `?` unknown. Each row is a ring of eight slots around the
horn, so its two ends join. A row in `( )` is a loose layer, which turns with the horn while a ridge is in it. The
last line is what the chart says of each move from here.

Nothing is saved. `quit` and `new` both give up your chart and your names, and neither asks first, so
each has to be typed in full. A `q` by itself only tells you how to leave.

### Names and walks
A place is the horn's depth and twist, together with how every loose layer is turned. The game can
walk you to one, by as few moves as it can of those that the chart calls open. Each of these stands
alone on its line:

    name fork     name the place where you are, in 1 to 20 letters
    forget fork   drop the name
    places        list the names, and how far away each place is
    go fork       walk there
    go untried    walk to the nearest place that has an untried move
    go out        walk to freedom, if the chart shows a way

A walk's moves count as typed ones do, and `undo` takes back the whole walk. `go untried` and `go out`
each count as one hint if they make a move.

### Hints
A hint gives the first move of a shortest way out, how many times in a row to make it, and the moves
left. When your chart already shows such a way, the hint goes by the one that `go out` would walk, and
says so:

    Hint: twist left once. Freedom is 13 moves away. Your chart shows the way.

Without that last sentence, the hint comes from the real tree. Either your chart shows no way out, or
it shows only longer ones, which `go out` will still walk. Both kinds count as one hint.

## How sure it is
**Proved**

Moves
- A pull or a push moves every ridge by one layer, and a twist moves it by one slot. A layer turns
  with the horn exactly when it's loose and has a ridge in it.
- A move succeeds exactly when every ridge has room, except that you can't pull a free horn, or push
  into the heartwood. No ridge is ever inside solid wood.
- A blocked move changes nothing in the tree.
- The opposite of a successful move succeeds, and puts everything back.
- A line's moves are made in order, and stop early only at one that fails or frees the horn.

Oaks
- No moves can trap the unicorn: there's a way out from wherever you are.
- An oak has the number of layers that NOTES.md gives for its age, and its shortest way out is in the
  range given there. Every way out from the start has a push, and turns a loose layer.

The chart
- The chart is true of the oak. It holds all that you've felt, and nothing more.
- It never loses a mark, and only an attempted move adds one.
- A move that the chart calls open or blocked really is. A move is called untried only if the marks
  can't tell.
- When the chart is drawn, each layer's row shows its depth, its ridge and its latest marks, turned as
  the layer is. So no `.` or `#` is a guess or gives anything away.

Hints
- A hint goes by a shortest way out, so following hints gets you out in as few moves as are possible
  from where you are.
- If the way that `go out` would walk is a shortest way out, the hint goes by that very way. Otherwise
  it comes from the real tree.
- A hint moves nothing, and leaves the chart and the names as they were.

Names and walks
- A walk ends where you asked, by as few moves as it can of those that the chart calls open. You stay
  put only if you're there already, or the chart shows no way.
- A walk is never blocked, leaves the chart as it was, and is the same in any oak that fits the chart.
- The chart always shows a way to each place that you've named. `places` has each name once, in
  alphabetical order, with the length of the walk there.
- Only `name`, `forget` and `new` change the names. `name` and `forget` change just the one you give.
- When the last move on the count ends a walk, `undo` takes back that whole walk. The horn and every
  loose layer are then as they were before it.

The score
- Three things are counted, once each: moves that succeed, whether typed or walked, moves that a layer
  resists, and hints. A `go untried` or a `go out` that makes a move counts as one hint.
- `undo` and `restart` take moves off the count, but keep the other two counts and the chart. `new`
  starts all three counts again.

Leaving
- The game takes a line as a request to leave exactly when it has only `quit`. Working out which
  command a line is can't crash it.
- No line takes a mark off the chart, except a well-formed `new`.
- A line that has only `q` changes nothing: not your place, your chart, your names, your counts, or
  what `undo` would take back.

These proofs cover what the game does and works out. Of what it prints, they cover just the layers'
rows on the chart, up to the point where `main` writes them out. They say nothing of time or memory, or
of whether a search or the growing of an oak comes to an end.

**Checked on every call**
- Each oak's way out is also played through before you're given that oak, and so is each hint's.
  A walk is first played through on what the chart shows. That check is proved never to fail.

**Only tested**
- Reading the commands and names that you type, beyond what's under Leaving, and that a line of moves
  does stop once the horn is free.
- That `main` goes on reading lines until `quit` or the end of input, and that carrying out a command
  never crashes the game.
- The rest of what's printed. That includes the chart's last line, its rows for the open air and the
  heartwood, the score, the list of places, a walk's keys, the reply to `q`, and the move and numbers in
  a hint. It also includes saying "Your chart shows the way" for just the hints that go by the chart.
- Which of two equally short walks is taken.
- That growing an oak and searching it come to an end, and that it has its age's numbers of ridges
  and loose layers.
- That a number gives the oak that it always has, and that `--age`, `--number` and `new` lead to it.
  Four oaks are compared in full, and 72 by the length of their ways out.
- That walks, hints and `places` are fast. A script has 1,000 names in an ancient oak that's charted
  as far as it can be, where `places` takes about 10 ms.

The tests play whole games at each age beside a separate model of the tree, which has its own search.
They compare every chart, score, walk and list of places, and every hint that goes by the chart.
