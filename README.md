# The Unicorn and the Oak

A disentangling puzzle for the terminal. A unicorn's horn is stuck in an oak, and each of its ridges
needs a hidden notch to pass through a layer of wood. You pull, push and twist, and feel only which
depth resists. A chart keeps what you've learned, and there are hints.

    stet build
    tmp/main                            # a young oak, picked at random
    tmp/main --age ancient --number 7   # young, old or ancient; a number always gives the same oak

## Playing
Type `pull`, `push`, `left` or `right`, or their keys `w`, `s`, `a` and `d`. A line may hold several
moves. The other commands are `hint`, `undo`, `restart`, `chart`, `new`, `help` and `quit`.
With `--number 4`, the line `pull left` gives:

    You pull, and the horn slides out a little.
    You twist left, but depth 3 resists.

       open air    @
        depth 1  | . ? ? ? ? ? ? ? |
        depth 2  ( ? ? ? ? ? ? ? ? )
        depth 3  | ? ? ? ? ? # @ ? |
        depth 4  | ? ? ? ? ? ? . ? |
        depth 5  | ? ? ? ? ? ? ? ? |
      heartwood  + - - - - - - - - +
    pull: untried   push: open   left: wood at 3   right: untried

`@` is a ridge, `.` a notch, `#` wood and `?` unknown. Each row is a ring around the horn, so its two
ends join. A row in `( )` is a loose layer, which turns with the horn while a ridge is in it. The
last line is what the chart says of each move from here.

### Names and walks
A place is the horn's depth and twist, together with how every loose layer is turned. The game can
walk you to one, by as few moves as it can of those that the chart calls open. Each of these stands
alone on its line:

    name fork     name the place where you are, in 1 to 20 letters
    forget fork   drop the name
    places        list the names, and how far away each place is
    go fork       walk there
    go untried    walk to the nearest place that has an untried move
    go out        walk to freedom, if the chart shows a way

A walk's moves count as typed ones do, and `undo` takes back the whole walk. `go untried` and `go out`
each count as one hint if they make a move.

### Hints
A hint gives the first move of a shortest way out, how many times in a row to make it, and the moves
left. When your chart already shows such a way, the hint goes by the one that `go out` would walk, and
says so:

    Hint: twist left once. Freedom is 13 moves away. Your chart shows the way.

Without that last sentence, the hint comes from the real tree. Either your chart shows no way out, or
it shows only longer ones, which `go out` will still walk. Both kinds count as one hint.

## How sure it is
**Proved**
- A pull or a push moves every ridge by one layer, and a twist moves it by one place. A layer turns
  with the horn exactly when it's loose and has a ridge in it.
- A move succeeds exactly when every ridge has room, unless the horn is already free for a pull, or
  against the heartwood for a push. No ridge is ever inside solid wood.
- A blocked move changes nothing in the tree.
- The opposite of a successful move succeeds, and puts everything back.
- No moves can trap the unicorn: there's a way out from wherever you are.
- The search behind a hint always finds a way out, and a shortest one. So is what's left of it after
  each of its moves. Putting it into words is only tested.
- A hint goes by the chart exactly when the way that `go out` would walk is a shortest way out, and
  `go out` then makes just the moves of the hint's way. That "Your chart shows the way" is printed for
  those hints, and no others, is only tested.
- A hint moves nothing, and leaves the chart and the names as they were.
- An oak has the layers, and a shortest way out of the length, that NOTES.md gives for its age. Every
  way out of it has a push, and turns a loose layer.
- The chart is true of the oak, and of exactly those other oaks that would have felt the same so
  far. It never loses a mark, and only an attempted move adds one.
- A move that the chart calls open or blocked is so, and it's called untried only if the marks can't
  tell. Printing that on the chart's last line is only tested.
- In the chart that ends a reply, each layer's row has its depth, its ridge, and the chart's marks
  as they are then, turned as the layer is. So no `.` or `#` is a guess or gives anything away.
- A line's moves are made in order, and stop short only at one that fails or frees the horn.
- Each move that succeeds, each that a layer resists and each hint that's given is counted once.
  `undo` and `restart` take moves off the count, and keep the chart and the other two counts. `new`
  starts all three again. Printing the counts is only tested.
- A walk makes only moves that the chart calls open, and ends where you asked. No such way there is
  shorter, and you stay put only if you're there already or there's no such way.
- A walk is never blocked, leaves the chart as it was, and is the same in any oak that fits the chart.
- The chart always shows a way to each place that you've named. `places` has each name once, in
  order, with the length of a shortest such way. Putting that into words is only tested.
- Only `name`, `forget` and `new` change the names, and the first two change just the one.
- A walk's moves are counted, and so is one hint for a `go untried` or a `go out` that makes a move.
- When the latest move on the count ends a walk, `undo` reverses all of that walk, and keeps its
  hint. The horn and every loose layer are then as they were before it.

The proofs say nothing of time or memory, or of a search or a growing oak that never comes to an
end. Those about replies stop at the lines that are handed to `main` to print.

**Checked on every call**
- Each oak's way out is also played through before you're given that oak, and so is each hint's.
  A walk is first played through on what the chart shows. That check is proved never to fail.

**Only tested**
- That growing an oak and searching it come to an end, and that it has its age's numbers of ridges
  and loose layers.
- That a number gives the oak that it always has, and that `--age`, `--number` and `new` lead to it.
  Four oaks are compared in full, and 72 by the length of their ways out.
- The chart's rows for the open air and the heartwood. Whole games at each age compare every chart,
  with its last line, and every score with those of a separate model of the tree.
- Which of two equally short walks is taken, and the keys that a reply gives for it. That model has
  its own search, and the same games compare every walk, every list of places and every hint that
  goes by the chart with it.
- That walks, hints and `places` are fast. A script has 1,000 names in an ancient oak that's charted
  as far as it can be, where `places` takes about 10 ms.
- Reading commands and names, that a line of moves does stop once the horn is free, and the wording
  of hints and messages.
