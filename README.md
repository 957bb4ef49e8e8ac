# The Unicorn and the Oak

A disentangling puzzle for the terminal. A unicorn's horn is stuck in an oak, and each of its ridges
needs a hidden notch to pass through a layer of wood. You pull, push and twist, and feel only which
depth resists. A chart keeps what you've learned, and there are hints.

    stet build
    tmp/main                            # a young oak, picked at random
    tmp/main --age ancient --number 7   # young, old or ancient; a number always gives the same oak

## Playing
Type `pull`, `push`, `left` or `right`, or their keys `w`, `s`, `a` and `d`. A line may hold several
moves. The other commands are `hint`, `undo`, `restart`, `chart`, `new`, `help` and `quit`.
With `--number 4`, the line `pull left` gives:

    You pull, and the horn slides out a little.
    You twist left, but depth 3 resists.

       open air    @
        depth 1  | . ? ? ? ? ? ? ? |
        depth 2  ( ? ? ? ? ? ? ? ? )
        depth 3  | ? ? ? ? ? # @ ? |
        depth 4  | ? ? ? ? ? ? . ? |
        depth 5  | ? ? ? ? ? ? ? ? |
      heartwood  + - - - - - - - - +
    pull: untried   push: open   left: wood at 3   right: untried

`@` is a ridge, `.` a notch, `#` wood and `?` unknown. Each row is a ring around the horn, so its two
ends join. A row in `( )` is a loose layer, which turns with the horn while a ridge is in it. The
last line is what the chart says of each move from here.

## How sure it is
**Proved**
- A move succeeds exactly when every ridge has room, unless the horn is already free for a pull, or
  against the heartwood for a push. No ridge is ever inside solid wood.
- A blocked move changes nothing in the tree.
- The opposite of a successful move succeeds, and puts everything back.
- No moves can trap the unicorn: there's a way out from wherever you are.
- The chart is true of the oak, and of every other oak that would have felt the same so far. It
  never loses a mark, and a hint doesn't change it. A move that it calls open or blocked is so.

**Checked on every call**
- Each oak's way out is played through before you're given that oak, and so is each hint's.

**Only tested**
- Where a move takes each ridge and loose layer. The proofs take that from the code, and the tests
  compare it with a separate model of the tree.
- That the search finds a way out whenever there is one, and a shortest one.
- That growing an oak comes to an end, with an oak that suits its age and needs a push.
- Reading commands, drawing the chart, and the wording of hints and messages.
