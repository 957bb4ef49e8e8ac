# The Unicorn and the Oak

This is a disentangling puzzle for the terminal. A unicorn's horn is stuck in an oak, and you have to
ease it out. The horn has ridges, and each ridge needs a notch to pass through a layer of wood. You
can see the ridges and the layers, but the notches are hidden. You pull, push and twist, and feel
only which depth resists. A chart keeps what you've learned, and you can ask for hints.

## Building and starting
You need the Stet toolchain. Run these from the top of the project:

    stet build
    tmp/main

That starts a young oak, picked at random. To choose an oak, give its age and its number, as in
`tmp/main --age ancient --number 7`. The same age and number always give the same oak.

Older oaks are deeper, and take longer to get out of:

| Age     | Layers | Loose layers | Ridges | Moves in the shortest way out |
|---------|--------|--------------|--------|-------------------------------|
| young   | 5      | 1            | 2      | 12 to 16                      |
| old     | 7      | 2            | 3      | 22 to 29                      |
| ancient | 10     | 3            | 4      | 40 to 53                      |

At every age, you'll have to push deeper at some point, and to turn a loose layer.

## An example
This command types two lines for you, `pull left` and then `hint`:

    printf 'pull left\nhint\n' | tmp/main --number 4

It prints:

    THE UNICORN AND THE OAK

    A unicorn has charged an oak, and is stuck fast. Ease its horn out.
    Each ridge on the horn needs a notch to pass through, and the notches are hidden.
    Type pull, push, left or right (or w, s, a, d), or else hint, help or quit.

    This is young oak 4. Its shortest way out takes 14 moves.
    @ ridge   . notch   # wood   ? unknown   ( ) loose layer

        depth 1  | @ ? ? ? ? ? ? ? |
        depth 2  ( ? ? ? ? ? ? ? ? )
        depth 3  | ? ? ? ? ? ? ? ? |
        depth 4  | ? ? ? ? ? ? @ ? |
        depth 5  | ? ? ? ? ? ? ? ? |
      heartwood  + - - - - - - - - +
    pull: untried   push: untried   left: untried   right: untried

    You pull, and the horn slides out a little.
    You twist left, but depth 3 resists.

       open air    @
        depth 1  | . ? ? ? ? ? ? ? |
        depth 2  ( ? ? ? ? ? ? ? ? )
        depth 3  | ? ? ? ? ? # @ ? |
        depth 4  | ? ? ? ? ? ? . ? |
        depth 5  | ? ? ? ? ? ? ? ? |
      heartwood  + - - - - - - - - +
    pull: untried   push: open   left: wood at 3   right: untried

    Hint: twist right twice. Freedom is 13 moves away.

Each row of the chart is a ring of eight slots around the horn, so its two ends join. `@` is a ridge,
`.` is a notch, `#` is wood and `?` is unknown. A row in `( )` is a loose layer, which turns with the
horn while a ridge is in it, and then stays as it was left. The last line is what the chart says of
each move from here.

## Playing
Type `pull`, `push`, `left` or `right`, or their keys `w`, `s`, `a` and `d`. A move succeeds only if
every ridge has room. If it's blocked, nothing moves, and you feel the shallowest depth that resists.
A line may hold several moves, and they stop at the first that fails or frees the horn. Once the
unicorn is free, your score tells how many moves you made, how often you met wood, and how many hints
you took.

Each of the other commands stands alone on its line:

| Command              | What it does                                                          |
|----------------------|-----------------------------------------------------------------------|
| `hint`               | Tells you how a shortest way out begins, and how long it is.          |
| `undo`               | Takes back your last move, or the whole walk if that move ended one.  |
| `restart`            | Goes back to the start of this oak.                                   |
| `chart`              | Shows the chart again.                                                |
| `name fork`          | Gives the name "fork" to the place where you are.                     |
| `forget fork`        | Drops that name.                                                      |
| `places`             | Lists your names in alphabetical order, with how far away each is.    |
| `go fork`            | Walks to the place that has that name.                                |
| `go untried`         | Walks to the nearest place that has an untried move.                  |
| `go out`             | Walks to freedom, if the chart shows a way.                           |
| `new [AGE] [NUMBER]` | Starts another oak, of the same age unless you give one.              |
| `help`               | Explains the game, and lists the commands and their short forms.      |
| `quit`               | Leaves the game.                                                      |

A place is the horn's depth and twist, together with how every loose layer is turned. A walk takes you
to one by as few moves as it can of those that the chart calls open. Its moves count as typed ones do,
and `go untried` and `go out` each count as one hint if they make a move.

A hint gives the first move of a shortest way out, and how many times in a row to make it. If your
chart already shows a way that short, the hint goes by the one that `go out` would walk, and adds "Your
chart shows the way." Otherwise the hint comes from the real tree, and `go out` either finds no way
or walks a longer one. Both kinds count as one hint.

`undo` and `restart` take moves off your score, but keep your chart, your names and the other two
counts. Nothing is saved, so `new` and `quit` give all of those up, even if you come back to the same
oak. Neither asks first, and each has to be typed in full.

## What is proved and what is only tested
`stet prove` proves these for every oak and every game:

- A move succeeds exactly when every ridge has room, except that you can't pull a free horn or push
  into the heartwood. A blocked move changes nothing in the tree, and any other can be reversed.
- There's a way out from wherever you are. Each oak has the layers and the length of way out that the
  table of ages gives, and can't be escaped without a push or without turning a loose layer.
- The chart holds all that you've felt and nothing more, and each layer's row shows it truly.
- A hint goes by a shortest way out, which is the chart's if that's as short. It moves nothing, and
  leaves your chart and your names alone.
- A walk is never blocked, gives nothing away, and is as short as the chart allows. You can walk back
  to any place that you've named, and undoing a walk puts the horn and the loose layers back.
- Moves, meetings with wood and hints are counted as described above.
- Only `quit` is taken as leaving, only a correctly typed `new` can take your chart away, and a `q`
  typed by mistake changes nothing.

These are only tested, by `stet test --scripts`:

- The game reads your other commands and its options correctly, and a line of moves stops once the
  horn is free.
- It prints the right words and numbers, including those of hints, walks, the score and the rest of
  the chart.
- It doesn't crash or hang, and it keeps reading until you quit or the input ends.
- Each oak has its age's ridges and loose layers, and a number gives the oak that it always has.
- Of two equally short walks, it takes the one that NOTES.md describes.
- Walks, hints and `places` are fast, even with 1,000 names in an ancient oak.

The tests also play whole games at each age beside a separate model of the tree, and compare the two.
