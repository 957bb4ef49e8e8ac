$ --age young --number 4
THE UNICORN AND THE OAK

A unicorn has charged an oak, and is stuck fast. Ease its horn out.
Each ridge on the horn needs a notch to pass through, and the notches are hidden.
Type pull, push, left or right (or w, s, a, d), or else hint, help or quit.

This is young oak 4. Its shortest way out takes 14 moves.
@ ridge   . notch   # wood   ? unknown   ( ) loose layer

    depth 1  | @ ? ? ? ? ? ? ? |
    depth 2  ( ? ? ? ? ? ? ? ? )
    depth 3  | ? ? ? ? ? ? ? ? |
    depth 4  | ? ? ? ? ? ? @ ? |
    depth 5  | ? ? ? ? ? ? ? ? |
  heartwood  + - - - - - - - - +
pull: untried   push: untried   left: untried   right: untried

> w
You pull, and the horn slides out a little.

   open air    @
    depth 1  | . ? ? ? ? ? ? ? |
    depth 2  ( ? ? ? ? ? ? ? ? )
    depth 3  | ? ? ? ? ? ? @ ? |
    depth 4  | ? ? ? ? ? ? . ? |
    depth 5  | ? ? ? ? ? ? ? ? |
  heartwood  + - - - - - - - - +
pull: untried   push: open   left: untried   right: untried

> name x
This place is now x.

> new elm
After new may come an age (young, old or ancient) and then a number, as in: new old 7

> new 7 old
After new may come an age (young, old or ancient) and then a number, as in: new old 7

> new old 7 8
After new may come an age (young, old or ancient) and then a number, as in: new old 7

> new -1
After new may come an age (young, old or ancient) and then a number, as in: new old 7

> new 72057594037927937
After new may come an age (young, old or ancient) and then a number, as in: new old 7

> ?
The chart shows the oak from the bark down. Each row is a ring of wood around
the horn, so its two ends join. A move succeeds only if every ridge has room.
If it's blocked, nothing moves, and you feel the shallowest depth that resists.
A loose layer turns with the horn while a ridge is in it, and then stays put.

  pull, push    (w, s)  move the horn one layer out or in
  left, right   (a, d)  twist the horn by one notch
  name NAME             name the place where you are, in 1 to 20 letters
  forget NAME           drop a name
  places                list the names, and how far away each place is
  go NAME               walk to a named place
  go untried            walk to the nearest place that has an untried move
  go out                walk to freedom, if the chart shows a way
  hint          (h)     ask how a shortest way out begins
  undo          (u)     reverse your last move, or your whole last walk
  restart               go back to the start, and keep the chart
  chart         (c)     show the chart again
  new [AGE] [NUMBER]    try another oak: young, old or ancient
  help (?), quit

A line may hold several moves, as in "push left left" or "saa".
They stop at the first that's blocked.

A place is the horn's depth and twist, and how every loose layer is turned.
A walk makes only moves that the chart calls open, and as few as it can.
Its moves count as typed ones do. "go untried" and "go out" each count as
one hint if they make a move.

> places
x: here

> undo
You push, and the horn sinks deeper.

    depth 1  | @ ? ? ? ? ? ? ? |
    depth 2  ( ? ? ? ? ? ? ? ? )
    depth 3  | ? ? ? ? ? ? . ? |
    depth 4  | ? ? ? ? ? ? @ ? |
    depth 5  | ? ? ? ? ? ? ? ? |
  heartwood  + - - - - - - - - +
pull: open   push: untried   left: untried   right: untried

