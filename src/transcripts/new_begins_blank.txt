$ --age young --number 4
THE UNICORN AND THE OAK

A unicorn has charged an oak, and is stuck fast. Ease its horn out.
Each ridge on the horn needs a notch to pass through, and the notches are hidden.
Type pull, push, left or right (or w, s, a, d), or else hint, help or quit.

This is young oak 4. Its shortest way out takes 14 moves.
@ ridge   . notch   # wood   ? unknown   ( ) loose layer

    depth 1  | @ ? ? ? ? ? ? ? |
    depth 2  ( ? ? ? ? ? ? ? ? )
    depth 3  | ? ? ? ? ? ? ? ? |
    depth 4  | ? ? ? ? ? ? @ ? |
    depth 5  | ? ? ? ? ? ? ? ? |
  heartwood  + - - - - - - - - +
pull: untried   push: untried   left: untried   right: untried

> wddssaawwddwww
You pull, and the horn slides out a little.
You twist right, and the horn turns.
You twist right, and the horn turns.
You push, and the horn sinks deeper.
You push, and the horn sinks deeper.
You twist left, and depth 2 creaks around with the horn.
You twist left, and depth 2 creaks around with the horn.
You pull, and the horn slides out a little.
You pull, and the horn slides out a little.
You twist right, and the horn turns.
You twist right, and the horn turns.
You pull, and the horn slides out a little.
You pull, and the horn slides out a little.
You pull, and the horn slides out a little.
Pop! The unicorn sits down hard in the bluebells, free, and glares at the oak.
Your way out took 14 moves, and none is shorter.
You met solid wood 0 times, and took 0 hints.
Type new for another oak, restart to try this one again, or quit.

> name x
This place is now x.

> new young 4
This is young oak 4. Its shortest way out takes 14 moves.
@ ridge   . notch   # wood   ? unknown   ( ) loose layer

    depth 1  | @ ? ? ? ? ? ? ? |
    depth 2  ( ? ? ? ? ? ? ? ? )
    depth 3  | ? ? ? ? ? ? ? ? |
    depth 4  | ? ? ? ? ? ? @ ? |
    depth 5  | ? ? ? ? ? ? ? ? |
  heartwood  + - - - - - - - - +
pull: untried   push: untried   left: untried   right: untried

> undo
There's no move to undo.

> places
No place has a name.

> go out
The chart shows no way out yet.

