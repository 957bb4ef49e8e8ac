$ --age old --number 1
THE UNICORN AND THE OAK

A unicorn has charged an oak, and is stuck fast. Ease its horn out.
Each ridge on the horn needs a notch to pass through, and the notches are hidden.
Type pull, push, left or right (or w, s, a, d), or else hint, help or quit.

This is old oak 1. Its shortest way out takes 29 moves.
@ ridge   . notch   # wood   ? unknown   ( ) loose layer

    depth 1  | ? ? @ ? ? ? ? ? |
    depth 2  ( ? ? ? ? ? ? ? ? )
    depth 3  ( ? ? ? ? ? ? ? ? )
    depth 4  | ? @ ? ? ? ? ? ? |
    depth 5  | ? ? ? ? ? ? ? ? |
    depth 6  | ? ? ? ? ? @ ? ? |
    depth 7  | ? ? ? ? ? ? ? ? |
  heartwood  + - - - - - - - - +
pull: untried   push: untried   left: untried   right: untried

> hint
Hint: go deeper first, and push once. Freedom is 29 moves away.

> sawdsawdsawwdwassdwawdwddwaww
You push, and the horn sinks deeper.
You twist left, and depth 2 creaks around with the horn.
You pull, and the horn slides out a little.
You twist right, and the horn turns.
You push, and the horn sinks deeper.
You twist left, and depth 2 creaks around with the horn.
You pull, and the horn slides out a little.
You twist right, and the horn turns.
You push, and the horn sinks deeper.
You twist left, and depth 2 creaks around with the horn.
You pull, and the horn slides out a little.
You pull, and the horn slides out a little.
You twist right, and depth 3 creaks around with the horn.
You pull, and the horn slides out a little.
You twist left, and depth 2 creaks around with the horn.
You push, and the horn sinks deeper.
You push, and the horn sinks deeper.
You twist right, and the horn turns.
You pull, and the horn slides out a little.
You twist left, and depth 3 creaks around with the horn.
You pull, and the horn slides out a little.
You twist right, and depth 2 creaks around with the horn.
You pull, and the horn slides out a little.
You twist right, and depth 3 creaks around with the horn.
You twist right, and depth 3 creaks around with the horn.
You pull, and the horn slides out a little.
You twist left, and depth 2 creaks around with the horn.
You pull, and the horn slides out a little.
You pull, and the horn slides out a little.
Pop! The unicorn sits down hard in the bluebells, free, and glares at the oak.
Your way out took 29 moves, and none is shorter.
You met solid wood 0 times, and took 1 hint.
Type new for another oak, restart to try this one again, or quit.

> new 2
This is old oak 2. Its shortest way out takes 26 moves.
@ ridge   . notch   # wood   ? unknown   ( ) loose layer

    depth 1  | ? ? ? ? ? ? ? @ |
    depth 2  ( ? @ ? ? ? ? ? ? )
    depth 3  | ? ? ? ? ? ? ? ? |
    depth 4  ( ? ? ? ? ? ? ? ? )
    depth 5  | ? ? ? ? ? ? ? ? |
    depth 6  | @ ? ? ? ? ? ? ? |
    depth 7  | ? ? ? ? ? ? ? ? |
  heartwood  + - - - - - - - - +
pull: untried   push: untried   left: untried   right: untried

> new young 72057594037927936
This is young oak 72057594037927936. Its shortest way out takes 12 moves.
@ ridge   . notch   # wood   ? unknown   ( ) loose layer

    depth 1  | ? ? ? ? ? ? ? ? |
    depth 2  | ? ? ? @ ? ? ? ? |
    depth 3  ( ? ? ? ? ? ? ? ? )
    depth 4  | ? @ ? ? ? ? ? ? |
    depth 5  | ? ? ? ? ? ? ? ? |
  heartwood  + - - - - - - - - +
pull: untried   push: untried   left: untried   right: untried

