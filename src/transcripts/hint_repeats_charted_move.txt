$ --age young --number 99
THE UNICORN AND THE OAK

A unicorn has charged an oak, and is stuck fast. Ease its horn out.
Each ridge on the horn needs a notch to pass through, and the notches are hidden.
Type pull, push, left or right (or w, s, a, d), or else hint, help or quit.

This is young oak 99. Its shortest way out takes 12 moves.
@ ridge   . notch   # wood   ? unknown   ( ) loose layer

    depth 1  | ? ? ? ? ? ? ? ? |
    depth 2  | ? ? ? ? ? ? ? ? |
    depth 3  ( ? ? ? ? ? ? @ ? )
    depth 4  | ? ? ? ? ? ? ? @ |
    depth 5  | ? ? ? ? ? ? ? ? |
  heartwood  + - - - - - - - - +
pull: untried   push: untried   left: untried   right: untried

> hint
Hint: twist right twice. Freedom is 12 moves away.

> dddsawdwwaww
You twist right, and depth 3 creaks around with the horn.
You twist right, and depth 3 creaks around with the horn.
You twist right, and depth 3 creaks around with the horn.
You push, and the horn sinks deeper.
You twist left, and the horn turns.
You pull, and the horn slides out a little.
You twist right, and depth 3 creaks around with the horn.
You pull, and the horn slides out a little.
You pull, and the horn slides out a little.
You twist left, and the horn turns.
You pull, and the horn slides out a little.
You pull, and the horn slides out a little.
Pop! The unicorn sits down hard in the bluebells, free, and glares at the oak.
Your way out took 12 moves, and none is shorter.
You met solid wood 0 times, and took 1 hint.
Type new for another oak, restart to try this one again, or quit.

> restart
You ease the horn back to where it first stuck.

    depth 1  | . . ? ? ? ? ? ? |
    depth 2  | ? . . ? ? ? ? ? |
    depth 3  ( ? ? ? ? ? . @ ? )
    depth 4  | . . . ? ? ? ? @ |
    depth 5  | ? . . ? ? ? ? ? |
  heartwood  + - - - - - - - - +
pull: untried   push: untried   left: untried   right: open

> hint
Hint: twist right 3 times. Freedom is 12 moves away. Your chart shows the way.

> d
You twist right, and depth 3 creaks around with the horn.

    depth 1  | . . ? ? ? ? ? ? |
    depth 2  | ? . . ? ? ? ? ? |
    depth 3  ( ? ? ? ? ? ? . @ )
    depth 4  | @ . . ? ? ? ? . |
    depth 5  | ? . . ? ? ? ? ? |
  heartwood  + - - - - - - - - +
pull: untried   push: untried   left: open   right: open

> hint
Hint: twist right twice. Freedom is 11 moves away. Your chart shows the way.

