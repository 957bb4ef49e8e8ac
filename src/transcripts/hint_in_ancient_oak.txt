$ --age ancient --number 9
THE UNICORN AND THE OAK

A unicorn has charged an oak, and is stuck fast. Ease its horn out.
Each ridge on the horn needs a notch to pass through, and the notches are hidden.
Type pull, push, left or right (or w, s, a, d), or else hint, help or quit.

This is ancient oak 9. Its shortest way out takes 47 moves.
@ ridge   . notch   # wood   ? unknown   ( ) loose layer

    depth 1  | ? @ ? ? ? ? ? ? |
    depth 2  ( ? ? ? ? ? ? ? ? )
    depth 3  | ? ? ? ? ? ? ? ? |
    depth 4  ( ? ? ? ? ? ? ? ? )
    depth 5  ( ? ? ? ? ? ? ? ? )
    depth 6  | ? ? ? @ ? ? ? ? |
    depth 7  | ? ? ? ? ? ? ? ? |
    depth 8  | ? ? ? ? ? @ ? ? |
    depth 9  | ? ? ? ? @ ? ? ? |
   depth 10  | ? ? ? ? ? ? ? ? |
  heartwood  + - - - - - - - - +
pull: untried   push: untried   left: untried   right: untried

> hint
Hint: pull twice. Freedom is 47 moves away.

> wawdwaawdddsaaasddssawwdssawwdssawdwawwawwddwww
You pull, and the horn slides out a little.
You twist left, and depth 5 creaks around with the horn.
You pull, and the horn slides out a little.
You twist right, and depth 4 creaks around with the horn.
You pull, and the horn slides out a little.
You twist left, and depth 5 creaks around with the horn.
You twist left, and depth 5 creaks around with the horn.
You pull, and the horn slides out a little.
You twist right, and depths 2, 4 and 5 creak around with the horn.
You twist right, and depths 2, 4 and 5 creak around with the horn.
You twist right, and depths 2, 4 and 5 creak around with the horn.
You push, and the horn sinks deeper.
You twist left, and depth 5 creaks around with the horn.
You twist left, and depth 5 creaks around with the horn.
You twist left, and depth 5 creaks around with the horn.
You push, and the horn sinks deeper.
You twist right, and depth 4 creaks around with the horn.
You twist right, and depth 4 creaks around with the horn.
You push, and the horn sinks deeper.
You push, and the horn sinks deeper.
You twist left, and the horn turns.
You pull, and the horn slides out a little.
You pull, and the horn slides out a little.
You twist right, and depth 4 creaks around with the horn.
You push, and the horn sinks deeper.
You push, and the horn sinks deeper.
You twist left, and the horn turns.
You pull, and the horn slides out a little.
You pull, and the horn slides out a little.
You twist right, and depth 4 creaks around with the horn.
You push, and the horn sinks deeper.
You push, and the horn sinks deeper.
You twist left, and the horn turns.
You pull, and the horn slides out a little.
You twist right, and depth 5 creaks around with the horn.
You pull, and the horn slides out a little.
You twist left, and depth 4 creaks around with the horn.
You pull, and the horn slides out a little.
You pull, and the horn slides out a little.
You twist left, and depths 2, 4 and 5 creak around with the horn.
You pull, and the horn slides out a little.
You pull, and the horn slides out a little.
You twist right, and depth 2 creaks around with the horn.
You twist right, and depth 2 creaks around with the horn.
You pull, and the horn slides out a little.
You pull, and the horn slides out a little.
You pull, and the horn slides out a little.
Pop! The unicorn sits down hard in the bluebells, free, and glares at the oak.
Your way out took 47 moves, and none is shorter.
You met solid wood 0 times, and took 1 hint.
Type new for another oak, restart to try this one again, or quit.

> restart
You ease the horn back to where it first stuck.

    depth 1  | . @ ? ? . . ? ? |
    depth 2  ( . . ? ? ? ? ? . )
    depth 3  | ? . . . . ? ? ? |
    depth 4  ( ? ? . . . . ? ? )
    depth 5  ( ? ? ? . ? . . ? )
    depth 6  | ? ? . @ . . ? ? |
    depth 7  | ? ? . . . . ? ? |
    depth 8  | ? ? ? . . @ ? ? |
    depth 9  | ? ? ? . @ ? ? ? |
   depth 10  | ? ? ? ? ? ? ? ? |
  heartwood  + - - - - - - - - +
pull: open   push: untried   left: open   right: untried

> hint
Hint: pull once. Freedom is 47 moves away. Your chart shows the way.

> w
You pull, and the horn slides out a little.

   open air      @
    depth 1  | . . ? ? . . ? ? |
    depth 2  ( . . ? ? ? ? ? . )
    depth 3  | ? . . . . ? ? ? |
    depth 4  ( ? ? . . . . ? ? )
    depth 5  ( ? ? ? @ ? . . ? )
    depth 6  | ? ? . . . . ? ? |
    depth 7  | ? ? . . . @ ? ? |
    depth 8  | ? ? ? . @ . ? ? |
    depth 9  | ? ? ? . . ? ? ? |
   depth 10  | ? ? ? ? ? ? ? ? |
  heartwood  + - - - - - - - - +
pull: open   push: open   left: open   right: untried

> hint
Hint: twist left once. Freedom is 46 moves away. Your chart shows the way.

> go out
You walk 46 moves: awdwaawdddsaaasddssawwdssawwdssawwawdwawwdwdww.
Pop! The unicorn sits down hard in the bluebells, free, and glares at the oak.
Your way out took 47 moves, and none is shorter.
You met solid wood 0 times, and took 4 hints.
Type new for another oak, restart to try this one again, or quit.

