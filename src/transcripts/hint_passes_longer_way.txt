$ --age young --number 39
THE UNICORN AND THE OAK

A unicorn has charged an oak, and is stuck fast. Ease its horn out.
Each ridge on the horn needs a notch to pass through, and the notches are hidden.
Type pull, push, left or right (or w, s, a, d), or else hint, help or quit.

This is young oak 39. Its shortest way out takes 13 moves.
@ ridge   . notch   # wood   ? unknown   ( ) loose layer

    depth 1  | ? @ ? ? ? ? ? ? |
    depth 2  ( ? ? ? ? ? ? ? ? )
    depth 3  | ? ? ? ? ? ? ? ? |
    depth 4  | ? ? ? ? @ ? ? ? |
    depth 5  | ? ? ? ? ? ? ? ? |
  heartwood  + - - - - - - - - +
pull: untried   push: untried   left: untried   right: untried

> aasdwasdwwaawww
You twist left, and the horn turns.
You twist left, and the horn turns.
You push, and the horn sinks deeper.
You twist right, and depth 2 creaks around with the horn.
You pull, and the horn slides out a little.
You twist left, and the horn turns.
You push, and the horn sinks deeper.
You twist right, and depth 2 creaks around with the horn.
You pull, and the horn slides out a little.
You pull, and the horn slides out a little.
You twist left, and the horn turns.
You twist left, and the horn turns.
You pull, and the horn slides out a little.
You pull, and the horn slides out a little.
You pull, and the horn slides out a little.
Pop! The unicorn sits down hard in the bluebells, free, and glares at the oak.
Your way out took 15 moves, and the shortest takes 13.
You met solid wood 0 times, and took 0 hints.
Type new for another oak, restart to try this one again, or quit.

> restart
You ease the horn back to where it first stuck.

    depth 1  | . @ ? ? ? ? ? . |
    depth 2  ( ? ? ? ? ? ? . . )
    depth 3  | ? . . . ? ? ? ? |
    depth 4  | ? ? . . @ ? ? ? |
    depth 5  | ? ? . . ? ? ? ? |
  heartwood  + - - - - - - - - +
pull: untried   push: untried   left: open   right: untried

> hint
Hint: twist left twice. Freedom is 13 moves away.

> go out
You walk 15 moves: aasdwasdwwaawww.
Pop! The unicorn sits down hard in the bluebells, free, and glares at the oak.
Your way out took 15 moves, and the shortest takes 13.
You met solid wood 0 times, and took 2 hints.
Type new for another oak, restart to try this one again, or quit.

