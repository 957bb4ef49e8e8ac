$ --age young --number 5
THE UNICORN AND THE OAK

A unicorn has charged an oak, and is stuck fast. Ease its horn out.
Each ridge on the horn needs a notch to pass through, and the notches are hidden.
Type pull, push, left or right (or w, s, a, d), or else hint, help or quit.

This is young oak 5. Its shortest way out takes 12 moves.
@ ridge   . notch   # wood   ? unknown   ( ) loose layer

    depth 1  | ? ? ? ? ? ? ? ? |
    depth 2  | ? ? ? ? ? ? ? ? |
    depth 3  | ? ? ? ? ? @ ? ? |
    depth 4  | ? ? ? ? @ ? ? ? |
    depth 5  ( ? ? ? ? ? ? ? ? )
  heartwood  + - - - - - - - - +
pull: untried   push: untried   left: untried   right: untried

> sss
You push, and the horn sinks deeper.
You push, but the tip is against the heartwood.
You stop there, with 1 move untried.

    depth 1  | ? ? ? ? ? ? ? ? |
    depth 2  | ? ? ? ? ? ? ? ? |
    depth 3  | ? ? ? ? ? . ? ? |
    depth 4  | ? ? ? ? . @ ? ? |
    depth 5  ( ? ? ? ? @ ? ? ? )
  heartwood  + - - - - - - - - +
pull: open   push: heartwood   left: open   right: untried

> s
You push, but the tip is against the heartwood.

    depth 1  | ? ? ? ? ? ? ? ? |
    depth 2  | ? ? ? ? ? ? ? ? |
    depth 3  | ? ? ? ? ? . ? ? |
    depth 4  | ? ? ? ? . @ ? ? |
    depth 5  ( ? ? ? ? @ ? ? ? )
  heartwood  + - - - - - - - - +
pull: open   push: heartwood   left: open   right: untried

> undo
You pull, and the horn slides out a little.

    depth 1  | ? ? ? ? ? ? ? ? |
    depth 2  | ? ? ? ? ? ? ? ? |
    depth 3  | ? ? ? ? ? @ ? ? |
    depth 4  | ? ? ? ? @ . ? ? |
    depth 5  ( ? ? ? ? . ? ? ? )
  heartwood  + - - - - - - - - +
pull: untried   push: open   left: untried   right: untried

> sdddwdwdwdwwss
You push, and the horn sinks deeper.
You twist right, and depth 5 creaks around with the horn.
You twist right, and depth 5 creaks around with the horn.
You twist right, and depth 5 creaks around with the horn.
You pull, and the horn slides out a little.
You twist right, and the horn turns.
You pull, and the horn slides out a little.
You twist right, and the horn turns.
You pull, and the horn slides out a little.
You twist right, and the horn turns.
You pull, and the horn slides out a little.
You pull, and the horn slides out a little.
Pop! The unicorn sits down hard in the bluebells, free, and glares at the oak.
Your way out took 12 moves, and none is shorter.
You met solid wood 0 times, and took 0 hints.
Type new for another oak, restart to try this one again, or quit.

