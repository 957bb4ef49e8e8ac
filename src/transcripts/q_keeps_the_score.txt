$ --age young --number 4
THE UNICORN AND THE OAK

A unicorn has charged an oak, and is stuck fast. Ease its horn out.
Each ridge on the horn needs a notch to pass through, and the notches are hidden.
Type pull, push, left or right (or w, s, a, d), or else hint, help or quit.

This is young oak 4. Its shortest way out takes 14 moves.
@ ridge   . notch   # wood   ? unknown   ( ) loose layer

    depth 1  | @ ? ? ? ? ? ? ? |
    depth 2  ( ? ? ? ? ? ? ? ? )
    depth 3  | ? ? ? ? ? ? ? ? |
    depth 4  | ? ? ? ? ? ? @ ? |
    depth 5  | ? ? ? ? ? ? ? ? |
  heartwood  + - - - - - - - - +
pull: untried   push: untried   left: untried   right: untried

> hint
Hint: pull once. Freedom is 14 moves away.

> wa
You pull, and the horn slides out a little.
You twist left, but depth 3 resists.

   open air    @
    depth 1  | . ? ? ? ? ? ? ? |
    depth 2  ( ? ? ? ? ? ? ? ? )
    depth 3  | ? ? ? ? ? # @ ? |
    depth 4  | ? ? ? ? ? ? . ? |
    depth 5  | ? ? ? ? ? ? ? ? |
  heartwood  + - - - - - - - - +
pull: untried   push: open   left: wood at 3   right: untried

> q
To leave, type quit. Your chart won't be saved.

> ddssaawwddwww
You twist right, and the horn turns.
You twist right, and the horn turns.
You push, and the horn sinks deeper.
You push, and the horn sinks deeper.
You twist left, and depth 2 creaks around with the horn.
You twist left, and depth 2 creaks around with the horn.
You pull, and the horn slides out a little.
You pull, and the horn slides out a little.
You twist right, and the horn turns.
You twist right, and the horn turns.
You pull, and the horn slides out a little.
You pull, and the horn slides out a little.
You pull, and the horn slides out a little.
Pop! The unicorn sits down hard in the bluebells, free, and glares at the oak.
Your way out took 14 moves, and none is shorter.
You met solid wood 1 time, and took 1 hint.
Type new for another oak, restart to try this one again, or quit.

> q
To leave, type quit. Your chart won't be saved.

> restart
You ease the horn back to where it first stuck.

    depth 1  | @ ? . ? ? ? ? ? |
    depth 2  ( ? ? . ? ? ? ? ? )
    depth 3  | . ? ? ? ? # . . |
    depth 4  | . ? ? ? ? ? @ ? |
    depth 5  | . ? ? ? ? ? . . |
  heartwood  + - - - - - - - - +
pull: open   push: untried   left: untried   right: untried

> go out
You walk 14 moves: wddssaawwddwww.
Pop! The unicorn sits down hard in the bluebells, free, and glares at the oak.
Your way out took 14 moves, and none is shorter.
You met solid wood 1 time, and took 2 hints.
Type new for another oak, restart to try this one again, or quit.

