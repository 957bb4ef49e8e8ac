$ --age young --number 3
THE UNICORN AND THE OAK

A unicorn has charged an oak, and is stuck fast. Ease its horn out.
Each ridge on the horn needs a notch to pass through, and the notches are hidden.
Type pull, push, left or right (or w, s, a, d), or else hint, help or quit.

This is young oak 3. Its shortest way out takes 12 moves.
@ ridge   . notch   # wood   ? unknown   ( ) loose layer

    depth 1  | ? ? @ ? ? ? ? ? |
    depth 2  | ? ? ? ? ? ? ? ? |
    depth 3  | ? ? ? ? ? ? ? ? |
    depth 4  ( ? ? ? ? ? @ ? ? )
    depth 5  | ? ? ? ? ? ? ? ? |
  heartwood  + - - - - - - - - +
pull: untried   push: untried   left: untried   right: untried

> dwdwdds
You twist right, and depth 4 creaks around with the horn.
You pull, and the horn slides out a little.
You twist right, and the horn turns.
You pull, and the horn slides out a little.
You twist right, and the horn turns.
You twist right, and the horn turns.
You push, and the horn sinks deeper.

   open air                @
    depth 1  | ? ? . . ? ? ? ? |
    depth 2  | . . ? ? ? ? ? . |
    depth 3  | ? @ ? ? ? ? . . |
    depth 4  ( ? ? ? ? ? ? . ? )
    depth 5  | ? ? ? ? ? ? ? ? |
  heartwood  + - - - - - - - - +
pull: open   push: untried   left: untried   right: untried

> hint
Hint: twist right twice. Freedom is 5 moves away.

> dd
You twist right, and the horn turns.
You twist right, and the horn turns.

   open air    @
    depth 1  | ? ? . . ? ? ? ? |
    depth 2  | . . ? ? ? ? ? . |
    depth 3  | ? . . @ ? ? . . |
    depth 4  ( ? ? ? ? ? ? . ? )
    depth 5  | ? ? ? ? ? ? ? ? |
  heartwood  + - - - - - - - - +
pull: untried   push: untried   left: open   right: untried

> hint
Hint: pull 3 times. Freedom is 3 moves away.

> w
You pull, and the horn slides out a little.

   open air    @
   open air
    depth 1  | ? ? . . ? ? ? ? |
    depth 2  | . . ? @ ? ? ? . |
    depth 3  | ? . . . ? ? . . |
    depth 4  ( ? ? ? ? ? ? . ? )
    depth 5  | ? ? ? ? ? ? ? ? |
  heartwood  + - - - - - - - - +
pull: open   push: open   left: untried   right: untried

> hint
Hint: pull twice. Freedom is 2 moves away. Your chart shows the way.

> w
You pull, and the horn slides out a little.

   open air    @
   open air
   open air
    depth 1  | ? ? . @ ? ? ? ? |
    depth 2  | . . ? . ? ? ? . |
    depth 3  | ? . . . ? ? . . |
    depth 4  ( ? ? ? ? ? ? . ? )
    depth 5  | ? ? ? ? ? ? ? ? |
  heartwood  + - - - - - - - - +
pull: open   push: open   left: open   right: untried

> hint
Hint: pull once. Freedom is 1 move away. Your chart shows the way.

> w
You pull, and the horn slides out a little.
Pop! The unicorn sits down hard in the bluebells, free, and glares at the oak.
Your way out took 12 moves, and none is shorter.
You met solid wood 0 times, and took 4 hints.
Type new for another oak, restart to try this one again, or quit.

