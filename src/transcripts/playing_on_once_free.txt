$ --age young --number 4
THE UNICORN AND THE OAK

A unicorn has charged an oak, and is stuck fast. Ease its horn out.
Each ridge on the horn needs a notch to pass through, and the notches are hidden.
Type pull, push, left or right (or w, s, a, d), or else hint, help or quit.

This is young oak 4. Its shortest way out takes 14 moves.
@ ridge   . notch   # wood   ? unknown   ( ) loose layer

    depth 1  | @ ? ? ? ? ? ? ? |
    depth 2  ( ? ? ? ? ? ? ? ? )
    depth 3  | ? ? ? ? ? ? ? ? |
    depth 4  | ? ? ? ? ? ? @ ? |
    depth 5  | ? ? ? ? ? ? ? ? |
  heartwood  + - - - - - - - - +
pull: untried   push: untried   left: untried   right: untried

> wddssaawwddwww
You pull, and the horn slides out a little.
You twist right, and the horn turns.
You twist right, and the horn turns.
You push, and the horn sinks deeper.
You push, and the horn sinks deeper.
You twist left, and depth 2 creaks around with the horn.
You twist left, and depth 2 creaks around with the horn.
You pull, and the horn slides out a little.
You pull, and the horn slides out a little.
You twist right, and the horn turns.
You twist right, and the horn turns.
You pull, and the horn slides out a little.
You pull, and the horn slides out a little.
You pull, and the horn slides out a little.
Pop! The unicorn sits down hard in the bluebells, free, and glares at the oak.
Your way out took 14 moves, and none is shorter.
You met solid wood 0 times, and took 0 hints.
Type new for another oak, restart to try this one again, or quit.

> name sky
This place is now sky.

> w
The horn is already free.

   open air        @
   open air
   open air
   open air    @
    depth 1  | . ? . ? ? ? ? ? |
    depth 2  ( . ? ? ? ? ? ? ? )
    depth 3  | . ? ? ? ? ? . . |
    depth 4  | . ? ? ? ? ? . ? |
    depth 5  | . ? ? ? ? ? . . |
  heartwood  + - - - - - - - - +
pull: free   push: open   left: open   right: open

> s
You push, and the horn sinks deeper.

   open air        @
   open air
   open air
    depth 1  | @ ? . ? ? ? ? ? |
    depth 2  ( . ? ? ? ? ? ? ? )
    depth 3  | . ? ? ? ? ? . . |
    depth 4  | . ? ? ? ? ? . ? |
    depth 5  | . ? ? ? ? ? . . |
  heartwood  + - - - - - - - - +
pull: open   push: open   left: untried   right: untried

> undo
You pull, and the horn slides out a little.

   open air        @
   open air
   open air
   open air    @
    depth 1  | . ? . ? ? ? ? ? |
    depth 2  ( . ? ? ? ? ? ? ? )
    depth 3  | . ? ? ? ? ? . . |
    depth 4  | . ? ? ? ? ? . ? |
    depth 5  | . ? ? ? ? ? . . |
  heartwood  + - - - - - - - - +
pull: free   push: open   left: open   right: open

> s
You push, and the horn sinks deeper.

   open air        @
   open air
   open air
    depth 1  | @ ? . ? ? ? ? ? |
    depth 2  ( . ? ? ? ? ? ? ? )
    depth 3  | . ? ? ? ? ? . . |
    depth 4  | . ? ? ? ? ? . ? |
    depth 5  | . ? ? ? ? ? . . |
  heartwood  + - - - - - - - - +
pull: open   push: open   left: untried   right: untried

> go sky
You walk 1 move: w.

   open air        @
   open air
   open air
   open air    @
    depth 1  | . ? . ? ? ? ? ? |
    depth 2  ( . ? ? ? ? ? ? ? )
    depth 3  | . ? ? ? ? ? . . |
    depth 4  | . ? ? ? ? ? . ? |
    depth 5  | . ? ? ? ? ? . . |
  heartwood  + - - - - - - - - +
pull: free   push: open   left: open   right: open

> s
You push, and the horn sinks deeper.

   open air        @
   open air
   open air
    depth 1  | @ ? . ? ? ? ? ? |
    depth 2  ( . ? ? ? ? ? ? ? )
    depth 3  | . ? ? ? ? ? . . |
    depth 4  | . ? ? ? ? ? . ? |
    depth 5  | . ? ? ? ? ? . . |
  heartwood  + - - - - - - - - +
pull: open   push: open   left: untried   right: untried

> pull
You pull, and the horn slides out a little.
Pop! The unicorn sits down hard in the bluebells, free, and glares at the oak.
Your way out took 18 moves, and the shortest takes 14.
You met solid wood 0 times, and took 0 hints.
Type new for another oak, restart to try this one again, or quit.

