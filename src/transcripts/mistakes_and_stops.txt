$ --age young --number 4
THE UNICORN AND THE OAK

A unicorn has charged an oak, and is stuck fast. Ease its horn out.
Each ridge on the horn needs a notch to pass through, and the notches are hidden.
Type pull, push, left or right (or w, s, a, d), or else hint, help or quit.

This is young oak 4. Its shortest way out takes 14 moves.
@ ridge   . notch   # wood   ? unknown   ( ) loose layer

    depth 1  | @ ? ? ? ? ? ? ? |
    depth 2  ( ? ? ? ? ? ? ? ? )
    depth 3  | ? ? ? ? ? ? ? ? |
    depth 4  | ? ? ? ? ? ? @ ? |
    depth 5  | ? ? ? ? ? ? ? ? |
  heartwood  + - - - - - - - - +
pull: untried   push: untried   left: untried   right: untried

> pull sideways
That isn't a command. Try pull, push, left, right, hint or help.

> twist
That isn't a command. Try pull, push, left, right, hint or help.

> Pull TWIST left dd
You pull, and the horn slides out a little.
You twist left, but depth 3 resists.
You stop there, with 2 moves untried.

   open air    @
    depth 1  | . ? ? ? ? ? ? ? |
    depth 2  ( ? ? ? ? ? ? ? ? )
    depth 3  | ? ? ? ? ? # @ ? |
    depth 4  | ? ? ? ? ? ? . ? |
    depth 5  | ? ? ? ? ? ? ? ? |
  heartwood  + - - - - - - - - +
pull: untried   push: open   left: wood at 3   right: untried

> aw
You twist left, but depth 3 resists.
You stop there, with 1 move untried.

   open air    @
    depth 1  | . ? ? ? ? ? ? ? |
    depth 2  ( ? ? ? ? ? ? ? ? )
    depth 3  | ? ? ? ? ? # @ ? |
    depth 4  | ? ? ? ? ? ? . ? |
    depth 5  | ? ? ? ? ? ? ? ? |
  heartwood  + - - - - - - - - +
pull: untried   push: open   left: wood at 3   right: untried

> u
You push, and the horn sinks deeper.

    depth 1  | @ ? ? ? ? ? ? ? |
    depth 2  ( ? ? ? ? ? ? ? ? )
    depth 3  | ? ? ? ? ? # . ? |
    depth 4  | ? ? ? ? ? ? @ ? |
    depth 5  | ? ? ? ? ? ? ? ? |
  heartwood  + - - - - - - - - +
pull: open   push: untried   left: untried   right: untried

> u
There's no move to undo.

