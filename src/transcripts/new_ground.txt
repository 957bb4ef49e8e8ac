$ --age young --number 5
THE UNICORN AND THE OAK

A unicorn has charged an oak, and is stuck fast. Ease its horn out.
Each ridge on the horn needs a notch to pass through, and the notches are hidden.
Type pull, push, left or right (or w, s, a, d), or else hint, help or quit.

This is young oak 5. Its shortest way out takes 12 moves.
@ ridge   . notch   # wood   ? unknown   ( ) loose layer

    depth 1  | ? ? ? ? ? ? ? ? |
    depth 2  | ? ? ? ? ? ? ? ? |
    depth 3  | ? ? ? ? ? @ ? ? |
    depth 4  | ? ? ? ? @ ? ? ? |
    depth 5  ( ? ? ? ? ? ? ? ? )
  heartwood  + - - - - - - - - +
pull: untried   push: untried   left: untried   right: untried

> name home
This place is now home.

> wsdw
You pull, and the horn slides out a little.
You push, and the horn sinks deeper.
You twist right, and the horn turns.
You pull, and the horn slides out a little.

    depth 1  | ? ? ? ? ? ? ? ? |
    depth 2  | ? ? ? ? ? . @ ? |
    depth 3  | ? ? ? ? . @ . ? |
    depth 4  | ? ? ? ? . . ? ? |
    depth 5  ( ? ? ? ? ? ? ? ? )
  heartwood  + - - - - - - - - +
pull: untried   push: open   left: open   right: untried

> go home
You walk 2 moves: sa.

    depth 1  | ? ? ? ? ? ? ? ? |
    depth 2  | ? ? ? ? ? . . ? |
    depth 3  | ? ? ? ? . @ . ? |
    depth 4  | ? ? ? ? @ . ? ? |
    depth 5  ( ? ? ? ? ? ? ? ? )
  heartwood  + - - - - - - - - +
pull: open   push: untried   left: untried   right: open

