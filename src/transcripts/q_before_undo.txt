$ --age young --number 4
THE UNICORN AND THE OAK

A unicorn has charged an oak, and is stuck fast. Ease its horn out.
Each ridge on the horn needs a notch to pass through, and the notches are hidden.
Type pull, push, left or right (or w, s, a, d), or else hint, help or quit.

This is young oak 4. Its shortest way out takes 14 moves.
@ ridge   . notch   # wood   ? unknown   ( ) loose layer

    depth 1  | @ ? ? ? ? ? ? ? |
    depth 2  ( ? ? ? ? ? ? ? ? )
    depth 3  | ? ? ? ? ? ? ? ? |
    depth 4  | ? ? ? ? ? ? @ ? |
    depth 5  | ? ? ? ? ? ? ? ? |
  heartwood  + - - - - - - - - +
pull: untried   push: untried   left: untried   right: untried

> name home
This place is now home.

> wdds
You pull, and the horn slides out a little.
You twist right, and the horn turns.
You twist right, and the horn turns.
You push, and the horn sinks deeper.

    depth 1  | . ? @ ? ? ? ? ? |
    depth 2  ( ? ? ? ? ? ? ? ? )
    depth 3  | . ? ? ? ? ? . . |
    depth 4  | @ ? ? ? ? ? . ? |
    depth 5  | ? ? ? ? ? ? ? ? |
  heartwood  + - - - - - - - - +
pull: open   push: untried   left: untried   right: untried

> go home
You walk 4 moves: waas.

    depth 1  | @ ? . ? ? ? ? ? |
    depth 2  ( ? ? ? ? ? ? ? ? )
    depth 3  | . ? ? ? ? ? . . |
    depth 4  | . ? ? ? ? ? @ ? |
    depth 5  | ? ? ? ? ? ? ? ? |
  heartwood  + - - - - - - - - +
pull: open   push: untried   left: untried   right: untried

> q
To leave, type quit. Your chart won't be saved.

> undo
You walk back 4 moves: wdds.

    depth 1  | . ? @ ? ? ? ? ? |
    depth 2  ( ? ? ? ? ? ? ? ? )
    depth 3  | . ? ? ? ? ? . . |
    depth 4  | @ ? ? ? ? ? . ? |
    depth 5  | ? ? ? ? ? ? ? ? |
  heartwood  + - - - - - - - - +
pull: open   push: untried   left: untried   right: untried

> places
home: 4 moves away

