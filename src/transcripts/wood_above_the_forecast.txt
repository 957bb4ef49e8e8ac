$ --age young --number 12
THE UNICORN AND THE OAK

A unicorn has charged an oak, and is stuck fast. Ease its horn out.
Each ridge on the horn needs a notch to pass through, and the notches are hidden.
Type pull, push, left or right (or w, s, a, d), or else hint, help or quit.

This is young oak 12. Its shortest way out takes 12 moves.
@ ridge   . notch   # wood   ? unknown   ( ) loose layer

    depth 1  | ? ? ? ? ? ? ? ? |
    depth 2  | ? ? ? ? ? ? ? ? |
    depth 3  | ? ? ? ? ? ? ? @ |
    depth 4  | ? ? ? ? ? ? @ ? |
    depth 5  ( ? ? ? ? ? ? ? ? )
  heartwood  + - - - - - - - - +
pull: untried   push: untried   left: untried   right: untried

> a
You twist left, but depth 3 resists.

    depth 1  | ? ? ? ? ? ? ? ? |
    depth 2  | ? ? ? ? ? ? ? ? |
    depth 3  | ? ? ? ? ? ? # @ |
    depth 4  | ? ? ? ? ? ? @ ? |
    depth 5  ( ? ? ? ? ? ? ? ? )
  heartwood  + - - - - - - - - +
pull: wood at 3   push: untried   left: wood at 3   right: untried

> w
You pull, but depth 2 resists.

    depth 1  | ? ? ? ? ? ? ? ? |
    depth 2  | ? ? ? ? ? ? ? # |
    depth 3  | ? ? ? ? ? ? # @ |
    depth 4  | ? ? ? ? ? ? @ ? |
    depth 5  ( ? ? ? ? ? ? ? ? )
  heartwood  + - - - - - - - - +
pull: wood at 2   push: untried   left: wood at 3   right: untried

> chart
This is young oak 12.
@ ridge   . notch   # wood   ? unknown   ( ) loose layer

    depth 1  | ? ? ? ? ? ? ? ? |
    depth 2  | ? ? ? ? ? ? ? # |
    depth 3  | ? ? ? ? ? ? # @ |
    depth 4  | ? ? ? ? ? ? @ ? |
    depth 5  ( ? ? ? ? ? ? ? ? )
  heartwood  + - - - - - - - - +
pull: wood at 2   push: untried   left: wood at 3   right: untried

> c
This is young oak 12.
@ ridge   . notch   # wood   ? unknown   ( ) loose layer

    depth 1  | ? ? ? ? ? ? ? ? |
    depth 2  | ? ? ? ? ? ? ? # |
    depth 3  | ? ? ? ? ? ? # @ |
    depth 4  | ? ? ? ? ? ? @ ? |
    depth 5  ( ? ? ? ? ? ? ? ? )
  heartwood  + - - - - - - - - +
pull: wood at 2   push: untried   left: wood at 3   right: untried

> 
This is young oak 12.
@ ridge   . notch   # wood   ? unknown   ( ) loose layer

    depth 1  | ? ? ? ? ? ? ? ? |
    depth 2  | ? ? ? ? ? ? ? # |
    depth 3  | ? ? ? ? ? ? # @ |
    depth 4  | ? ? ? ? ? ? @ ? |
    depth 5  ( ? ? ? ? ? ? ? ? )
  heartwood  + - - - - - - - - +
pull: wood at 2   push: untried   left: wood at 3   right: untried

