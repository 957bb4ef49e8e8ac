$ --age young --number 4
THE UNICORN AND THE OAK

A unicorn has charged an oak, and is stuck fast. Ease its horn out.
Each ridge on the horn needs a notch to pass through, and the notches are hidden.
Type pull, push, left or right (or w, s, a, d), or else hint, help or quit.

This is young oak 4. Its shortest way out takes 14 moves.
@ ridge   . notch   # wood   ? unknown   ( ) loose layer

    depth 1  | @ ? ? ? ? ? ? ? |
    depth 2  ( ? ? ? ? ? ? ? ? )
    depth 3  | ? ? ? ? ? ? ? ? |
    depth 4  | ? ? ? ? ? ? @ ? |
    depth 5  | ? ? ? ? ? ? ? ? |
  heartwood  + - - - - - - - - +
pull: untried   push: untried   left: untried   right: untried

> places
No place has a name.

> name Home
This place is now home.

> wdd
You pull, and the horn slides out a little.
You twist right, and the horn turns.
You twist right, and the horn turns.

   open air        @
    depth 1  | . ? ? ? ? ? ? ? |
    depth 2  ( ? ? ? ? ? ? ? ? )
    depth 3  | @ ? ? ? ? ? . . |
    depth 4  | ? ? ? ? ? ? . ? |
    depth 5  | ? ? ? ? ? ? ? ? |
  heartwood  + - - - - - - - - +
pull: untried   push: untried   left: open   right: untried

> name fork
This place is now fork.

> ssaaww
You push, and the horn sinks deeper.
You push, and the horn sinks deeper.
You twist left, and depth 2 creaks around with the horn.
You twist left, and depth 2 creaks around with the horn.
You pull, and the horn slides out a little.
You pull, and the horn slides out a little.

   open air    @
    depth 1  | . ? . ? ? ? ? ? |
    depth 2  ( . ? ? ? ? ? ? ? )
    depth 3  | . ? ? ? ? ? @ . |
    depth 4  | . ? ? ? ? ? . ? |
    depth 5  | . ? ? ? ? ? . . |
  heartwood  + - - - - - - - - +
pull: untried   push: open   left: untried   right: open

> places
fork: 6 moves away
home: 9 moves away

> go home
You walk 9 moves: ssddwwaas.

    depth 1  | @ ? . ? ? ? ? ? |
    depth 2  ( ? ? . ? ? ? ? ? )
    depth 3  | . ? ? ? ? ? . . |
    depth 4  | . ? ? ? ? ? @ ? |
    depth 5  | . ? ? ? ? ? . . |
  heartwood  + - - - - - - - - +
pull: open   push: untried   left: untried   right: untried

> undo
You walk back 9 moves: wddssaaww.

   open air    @
    depth 1  | . ? . ? ? ? ? ? |
    depth 2  ( . ? ? ? ? ? ? ? )
    depth 3  | . ? ? ? ? ? @ . |
    depth 4  | . ? ? ? ? ? . ? |
    depth 5  | . ? ? ? ? ? . . |
  heartwood  + - - - - - - - - +
pull: untried   push: open   left: untried   right: open

> undo
You push, and the horn sinks deeper.

    depth 1  | @ ? . ? ? ? ? ? |
    depth 2  ( . ? ? ? ? ? ? ? )
    depth 3  | . ? ? ? ? ? . . |
    depth 4  | . ? ? ? ? ? @ ? |
    depth 5  | . ? ? ? ? ? . . |
  heartwood  + - - - - - - - - +
pull: open   push: open   left: untried   right: untried

> go fork
You walk 5 moves: sddww.

   open air        @
    depth 1  | . ? . ? ? ? ? ? |
    depth 2  ( ? ? . ? ? ? ? ? )
    depth 3  | @ ? ? ? ? ? . . |
    depth 4  | . ? ? ? ? ? . ? |
    depth 5  | . ? ? ? ? ? . . |
  heartwood  + - - - - - - - - +
pull: untried   push: open   left: open   right: untried

> go fork
You're there already.

> places
fork: here
home: 3 moves away

