$ --age young --number 4
THE UNICORN AND THE OAK

A unicorn has charged an oak, and is stuck fast. Ease its horn out.
Each ridge on the horn needs a notch to pass through, and the notches are hidden.
Type pull, push, left or right (or w, s, a, d), or else hint, help or quit.

This is young oak 4. Its shortest way out takes 14 moves.
@ ridge   . notch   # wood   ? unknown   ( ) loose layer

    depth 1  | @ ? ? ? ? ? ? ? |
    depth 2  ( ? ? ? ? ? ? ? ? )
    depth 3  | ? ? ? ? ? ? ? ? |
    depth 4  | ? ? ? ? ? ? @ ? |
    depth 5  | ? ? ? ? ? ? ? ? |
  heartwood  + - - - - - - - - +
pull: untried   push: untried   left: untried   right: untried

> name root
This place is now root.

> wddssaawwddww
You pull, and the horn slides out a little.
You twist right, and the horn turns.
You twist right, and the horn turns.
You push, and the horn sinks deeper.
You push, and the horn sinks deeper.
You twist left, and depth 2 creaks around with the horn.
You twist left, and depth 2 creaks around with the horn.
You pull, and the horn slides out a little.
You pull, and the horn slides out a little.
You twist right, and the horn turns.
You twist right, and the horn turns.
You pull, and the horn slides out a little.
You pull, and the horn slides out a little.

   open air        @
   open air
   open air
    depth 1  | @ ? . ? ? ? ? ? |
    depth 2  ( . ? ? ? ? ? ? ? )
    depth 3  | . ? ? ? ? ? . . |
    depth 4  | . ? ? ? ? ? . ? |
    depth 5  | . ? ? ? ? ? . . |
  heartwood  + - - - - - - - - +
pull: open   push: open   left: untried   right: untried

> go root
You walk 13 moves: ssaassddwwaas.

    depth 1  | @ ? . ? ? ? ? ? |
    depth 2  ( ? ? . ? ? ? ? ? )
    depth 3  | . ? ? ? ? ? . . |
    depth 4  | . ? ? ? ? ? @ ? |
    depth 5  | . ? ? ? ? ? . . |
  heartwood  + - - - - - - - - +
pull: open   push: untried   left: untried   right: untried

> hint
Hint: pull once. Freedom is 14 moves away. Your chart shows the way.

> places
root: here

> places root
That isn't a command. Try pull, push, left, right, hint or help.

> undo
You walk back 13 moves: wddssaawwddww.

   open air        @
   open air
   open air
    depth 1  | @ ? . ? ? ? ? ? |
    depth 2  ( . ? ? ? ? ? ? ? )
    depth 3  | . ? ? ? ? ? . . |
    depth 4  | . ? ? ? ? ? . ? |
    depth 5  | . ? ? ? ? ? . . |
  heartwood  + - - - - - - - - +
pull: open   push: open   left: untried   right: untried

> hint
Hint: pull once. Freedom is 1 move away. Your chart shows the way.

