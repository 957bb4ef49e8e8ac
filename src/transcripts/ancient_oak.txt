$ --age ancient --number 7
THE UNICORN AND THE OAK

A unicorn has charged an oak, and is stuck fast. Ease its horn out.
Each ridge on the horn needs a notch to pass through, and the notches are hidden.
Type pull, push, left or right (or w, s, a, d), or else hint, help or quit.

This is ancient oak 7. Its shortest way out takes 40 moves.
@ ridge   . notch   # wood   ? unknown   ( ) loose layer

    depth 1  | ? ? ? ? ? ? ? ? |
    depth 2  ( ? ? ? ? ? ? ? ? )
    depth 3  ( ? ? ? ? ? ? ? @ )
    depth 4  | ? ? ? ? ? ? ? ? |
    depth 5  | ? ? ? ? ? ? ? ? |
    depth 6  ( ? ? ? ? ? @ ? ? )
    depth 7  | ? ? ? ? ? ? ? ? |
    depth 8  | ? ? ? ? @ ? ? ? |
    depth 9  | ? ? ? @ ? ? ? ? |
   depth 10  | ? ? ? ? ? ? ? ? |
  heartwood  + - - - - - - - - +
pull: untried   push: untried   left: untried   right: untried

> name home
This place is now home.

> awwwwdwdwasdsawdwasdsasaasdwdw
You twist left, and depths 3 and 6 creak around with the horn.
You pull, and the horn slides out a little.
You pull, and the horn slides out a little.
You pull, and the horn slides out a little.
You pull, and the horn slides out a little.
You twist right, and depth 2 creaks around with the horn.
You pull, and the horn slides out a little.
You twist right, and depth 3 creaks around with the horn.
You pull, and the horn slides out a little.
You twist left, and depths 2 and 3 creak around with the horn.
You push, and the horn sinks deeper.
You twist right, and depth 3 creaks around with the horn.
You push, and the horn sinks deeper.
You twist left, and depth 2 creaks around with the horn.
You pull, and the horn slides out a little.
You twist right, and depth 3 creaks around with the horn.
You pull, and the horn slides out a little.
You twist left, and depths 2 and 3 creak around with the horn.
You push, and the horn sinks deeper.
You twist right, and depth 3 creaks around with the horn.
You push, and the horn sinks deeper.
You twist left, and depth 2 creaks around with the horn.
You push, and the horn sinks deeper.
You twist left, and depths 3 and 6 creak around with the horn.
You twist left, and depths 3 and 6 creak around with the horn.
You push, and the horn sinks deeper.
You twist right, and depth 6 creaks around with the horn.
You pull, and the horn slides out a little.
You twist right, and depths 3 and 6 creak around with the horn.
You pull, and the horn slides out a little.

   open air                  @
   open air
    depth 1  | ? ? ? ? ? . . ? |
    depth 2  ( ? . ? . ? @ ? ? )
    depth 3  ( ? ? ? . . . ? . )
    depth 4  | ? ? ? . @ . ? ? |
    depth 5  | ? ? . @ . ? ? ? |
    depth 6  ( ? ? . . . ? ? ? )
    depth 7  | ? . . . ? ? ? ? |
    depth 8  | ? ? . . . ? ? ? |
    depth 9  | ? ? . . ? ? ? ? |
   depth 10  | ? ? ? ? ? ? ? ? |
  heartwood  + - - - - - - - - +
pull: open   push: open   left: open   right: open

> name deep
This place is now deep.

> go home
You walk 30 moves: sasawddwdwawdsasdwawdsasassssd.

    depth 1  | ? ? ? ? ? . . ? |
    depth 2  ( . ? ? ? . ? . ? )
    depth 3  ( ? ? ? . . . ? @ )
    depth 4  | ? ? ? . . . ? ? |
    depth 5  | ? ? . . . ? ? ? |
    depth 6  ( ? ? ? . . @ ? ? )
    depth 7  | ? . . . ? ? ? ? |
    depth 8  | ? ? . . @ ? ? ? |
    depth 9  | ? ? . @ ? ? ? ? |
   depth 10  | ? ? ? ? ? ? ? ? |
  heartwood  + - - - - - - - - +
pull: untried   push: untried   left: open   right: untried

> places
deep: 30 moves away
home: here

> go deep
You walk 30 moves: awwwwdwdwasdsawdwasdsasaasdwdw.

   open air                  @
   open air
    depth 1  | ? ? ? ? ? . . ? |
    depth 2  ( ? . ? . ? @ ? ? )
    depth 3  ( ? ? ? . . . ? . )
    depth 4  | ? ? ? . @ . ? ? |
    depth 5  | ? ? . @ . ? ? ? |
    depth 6  ( ? ? . . . ? ? ? )
    depth 7  | ? . . . ? ? ? ? |
    depth 8  | ? ? . . . ? ? ? |
    depth 9  | ? ? . . ? ? ? ? |
   depth 10  | ? ? ? ? ? ? ? ? |
  heartwood  + - - - - - - - - +
pull: open   push: open   left: open   right: open

> wdwasdwwww
You pull, and the horn slides out a little.
You twist right, and depth 3 creaks around with the horn.
You pull, and the horn slides out a little.
You twist left, and depths 2 and 3 creak around with the horn.
You push, and the horn sinks deeper.
You twist right, and depth 3 creaks around with the horn.
You pull, and the horn slides out a little.
You pull, and the horn slides out a little.
You pull, and the horn slides out a little.
You pull, and the horn slides out a little.
Pop! The unicorn sits down hard in the bluebells, free, and glares at the oak.
Your way out took 100 moves, and the shortest takes 40.
You met solid wood 0 times, and took 0 hints.
Type new for another oak, restart to try this one again, or quit.

