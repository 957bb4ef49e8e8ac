$ --age young --number 3
THE UNICORN AND THE OAK

A unicorn has charged an oak, and is stuck fast. Ease its horn out.
Each ridge on the horn needs a notch to pass through, and the notches are hidden.
Type pull, push, left or right (or w, s, a, d), or else hint, help or quit.

This is young oak 3. Its shortest way out takes 12 moves.
@ ridge   . notch   # wood   ? unknown   ( ) loose layer

    depth 1  | ? ? @ ? ? ? ? ? |
    depth 2  | ? ? ? ? ? ? ? ? |
    depth 3  | ? ? ? ? ? ? ? ? |
    depth 4  ( ? ? ? ? ? @ ? ? )
    depth 5  | ? ? ? ? ? ? ? ? |
  heartwood  + - - - - - - - - +
pull: untried   push: untried   left: untried   right: untried

> w
You pull, but depth 3 resists.

    depth 1  | ? ? @ ? ? ? ? ? |
    depth 2  | ? ? ? ? ? ? ? ? |
    depth 3  | ? ? ? ? ? # ? ? |
    depth 4  ( ? ? ? ? ? @ ? ? )
    depth 5  | ? ? ? ? ? ? ? ? |
  heartwood  + - - - - - - - - +
pull: wood at 3   push: untried   left: untried   right: untried

> s
You push, but depth 2 resists.

    depth 1  | ? ? @ ? ? ? ? ? |
    depth 2  | ? ? # ? ? ? ? ? |
    depth 3  | ? ? ? ? ? # ? ? |
    depth 4  ( ? ? ? ? ? @ ? ? )
    depth 5  | ? ? ? ? ? ? ? ? |
  heartwood  + - - - - - - - - +
pull: wood at 3   push: wood at 2   left: untried   right: untried

> a
You twist left, but depth 1 resists.

    depth 1  | ? # @ ? ? ? ? ? |
    depth 2  | ? ? # ? ? ? ? ? |
    depth 3  | ? ? ? ? ? # ? ? |
    depth 4  ( ? ? ? ? ? @ ? ? )
    depth 5  | ? ? ? ? ? ? ? ? |
  heartwood  + - - - - - - - - +
pull: wood at 3   push: wood at 2   left: wood at 1   right: untried

> d
You twist right, and depth 4 creaks around with the horn.

    depth 1  | ? # . @ ? ? ? ? |
    depth 2  | ? ? # ? ? ? ? ? |
    depth 3  | ? ? ? ? ? # ? ? |
    depth 4  ( ? ? ? ? ? ? @ ? )
    depth 5  | ? ? ? ? ? ? ? ? |
  heartwood  + - - - - - - - - +
pull: untried   push: untried   left: open   right: untried

> w
You pull, and the horn slides out a little.

   open air          @
    depth 1  | ? # . . ? ? ? ? |
    depth 2  | ? ? # ? ? ? ? ? |
    depth 3  | ? ? ? ? ? # @ ? |
    depth 4  ( ? ? ? ? ? ? . ? )
    depth 5  | ? ? ? ? ? ? ? ? |
  heartwood  + - - - - - - - - +
pull: untried   push: open   left: wood at 3   right: untried

> w
You pull, but depth 2 resists.

   open air          @
    depth 1  | ? # . . ? ? ? ? |
    depth 2  | ? ? # ? ? ? # ? |
    depth 3  | ? ? ? ? ? # @ ? |
    depth 4  ( ? ? ? ? ? ? . ? )
    depth 5  | ? ? ? ? ? ? ? ? |
  heartwood  + - - - - - - - - +
pull: wood at 2   push: open   left: wood at 3   right: untried

> d
You twist right, and the horn turns.

   open air            @
    depth 1  | ? # . . ? ? ? ? |
    depth 2  | ? ? # ? ? ? # ? |
    depth 3  | ? ? ? ? ? # . @ |
    depth 4  ( ? ? ? ? ? ? . ? )
    depth 5  | ? ? ? ? ? ? ? ? |
  heartwood  + - - - - - - - - +
pull: untried   push: untried   left: open   right: untried

> w
You pull, and the horn slides out a little.

   open air            @
   open air
    depth 1  | ? # . . ? ? ? ? |
    depth 2  | ? ? # ? ? ? # @ |
    depth 3  | ? ? ? ? ? # . . |
    depth 4  ( ? ? ? ? ? ? . ? )
    depth 5  | ? ? ? ? ? ? ? ? |
  heartwood  + - - - - - - - - +
pull: untried   push: open   left: wood at 2   right: untried

> w
You pull, but depth 1 resists.

   open air            @
   open air
    depth 1  | ? # . . ? ? ? # |
    depth 2  | ? ? # ? ? ? # @ |
    depth 3  | ? ? ? ? ? # . . |
    depth 4  ( ? ? ? ? ? ? . ? )
    depth 5  | ? ? ? ? ? ? ? ? |
  heartwood  + - - - - - - - - +
pull: wood at 1   push: open   left: wood at 2   right: untried

> d
You twist right, and the horn turns.

   open air              @
   open air
    depth 1  | ? # . . ? ? ? # |
    depth 2  | @ ? # ? ? ? # . |
    depth 3  | ? ? ? ? ? # . . |
    depth 4  ( ? ? ? ? ? ? . ? )
    depth 5  | ? ? ? ? ? ? ? ? |
  heartwood  + - - - - - - - - +
pull: untried   push: untried   left: open   right: untried

> w
You pull, but depth 1 resists.

   open air              @
   open air
    depth 1  | # # . . ? ? ? # |
    depth 2  | @ ? # ? ? ? # . |
    depth 3  | ? ? ? ? ? # . . |
    depth 4  ( ? ? ? ? ? ? . ? )
    depth 5  | ? ? ? ? ? ? ? ? |
  heartwood  + - - - - - - - - +
pull: wood at 1   push: untried   left: open   right: untried

> s
You push, but depth 3 resists.

   open air              @
   open air
    depth 1  | # # . . ? ? ? # |
    depth 2  | @ ? # ? ? ? # . |
    depth 3  | # ? ? ? ? # . . |
    depth 4  ( ? ? ? ? ? ? . ? )
    depth 5  | ? ? ? ? ? ? ? ? |
  heartwood  + - - - - - - - - +
pull: wood at 1   push: wood at 3   left: open   right: untried

> d
You twist right, and the horn turns.

   open air                @
   open air
    depth 1  | # # . . ? ? ? # |
    depth 2  | . @ # ? ? ? # . |
    depth 3  | # ? ? ? ? # . . |
    depth 4  ( ? ? ? ? ? ? . ? )
    depth 5  | ? ? ? ? ? ? ? ? |
  heartwood  + - - - - - - - - +
pull: wood at 1   push: untried   left: open   right: wood at 2

> s
You push, and the horn sinks deeper.

   open air                @
    depth 1  | # # . . ? ? ? # |
    depth 2  | . . # ? ? ? # . |
    depth 3  | # @ ? ? ? # . . |
    depth 4  ( ? ? ? ? ? ? . ? )
    depth 5  | ? ? ? ? ? ? ? ? |
  heartwood  + - - - - - - - - +
pull: open   push: untried   left: wood at 3   right: untried

> s
You push, but depth 4 resists.

   open air                @
    depth 1  | # # . . ? ? . # |
    depth 2  | . . # ? ? ? # . |
    depth 3  | # @ ? ? ? # . . |
    depth 4  ( ? # ? ? ? ? . ? )
    depth 5  | ? ? ? ? ? ? ? ? |
  heartwood  + - - - - - - - - +
pull: open   push: wood at 4   left: wood at 3   right: untried

> d
You twist right, and the horn turns.

   open air                  @
    depth 1  | # # . . ? ? . # |
    depth 2  | . . # ? ? ? # . |
    depth 3  | # . @ ? ? # . . |
    depth 4  ( ? # ? ? ? ? . ? )
    depth 5  | ? ? ? ? ? ? ? ? |
  heartwood  + - - - - - - - - +
pull: wood at 2   push: wood at 1   left: open   right: untried

> d
You twist right, and the horn turns.

   open air    @
    depth 1  | # # . . ? ? . # |
    depth 2  | . . # ? ? ? # . |
    depth 3  | # . . @ ? # . . |
    depth 4  ( ? # ? ? ? ? . ? )
    depth 5  | ? ? ? ? ? ? ? ? |
  heartwood  + - - - - - - - - +
pull: untried   push: wood at 1   left: open   right: untried

> w
You pull, and the horn slides out a little.

   open air    @
   open air
    depth 1  | # # . . ? ? . # |
    depth 2  | . . # @ ? ? # . |
    depth 3  | # . . . ? # . . |
    depth 4  ( ? # ? ? ? ? . ? )
    depth 5  | ? ? ? ? ? ? ? ? |
  heartwood  + - - - - - - - - +
pull: open   push: open   left: wood at 2   right: untried

> d
You twist right, and the horn turns.

   open air      @
   open air
    depth 1  | # # . . ? ? . # |
    depth 2  | . . # . @ ? # . |
    depth 3  | # . . . ? # . . |
    depth 4  ( ? # ? ? ? ? . ? )
    depth 5  | ? ? ? ? ? ? ? ? |
  heartwood  + - - - - - - - - +
pull: untried   push: untried   left: open   right: untried

> w
You pull, but depth 1 resists.

   open air      @
   open air
    depth 1  | # # . . # ? . # |
    depth 2  | . . # . @ ? # . |
    depth 3  | # . . . ? # . . |
    depth 4  ( ? # ? ? ? ? . ? )
    depth 5  | ? ? ? ? ? ? ? ? |
  heartwood  + - - - - - - - - +
pull: wood at 1   push: untried   left: open   right: untried

> s
You push, but depth 3 resists.

   open air      @
   open air
    depth 1  | # # . . # ? . # |
    depth 2  | . . # . @ ? # . |
    depth 3  | # . . . # # . . |
    depth 4  ( ? # ? ? ? ? . ? )
    depth 5  | ? ? ? ? ? ? ? ? |
  heartwood  + - - - - - - - - +
pull: wood at 1   push: wood at 3   left: open   right: untried

> d
You twist right, but depth 2 resists.

   open air      @
   open air
    depth 1  | # # . . # ? . # |
    depth 2  | . . # . @ # # . |
    depth 3  | # . . . # # . . |
    depth 4  ( ? # ? ? ? ? . ? )
    depth 5  | ? ? ? ? ? ? ? ? |
  heartwood  + - - - - - - - - +
pull: wood at 1   push: wood at 3   left: open   right: wood at 2

> go untried
You walk 5 moves: awwdd.

   open air        @
   open air
   open air
   open air              @
    depth 1  | # # . . # ? . # |
    depth 2  | . . # . . # # . |
    depth 3  | # . . . # # . . |
    depth 4  ( ? # ? ? ? ? . ? )
    depth 5  | ? ? ? ? ? ? ? ? |
  heartwood  + - - - - - - - - +
pull: free   push: untried   left: open   right: open

> s
You push, and the horn sinks deeper.

   open air        @
   open air
   open air
    depth 1  | # # . . # @ . # |
    depth 2  | . . # . . # # . |
    depth 3  | # . . . # # . . |
    depth 4  ( ? # ? ? ? ? . ? )
    depth 5  | ? ? ? ? ? ? ? ? |
  heartwood  + - - - - - - - - +
pull: open   push: wood at 2   left: wood at 1   right: open

> go untried
You walk 14 moves: waasssaawaasas.

    depth 1  | # # . @ # . . # |
    depth 2  | . . # . . # # . |
    depth 3  | # . . . # # . . |
    depth 4  ( ? # ? ? ? ? @ ? )
    depth 5  | ? ? ? ? ? ? ? ? |
  heartwood  + - - - - - - - - +
pull: open   push: untried   left: open   right: wood at 1

> s
You push, and the horn sinks deeper.

    depth 1  | # # . . # . . # |
    depth 2  | . . # @ . # # . |
    depth 3  | # . . . # # . . |
    depth 4  ( ? # ? ? ? ? . ? )
    depth 5  | ? ? ? ? ? ? @ ? |
  heartwood  + - - - - - - - - +
pull: open   push: heartwood   left: wood at 2   right: untried

> d
You twist right, and the horn turns.

    depth 1  | # # . . # . . # |
    depth 2  | . . # . @ # # . |
    depth 3  | # . . . # # . . |
    depth 4  ( ? # ? ? ? ? . ? )
    depth 5  | ? ? ? ? ? ? . @ |
  heartwood  + - - - - - - - - +
pull: wood at 1   push: heartwood   left: open   right: wood at 2

> go untried
The chart leaves nothing to try.

> go out
You walk 13 moves: awwdwddsddwww.
Pop! The unicorn sits down hard in the bluebells, free, and glares at the oak.
Your way out took 46 moves, and the shortest takes 12.
You met solid wood 11 times, and took 3 hints.
Type new for another oak, restart to try this one again, or quit.

