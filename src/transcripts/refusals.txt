$ --age young --number 4
THE UNICORN AND THE OAK

A unicorn has charged an oak, and is stuck fast. Ease its horn out.
Each ridge on the horn needs a notch to pass through, and the notches are hidden.
Type pull, push, left or right (or w, s, a, d), or else hint, help or quit.

This is young oak 4. Its shortest way out takes 14 moves.
@ ridge   . notch   # wood   ? unknown   ( ) loose layer

    depth 1  | @ ? ? ? ? ? ? ? |
    depth 2  ( ? ? ? ? ? ? ? ? )
    depth 3  | ? ? ? ? ? ? ? ? |
    depth 4  | ? ? ? ? ? ? @ ? |
    depth 5  | ? ? ? ? ? ? ? ? |
  heartwood  + - - - - - - - - +
pull: untried   push: untried   left: untried   right: untried

> go
After name, forget or go comes one name of 1 to 20 letters.

> go to fork
After name, forget or go comes one name of 1 to 20 letters.

> name a1
After name, forget or go comes one name of 1 to 20 letters.

> name xxxxxxxxxxxxxxxxxxxxx
After name, forget or go comes one name of 1 to 20 letters.

> name xxxxxxxxxxxxxxxxxxxx
This place is now xxxxxxxxxxxxxxxxxxxx.

> name out
The names out and untried are taken.

> forget untried
The names out and untried are taken.

> go fork
No place is named fork.

> forget fork
No place is named fork.

> name pull
This place is now pull.

> w
You pull, and the horn slides out a little.

   open air    @
    depth 1  | . ? ? ? ? ? ? ? |
    depth 2  ( ? ? ? ? ? ? ? ? )
    depth 3  | ? ? ? ? ? ? @ ? |
    depth 4  | ? ? ? ? ? ? . ? |
    depth 5  | ? ? ? ? ? ? ? ? |
  heartwood  + - - - - - - - - +
pull: untried   push: open   left: untried   right: untried

> name pull
This place is now pull.

> name b
This place is now b.

> places
b: here
pull: here
xxxxxxxxxxxxxxxxxxxx: 1 move away

> forget b
You forget b.

> new young 4
This is young oak 4. Its shortest way out takes 14 moves.
@ ridge   . notch   # wood   ? unknown   ( ) loose layer

    depth 1  | @ ? ? ? ? ? ? ? |
    depth 2  ( ? ? ? ? ? ? ? ? )
    depth 3  | ? ? ? ? ? ? ? ? |
    depth 4  | ? ? ? ? ? ? @ ? |
    depth 5  | ? ? ? ? ? ? ? ? |
  heartwood  + - - - - - - - - +
pull: untried   push: untried   left: untried   right: untried

> places
No place has a name.

> go pull
No place is named pull.

