// What the player may call a place, and where they may ask to walk.

pub type Name = Text where 1 <= it.size <= 20 and it.bytes.all(letter => letter is 'a'..='z')

pub type Destination = named(Name) | untried | out
