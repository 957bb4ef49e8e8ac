// What the player may call a place.

pub type Name = Text where 1 <= it.size <= 20 and it.bytes.all(letter => letter is 'a'..='z')
