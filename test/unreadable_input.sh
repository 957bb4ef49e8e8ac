#!/bin/sh
# Input that can't be read is reported, and isn't taken for the end of the game.
"$PROGRAM" --number 4 < . > output 2> errors
[ $? = 1 ] && grep -q '^unicorn: ' errors
