#!/bin/sh
# A very long line of moves is played to its end, and bytes that aren't text are only a mistake.
set -e

{ echo w; yes da | head -n 200000 | tr -d '\n'; printf '\n\377\000\nhint\n'; } > input
"$PROGRAM" --number 4 < input > output
[ "$(grep -c '^You twist' output)" = 400000 ]
grep -q "^That isn't a command" output
grep -q '^Hint: twist right twice. Freedom is 13 moves away.$' output
