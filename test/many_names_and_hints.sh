#!/bin/bash
# Charts all that can be reached of a roomy ancient oak, and names 1,000 places on the way. Then it
# lists them 100 times, and walks to each. One search for each name in a list would take minutes.
# Last, it asks for 1,000 hints from the start, where the chart now shows a shortest way out.
set -e

names=({a..j}{a..j}{a..j})
{
  for name in "${names[@]}"; do
    printf '%s\n' 'go untried' "name $name" w "go $name" s "go $name" a "go $name" d
  done
  for _ in {1..100}; do echo places; done
  printf 'go %s\n' "${names[@]}"
  echo restart
  for _ in {1..1000}; do echo hint; done
  echo 'go out'
} > input
timeout 50 "$PROGRAM" --age ancient --number 193 < input > output

grep -q '^The chart leaves nothing to try.$' output
[ "$(grep -cE '^[a-j]{3}: (here|[0-9]+ moves? away)$' output)" = 100000 ]
[ "$(grep -c '^No place' output)" = 0 ]
[ "$(grep -c '^Hint: .* Your chart shows the way.$' output)" = 1000 ]
tail -n 4 output | grep -q 'and none is shorter.$'
