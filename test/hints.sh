#!/bin/bash
# Plays the built program through pipes, answering each line as it arrives. Following the hints has
# to free the unicorn by a shortest way, at every age.
set -e

follow_hints() {
  coproc game { timeout 50 "$PROGRAM" --age "$1" --number "$2"; }
  local pid=$game_PID line times is_shortest=no
  exec 3<&"${game[0]}" 4>&"${game[1]}"
  while read -r line <&3; do
    case $line in
      "pull: "*) echo hint >&4 ;;
      "Hint: "*)
        [[ $line =~ (pull|push|left|right)\ (once|twice|[0-9]+) ]]
        case ${BASH_REMATCH[2]} in
          once) times=1 ;;
          twice) times=2 ;;
          *) times=${BASH_REMATCH[2]} ;;
        esac
        echo $(for _ in $(seq "$times"); do echo "${BASH_REMATCH[1]}"; done) >&4
        ;;
      *resists*) echo "$1 oak $2: a hinted move was blocked" >&2; exit 1 ;;
      *"none is shorter.") is_shortest=yes ;;
      "Type new "*) echo quit >&4 ;;
    esac
  done
  wait "$pid"
  [ $is_shortest = yes ] || { echo "$1 oak $2: the hints gave no shortest way out" >&2; exit 1; }
}

for age in young old ancient; do
  for number in 0 1 2 3 9999 72057594037927936; do follow_hints $age $number; done
done
