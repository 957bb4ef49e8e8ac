#!/bin/bash
# A number always gives the same oak, and its shortest way out is as long as README.md says.
# The lengths are from the first version. They tell many more oaks apart than the tests can draw.
set -e

check_age() {
  local age=$1 low=$2 high=$3 expected=$4 number length lengths=()
  for number in $(seq 1 "$(wc -w <<< "$expected")"); do
    [[ $("$PROGRAM" --age "$age" --number "$number" < /dev/null) =~ takes\ ([0-9]+)\ moves ]]
    length=${BASH_REMATCH[1]}
    (( low <= length && length <= high )) || { echo "$age oak $number takes $length" >&2; exit 1; }
    lengths+=("$length")
  done
  [ "${lengths[*]}" = "$expected" ] || { echo "$age oaks now take ${lengths[*]}" >&2; exit 1; }
}

check_age young 12 16 "12 12 12 14 12 12 12 12 12 12 13 12 12 12 14 16 12 13 14 12 15 13 12 12"
check_age old 22 29 "29 26 23 23 25 24 27 29 23 25 26 25 23 29 23 22 25 22 26 23 22 22 25 24"
check_age ancient 40 53 "47 52 41 41 44 43 40 41 47 50 52 42 46 42 40 45 44 46 40 47 49 52 45 47"
