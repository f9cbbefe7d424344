#!/bin/sh
# Short functions with thousands of branches get their verdicts in seconds.
set -eu
. "$(dirname "$0")/large_functions"

expect() {
  wanted=$1
  shift
  check_within 45 "$@"
  [ "$code" = "$wanted" ] || give_up "exit code $wanted"
}

seats 'a * (y + 1) >= b * (x + 1)' > count.py
expect 1 -f f -i a b --tallies 0 1
grep -qxF 'f(a=0, b=0) returns (16, 0)' report

districts 'abs(a& - b&)' "$fair" > count.py
expect 0 $pairs -o A B

districts 'abs(b& - a&)' "'tie' if x == y else 'A' if x >= y else 'B'" > count.py
expect 0 $pairs -o A B
