#!/bin/sh
# However a large function is written, it gets its verdict or is refused after a minute's matching.
# This takes minutes, so run it by hand, in an empty folder, with the built program in $PROGRAM.
set -eu
. "$(dirname "$0")/../test/large_functions"

expect_or_refusal() {
  wanted=$1
  shift
  check_within 90 "$@"
  [ "$code" = "$wanted" ] || { [ "$code" = 2 ] && grep -q 'too large to check' report; } ||
    give_up "exit code $wanted, or a refusal"
}

for gap in 'abs(b& - a&)' 'max(a& - b&, b& - a&)' '(a& - b& if a& > b& else b& - a&)'; do
  districts "$gap" "$fair" > count.py
  expect_or_refusal 0 $pairs -o A B

  # The tie is out of the search's reach.
  districts "$gap" "'A' if x >= y else 'B'" > count.py
  expect_or_refusal 3 $pairs -o A B --max-votes 2
done

for next in 'a * (y + 1) > b * (x + 1)' 'a * (2 * y + 1) >= b * (x + 1)' 'a * y >= b * x'; do
  seats "$next" > count.py
  expect_or_refusal 1 -f f -i a b --tallies 0 1
done
