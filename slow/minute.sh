#!/bin/sh
# However a large function is written, it gets its verdict or is refused after a minute's matching.
# This takes minutes, so run it by hand, in an empty folder, with the built program in $PROGRAM.
set -eu
. "$(dirname "$0")/../test/helpers"
time_limit=90

expect_or_refusal() {
  wanted=$1 text=$2
  shift 2
  check "$@"
  gave "$wanted" "$text" || gave 2 'too large to check' ||
    give_up "exit code $wanted and \"$text\", or a refusal"
}

for gap in 'abs(b& - a&)' 'max(a& - b&, b& - a&)' '(a& - b& if a& > b& else b& - a&)'; do
  recount_if_close "$gap" "$fair_result" > count.py
  expect_or_refusal 0 'even: f' $(district_inputs 11) -o A B

  # The tie is out of the search's reach.
  recount_if_close "$gap" "'A' if x >= y else 'B'" > count.py
  expect_or_refusal 3 'undecided: f' $(district_inputs 11) -o A B --max-votes 2
done

for next in 'a * (y + 1) > b * (x + 1)' 'a * (2 * y + 1) >= b * (x + 1)' 'a * y >= b * x'; do
  share_seats "$next" > count.py
  expect_or_refusal 1 'biased: f' -f f -i a b --tallies 0 1
done
