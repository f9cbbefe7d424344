#!/bin/sh
# Short functions with thousands of branches get their verdicts in seconds.
set -eu
. "$(dirname "$0")/helpers"
time_limit=45

share_seats 'a * (y + 1) >= b * (x + 1)' > count.py
expect 1 'biased: f' -f f -i a b --tallies 0 1
grep -qxF 'f(a=0, b=0) returns (16, 0)' report

recount_if_close 'abs(a& - b&)' "$fair_result" > count.py
expect 0 'even: f' $(district_inputs 11) -o A B

recount_if_close 'abs(b& - a&)' "'tie' if x == y else 'A' if x >= y else 'B'" > count.py
expect 0 'even: f' $(district_inputs 11) -o A B
