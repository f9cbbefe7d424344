# Helpers for the scripts that run the built program, $PROGRAM, on a file named count.py.

# The most seconds that one check may take. A script may set it, and 0 means that there's no limit.
time_limit=0

# Checks count.py with these options. It sets `code`, and leaves both streams in the file `report`.
check() {
  code=0
  timeout "$time_limit" "$PROGRAM" count.py "$@" > report 2>&1 || code=$?
}

# Whether the last check gave this exit code, and a report that has this text.
gave() { [ "$code" = "$1" ] && grep -qF -- "$2" report; }

give_up() {
  echo "expected $1, but got exit code $code (124 means that it took too long):"
  cat count.py report
  exit 1
}

# expect CODE TEXT OPTIONS...
expect() {
  wanted=$1 text=$2
  shift 2
  check "$@"
  gave "$wanted" "$text" || give_up "exit code $wanted and \"$text\""
}

# each_district COUNT TERM JOINT writes the term for each district, with its number for &.
each_district() { seq "$1" | sed "s/.*/$2/; \$!s/\$/$3/" | tr -d '\n'; }

# For this many districts, these write the `def` line, and the options that pair its inputs.
district_heading() { echo "def f($(each_district "$1" 'a&, b&' ', ')):"; }
district_inputs() { each_district "$1" '-i a& b&' ' '; }

# Writes a function of 11 districts. It has a recount if these gaps add up to less than 10, and
# otherwise this result of the totals x and y.
recount_if_close() {
  district_heading 11
  echo "  if $(each_district 11 "$1" ' + ') < 10: return 'recount'"
  echo "  x, y = $(each_district 11 'a&' ' + '), $(each_district 11 'b&' ' + ')"
  echo "  return $2"
}

fair_result="'A' if x > y else 'B' if y > x else 'tie'"

# Writes a function that shares out 16 seats, one at a time, with this test of whether A gets the next.
share_seats() {
  echo "def seat(a, b, x, y): return (x + 1, y) if $1 else (x, y + 1)"
  echo 'def f(a, b):'
  echo '  x, y = 0, 0'
  yes '  x, y = seat(a, b, x, y)' | head -n 16
  echo '  return x, y'
}
