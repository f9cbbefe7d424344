# Helpers for scripts that run $PROGRAM on short functions with thousands of branches.

# Checks count.py for at most this many seconds, and sets `code`.
check_within() {
  seconds=$1
  shift
  code=0
  timeout "$seconds" "$PROGRAM" count.py "$@" > report 2>&1 || code=$?
}

give_up() {
  cat count.py report
  echo "expected $1, but got exit code $code (124 means that it took too long)"
  exit 1
}

# Shares out 16 seats, one at a time, with this test of whether A gets the next.
seats() {
  echo "def seat(a, b, x, y): return (x + 1, y) if $1 else (x, y + 1)"
  echo 'def f(a, b):'
  echo '  x, y = 0, 0'
  yes '  x, y = seat(a, b, x, y)' | head -n 16
  echo '  return x, y'
}

# Writes a term for each of 11 districts, with its number for &, and this between them.
each_district() { seq 11 | sed "s/.*/$1/; \$!s/\$/$2/" | tr -d '\n'; }

pairs=$(each_district '-i a& b&' ' ')
fair="'A' if x > y else 'B' if y > x else 'tie'"

# Has a recount if these gaps add up to less than 10, and otherwise this result of the totals.
districts() {
  echo "def f($(each_district 'a&, b&' ', ')):"
  echo "  if $(each_district "$1" ' + ') < 10: return 'recount'"
  echo "  x, y = $(each_district 'a&' ' + '), $(each_district 'b&' ' + ')"
  echo "  return $2"
}
