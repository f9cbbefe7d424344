#!/bin/sh
# Runs the built program, $PROGRAM, on real files.
set -eu

# Checks count.py, and expects this exit code and a report that has this text.
expect() {
  wanted=$1 text=$2
  shift 2
  code=0
  "$PROGRAM" count.py "$@" > report 2>&1 || code=$?
  if [ "$code" != "$wanted" ] || ! grep -qF -- "$text" report; then
    echo "expected exit code $wanted and \"$text\", but got $code:"
    cat count.py report
    exit 1
  fi
}

printf 'def f(a, b):\n  if a != b: return "A" if a > b else "B"\n' > count.py
expect 0 'even: f' -i a b -o A B

# This has Windows line endings, and is in Latin-1.
printf '# coding: latin-1\r\ndef f(a, b):\r\n  return "Zo\353" if a >= b else "Al"\r\n' > count.py
expect 1 '3 |   return "Zoë" if a >= b else "Al"' -i a b -o Zoë Al

# This takes the whole default search.
printf 'def f(a, b):\n  if a > b + 5000: return "A"\n' > count.py
expect 3 'add up to 705 or less' -i a b -o A B

# So does this, and every election has a wrong margin, which is reported once.
printf 'def f(a, b):\n  if a > 5000: return "B"\n  return f"A by {a - b}"\n' > count.py
expect 1 'add up to 705 or less' -i a b --names A B
[ "$(grep -c '^f(' report)" = 1 ]

# Nothing that a script prints gets out, on either stream, in a whole search or in an example.
cat > count.py <<'END'
def f(a, b):
  print("SECRET", (a, None), f"{a / (a + b + 1):.1%} SECRET", sep="SECRET", end="SECRET\n")
  if a > 5000: return "recount"
  return "A" if a >= b else "B"
END
expect 1 'add up to 705 or less' -i a b -o A B
[ "$(grep SECRET report | sort -u)" = "    2 | $(sed -n 2p count.py)" ]

# Whoever wins more districts wins. Each district triples the number of branches.
districts() {
  parameters= pairs= body=
  for n in $(seq "$1"); do
    parameters="${parameters}a$n, b$n, "
    pairs="$pairs -i a$n b$n"
    body="$body  lead += (a$n > b$n) - (a$n < b$n)\n"
  done
  printf "def f($parameters):\n  lead = 0\n$body  return lead\n" > count.py
}

districts 8
expect 0 'even: f' $pairs -o 1 -1 --by-sign
grep -qxF '  line 11 returns 0' report

# The same, with a name and a calculated number in the result.
sed -i '$d' count.py
cat >> count.py <<'END'
  if not lead: return f"Tie, with {a1 + b1} votes in the capital"
  return f"{'Zoë' if lead > 0 else 'Al'} wins by {abs(lead)}", a1, b1
END
expect 0 "line 11 returns 'Tie, with <n> votes in the capital'" $pairs --names Zoë Al --tallies 1 2

districts 25
expect 2 'too large to check' $pairs -o 1 -1 --by-sign

# Printing who leads in each of those adds no branches.
sed -i 's/lead += \(.*\)/print("Lead:", \1)/; s/return lead/return a1 - b1/' count.py
expect 0 "isn't compared: lines $(seq -s ', ' 3 27)." $pairs -o 1 -1 --by-sign

# A helper of nearly the largest size is quoted to its end.
{
  echo 'def beats(x, y):'
  yes '  z = x' | head -n 49000
  printf '  return z >= y\ndef f(a, b): return "A" if beats(a, b) else "B"\n'
} > count.py
expect 1 '49002 |   return z >= y' -f f -i a b -o A B --max-votes 2

# So is one that does nothing but print, and the note has each of its lines.
sed -i 's/z = x/print(f"x: {x:.1f}")/; s/return z/return x/' count.py
expect 1 '49002 |   return x >= y' -f f -i a b -o A B --max-votes 2
seq -s ', ' 2 49001 | sed "s/.*/What it prints isn't compared: lines &./" > note
sed -n 2p report | cmp - note

rm count.py
expect 2 'no such file' -i a b -o A B
