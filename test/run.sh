#!/bin/sh
# Runs the built program, $PROGRAM, on real files.
set -eu
. "$(dirname "$0")/helpers"

printf 'def f(a, b):\n  if a != b: return "A" if a > b else "B"\n' > count.py
expect 0 'even: f' -i a b -o A B

# This has Windows line endings, and is in Latin-1.
printf '# coding: latin-1\r\ndef f(a, b):\r\n  return "Zo\353" if a >= b else "Al"\r\n' > count.py
expect 1 '3 |   return "Zoë" if a >= b else "Al"' -i a b -o Zoë Al

# This takes the whole default search.
printf 'def f(a, b):\n  if a > b + 5000: return "A"\n' > count.py
expect 3 'add up to 705 or less' -i a b -o A B

# Every election in the default search has a wrong margin, which is reported once.
printf 'def f(a, b):\n  if a > 5000: return "B"\n  return f"A by {a - b}"\n' > count.py
expect 1 'add up to 705 or less' -i a b --names A B
[ "$(grep -c '^f(' report)" = 1 ]

# Nothing that a script prints gets out, on either stream, in a whole search or in an example.
cat > count.py <<'END'
def f(a, b):
  print("SECRET", (a, None), f"{a / (a + b + 1):.1%} SECRET", sep="SECRET", end="SECRET\n")
  if a > 5000: return "recount"
  return "A" if a >= b else "B"
END
expect 1 'add up to 705 or less' -i a b -o A B
[ "$(grep SECRET report | sort -u)" = "    2 | $(sed -n 2p count.py)" ]

# Begins a function whose `lead` is how many more of these districts A has won than B has. Each
# district triples the number of branches.
count_leads() {
  district_heading "$1"
  echo '  lead = 0'
  seq "$1" | sed 's/.*/  lead += (a& > b&) - (a& < b&)/'
}

# Whoever wins more districts wins.
{
  count_leads 8
  echo '  return lead'
} > count.py
expect 0 'even: f' $(district_inputs 8) -o 1 -1 --by-sign
grep -qxF '  line 11 returns 0' report

# The result may have a name and a calculated number.
{
  count_leads 8
  cat <<'END'
  if not lead: return f"Tie, with {a1 + b1} votes in the capital"
  return f"{'Zoë' if lead > 0 else 'Al'} wins by {abs(lead)}", a1, b1
END
} > count.py
expect 0 "line 11 returns 'Tie, with <n> votes in the capital'" \
  $(district_inputs 8) --names Zoë Al --tallies 1 2

# Counting the leads in 25 districts takes too many branches.
{
  count_leads 25
  echo '  return lead'
} > count.py
expect 2 'too large to check' $(district_inputs 25) -o 1 -1 --by-sign

# Printing who leads in 25 districts adds no branches.
{
  district_heading 25
  echo '  lead = 0'
  seq 25 | sed 's/.*/  print("Lead:", (a& > b&) - (a& < b&))/'
  echo '  return a1 - b1'
} > count.py
expect 0 "isn't compared: lines $(seq -s ', ' 3 27)." $(district_inputs 25) -o 1 -1 --by-sign

# A helper of nearly the largest size is quoted to its end.
{
  echo 'def beats(x, y):'
  yes '  z = x' | head -n 49000
  printf '  return z >= y\ndef f(a, b): return "A" if beats(a, b) else "B"\n'
} > count.py
expect 1 '49002 |   return z >= y' -f f -i a b -o A B --max-votes 2

# A helper of nothing but prints is quoted to its end too, and the note has each of its lines.
{
  echo 'def beats(x, y):'
  yes '  print(f"x: {x:.1f}")' | head -n 49000
  printf '  return x >= y\ndef f(a, b): return "A" if beats(a, b) else "B"\n'
} > count.py
expect 1 '49002 |   return x >= y' -f f -i a b -o A B --max-votes 2
seq -s ', ' 2 49001 | sed "s/.*/What it prints isn't compared: lines &./" > note
sed -n 2p report | cmp - note

rm count.py
expect 2 'no such file' -i a b -o A B
