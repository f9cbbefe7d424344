// Files, command lines and defaults that can't be checked.
import server/scenarios
import ../plain_python { PlainPython }
import ../testing/command { a_and_b, check, even, refused }

test "what can't be checked exits with 2" with scenarios {
  expect check("def f(a, b):\n  for _ in a: pass") == refused("count.py:2: the function has a loop")
  expect check(even, "-i a c -o A B") == refused("the function has no parameter named c")
  expect check(even, "-i a b -i b a -o A B") == refused("--inputs b a names a parameter again")
  expect check(even, "-i a b -o A A") == refused("--outcomes 'A' 'A' names an outcome again")
  expect check(even, "-i a b").exit_code == 2
}

test "--names and --tallies take the place of --outcomes and --by-sign" with scenarios {
  answer =
    check(even, "-i a b {each("--names A B", "--tallies 0 1")} {each("-o A B", "--by-sign")}")
  expect (answer.exit_code, answer.stdout) == (2, "")
  expect answer.stderr.contains("can't be given with --outcomes or --by-sign")
}

// In UTF-7, `+AA0-` ends the comment's line, so `python count.py` gives a tie to A.
test "a file whose encoding can hide a line is refused" with scenarios {
  (encoding, comment) = each(
    ("utf-7", "+AA0-    if a == b: return 'A'"),
    ("unicode_escape", "{"\\n".repeat(9)}    if a == b: return 'A'"),
    ("idna", "Counts."),
  )
  source = "# coding: {encoding}\n{even.replace("b):", "b):  # {comment}")}"
  expect check(source) == refused(
    "count.py:1: the encoding {encoding} isn't supported, as it changes what ASCII characters mean"
  )
}

// `winner(3, 3)` gives the tie to A.
test "a default that favors one candidate is refused" with scenarios {
  source = even.replace("b):", "b, a_postal=1, b_postal=0):\n    a += a_postal\n    b += b_postal")
  expect check(source, "{a_and_b} -i a_postal b_postal") == refused(
    "count.py:1: a_postal and b_postal have different defaults, which may favor one candidate"
  )
}

test "an even function is even in a call that leaves out a pair of inputs" with scenarios {
  a2 = each("", "=0", "=1", "=True")
  b2 = each("", "=0", "=1")
  heading = each(
    "a1, b1, *, a2{a2}, c=2, b2{b2}",
    "a1, b1, c=1, /, a2{if a2 == "" { "=2" } else { a2 }}, *, b2{b2}",
    "a1=0, b1=0, c=1, *, b2{b2}, a2{a2}",
  )
  source = "def f({heading}):\n  x = a1 + a2 - b1 - b2\n  if x: return 'A' if x > 0 else 'B'"

  // A tie returns None, and a call that needs the pair raises an exception.
  is_even = PlainPython.evaluate(source, ["f(3, 3)"])[0] is not "returns 'A'" | "returns 'B'"
  expect check(source, "-i a1 b1 -i a2 b2 -o A B").exit_code == if is_even { 0 } else { 2 }
}

test "a tuple that's built up too deeply is refused" with scenarios {
  deep = "def f(a, b):\n  x = y = 1\n{"  x = x,; y = y,\n".repeat(1100)}"

  // Python can't compare the two, so this raises an exception for A alone.
  compares = "{deep}  if a > b and x == y: pass\n  if a != b: return 'A' if a > b else 'B'"
  returns = "{deep}  return x if a else 'A'"
  expect check(each(compares, returns)) == refused("count.py:53: this tuple is nested too deeply")
}

test "a tuple of any depth is reported whole or refused, however it's built" with scenarios {
  depth = each(50, 51, 199, 400, 1100)
  step = each("x = x,", "x = 0, x", "x = wrap(x)", "x = x or 0, 0")
  source = "def wrap(x): return x,\ndef f(a, b):\n  x = 1\n{"  {step}\n".repeat(depth)}  return x if a else 'A'"
  answer = check(source, "-f f {a_and_b}")
  if answer.exit_code == 2 {
    expect answer.stderr.ends_with("nested too deeply\n") and depth > 50
  } else {
    python = PlainPython.evaluate(source, ["f(1, 0)"])[0]
    expect answer.exit_code == 1 and answer.stdout.contains("f(a=1, b=0) {python}\n")
  }
}
