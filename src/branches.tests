import ./testing/samples
import ./script { Script }

// Lists the branches of a function of a and b. Its body starts at line 2.
fn listed(body: Str) -> List<Text> {
  function = samples.load("a, b", body).function()
  find(function, function.parameters).map(branch => {
    "{branch.when}: line {branch.ending.line} {branch.ending.summary()}"
  })
}

test "each branch has its simplified conditions" {
  expect listed("if a > b: return 'A'\nelif b > a: return 'B'\nreturn 'tie'")
    == ["b > a: line 3 returns 'B'", "a > b: line 2 returns 'A'", "a == b: line 4 returns 'tie'"]
}

test "variables are replaced by what they hold" {
  expect listed("lead = a - b\nlead *= 2\nreturn lead > 3")
    == ["b + 1 >= a: line 4 returns False", "a >= b + 2: line 4 returns True"]
}

test "True and False count as 1 and 0" {
  expect listed("return (a > b) - (a < b)")
    == ["b > a: line 2 returns -1", "a == b: line 2 returns 0", "a > b: line 2 returns 1"]
}

test "`and` and `or` give an operand, and stop early" {
  expect listed("return a > b and 'A' or 'B'")
    == ["b >= a: line 2 returns 'B'", "a > b: line 2 returns 'A'"]
  expect listed("return None and 1 + 'x'") == ["True: line 2 returns None"]
}

test "running off the end returns None" {
  expect listed("if a > b:\n  return 'A'")
    == ["a > b: line 3 returns 'A'", "b >= a: line 2 returns None"]
}

test "exceptions are outcomes" {
  expect listed("assert a > b\nraise Tie()")
    == ["b >= a: line 2 raises an exception", "a > b: line 3 raises an exception"]
  expect listed("if a > b: winner = 'A'\nreturn winner")
    == ["b >= a: line 3 raises an exception", "a > b: line 3 returns 'A'"]
}

test "a tally isn't an outcome, and text isn't a number" {
  expect listed("return a - b") fails Refusal { line: some(2), .. }
  expect listed("if a:\n  return 'A' * b") fails Refusal { line: some(3), .. }
  expect listed("return a < None") fails Refusal { line: some(2), .. }
}

// `-x` is followed as `0 - x`, which would lose the sign of a zero.
test "a calculated float isn't an outcome, even if it's fixed" {
  expect listed("x = 0.0\nreturn -x") fails Refusal { line: some(3), .. }
}

test "division rounds down, and raises an exception for zero" {
  expect listed("return -7 // 2 * 10 + -7 % 2") == ["True: line 2 returns -39"]
  expect listed("return 1 % 0") == ["True: line 2 raises an exception"]
  expect listed("x = a // b").has("b == 0: line 2 raises an exception")
}

test "a print divides a branch only if it may raise an exception" {
  values = "a > b, 'A' if a else 'B', max(a, b) // 2, f'\{abs(a - b) / 3:.1f} \{cmp(a, 7)}'"
  expect listed("print({values})\nreturn 'tie'") == ["True: line 3 returns 'tie'"]
  expect listed("print({values}, capped(a))\nreturn 'tie'") == [
    "0 > a: line 2 raises an exception",
    "a >= 4: line 3 returns 'tie'",
    "a >= 0 and 3 >= a: line 3 returns 'tie'",
  ]
}

test "tuples are compared item by item" {
  expect listed("return (a, 'A') > (b, 'B')")
    == ["b > a: line 2 returns False", "a == b: line 2 returns False", "a > b: line 2 returns True"]
  expect listed("return (1, None) == (1, None) != (1,) < (1, 0)") == ["True: line 2 returns True"]
}

test "tuples are unpacked, indexed and returned" {
  expect listed("a, (b, c) = 1, (a, 'C')\nreturn (c, b, a)[-1], (c,)")
    == ["True: line 3 returns (1, ('C',))"]
  expect listed("a, b = 1, 2, 3") == ["True: line 2 raises an exception"]
  expect listed("return 'A', a - b") fails Refusal { line: some(2), .. }
  expect listed("return ('A', 'B')[a]") fails Refusal { line: some(2), .. }
}

test "an operation that isn't understood is refused, with its line" {
  statement = each(
    "x, y = a",
    "x = a in b",
    "x = 'A' in 'AB'",
    "x = abs('A')",
    "x = int('1')",
    "x = max(a)",
    "x = round(a, -1)",
    "x = round(a, b)",
    "x = round(a, 1.0)",
    "x = round('A', 1)",
    "x = sum((a,), b)",
    "x = (a,) + (b,)",
    "x = 'AB'[0]",
    "x = 'A' + a",
    "x = +'A'",
    "x = 'A' - 'B'",
    "x = '%d' % a",
    "x = sum(('A', 'B'))",
    "x = str()",
    "x = str(a / 2)",
    "x = f'\{0.5}'",
    "x = f'\{a > 1}'",
    "x = f'\{None}'",
    "x = f'\{a, b}'",
    "print(str(0.5))",
    "print('A' + f'\{None}')",
    "print(f'\{None:.1f}')",
    "print(f'\{(a, b):.1%}')",
    "print(f'\{str(a):.1f}')",
    "print(f'\{a if b else None:.1f}')",
  )
  expect listed("if a > b:\n  {statement}\nreturn 'A'") fails Refusal { line: some(3), .. }
}

test "text is built from text and whole numbers" {
  expect listed("x = 'A' if a else 'B'\nx += f' by \{LIMIT - 5}' + str(a - a)\nreturn f'\{x}!'")
    .has("a == 0: line 4 returns 'B by -20!'")
  expect listed("x = f'A by \{a - b}'\nreturn (x, 'A')[1]") == ["True: line 3 returns 'A'"]
  expect listed("return f'A by \{a - b}'") fails Refusal { line: some(2), .. }
}

test "text that holds a calculated number can't be compared or tested" {
  statement = each(
    "if x: pass",
    "assert x",
    "y = not x",
    "y = x or 'A'",
    "y = x == x",
    "y = 'A' < x",
    "y = x != 1",
    "y = x is None",
    "y = x in ('A', 'B')",
    "y = 'A' in (x,)",
    "y = (a, x) > (b, 'A')",
    "y = max('A', x)",
  )
  expect listed("x = 'by ' + str(a)\n{statement}") fails Refusal {
    line: some(3),
    message: "text that holds a calculated number can't be compared or tested",
  }
}

test "a helper with a builtin's name is followed in its place" {
  source = "def max(x, y): return x\ndef f(): return max(1, 2)"
  found = find(Script.load(source, "f", by_sign: false, passed: []).function(), [])
  expect found.map(branch => branch.ending.summary()) == ["returns 1"]
}
