// A function's branches, and the model, have to mean what the function does in plain Python.
import ../branches
import ../conditions { Conditions }
import ../model
import ../script { Run, Script }
import ../syntax { Function }
import ../testing/programs { Program, elections, named_program, program }
import ../testing/samples { Sample }
import ../testing/swaps { mirrored }

// Conditions print as Python, so Python can say which elections meet them.
fn meet(conditions: Conditions, all: [List<Int>]) -> List<Bool> {
  Program { body: "return {conditions}" }.results(all).map(answer => answer == "returns True")
}

// The proofs take model.stet for Python, so this compares the two. Only a claim can call the model.
fn run_beside_model(script: Script, votes: [Int], has_only_whole_numbers: Bool) -> (Function, Run) {
  tested claim match model.call(result.0, votes.map(count => model.Object.whole(count))) {
    some(object) => object == result.1.outcome.object()
    none => not has_only_whole_numbers
  }

  (script.function(), script.run([copy votes])[0])
}

fn Program.is_whole(self) -> Bool {
  ["/", "%", "0.", ".0", "WEIGHTS"].all(mark => not @body.contains(mark))
}

// Each election takes exactly one branch of each version, which ends as Python does.
fn expect_branches_match_python(drawn: Program, all: [List<Int>]) {
  Sample { script, versions, .. } = drawn.sample()
  expect meet(versions.given, all).all(is_met => is_met)
  for votes in all { _ = run_beside_model(script, votes, drawn.is_whole()) }

  for is_swapped in [false, true] {
    arguments = all.map(votes => if is_swapped { mirrored(votes) } else { copy votes })
    runs = script.run(arguments)
    expect runs.map(run => "{run.outcome}") == drawn.results(arguments)

    var times_taken = List.filled(all.size, 0)
    for branch in if is_swapped { versions.swapped } else { versions.original } {
      for at, taken in meet(branch.when, all) {
        if not taken { continue }
        times_taken[at] += 1
        expect branch.ending == runs[at].ending()
      }
    }

    expect times_taken.all(times => times == 1)
  }
}

test "any counts take exactly one branch, which ends as Python does" (seed: u64) {
  set_time_limit(120s)
  expect_branches_match_python(program(seed), elections(seed))
}

test "any counts take exactly one branch of a function that prints, which ends as Python does" (
  seed: u64,
) {
  set_time_limit(120s)
  expect_branches_match_python(program(seed).with_prints(seed), elections(seed))
}

test "the model builds the text that Python does" (seed: u64) {
  set_time_limit(120s)
  drawn = named_program(seed)
  script = drawn.script()
  for votes in elections(seed) { _ = run_beside_model(script, votes, drawn.is_whole()) }
}

// A random function may not use a piece of syntax where it matters, so each is also tried here.
test "each kind of test means what it does in Python" {
  set_time_limit(120s)
  condition = each(
    "(None if a1 > b1 else a2) is None",
    "(None if a1 > b1 else a2) is not None",
    "(None if a1 > b1 else 'x') != ('x' if c else 1)",
    "('A' if a1 else 'é') < ('B' if b1 else 'A')",
    "('A' if a1 else 'a') >= ('B' if b1 else 'A')",
    "('' if a1 else 'x') or (() if b1 else (0,))",
    "(0.0 if a1 else -0.5) or None",
    "a1 in [1, b1] and a2 not in (0, b2)",
    "a1 in ()",
    "(a1, a2) <= (b1, b2, c)",
    "(a1, (a2,)) > (b1, (b2,))",
    "-a1 + +b1 < -(-1) - True",
    "a1 * a2 - b1 * (b2 - 1) > c",
    "a1 // 3 == b1 % 3",
    "(a1 - b1) // -2 > (a2 - b2) % -3",
    "(a1 - b1) % (c - 1) > 0",
    "a1 // 2 > b1 // 2 or a1 // 3 > b1 // 2",
    "a1 // 2 > b1 and 2 * b1 == a1",
    "a1 / 3 == a1 / 3",
    "a1 / 4 - b1 > b2 - a2 / 4",
    "2 / (a1 + 1) > (a1 + 1) / 2",
    "a1 // 0.4 > b1 % 1.5 + 2",
    "-(a1 / 2) < -1.0",
    "a1 * WEIGHTS[0] + b1 * WEIGHTS[1] > c * WEIGHTS[-1]",
    "int(a1 / 4) == round(a1 / 4)",
    "int(a1 > b1) + round(a2) > int(b2)",
    "round(a1 / 7, 1) < round(a1 / 7, 2)",
    "round(a1 / 7, c) > 0.14",
    "round(a1 / 0.3, -1) > 0",
    "abs(a1 - b1) > abs(a2 / 2 - b2)",
    "min(a1, b1, c) == max([a2, b2])",
    "max(()) if a1 else min((b1,))",
    "sum(()) + sum([a1, True]) > sum((b1, 0.5, b2))",
    "max(a1, 1 // b1) > capped(c - 1)",
  )
  drawn = Program { body: "if {condition}: return 'A'" }
  expect_branches_match_python(drawn, elections(0))
}

test "each kind of statement means what it does in Python" {
  set_time_limit(120s)
  body = each(
    "'A docstring.'\nif a1: pass\nelif b1: return\nelse: return 'B'",
    "x: int = a1\nx -= b1\nx *= 3\nx //= 2\nx %= 4\nx /= c\nreturn x > 1",
    "x = y = a1\na1, b1 = b1, a1\nreturn x > a1, y == b1",
    "x, (y, z) = a1, ((b1, c) if a2 else (b1,))\nreturn x > y + z",
    "if a1: x = 1\nx += b1\nreturn x > 2",
    "if a1: LIMIT = 1\nreturn b1 > LIMIT",
    "if a1: LIMIT += 1\nreturn b1 > LIMIT",
    "assert a1 > b1, 'behind'\nif c: raise ValueError('no') from None",
    "return (0.5, -0.0, True, 1, 1.0, None, ('A',))[(a1 > b1) * 3 + (a2 > b2) - 2 * (c > 0)]",
    "return ('A', 'B')[(a1 > b1) * 2 - (a2 > b2) * 3]",
    "return max(a1 > b1, 1), min(0, a2 > b2)",
    "return WEIGHTS",
    "x = 'é' if a1 else ''\nx += f'\{\{\{x}}}\{cmp(a2, b2)}' 'z' + str(LIMIT)\nreturn x, f'', str(x)",
    "return f'\{cmp(a1, b1)}' < '0', not str('')",
    "return a1 < b1, a1 <= b1, a1 == b1, a1 != b1, a1 >= b1, a1 > b1",
    "return abs(a1 - b1) > 1, sum([a1, True, -b1]) > sum(())",
    "print()\nif a1: print('A', a1 > b1, (c, None), 'by ' + str(a1), sep='', end='.')",
    "if a1: x = 1\nprint('x:', x, capped(c - 1), (0, 1)[2 * (a2 > b2)])\nreturn 'A'",
    "print(f'\{a1 > b1} \{None} \{c, ()} \{a1:.2f} \{a2 > b2:.0%} \{capped(c - 1):.9f}')",
    "print(f'\{0.5} \{a1 / (a1 + b1):.1%}', f'\{1 // c}')\nreturn a1 > b1",
    "print(0.5, a1 / b1, a2 % (c - 1))\nreturn a1 > b1",
  )
  expect_branches_match_python(Program { body }, elections(0))
}

test "each kind of result has the sign that it has in Python" {
  body = each(
    "return 3 * (a1 - b1)",
    "return a1 / 2 - b1",
    "return a1 > b1",
    "return cmp(a1, b1) * 2 + capped(c - 1)",
    "if a1 > b1: return\nif a2 > b2: return None\nif c: return -0.5\nreturn 1 // a1",
  )
  expect_branches_match_python(Program { body, by_sign: true }, elections(0))
}

test "a whole number that's rounded to fixed places is the same number, as it is in Python" {
  set_time_limit(120s)
  number = each("a1", "c", "a1 - 3 * b1", "-7", "a1 > b1", "a1 // 2", "a1 / b1 if b1 else 0")
  places = each("0", "1", "LIMIT", "LIMIT - 3", "1{"0".repeat(30)}")
  use = each("return X > b2", "print(X, f'\{X:.1f}')", "return 'A' if 1 // X else 'B'")
  drawn = Program { body: use.replace("X", "round({number}, {places})") }
  expect_branches_match_python(drawn, elections(0))
}

// There's one branch, with no conditions, and it has Python's answer to each kind of comparison.
fn expect_settled(x: Str, y: Str) {
  tests = "x < y, x <= y, x == y, x != y, x >= y, x > y, not x, x in (y,), (x, 0) < (y, 0)"
  drawn = Program { body: "x = {x}\ny = {y}\nreturn {tests}" }
  function = drawn.script().function()
  found = branches.find(function, function.parameters)
  expect found.map(branch => "{branch.when}: {branch.ending.summary()}")
    == ["True: {drawn.results([[0, 0, 0, 0, 0]])[0]}"]
}

test "two fixed numbers compare as they do in Python, even where a float would round" {
  set_time_limit(120s)
  numbers: List<Text> = [
    "0",
    "-0.0",
    "5e-324",
    "-5e-324",
    "True",
    "1.0",
    "1.5",
    "-1",
    "-1.5",
    "9007199254740993",
    "9007199254740992.0",
    "-9007199254740993",
    "-9007199254740992.0",
    "1e23",
    "1{"0".repeat(23)}",
    "1.7976931348623157e308",
    "0x{"f".repeat(5000)}",
  ]
  expect_settled(each(numbers), each(numbers))
}

test "two numbers that are worked out from fixed ones compare as they do in Python" (seed: u64) {
  set_time_limit(120s)
  for (x, y) in programs.fixed_pairs(seed, 10) {
    expect_settled(x, y)

    // Its nearest rival is the number that Python makes of it.
    answer = Program { body: "return {x}" }.results([[0, 0, 0, 0, 0]])[0]
    if answer.strip_prefix("returns ") is some(number) { expect_settled(x, number) }
  }
}
