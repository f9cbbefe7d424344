// Writes random counting functions, and compares what the checker makes of them with Python.
import random { Rng }
import ../branches
import ../conditions { Conditions }
import ../matching { Versions }
import ../model
import ../plain_python { PlainPython }
import ./samples
import ../script { Run, Script }
import ../syntax { Function }
import ../verdict { Verdict }

const parameters = "a1, a2, b1, b2, c"

// Two writers with the same `choices` write the same code, apart from the order of sums' terms.
// In what they write, P stands for one candidate and Q for the other.
type Writer { choices: Rng, order: Rng, variables: List<Text> = [] }

fn Writer.pick(edit self, options: [Str]) -> Text { options[@choices.below(options.size)] }

fn Writer.number(edit self, depth: Int) -> Text {
  if depth <= 0 {
    if @choices.below(4) == 0 and @choices.choice(@variables) is some(name) { return name }
    return @pick(["P1", "P1", "P2", "Q1", "Q2", "c", "0", "1", "2", "LIMIT", "True"])
  }

  match @choices.below(16) {
    0 => "({@number(depth - 1)} * {@number(0)})"
    1 => "({@number(depth - 1)} if {@condition(depth - 1)} else {@number(0)})"
    2 => "({@number(0)} {@pick(["and", "or"])} {@number(depth - 1)})"
    3 => "({@condition(depth - 1)})"
    4 => "({@number(depth - 1)} {@pick(["//", "%"])} {@pick(["2", "3", "-2", "c", "Q1"])})"
    5 => "{@tuple(depth - 1)}[{@pick(["0", "1", "-1", "-2", "P1 > Q1"])}]"
    6 => "abs({@number(depth - 1)})"
    7 => "{@pick(["min", "max"])}({@number(depth - 1)}, {@number(0)})"
    8 => "{@pick(["min", "max", "sum"])}({@tuple(depth - 1)})"
    9 => "capped({@number(depth - 1)})"
    10 => "{@pick(["int", "round"])}({@fraction(depth - 1)})"
    else => @sum(depth)
  }
}

fn Writer.sum(edit self, depth: Int) -> Text {
  var terms = List<Text>()
  for _ in 0..2 + @choices.below(2) {
    inner = @choices.below(depth)
    terms.push("{@pick(["+", "+", "-"])} {@number(inner)}")
  }

  @order.shuffle(edit terms)
  "({terms.join(" ")})"
}

// This is never a term of a sum that's reordered.
fn Writer.fraction(edit self, depth: Int) -> Text {
  number = @number(depth)
  match @choices.below(6) {
    0 => "({number} {@pick(["+", "-", "*", "/", "//", "%"])} {@pick(["0.1", "-2.0", "0.0"])})"
    1 => "abs(sum([{number}, -1.5, {@fraction(0)}]))"
    2 => "round({number} / 3, {@pick(["1", "2", "0", "-1"])})"
    else => "({number} / {@number(0)})"
  }
}

fn Writer.tuple(edit self, depth: Int) -> Text {
  "({@number(depth)}, {if @choices.below(4) > 0 { @number(0) } else { "" }})"
}

fn Writer.relation(edit self) -> Text { @pick([">", ">", ">=", "<", "<=", "==", "!="]) }

fn Writer.condition(edit self, depth: Int) -> Text {
  match @choices.below(if depth > 0 { 14 } else { 1 }) {
    1 => "(not {@number(depth - 1)})"
    2 => "({@condition(depth - 1)} {@pick(["and", "or"])} {@condition(0)})"
    3 => "{@number(0)} {@relation()} {@number(depth - 1)} {@relation()} {@number(0)}"
    4 => "{@tuple(depth - 1)} {@relation()} {@tuple(0)}"
    5 => "{@number(0)} {@pick(["in", "not in"])} {@tuple(depth - 1)}"
    6 => "{@fraction(depth - 1)} {@relation()} {@number(0)}"
    7 => "{@fraction(0)} {@relation()} {@fraction(0)}"
    8 => "(+{@number(0)} or None) {@pick(["is", "is not"])} None"
    9 => "{@number(depth - 1)} {@relation()} {@pick(["20", "1000", "9007199254740992"])}"
    else => "{@number(depth)} {@relation()} {@number(0)}"
  }
}

fn Writer.statement(edit self, endings: [Str]) -> Text {
  name = @pick(["x", "y"])
  statement = match @choices.below(8) {
    0 => "{name} = {@number(1)}"
    1 => "if {@condition(0)}:\n  {name} = {@number(1)}"
    2 => "{name} = {@number(0)}\n{name} {@pick(["+=", "-=", "*="])} {@number(0)}"
    3 => return "assert {@condition(1)}"
    4 => "{name}, z = {@tuple(1)}"
    else => return "if {@condition(1)}:\n  {@pick(endings)}"
  }

  @variables.push_unique(name)
  statement
}

fn for_a(code: Str) -> Text { code.replace("P", "a").replace("Q", "b") }
fn for_b(code: Str) -> Text { code.replace("P", "b").replace("Q", "a") }

// Most code that's written freely is biased, so the other shapes are even, or nearly so.
fn Writer.body(edit self) -> Text {
  match @choices.below(4) {
    0 => {
      endings: List<Str> = ["return 'A'", "return 'B'", "return 'P wins big'", "raise Tie"]
      for_a("{@statement(endings)}\n{@statement(endings)}\n{@statement(endings)}")
    }
    1 => {
      wins = @condition(2)
      "if {for_a(wins)}: return 'A'\nif {for_b(wins)}: return 'B'"
    }
    2 => "{@scores()}\nif x == y: return None\nreturn 'A' if x > y else 'B'"
    else => {
      big = "if {@condition(0)}: return '{@pick(["P", "P", "a"])} wins big'\n"
      "{@scores()}\nif x > y:\n  {for_a(big)}  return 'A'\nif y > x:\n  {for_b(big)}  return 'B'"
    }
  }
}

// The sign of what this returns names the winner.
fn Writer.signed_body(edit self) -> Text {
  match @choices.below(3) {
    0 => {
      endings: List<Str> = ["return P1 - Q1", "return -2", "return P2 / 4", "return", "raise Tie"]
      for_a("{@statement(endings)}\n{@statement(endings)}\nreturn {@number(1)}")
    }
    1 => "{@scores()}\nreturn x - y"
    else =>
      "{@scores()}\nreturn {@pick(["3 * (x - y)", "(x - y) / 2", "x > y", "x - y or a2 - b2"])}"
  }
}

fn Writer.scores(edit self) -> Text {
  score = @number(2)
  "x = {for_a(score)}\ny = {for_b(score)}"
}

// Its results are for `--names A B --tallies 2 3`. In them, W is the winner's name, V is the
// other, and # is a number.
fn Writer.named_body(edit self) -> Text {
  scores = @scores()
  win = @named_result(["W + ' wins'", "f'\{W} by \{#}'", "f'\{#}\{V}_\{#}0é' + W", "(W, #)"])
  tie = @named_result([
    "'tie'",
    "f'tie on \{+x}'",
    "f'\{#} Ab'",
    "(x, #)",
    "'A' if c > 20 else None",
  ])
  for_second = match @choices.below(8) {
    0 => for_a(win)
    1 => for_b(win).replace("x, y", "y, x")
    2 => for_b(win).replace("x + y", "x + y - (b1 > 999)").replace("x, y", "x, y + (b1 > 999)")
    else => for_b(win)
  }

  """
    {scores}
    W, V = ('A', 'B') if x > y else ('B', 'A')
    if x > y: return {for_a(win)}
    if y > x: return {for_second}
    return {for_a(tie)}
    """
}

fn Writer.named_result(edit self, firsts: [Str]) -> Text {
  first = @pick(firsts)
  form = @pick(["F", "F, #", "F, #, x", "F, 0, x, y", "(F,), #, x, y, c"]).replace("F", first)
  number = if @choices.below(2) == 0 { @sum(1) } else { @pick(["abs(x - y)", "min(x + y, 2)"]) }
  form.replace("#", "({number})")
}

// A number that may be too large for a float, for some counts.
fn Writer.extreme(edit self, depth: Int) -> Text {
  if depth <= 0 { return @pick(["P1", "P1", "x", @extreme_constant()]) }

  inner = @extreme(depth - 1)
  match @choices.below(12) {
    0 => "({inner} {@pick(["/", "//", "%"])} {@extreme_constant()})"
    1 => "({@extreme(0)} {@pick(["/", "//"])} ({inner} or 1))"
    2 => "{@pick(["abs", "int", "round", "same", "-"])}({inner})"
    3 => "round({inner} * 1.0, {@pick(["-308", "-1", "320"])})"
    4 => "{@pick(["min", "max", "sum"])}(({inner}, {@extreme(0)}))"
    5 => "({@extreme(0)} if c else {inner})"
    6 => "({@extreme(0)}, {inner})[c > 0]"
    7 => "({inner} {@pick(["+", "-", "and", "or"])} {@extreme(0)})"
    else => "({inner} * {@extreme(depth - 1)})"
  }
}

fn Writer.extreme_constant(edit self) -> Text {
  exponent = @pick(["0", "140", "154", "280", "290", "307", "308"])
  @pick([
    "1.7e{exponent}",
    "1e-{exponent}",
    "1{"0".repeat(exponent.to_int() else panic("digits"))}",
  ])
}

// This is even unless what it works out from A's count overflows.
fn Writer.extreme_body(edit self) -> Text {
  assignment = @pick(["x =", "x *=", "if c: x =", "if c: pass\nelse: x =", "x, y = 0, 0\ny = x ="])
  last = @pick(["x = int(X)", "x = X\nif x != x: return 'A'", "if X * 0.0 != X * 0.0: raise Tie"])
  for_a("x = P1 + 1\n{assignment} {@extreme(1)}\n{last.replace("X", @extreme(2))}")
}

pub data Program { body: Text, by_sign: Bool = false }

pub fn program(seed: u64, order: u64 = 0) -> Program {
  var writer = Writer { choices: random.new(seed), order: random.new(order) }
  by_sign = writer.choices.below(4) == 0
  Program { body: if by_sign { writer.signed_body() } else { writer.body() }, by_sign }
}

pub fn named_program(seed: u64, order: u64 = 0) -> Program {
  var writer = Writer { choices: random.new(seed), order: random.new(order) }
  Program { body: writer.named_body() }
}

// Any words may replace its WORDS. None are in a field, where Python 3.11 allows no backslash.
fn Writer.print(edit self) -> Text {
  value = match @choices.below(6) {
    0 => @tuple(0)
    1 => "'WORDS' if {@condition(0)} else None"
    2 => @fraction(0)
    else => @number(1)
  }

  field = "\{({@number(1)}){@pick(["", ":.1f", ":.0%"])}}"
  for_a(@pick([
    "print('WORDS')",
    "print('WORDS', {value}, sep='WORDS', end='WORDS')",
    "print(f\"WORDS \{({value.replace("WORDS", "A")})} WORDS\")",
    "print(f'WORDS {field}', {value})",
  ]))
}

// The same function, with prints before one or two of its statements.
pub fn Program.with_prints(self, seed: u64) -> Program {
  var writer = Writer { choices: random.new(~seed), order: random.new(0) }
  var lines = @body.lines().map(line => "{line}")
  for _ in 0..1 + writer.choices.below(2) {
    at = writer.choices.below(lines.size)
    indent = " ".repeat(lines[at].size - lines[at].trim_start().size)
    lines.insert(at, "{indent}{writer.print()}")
  }

  Program { ..self, body: lines.join("\n") }
}

pub fn Program.source(self) -> Text { samples.source(parameters, @body) }

pub fn Program.script(self) -> Script { Script.load(@source(), "f", @by_sign, passed: []) }

pub fn call_with(votes: [Int]) -> Text { "f({votes.map(count => "{count}").join(", ")})" }

// What Python does with the untouched source.
pub fn Program.results(self, all: [List<Int>]) -> List<Text> {
  @results_of(all.map(votes => call_with(votes)))
}

pub fn Program.results_of(self, calls: [Text]) -> List<Text> {
  if not @by_sign { return PlainPython.evaluate(@source(), calls) }

  sign = "def sign(x): return None if x is None else 0 if x == 0 else 1 if x > 0 else -1"
  PlainPython.evaluate("{@source()}\n{sign}", calls.map(call => "sign({call})"))
}

// These two say what a swap is, without the help of Roles.
pub fn mirrored(votes: [Int]) -> List<Int> { [votes[2], votes[3], votes[0], votes[1], votes[4]] }

pub fn mirrored_result(result_text: Str) -> Text {
  match result_text {
    "returns 'A'" => "returns 'B'"
    "returns 'B'" => "returns 'A'"
    "returns 'a wins big'" => "returns 'b wins big'"
    "returns 'b wins big'" => "returns 'a wins big'"
    "returns 1" => "returns -1"
    "returns -1" => "returns 1"
    else => result_text
  }
}

pub fn elections(seed: u64) -> List<List<Int>> {
  var rng = random.new(seed), all = List<List<Int>>()
  for most in [1, 3, 12, 2000] {
    for _ in 0..12 { all.push(List.filled_by(5, _ => rng.below(most + 1))) }
  }

  // Large elections that are close, some of them past where a float can tell two counts apart.
  for least in [19, 999, 1 << 32, (1 << 53) - 1, 1 << 62] {
    for _ in 0..6 {
      all.push(List.filled_by(5, _ => rng.below(3) + if rng.below(4) > 0 { least } else { 0 }))
    }
  }

  all
}

// Conditions print as Python, so Python can say which elections meet them.
fn meet(conditions: Conditions, all: [List<Int>]) -> List<Bool> {
  Program { body: "return {conditions}" }.results(all).map(answer => answer == "returns True")
}

fn verdict_on(drawn: Program) -> Verdict {
  script = drawn.script()
  roles = samples.roles_of(script)
  verdict.judge(script, Versions.of(script.function(), roles), roles, 3).verdict()
}

// The proofs take model.stet for Python, so this compares the two. Only a claim can call the model.
fn run_beside_model(script: Script, votes: [Int], has_only_whole_numbers: Bool) -> (Function, Run) {
  tested claim match model.call(result.0, votes.map(count => model.Object.whole(count))) {
    some(object) => object == result.1.outcome.object()
    none => not has_only_whole_numbers
  }

  (script.function(), script.run([copy votes])[0])
}

fn Program.is_whole(self) -> Bool {
  ["/", "%", "0.", ".0", "WEIGHTS"].all(mark => not @body.contains(mark))
}

// Each election takes exactly one branch of each version, which ends as Python does.
fn expect_branches_match_python(drawn: Program, all: [List<Int>]) {
  script = drawn.script()
  versions = Versions.of(script.function(), samples.roles_of(script))
  expect meet(versions.given, all).all(is_met => is_met)
  for votes in all { _ = run_beside_model(script, votes, drawn.is_whole()) }

  for is_swapped in [false, true] {
    arguments = all.map(votes => if is_swapped { mirrored(votes) } else { copy votes })
    runs = script.run(arguments)
    expect runs.map(run => "{run.outcome}") == drawn.results(arguments)

    var times_taken = List.filled(all.size, 0)
    for branch in if is_swapped { versions.swapped } else { versions.original } {
      for at, taken in meet(branch.when, all) {
        if not taken { continue }
        times_taken[at] += 1
        expect branch.ending == runs[at].ending()
      }
    }

    expect times_taken.all(times => times == 1)
  }
}

test "any counts take exactly one branch, which ends as Python does" (seed: u64) {
  set_time_limit(120s)
  expect_branches_match_python(program(seed), elections(seed))
}

test "so do those of a function that prints" (seed: u64) {
  set_time_limit(120s)
  expect_branches_match_python(program(seed).with_prints(seed), elections(seed))
}

// A random function may not use a piece of syntax where it matters, so each is also tried here.
test "each kind of test means what it does in Python" {
  set_time_limit(120s)
  condition = each(
    "(None if a1 > b1 else a2) is None",
    "(None if a1 > b1 else a2) is not None",
    "(None if a1 > b1 else 'x') != ('x' if c else 1)",
    "('A' if a1 else 'é') < ('B' if b1 else 'A')",
    "('A' if a1 else 'a') >= ('B' if b1 else 'A')",
    "('' if a1 else 'x') or (() if b1 else (0,))",
    "(0.0 if a1 else -0.5) or None",
    "a1 in [1, b1] and a2 not in (0, b2)",
    "a1 in ()",
    "(a1, a2) <= (b1, b2, c)",
    "(a1, (a2,)) > (b1, (b2,))",
    "-a1 + +b1 < -(-1) - True",
    "a1 * a2 - b1 * (b2 - 1) > c",
    "a1 // 3 == b1 % 3",
    "(a1 - b1) // -2 > (a2 - b2) % -3",
    "(a1 - b1) % (c - 1) > 0",
    "a1 // 2 > b1 // 2 or a1 // 3 > b1 // 2",
    "a1 // 2 > b1 and 2 * b1 == a1",
    "a1 / 3 == a1 / 3",
    "a1 / 4 - b1 > b2 - a2 / 4",
    "2 / (a1 + 1) > (a1 + 1) / 2",
    "a1 // 0.4 > b1 % 1.5 + 2",
    "-(a1 / 2) < -1.0",
    "a1 * WEIGHTS[0] + b1 * WEIGHTS[1] > c * WEIGHTS[-1]",
    "int(a1 / 4) == round(a1 / 4)",
    "int(a1 > b1) + round(a2) > int(b2)",
    "round(a1 / 7, 1) < round(a1 / 7, 2)",
    "round(a1 / 7, c) > 0.14",
    "round(a1 / 0.3, -1) > 0",
    "abs(a1 - b1) > abs(a2 / 2 - b2)",
    "min(a1, b1, c) == max([a2, b2])",
    "max(()) if a1 else min((b1,))",
    "sum(()) + sum([a1, True]) > sum((b1, 0.5, b2))",
    "max(a1, 1 // b1) > capped(c - 1)",
  )
  drawn = Program { body: "if {condition}: return 'A'" }
  expect_branches_match_python(drawn, elections(0))
}

test "each kind of statement means what it does in Python" {
  set_time_limit(120s)
  body = each(
    "'A docstring.'\nif a1: pass\nelif b1: return\nelse: return 'B'",
    "x: int = a1\nx -= b1\nx *= 3\nx //= 2\nx %= 4\nx /= c\nreturn x > 1",
    "x = y = a1\na1, b1 = b1, a1\nreturn x > a1, y == b1",
    "x, (y, z) = a1, ((b1, c) if a2 else (b1,))\nreturn x > y + z",
    "if a1: x = 1\nx += b1\nreturn x > 2",
    "if a1: LIMIT = 1\nreturn b1 > LIMIT",
    "if a1: LIMIT += 1\nreturn b1 > LIMIT",
    "assert a1 > b1, 'behind'\nif c: raise ValueError('no') from None",
    "return (0.5, -0.0, True, 1, 1.0, None, ('A',))[(a1 > b1) * 3 + (a2 > b2) - 2 * (c > 0)]",
    "return ('A', 'B')[(a1 > b1) * 2 - (a2 > b2) * 3]",
    "return max(a1 > b1, 1), min(0, a2 > b2)",
    "return WEIGHTS",
    "x = 'é' if a1 else ''\nx += f'\{\{\{x}}}\{cmp(a2, b2)}' 'z' + str(LIMIT)\nreturn x, f'', str(x)",
    "return f'\{cmp(a1, b1)}' < '0', not str('')",
    "return a1 < b1, a1 <= b1, a1 == b1, a1 != b1, a1 >= b1, a1 > b1",
    "return abs(a1 - b1) > 1, sum([a1, True, -b1]) > sum(())",
    "print()\nif a1: print('A', a1 > b1, (c, None), 'by ' + str(a1), sep='', end='.')",
    "if a1: x = 1\nprint('x:', x, capped(c - 1), (0, 1)[2 * (a2 > b2)])\nreturn 'A'",
    "print(f'\{a1 > b1} \{None} \{c, ()} \{a1:.2f} \{a2 > b2:.0%} \{capped(c - 1):.9f}')",
    "print(f'\{0.5} \{a1 / (a1 + b1):.1%}', f'\{1 // c}')\nreturn a1 > b1",
    "print(0.5, a1 / b1, a2 % (c - 1))\nreturn a1 > b1",
  )
  expect_branches_match_python(Program { body }, elections(0))
}

test "each kind of result has the sign that it has in Python" {
  body = each(
    "return 3 * (a1 - b1)",
    "return a1 / 2 - b1",
    "return a1 > b1",
    "return cmp(a1, b1) * 2 + capped(c - 1)",
    "if a1 > b1: return\nif a2 > b2: return None\nif c: return -0.5\nreturn 1 // a1",
  )
  expect_branches_match_python(Program { body, by_sign: true }, elections(0))
}

// There's one branch, with no conditions, and it has Python's answer to each kind of comparison.
fn expect_settled(x: Str, y: Str) {
  tests = "x < y, x <= y, x == y, x != y, x >= y, x > y, not x, x in (y,), (x, 0) < (y, 0)"
  drawn = Program { body: "x = {x}\ny = {y}\nreturn {tests}" }
  function = drawn.script().function()
  found = branches.find(function, function.parameters)
  expect found.map(branch => "{branch.when}: {branch.ending.summary()}")
    == ["True: {drawn.results([[0, 0, 0, 0, 0]])[0]}"]
}

test "two fixed numbers compare as they do in Python, even where a float would round" {
  set_time_limit(120s)
  numbers: List<Text> = [
    "0",
    "-0.0",
    "5e-324",
    "-5e-324",
    "True",
    "1.0",
    "1.5",
    "-1",
    "-1.5",
    "9007199254740993",
    "9007199254740992.0",
    "-9007199254740993",
    "-9007199254740992.0",
    "1e23",
    "1{"0".repeat(23)}",
    "1.7976931348623157e308",
    "0x{"f".repeat(5000)}",
  ]
  expect_settled(each(numbers), each(numbers))
}

// A number that's worked out from no counts.
fn Writer.fixed(edit self, depth: Int) -> Text {
  if depth <= 0 {
    return @pick([
      "0", "-3", "True", "LIMIT", "9007199254740993", "0.0", "0.1", "-2.5", "WEIGHTS[2]",
    ])
  }

  inner = @fixed(depth - 1)
  match @choices.below(6) {
    0 => "{@pick(["-", "+", "abs", "int", "round", "same"])}({inner})"
    1 => "round({inner} / 4, {@pick(["1", "0", "-1"])})"
    2 => "{@pick(["min", "max", "sum"])}(({inner}, {@fixed(0)}, {@fixed(0)}))"
    else => "({inner} {@pick(["+", "-", "*", "/", "//", "%"])} {@fixed(depth - 1)})"
  }
}

test "so do two that are worked out from fixed numbers" (seed: u64) {
  set_time_limit(120s)
  var writer = Writer { choices: random.new(seed), order: random.new(0) }
  for _ in 0..10 {
    (x, y) = (writer.fixed(2), writer.fixed(1))
    expect_settled(x, y)

    // Its nearest rival is the number that Python makes of it.
    answer = Program { body: "return {x}" }.results([[0, 0, 0, 0, 0]])[0]
    if answer.strip_prefix("returns ") is some(number) { expect_settled(x, number) }
  }
}

fn expect_even_in_python(drawn: Program, all: [List<Int>]) {
  expect drawn.results(all.map(votes => mirrored(votes)))
    == drawn.results(all).map(answer => mirrored_result(answer))
}

test "a function that's called even is even in Python" (seed: u64) {
  set_time_limit(120s)
  drawn = program(seed)
  if verdict_on(drawn) is :even { expect_even_in_python(drawn, elections(seed)) }
}

test "so is one whose numbers are near the limits of a float" (seed: u64) {
  set_time_limit(120s)
  var writer = Writer { choices: random.new(seed), order: random.new(0) }
  for _ in 0..10 {
    drawn = Program { body: writer.extreme_body() }
    if verdict_on(drawn) is :even { expect_even_in_python(drawn, elections(seed)) }
  }
}

test "reordering the terms of sums never changes the verdict" (seed: u64, order: u64) {
  set_time_limit(120s)
  expect verdict_on(program(seed, order)) == verdict_on(program(seed))
}

test "reordering the terms of sums leaves the very same branches" (seed: u64, order: u64) {
  set_time_limit(120s)
  expect branches_of(program(seed, order)) == branches_of(program(seed))
}

test "prints that can't raise an exception leave the very same branches" (seed: u64) {
  set_time_limit(120s)
  drawn = program(seed).with_prints(seed)
  prints = drawn.body.lines().map(line => line.trim()).filter(line => line.starts_with("print("))
  if prints.any(line => ["/", "%", "[", "capped"].any(mark => line.contains(mark))) { return }

  var body = copy drawn.body
  for line in prints { body = body.replace(line, "pass") }
  expect branches_of(drawn) == branches_of(Program { ..drawn, body })
}

fn named_verdict_on(drawn: Program) -> Verdict {
  script = drawn.script()
  roles = samples.named_roles_of(script, [(2, 3)])
  verdict.judge(script, Versions.of(script.function(), roles), roles, 3).verdict()
}

test "reordering the terms of sums inside results changes nothing either" (seed: u64, order: u64) {
  set_time_limit(120s)
  expect named_verdict_on(named_program(seed, order)) == named_verdict_on(named_program(seed))
  expect branches_of(named_program(seed, order)) == branches_of(named_program(seed))
}

test "random functions with names and numbers get every verdict" {
  set_time_limit(120s)
  verdicts = List.filled_by(200, seed => named_verdict_on(named_program(u64(seed))))
  for kind in Verdict.all { expect verdicts.count(found => found == kind) >= 5 }
}

test "the model builds the text that Python does" (seed: u64) {
  set_time_limit(120s)
  drawn = named_program(seed)
  script = drawn.script()
  for votes in elections(seed) { _ = run_beside_model(script, votes, drawn.is_whole()) }
}

fn branches_of(drawn: Program) -> Set<Text> {
  function = drawn.script().function()
  Set.of(
    branches.find(function, function.parameters, may_calculate: true).map(branch => "{branch}")
  )
}

test "each kind of random function gets every verdict" {
  set_time_limit(120s)
  var seen = Set<(Text, Verdict)>()
  for seed in 0..200 {
    drawn = program(u64(seed))
    kind = if drawn.by_sign {
      "sign"
    } else if drawn.body.contains("big") {
      "two pairs"
    } else {
      "one pair"
    }

    seen.add((kind, verdict_on(drawn)))
  }

  expect seen.size == 3 * Verdict.all.size
}

test "a whole number that's rounded to fixed places is the same number, as it is in Python" {
  set_time_limit(120s)
  number = each("a1", "c", "a1 - 3 * b1", "-7", "a1 > b1", "a1 // 2", "a1 / b1 if b1 else 0")
  places = each("0", "1", "LIMIT", "LIMIT - 3", "1{"0".repeat(30)}")
  use = each("return X > b2", "print(X, f'\{X:.1f}')", "return 'A' if 1 // X else 'B'")
  drawn = Program { body: use.replace("X", "round({number}, {places})") }
  expect_branches_match_python(drawn, elections(0))
}

test "rounding any whole number to places leaves the very same branches" (seed: u64) {
  set_time_limit(120s)
  drawn = named_program(seed)
  body = drawn.body.replace("\nW, V", "; x, y = round(x, {seed % 3}), round(y, True)\nW, V")
  expect branches_of(Program { body })
    == branches_of(Program { body: drawn.body.replace("\nW, V", "; x, y = +x, +y\nW, V") })
}
