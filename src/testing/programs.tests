// Writes random counting functions, and says what plain Python does with them.
import random { Rng }
import ../plain_python { PlainPython }
import ../script { Script }
import ./samples { Sample }

const parameters = "a1, a2, b1, b2, c"

// Two writers with the same `choices` write the same code, apart from the order of sums' terms.
// In what they write, P stands for one candidate and Q for the other.
type Writer { choices: Rng, order: Rng, variables: List<Text> = [] }

fn Writer.new(seed: u64, order: u64 = 0) -> Writer {
  Writer { choices: random.new(seed), order: random.new(order) }
}

fn Writer.pick(edit self, options: [Str]) -> Text { options[@choices.below(options.size)] }

fn Writer.number(edit self, depth: Int) -> Text {
  if depth <= 0 {
    if @choices.below(4) == 0 and @choices.choice(@variables) is some(name) { return name }
    return @pick(["P1", "P1", "P2", "Q1", "Q2", "c", "0", "1", "2", "LIMIT", "True"])
  }

  match @choices.below(16) {
    0 => "({@number(depth - 1)} * {@number(0)})"
    1 => "({@number(depth - 1)} if {@condition(depth - 1)} else {@number(0)})"
    2 => "({@number(0)} {@pick(["and", "or"])} {@number(depth - 1)})"
    3 => "({@condition(depth - 1)})"
    4 => "({@number(depth - 1)} {@pick(["//", "%"])} {@pick(["2", "3", "-2", "c", "Q1"])})"
    5 => "{@tuple(depth - 1)}[{@pick(["0", "1", "-1", "-2", "P1 > Q1"])}]"
    6 => "abs({@number(depth - 1)})"
    7 => "{@pick(["min", "max"])}({@number(depth - 1)}, {@number(0)})"
    8 => "{@pick(["min", "max", "sum"])}({@tuple(depth - 1)})"
    9 => "capped({@number(depth - 1)})"
    10 => "{@pick(["int", "round"])}({@fraction(depth - 1)})"
    else => @sum(depth)
  }
}

fn Writer.sum(edit self, depth: Int) -> Text {
  var terms = List<Text>()
  for _ in 0..2 + @choices.below(2) {
    inner = @choices.below(depth)
    terms.push("{@pick(["+", "+", "-"])} {@number(inner)}")
  }

  @order.shuffle(edit terms)
  "({terms.join(" ")})"
}

// This is never a term of a sum that's reordered.
fn Writer.fraction(edit self, depth: Int) -> Text {
  number = @number(depth)
  match @choices.below(6) {
    0 => "({number} {@pick(["+", "-", "*", "/", "//", "%"])} {@pick(["0.1", "-2.0", "0.0"])})"
    1 => "abs(sum([{number}, -1.5, {@fraction(0)}]))"
    2 => "round({number} / 3, {@pick(["1", "2", "0", "-1"])})"
    else => "({number} / {@number(0)})"
  }
}

fn Writer.tuple(edit self, depth: Int) -> Text {
  "({@number(depth)}, {if @choices.below(4) > 0 { @number(0) } else { "" }})"
}

fn Writer.relation(edit self) -> Text { @pick([">", ">", ">=", "<", "<=", "==", "!="]) }

fn Writer.condition(edit self, depth: Int) -> Text {
  match @choices.below(if depth > 0 { 14 } else { 1 }) {
    1 => "(not {@number(depth - 1)})"
    2 => "({@condition(depth - 1)} {@pick(["and", "or"])} {@condition(0)})"
    3 => "{@number(0)} {@relation()} {@number(depth - 1)} {@relation()} {@number(0)}"
    4 => "{@tuple(depth - 1)} {@relation()} {@tuple(0)}"
    5 => "{@number(0)} {@pick(["in", "not in"])} {@tuple(depth - 1)}"
    6 => "{@fraction(depth - 1)} {@relation()} {@number(0)}"
    7 => "{@fraction(0)} {@relation()} {@fraction(0)}"
    8 => "(+{@number(0)} or None) {@pick(["is", "is not"])} None"
    9 => "{@number(depth - 1)} {@relation()} {@pick(["20", "1000", "9007199254740992"])}"
    else => "{@number(depth)} {@relation()} {@number(0)}"
  }
}

fn Writer.statement(edit self, endings: [Str]) -> Text {
  name = @pick(["x", "y"])
  statement = match @choices.below(8) {
    0 => "{name} = {@number(1)}"
    1 => "if {@condition(0)}:\n  {name} = {@number(1)}"
    2 => "{name} = {@number(0)}\n{name} {@pick(["+=", "-=", "*="])} {@number(0)}"
    3 => return "assert {@condition(1)}"
    4 => "{name}, z = {@tuple(1)}"
    else => return "if {@condition(1)}:\n  {@pick(endings)}"
  }

  @variables.push_unique(name)
  statement
}

fn for_a(code: Str) -> Text { code.replace("P", "a").replace("Q", "b") }
fn for_b(code: Str) -> Text { code.replace("P", "b").replace("Q", "a") }

// Most code that's written freely is biased, so the other shapes are even, or nearly so.
fn Writer.body(edit self) -> Text {
  match @choices.below(4) {
    0 => {
      endings: List<Str> = ["return 'A'", "return 'B'", "return 'P wins big'", "raise Tie"]
      for_a("{@statement(endings)}\n{@statement(endings)}\n{@statement(endings)}")
    }
    1 => {
      wins = @condition(2)
      "if {for_a(wins)}: return 'A'\nif {for_b(wins)}: return 'B'"
    }
    2 => "{@scores()}\nif x == y: return None\nreturn 'A' if x > y else 'B'"
    else => {
      big = "if {@condition(0)}: return '{@pick(["P", "P", "a"])} wins big'\n"
      "{@scores()}\nif x > y:\n  {for_a(big)}  return 'A'\nif y > x:\n  {for_b(big)}  return 'B'"
    }
  }
}

// The sign of what this returns names the winner.
fn Writer.signed_body(edit self) -> Text {
  match @choices.below(3) {
    0 => {
      endings: List<Str> = ["return P1 - Q1", "return -2", "return P2 / 4", "return", "raise Tie"]
      for_a("{@statement(endings)}\n{@statement(endings)}\nreturn {@number(1)}")
    }
    1 => "{@scores()}\nreturn x - y"
    else =>
      "{@scores()}\nreturn {@pick(["3 * (x - y)", "(x - y) / 2", "x > y", "x - y or a2 - b2"])}"
  }
}

fn Writer.scores(edit self) -> Text {
  score = @number(2)
  "x = {for_a(score)}\ny = {for_b(score)}"
}

// Its results are for `--names A B --tallies 2 3`. In them, W is the winner's name, V is the
// other, and # is a number.
fn Writer.named_body(edit self) -> Text {
  scores = @scores()
  win = @named_result(["W + ' wins'", "f'\{W} by \{#}'", "f'\{#}\{V}_\{#}0é' + W", "(W, #)"])
  tie = @named_result([
    "'tie'",
    "f'tie on \{+x}'",
    "f'\{#} Ab'",
    "(x, #)",
    "'A' if c > 20 else None",
  ])
  for_second = match @choices.below(8) {
    0 => for_a(win)
    1 => for_b(win).replace("x, y", "y, x")
    2 => for_b(win).replace("x + y", "x + y - (b1 > 999)").replace("x, y", "x, y + (b1 > 999)")
    else => for_b(win)
  }

  """
    {scores}
    W, V = ('A', 'B') if x > y else ('B', 'A')
    if x > y: return {for_a(win)}
    if y > x: return {for_second}
    return {for_a(tie)}
    """
}

fn Writer.named_result(edit self, firsts: [Str]) -> Text {
  first = @pick(firsts)
  form = @pick(["F", "F, #", "F, #, x", "F, 0, x, y", "(F,), #, x, y, c"]).replace("F", first)
  number = if @choices.below(2) == 0 { @sum(1) } else { @pick(["abs(x - y)", "min(x + y, 2)"]) }
  form.replace("#", "({number})")
}

// A number that may be too large for a float, for some counts.
fn Writer.extreme(edit self, depth: Int) -> Text {
  if depth <= 0 { return @pick(["P1", "P1", "x", @extreme_constant()]) }

  inner = @extreme(depth - 1)
  match @choices.below(12) {
    0 => "({inner} {@pick(["/", "//", "%"])} {@extreme_constant()})"
    1 => "({@extreme(0)} {@pick(["/", "//"])} ({inner} or 1))"
    2 => "{@pick(["abs", "int", "round", "same", "-"])}({inner})"
    3 => "round({inner} * 1.0, {@pick(["-308", "-1", "320"])})"
    4 => "{@pick(["min", "max", "sum"])}(({inner}, {@extreme(0)}))"
    5 => "({@extreme(0)} if c else {inner})"
    6 => "({@extreme(0)}, {inner})[c > 0]"
    7 => "({inner} {@pick(["+", "-", "and", "or"])} {@extreme(0)})"
    else => "({inner} * {@extreme(depth - 1)})"
  }
}

fn Writer.extreme_constant(edit self) -> Text {
  exponent = @pick(["0", "140", "154", "280", "290", "307", "308"])
  @pick([
    "1.7e{exponent}",
    "1e-{exponent}",
    "1{"0".repeat(exponent.to_int() else panic("digits"))}",
  ])
}

// This is even unless what it works out from A's count overflows.
fn Writer.extreme_body(edit self) -> Text {
  assignment = @pick(["x =", "x *=", "if c: x =", "if c: pass\nelse: x =", "x, y = 0, 0\ny = x ="])
  last = @pick(["x = int(X)", "x = X\nif x != x: return 'A'", "if X * 0.0 != X * 0.0: raise Tie"])
  for_a("x = P1 + 1\n{assignment} {@extreme(1)}\n{last.replace("X", @extreme(2))}")
}

// A number that's worked out from no counts.
fn Writer.fixed(edit self, depth: Int) -> Text {
  if depth <= 0 {
    return @pick([
      "0", "-3", "True", "LIMIT", "9007199254740993", "0.0", "0.1", "-2.5", "WEIGHTS[2]",
    ])
  }

  inner = @fixed(depth - 1)
  match @choices.below(6) {
    0 => "{@pick(["-", "+", "abs", "int", "round", "same"])}({inner})"
    1 => "round({inner} / 4, {@pick(["1", "0", "-1"])})"
    2 => "{@pick(["min", "max", "sum"])}(({inner}, {@fixed(0)}, {@fixed(0)}))"
    else => "({inner} {@pick(["+", "-", "*", "/", "//", "%"])} {@fixed(depth - 1)})"
  }
}

// The results of one that `has_names` are for --names and --tallies, and not for --outcomes.
pub data Program { body: Text, by_sign: Bool = false, has_names: Bool = false }

pub fn program(seed: u64, order: u64 = 0) -> Program {
  var writer = Writer(seed, order)
  by_sign = writer.choices.below(4) == 0
  Program { body: if by_sign { writer.signed_body() } else { writer.body() }, by_sign }
}

pub fn named_program(seed: u64, order: u64 = 0) -> Program {
  var writer = Writer(seed, order)
  Program { body: writer.named_body(), has_names: true }
}

// Functions whose numbers are near the limits of a float.
pub fn extreme_programs(seed: u64, count: Size) -> List<Program> {
  var writer = Writer(seed)
  List.filled_by(count, _ => Program { body: writer.extreme_body() })
}

// Pairs of numbers that are worked out from no counts.
pub fn fixed_pairs(seed: u64, count: Size) -> List<(Text, Text)> {
  var writer = Writer(seed)
  List.filled_by(count, _ => (writer.fixed(2), writer.fixed(1)))
}

// Any words may replace its WORDS. None are in a field, where Python 3.11 allows no backslash.
fn Writer.print(edit self) -> Text {
  value = match @choices.below(6) {
    0 => @tuple(0)
    1 => "'WORDS' if {@condition(0)} else None"
    2 => @fraction(0)
    else => @number(1)
  }

  field = "\{({@number(1)}){@pick(["", ":.1f", ":.0%"])}}"
  for_a(@pick([
    "print('WORDS')",
    "print('WORDS', {value}, sep='WORDS', end='WORDS')",
    "print(f\"WORDS \{({value.replace("WORDS", "A")})} WORDS\")",
    "print(f'WORDS {field}', {value})",
  ]))
}

// The same function, with prints before one or two of its statements.
pub fn Program.with_prints(self, seed: u64) -> Program {
  var writer = Writer(~seed)
  var lines = @body.lines().map(line => "{line}")
  for _ in 0..1 + writer.choices.below(2) {
    at = writer.choices.below(lines.size)
    indent = " ".repeat(lines[at].size - lines[at].trim_start().size)
    lines.insert(at, "{indent}{writer.print()}")
  }

  Program { ..self, body: lines.join("\n") }
}

pub fn Program.has_tallies(self) -> Bool { @body.contains("x, y") }

pub fn Program.source(self) -> Text { samples.source(parameters, @body) }

pub fn Program.script(self) -> Script { Script.load(@source(), "f", @by_sign, passed: []) }

pub fn Program.sample(self) -> Sample { Sample(@script(), @has_names) }

pub fn call_with(votes: [Int]) -> Text { "f({votes.map(count => "{count}").join(", ")})" }

// What Python does with the untouched source.
pub fn Program.results(self, all: [List<Int>]) -> List<Text> {
  @results_of(all.map(votes => call_with(votes)))
}

pub fn Program.results_of(self, calls: [Text]) -> List<Text> {
  if not @by_sign { return PlainPython.evaluate(@source(), calls) }

  sign = "def sign(x): return None if x is None else 0 if x == 0 else 1 if x > 0 else -1"
  PlainPython.evaluate("{@source()}\n{sign}", calls.map(call => "sign({call})"))
}

pub fn elections(seed: u64) -> List<List<Int>> {
  var rng = random.new(seed), all = List<List<Int>>()
  for most in [1, 3, 12, 2000] {
    for _ in 0..12 { all.push(List.filled_by(5, _ => rng.below(most + 1))) }
  }

  // Large elections that are close, some of them past where a float can tell two counts apart.
  for least in [19, 999, 1 << 32, (1 << 53) - 1, 1 << 62] {
    for _ in 0..6 {
      all.push(List.filled_by(5, _ => rng.below(3) + if rng.below(4) > 0 { least } else { 0 }))
    }
  }

  all
}
