// Writes random counting functions, and compares what the checker makes of them with Python.
import random { Rng }
import ./branches { Branch }
import ./matching { Versions }
import ./samples
import ./script { Script }
import ./verdict { Verdict }

const parameters = "a1, a2, b1, b2, c"

// Two writers with the same `choices` write the same code, apart from the order of sums' terms.
// In what they write, P stands for one candidate and Q for the other.
type Writer { choices: Rng, order: Rng, variables: List<Text> = [] }

fn Writer.pick(edit self, options: [Str]) -> Text { options[@choices.below(options.size)] }

fn Writer.number(edit self, depth: Int) -> Text {
  if depth <= 0 {
    if @choices.below(4) == 0 and @choices.choice(@variables) is some(name) { return name }
    return @pick(["P1", "P1", "P2", "Q1", "Q2", "c", "0", "1", "2", "LIMIT", "True"])
  }

  match @choices.below(16) {
    0 => "({@number(depth - 1)} * {@number(0)})"
    1 => "({@number(depth - 1)} if {@condition(depth - 1)} else {@number(0)})"
    2 => "({@number(0)} {@pick(["and", "or"])} {@number(depth - 1)})"
    3 => "({@condition(depth - 1)})"
    4 => "({@number(depth - 1)} {@pick(["//", "%"])} {@pick(["2", "3", "-2", "c", "Q1"])})"
    5 => "{@tuple(depth - 1)}[{@pick(["0", "1", "-1", "-2", "P1 > Q1"])}]"
    6 => "abs({@number(depth - 1)})"
    7 => "{@pick(["min", "max"])}({@number(depth - 1)}, {@number(0)})"
    8 => "{@pick(["min", "max", "sum"])}({@tuple(depth - 1)})"
    9 => "capped({@number(depth - 1)})"
    10 => "{@pick(["int", "round"])}({@fraction(depth - 1)})"
    else => @sum(depth)
  }
}

fn Writer.sum(edit self, depth: Int) -> Text {
  var terms = List<Text>()
  for _ in 0..2 + @choices.below(2) {
    inner = @choices.below(depth)
    terms.push("{@pick(["+", "+", "-"])} {@number(inner)}")
  }

  @order.shuffle(edit terms)
  "({terms.join(" ")})"
}

// This is never a term of a sum that's reordered.
fn Writer.fraction(edit self, depth: Int) -> Text {
  number = @number(depth)
  match @choices.below(6) {
    0 => "({number} {@pick(["+", "-", "*", "/", "//", "%"])} {@pick(["0.1", "-2.0", "0.0"])})"
    1 => "abs(sum([{number}, -1.5, {@fraction(0)}]))"
    2 => "round({number} / 3, 1)"
    else => "({number} / {@number(0)})"
  }
}

fn Writer.tuple(edit self, depth: Int) -> Text {
  "({@number(depth)}, {if @choices.below(4) > 0 { @number(0) } else { "" }})"
}

fn Writer.relation(edit self) -> Text { @pick([">", ">", ">=", "<", "<=", "==", "!="]) }

fn Writer.condition(edit self, depth: Int) -> Text {
  match @choices.below(if depth > 0 { 12 } else { 1 }) {
    1 => "(not {@number(depth - 1)})"
    2 => "({@condition(depth - 1)} {@pick(["and", "or"])} {@condition(0)})"
    3 => "{@number(0)} {@relation()} {@number(depth - 1)} {@relation()} {@number(0)}"
    4 => "{@tuple(depth - 1)} {@relation()} {@tuple(0)}"
    5 => "{@number(0)} {@pick(["in", "not in"])} {@tuple(depth - 1)}"
    6 => "{@fraction(depth - 1)} {@relation()} {@number(0)}"
    7 => "{@fraction(0)} {@relation()} {@fraction(0)}"
    else => "{@number(depth)} {@relation()} {@number(0)}"
  }
}

fn Writer.statement(edit self) -> Text {
  name = @pick(["x", "y"])
  statement = match @choices.below(8) {
    0 => "{name} = {@number(1)}"
    1 => "if {@condition(0)}:\n  {name} = {@number(1)}"
    2 => "{name} = {@number(0)}\n{name} {@pick(["+=", "-=", "*="])} {@number(0)}"
    3 => return "assert {@condition(1)}"
    4 => "{name}, z = {@tuple(1)}"
    else => return "if {@condition(1)}:\n  {@pick(["return 'A'", "return 'B'", "raise Tie"])}"
  }

  @variables.push_unique(name)
  statement
}

fn for_a(code: Str) -> Text { code.replace("P", "a").replace("Q", "b") }
fn for_b(code: Str) -> Text { code.replace("P", "b").replace("Q", "a") }

// Most code that's written freely is biased, so two of the three shapes are even, or nearly so.
fn Writer.body(edit self) -> Text {
  match @choices.below(3) {
    0 => for_a("{@statement()}\n{@statement()}\n{@statement()}")
    1 => {
      wins = @condition(2)
      "if {for_a(wins)}: return 'A'\nif {for_b(wins)}: return 'B'"
    }
    else => {
      score = @number(2)
      "x = {for_a(score)}\ny = {for_b(score)}\nif x == y: return None\nreturn 'A' if x > y else 'B'"
    }
  }
}

fn program(seed: u64, order: u64 = 0) -> Script {
  var writer = Writer { choices: random.new(seed), order: random.new(order) }
  samples.load(parameters, writer.body())
}

fn elections(seed: u64) -> List<List<Int>> {
  var rng = random.new(seed), all = List<List<Int>>()
  for most in [1, 3, 12] {
    for _ in 0..12 { all.push(List.filled_by(5, _ => rng.below(most + 1))) }
  }

  all
}

// Conditions print as Python, so Python can say which elections meet them.
fn is_taken(branch: Branch, all: [List<Int>]) -> List<Bool> {
  samples.load(parameters, "return {branch.when}")
    .run(all)
    .map(run => run.outcome == :fixed(:truth(true)))
}

fn verdict_on(script: Script) -> Verdict {
  roles = samples.roles_of(script)
  verdict.judge(script, Versions.of(script.function(), roles), roles, 3).verdict()
}

test "any counts take exactly one branch, which ends as Python does" (seed: u64) {
  set_time_limit(120s)
  script = program(seed)
  all = elections(seed)
  runs = script.run(all)
  var times_taken = List.filled(all.size, 0)
  for branch in branches.find(script.function(), script.function().parameters) {
    for at, taken in is_taken(branch, all) {
      if not taken { continue }
      times_taken[at] += 1
      expect branch.ending == runs[at].ending()
    }
  }

  expect times_taken.all(times => times == 1)
}

test "a function that's called even is even in Python" (seed: u64) {
  set_time_limit(120s)
  script = program(seed)
  if verdict_on(script) is not :even { return }

  all = elections(seed)
  swapped = script.run(all.map(votes => [votes[2], votes[3], votes[0], votes[1], votes[4]]))
  for at, run in script.run(all) {
    expect swapped[at].outcome == match run.outcome {
      :fixed(:text("A")) => :fixed(:text("B"))
      :fixed(:text("B")) => :fixed(:text("A"))
      else => run.outcome
    }
  }
}

test "reordering the terms of sums never changes the verdict" (seed: u64, order: u64) {
  set_time_limit(120s)
  expect verdict_on(program(seed, order)) == verdict_on(program(seed))
}

test "the random functions get every verdict" {
  set_time_limit(120s)
  var counts = Map<Verdict, Int>()
  for seed in 0..150 { counts.increment(verdict_on(program(u64(seed)))) }
  expect Verdict.all.all(kind => counts.has(kind))
}
