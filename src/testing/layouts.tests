// Writes random files whose statements are laid out in many ways. Each has a twin that notes the
// lines of what it runs, so plain Python can say what an example should quote.
import random { Rng }
import ../plain_python { PlainPython }

// In the twin, `ran(is_helper, first_line, last_line)` comes before each statement.
pub type Layout { pub readonly source: Text = "", twin: Text = "", choices: Rng }

// The function is g0, and returns 1 or -1. Each of g0 to g3 may call those after it.
const function_count = 4

pub fn Layout.new(seed: u64) -> Layout {
  var layout = Layout { choices: random.new(seed) }
  var levels = List.filled_by(function_count, level => level)
  layout.choices.shuffle(edit levels)
  for level in levels { layout.function(level) }
  layout
}

// The lines that an example should quote for this call, in order.
pub fn Layout.quotes(self, call: Str) -> List<Text> {
  noting = """
    seen = set()
    def ran(is_helper, first, last): seen.update((is_helper, n) for n in range(first, last + 1))
    def lines(): return ' '.join(str(n) for _, n in sorted(seen))
    """
  answer = PlainPython.evaluate("{@twin}{noting}", [call, "lines()"])[1]
  lines = @source.lines()
  answer.trim_prefix("returns '").trim_suffix("'").words().map(word => {
    "{word.pad_start(5)} | {lines[(word.to_int() else panic("a line's number")) - 1]}"
  })
}

fn Layout.pick(edit self, options: [Str]) -> Text { options[@choices.below(options.size)] }

fn Layout.line(self) -> Int { @source.count("\n") + 1 }

// Writes what isn't quoted for its own sake.
fn Layout.put(edit self, code: Str) {
  @source.add(code)
  @twin.add(code)
}

// Writes code that's quoted if it runs. In the twin, `joint` joins the note to it.
fn Layout.put_noted(edit self, level: Int, code: Str, joint: Str) {
  @twin.add("ran({Int(level > 0)}, {@line()}, {@line() + code.count("\n")}){joint}")
  @put(code)
}

fn Layout.function(edit self, level: Int) {
  first = @line()
  @put("def g{level}{@pick(["(a, b):", "(a,\n    b):  # c: d", "(a: int, b) -> int:"])}\n")
  if level > 0 { @twin.add("  ran(1, {first}, {first})\n") }
  @put(@pick(["", "", "  'Counts.'\n", "  ''\n", "  '''Counts\n\n  votes.'''\n"]))
  @put("  ")
  @put_noted(level, "x = 0", "; ")
  @put("\n")
  @block(level, "  ")
  @put("  ")
  @put_noted(level, @ending(level), "; ")
  @put("\n")
}

fn Layout.block(edit self, level: Int, indent: Str) {
  for _ in 0..1 + @choices.below(2) {
    @put("{@pick(["", "", "\n", "# A note: this.\n"])}{indent}")
    if indent.size > 4 or @choices.below(2) == 0 {
      @simple_statements(level, indent)
      continue
    }

    @put("if ")
    @arm(level, indent)
    if @choices.below(2) == 0 {
      @put("{indent}elif ")
      @arm(level, indent)
    }

    if @choices.below(2) == 0 {
      @put("{indent}else:")
      @body(level, indent)
    }
  }
}

fn Layout.arm(edit self, level: Int, indent: Str) {
  heading = @pick([
    "X:",
    "X:",
    "X \\\n :",
    "(\nX\n):",
    "((X  # c: d\n)\n\n# e:\n):",
    "(X and\n'éééééé:' != '#'):",
    "(X and 'éééééé:'\n):",
    "X and '''a:\n#''':",
    "X and \\\n'''éé\né:''' != 'é':",
  ])
  condition = "{@number(level)} {@pick([">", ">=", "=="])} {@pick(["b", "1"])}"
  @put_noted(level, heading.replace("X", condition), " or ")
  @body(level, indent)
}

fn Layout.body(edit self, level: Int, indent: Str) {
  if @choices.below(3) == 0 {
    @put(@pick([" ", " \\\n "]))
    @simple_statements(level, "{indent}  ")
  } else {
    @put(@pick(["\n", "  # c: d\n"]))
    @block(level, "{indent}  ")
  }
}

// Only an inner block returns, so that most of a function can be reached.
fn Layout.simple_statements(edit self, level: Int, indent: Str) {
  if @choices.below(4) == 0 { @put_noted(level, "x = (0 +\n1); ", "; ") }
  statement = @pick([
    "x = X",
    "x: int = (\n\nX  # c\n)",
    "x += 1 + \\\nX",
    "pass",
    "print('x:', X)",
    "print(\n'''a\nb:''', X,\nend='')",
    "'''Not a\ndocstring.'''",
    "assert X != 3, (\n'three')",
  ])
  leaves = indent.size > 2 and @choices.below(2) == 0
  @put_noted(
    level,
    if leaves { @ending(level) } else { statement.replace("X", @number(level)) },
    "; ",
  )
  @put("\n")
}

fn Layout.ending(edit self, level: Int) -> Text {
  if @choices.below(8) == 0 { return "raise ValueError(\n'no')" }

  number = @number(level)
  value = if level > 0 { number } else { "1 if {number} >= b else -1" }
  @pick(["return X", "return (\nX\n)"]).replace("X", value)
}

fn Layout.number(edit self, level: Int) -> Text {
  helper = level + 1 + @choices.below(function_count)
  if helper >= function_count { return @pick(["a", "b", "x"]) }

  @pick(["G(a, b)", "(G(b, a) + G(a, b))", "(a and G(a, 1))"]).replace("G", "g{helper}")
}
