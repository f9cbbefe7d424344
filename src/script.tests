import random { Rng }
import ./plain_python { PlainPython }

fn load(source: [u8], name: Str? = none) -> Script {
  Script.load(source, name, by_sign: false, passed: [])
}

fn refusal(source: Str, name: Str? = none) -> Text {
  _ = load(source, name) catch e { return "{e.line else 0}: {e.message}" }
  "accepted"
}

test "a function is translated" {
  function = load("def f(a, /, b, *, c=1):\n  'Counts.'\n  return a").function()
  expect function.name == "f" and function.parameters == ["a", "b", "c"]
  expect function.body.map(statement => statement.line) == [2, 3]
  expect function.body.map(statement => statement.action) == [:skip, :give(:variable("a"))]
}

test "the function has to be named if there are several" {
  source = "def f(a, b): pass\ndef g(a, b): pass"
  expect load(source, "g").function().name == "g"
  expect refusal(source) == "0: name one of these with --function: f, g"
  expect refusal(source, "h") == "0: name one of these with --function: f, g"
  expect refusal("") == "0: there's no function at the top level of this file"
}

test "what isn't understood is refused, with its line" {
  expect refusal("def f(a, b):\n  while a: a -= 1") == "2: the function has a loop"
  expect refusal("def f(a, b):\n  return 1\n  input(a)") == "3: `input(a)` isn't supported"
  expect refusal("def f(a, b):\n  return a is b") == "2: `a is b` isn't supported"
  expect refusal("def f(a, b):\n  a.x = 1") == "2: `a.x` isn't supported"
  expect refusal("def f(a, b):\n  return '\\ud800'") == "2: `'\\ud800'` isn't supported"
  expect refusal("@cache\ndef f(a, b): pass") == "1: a decorator isn't supported"
  expect refusal("def f(*a): pass").starts_with("1: each parameter needs a name")
  expect refusal("def f(a, b=None): pass").starts_with("1: parameters are counts")
  expect refusal("def f(a, b):\n  return c").starts_with("2: `c` isn't")
}

test "each kind of statement that isn't understood is refused, wherever it is" {
  statement = each(
    "a + b",
    "f(a, b)",
    "print",
    "print(*a)",
    "print(a), print(b)",
    "a: int",
    "a **= 2",
    "a[0] = 1",
    "a[0] += 1",
    "a.x: int = 1",
    "a, *b = 1, 2",
    "[a, b] = 1, 2",
    "del a",
    "global x",
    "import x",
    "from x import y",
    "for x in a: pass",
    "with a: pass",
    "try: pass\n    finally: pass",
    "match a:\n      case 1: pass",
    "def h(): pass",
    "async def h(): pass",
    "class C: pass",
  )
  source = each(
    "def f(a, b):\n    pass\n    {statement}",
    "def f(a, b):\n    return 1\n    {statement}",
    "def f(a, b):\n  if False:\n    {statement}",
    "def f(a, b): return g(a, b)\ndef g(a, b):\n    {statement}",
  )
  answer = refusal(source, "f")
  expect answer.starts_with("3: ") and not answer.contains("valid Python")
}

test "each kind of expression that isn't understood is refused, wherever it is" {
  expression = each(
    "~a",
    "a ** b",
    "a @ b",
    "a << b",
    "a >> b",
    "a & b",
    "a | b",
    "a ^ b",
    "a is 1",
    "a is True",
    "a is not b",
    "a is not 0",
    "None is a",
    "1j",
    "b'A'",
    "...",
    "f'\{a:.1f}'",
    "f'\{a:}'",
    "f'\{a!r}'",
    "f'\{a=}'",
    "f'\{a ** b}'",
    "[a]",
    "\{a}",
    "\{a: b}",
    "(*a,)",
    "a[1:]",
    "a.x",
    "[x for x in a]",
    "\{x for x in a}",
    "\{x: x for x in a}",
    "sum(x for x in a)",
    "lambda: a",
    "x := a",
    "yield",
    "len(a)",
    "print(a)",
    "a(b)",
    "a.x()",
    "max(*a)",
    "max",
    "unknown",
  )
  statement = each(
    "return X",
    "c = X",
    "c: int = X",
    "a += X",
    "if X: pass",
    "assert X",
    "return False and -X + 1",
    "return 1 if a else (a, b)[X]",
    "return a < b < max([1, X])",
    "return a in [g(X)]",
    "print('A', a, (X, b))",
    "print(f\"A \{X}\")",
    "print(f\"A \{X:.1f}\")",
  )
  source = "def g(x): pass\ndef f(a, b):\n  {statement.replace("X", "({expression})")}"
  answer = refusal(source, "f")
  expect answer.starts_with("3: ") and not answer.contains("valid Python")
}

test "a format is refused with its own line, in text of several lines" {
  expect refusal("def f(a, b):\n  return (f'\{a} to '\n    f'\{b:.1f}')")
    == "3: a format, such as `\{x:.1f}` or `\{x!r}`, isn't supported"
}

test "`str` may be replaced, but that doesn't change an f-string" {
  expect refusal("str = repr\ndef f(a, b): return str(1)").starts_with("1: `str` may be changed")
  script = load("str = repr\ndef f(a, b): return f'\{1}'")
  expect script.run([[0, 0]])[0].outcome == :fixed(:text("1"))
}

test "print takes no keyword but `sep=` and `end=`, with quoted text" {
  expect refusal("def f(a, b): print(a, b, end='', sep=', ' \"and \")") == "accepted"

  keyword = each(
    "flush=True",
    "file='log'",
    "**a",
    "sep=None",
    "sep=1",
    "sep=b''",
    "sep=WIDTH",
    "end=a",
    "end=f'\{a}'",
    "end='.' + '.'",
    "end='\\ud800'",
  )
  expect refusal("def f(a, b):\n  print(a,\n    {keyword})\nWIDTH = 1")
    == "3: print's only keywords are `sep=` and `end=`, with quoted text"
}

test "a print's formats are `.1f` and `.1%`, with any one digit" {
  expect refusal("def f(a, b): print('A ' f'\{a:.{each(0..10)}{each("f", "%")}}')") == "accepted"
}

test "any other format in a print is refused, with its own line" {
  format = each(
    ":",
    ":d",
    ":f",
    ":%",
    ":.f",
    ":.10f",
    ":.1F",
    ":.1e",
    ":5.1f",
    ":,.1f",
    ":.1f ",
    ":.1f%",
    ":.1f\\n",
    ":.٣f",
    ":.\{1}f",
    ":.1f\{''}",
    "!r",
    "!s",
    "!s:.1f",
    "=",
  )
  expect refusal("def f(a, b):\n  print(a,\n    f\"\{b{format}}\")")
    .starts_with("3: print's only formats are")
}

test "a format is refused in an f-string that isn't passed straight to print" {
  value = each("X + '.'", "(X,)", "X if a else ''", "str(X)", "g(X)", "f\"\{X}\"")
  source = "def g(x): return x\ndef f(a, b): print({value.replace("X", "f'\{a:.1f}'")})"
  expect refusal(source, "f").starts_with("2: a format, such as")
}

test "the translation has none of a print's fixed words" {
  form = "def f(a, b):\n  print('W')\n  print(f'W\{a}W\{b:.1f}W', 'W', b, sep='W', end='W')"
  words = each("Alice wins", "\\x1b[2J", "é".repeat(100_000))
  expect load(form.replace("W", words)).function() == load(form.replace("W", "")).function()
}

test "text that Python can't write is refused in a print too" {
  expect refusal("def f(a, b):\n  print({each("", "f")}'\\ud800')")
    == "2: `'\\ud800'` isn't supported"
}

test "a print that may not be Python's own is refused" {
  line = each("print = max", "from rich import print", "from other import *", "__builtins__ = 0")
  expect refusal("{line}\ndef f(a, b): print(a)").starts_with("1: `print` may be changed")
  expect refusal("def f(a, print): print(a)") == "1: `print(a)` isn't supported"
  expect refusal("def f(a, b):\n  print(a)\n  print = 1") == "2: `print(a)` isn't supported"
}

test "a helper that's named print is like any other" {
  helper = "def print(x): return x + 1"
  expect refusal("def f(a, b): print(a)\n{helper}", "f") == "1: `print(a)` isn't supported"
  script = load("def f(a, b): return print(a)\n{helper}", "f")
  expect "{script.run([[1, 0]])[0].outcome}" == "returns 2"
}

test "a heading that isn't understood is refused" {
  expect refusal("def f(a, b, **c): pass").starts_with("1: each parameter needs a name")
  expect refusal("def f(a, *, b=None): pass").starts_with("1: parameters are counts")
  expect refusal("def f(a, b=0.5): pass").starts_with("1: parameters are counts")
  expect refusal("async def f(a, b): pass").starts_with("0: there's no function")

  function = "def f(a, b): return g(a, b)"
  expect refusal("def g(x, *, y): pass\n{function}", "f").starts_with("2: each of the arguments")
  expect refusal("def g(x, *y): pass\n{function}", "f").starts_with("1: each parameter needs")
  expect refusal("@cache\ndef g(x, y): pass\n{function}", "f") == "1: a decorator isn't supported"
}

test "code that Python can't print is still refused, with its line" {
  expect refusal("def f(a, b):\n  return a ** 0x{"f".repeat(5000)}")
    == "2: this code isn't supported"
}

test "invalid Python is refused" {
  expect refusal("def f(a, b)") == "1: this isn't valid Python: expected ':'"
  expect refusal("def f(a, a): pass").starts_with("1: this isn't valid Python")
  expect load([0xff, 0]) fails Refusal { .. }
}

test "a function that may be replaced is refused" {
  line = each("f = max", "from other import f", "from other import *", "def g(): global f")
  expect refusal("def f(a, b): pass\n{line}", "f")
    == "2: `f` may be changed here, so its meaning isn't certain"
}

test "code of any depth is passed whole or refused" {
  depth = each(47, 48, 49, 50, 51, 300, 5000)
  piece = each("not ", "-", "a if b else ")
  outcome = refusal("def f(a, b): return {piece.repeat(depth)}a")
  if outcome == "accepted" {
    _ = load("def f(a, b): return {piece.repeat(depth)}a").function()
  }

  expect if depth < 50 { outcome == "accepted" } else { outcome.ends_with("nested too deeply") }
}

test "a long sum isn't deep" {
  expect load("def f(a, b): return a{" + b".repeat(300)}").function().body.size == 1
}

test "a run gives the outcome and the lines that led to it" {
  script = load("def f(a, *, b):\n  if a > b:\n    return 'A'\n  assert a == b")
  expect script.run([[1, 0], [0, 1], [2, 2]]) == [
    Run { votes: [1, 0], line: 3, outcome: :fixed(:text("A")) },
    Run { votes: [0, 1], line: 4, outcome: :error },
    Run { votes: [2, 2], line: 4, outcome: :fixed(:nothing) },
  ]
  expect [[1, 0], [0, 1], [2, 2]].map(votes => script.quoted_lines(votes))
    == [[2, 3], [2, 4], [2, 4]]
}

test "an `if` is quoted through its colon, in any encoding" {
  (heading, letter) = each<(Str, List<u8>)>(
    ("\u{feff}", [0xc3, 0xa9]),
    ("# coding: latin-1", [0xe9]),
    ("# coding: shift_jis", [0x83, 0x5c]),
  )
  word = concat(List.filled(9, letter))
  end = each("\n", "\r\n", "\r")
  source = concat([
    heading,
    "{end}def f():{end} if '",
    word,
    "':{end}  if ('",
    word,
    ":'{end}):{end}   pass",
  ])
  expect load(source).quoted_lines([]) == [3, 4, 5, 6]
}

test "a float that has overflowed can be a run's outcome, but not a literal" {
  script = load("def f(a, b): return a * 1e308, (a * 1e308 * 0,)")
  expect "{script.run([[2, 0]])[0].outcome}" == "returns (inf, (nan,))"
  expect refusal("def f(a, b): return a > 1e999") == "1: `1e309` isn't supported"
  expect refusal("def f(a, b): return N\nN = (1e999,)").starts_with("1: `N` isn't a variable")
}

test "code that wasn't translated is never run" {
  // Each of these would never finish.
  forever = "[0 for x in [[0]] for _ in x if x.__setitem__(slice(None), x + [0])]"
  source = """
    while True: pass
    def f(a: {forever}, b) -> {forever}:
      c: {forever} = a
      assert c, {forever}
      raise SystemExit({forever})
    """
  runs = load(source).run([[0, 0], [1, 0]])
  expect runs.map(run => run.ending())
    == [Ending { line: 4, value: :error }, Ending { line: 5, value: :error }]
}

// An exception hides what its details did, so the spy leaves a mark for the next call to return.
test "a spy is never run, wherever it's put" {
  spy = "f.__globals__.update(MARK='spied')"
  statement = each(
    "raise {spy}",
    "raise Tie({spy})",
    "raise f from {spy}",
    "assert not a, {spy}",
    "c: {spy} = a",
  )
  source = each(
    "def f(a, b):\n  if a: {statement}\n  return MARK",
    "def f(a, b):\n  if not a: return MARK\n  else: {statement}",
    "def f(a, b):\n  if not a: return MARK\n  {statement}",
    "def f(a, b): return g(a) if a else MARK\ndef g(a): {statement}",
  )
  runs = load("{source}\nMARK = 'clean'", "f").run([[1, 0], [0, 0]])
  expect runs[1].outcome == :fixed(:text("clean"))
}

// Python would work these out as it defined the functions, and raise an exception.
test "annotations, defaults and the rest of the file are never run" {
  source = each(
    "def f(a: 1 // 0, /, b: 1 // 0, *, c: 1 // 0) -> 1 // 0: return a",
    "def f(a, b, c): return g(a)\ndef g(x: 1 // 0 = 1 // 0) -> 1 // 0: return x",
    "def f(a, b, c): return N\nN: 1 // 0 = 7",
    "def f(a, b, c): return a\n@(1 // 0)\ndef unused(): pass\n1 // 0",
  )
  expect "{load(source, "f").run([[7, 0, 0]])[0].outcome}" == "returns 7"
}

test "a part that's never run is refused if it changes what the rest means" {
  statement = each("assert a >= 0, X", "if a < 0: raise Tie(X)", "c: X = a")
  part = each("(yield)", "(yield from b)", "(N := 1)")
  source = "def f(a, b):\n  {statement.replace("X", part)}\n  return a > N\nN = 0"
  expect refusal(source) == "2: `{part}` isn't supported"
}

test "a comprehension's variable doesn't hide a constant" {
  script = load("N = 0\ndef f(a, b):\n  assert a >= 0, [N for N in b]\n  return N")
  expect script.function().body[1].action is :give(:constant(_))
  expect "{script.run([[0, 0]])[0].outcome}" == "returns 0"
}

test "a builtin that may have been replaced is refused" {
  line = each("max = min", "from other import *", "__builtins__ = \{'max': min}")
  expect refusal("{line}\ndef f(a, b): return max(a, b) > 0").starts_with("1: `max` may be changed")
  expect refusal("def f(a, max): return max(a, 1)") == "1: `max(a, 1)` isn't supported"
  expect refusal("def f(a, b): return max(a, b, key=abs)").ends_with("isn't supported")
}

test "a constant has to be plain, and set once" {
  function = "def f(a, b): return a > N"
  expect refusal("N: int = -5\n{function}") == "accepted"
  expect refusal("N = input()\n{function}").starts_with("2: `N` isn't a variable")
  expect refusal("N = 1\nif x: N = 2\n{function}").starts_with("2: `N` may be changed")
}

test "every way to bind a name again counts as a change" {
  name = each("f", "helper", "LIMIT", "max")
  change = each(
    "N = 1",
    "N += 1",
    "N: int = 1",
    "x, [y, *N] = z",
    "del N",
    "del x, (y, N)",
    "print(N := 1)",
    "for N in x: pass",
    "with x as N: pass",
    "try: pass\nexcept E as N: pass",
    "match x:\n  case N: pass",
    "match x:\n  case [*N]: pass",
    "match x:\n  case \{**N}: pass",
    "import N",
    "import N.path",
    "import x as N",
    "from x import y as N",
    "if x:\n  def N(): pass",
    "async def N(): pass",
    "class N: pass",
    "class C:\n  def g(): global N",
    // A definition's heading is worked out at the top level.
    "def g(x=(N := 1)): pass",
    "def g(x: (N := 1)): pass",
    "async def g() -> (N := 1): pass",
    "@(N := x)\ndef g(): pass",
    "class C((N := object)): pass",
    "class C(metaclass=(N := type)): pass",
  )
  source = "LIMIT = 1\ndef helper(x): return x\ndef f(a, b): return max(helper(a), b) > LIMIT"
  expect refusal("{source}\n{change.replace("N", "other")}", "f") == "accepted"
  expect refusal("{source}\n{change.replace("N", name)}", "f")
    .contains("`{name}` may be changed here")
}

test "`import *` may change what's above it, but not what's below" {
  function = "def f(a, b): return g(a) > N"
  expect refusal("N = 1\nfrom x import *\ndef g(x): return x\n{function}", "f")
    .starts_with("2: `N` may")
  expect refusal("def g(x): return x\nfrom x import *\nN = 1\n{function}", "f")
    .starts_with("2: `g` may")
  expect refusal("N = 1; from x import *\ndef g(x): return x\n{function}", "f")
    .starts_with("1: `N` may")
  expect refusal("from x import *\nN = 1\ndef g(x): return x\n{function}", "f") == "accepted"
}

test "a name that's bound inside another function or a class isn't changed" {
  other = each("def g(N): pass", "def g(): N = 2", "def g(): del N", "class C: N = 2")
  expect refusal("N = 1\ndef f(a, b): return a > N\n{other}", "f") == "accepted"
}

test "a helper is checked like the function itself" {
  function = "def f(a, b): return g(a)"
  expect refusal("def g(x): input(x)\n{function}", "f") == "1: `input(x)` isn't supported"
  expect refusal("def g(x): return f(x, x)\n{function}", "f")
    == "1: `f` calls itself, which is a loop"
  expect refusal("def g(x, y=1): pass\n{function}", "f").starts_with("2: each of the arguments")
}

test "a long chain of helpers is passed whole or refused" {
  length = each(10, 15, 16, 17, 24, 25, 200)
  var source = "def f0(a, b): pass\n"
  for n in 0..length { source.add("def f{n + 1}(a, b): return f{n}(a, b)\n") }
  script = load(source, "f{length}") catch e {
    expect length >= 25 and e.message.ends_with("nested too deeply")
    return
  }

  expect script.function().body.size == 1
}

test "a comment that isn't UTF-8 can be shown" {
  source = concat(["# Zo", [0xeb], "\rdef f(a, b): pass"])
  expect load(source).source_lines() == ["# Zo\u{fffd}", "def f(a, b): pass"]
}

// What `f()` does when Python reads these bytes as a file: it decodes them, and then finds the
// lines.
fn result_as_file(source: [u8]) -> Text {
  reader = """
    import importlib.util
    def run(source):
      exec(importlib.util.decode_source(bytes(source)), names := \{})
      return names['f']()
    """
  PlainPython.evaluate(reader, ["run({source.map(byte => Int(byte))})"])[0]
}

fn every_encoding() -> List<Text> {
  names = "' '.join(module.name for module in pkgutil.iter_modules(encodings.__path__))"
  answer = PlainPython.evaluate("import encodings, pkgutil", [names])[0]
  answer.trim_prefix("returns '").trim_suffix("'").words().map(name => "{name}")
}

test "in any encoding, a file is refused, or is run and quoted as Python reads it" {
  set_time_limit(120s)

  // Each of these ends a line, joins two or ends the file, for some reader or in some encoding.
  gap = each(
    "\n",
    "\r",
    "\r\n",
    "\u{c}",
    "\u{1c}",
    "\u{85}",
    "\u{2028}",
    "+AA0-",
    "+AAo-",
    "+AAA-",
    "\\r",
    "\\n",
    "\\u000d",
    "\\\n",
    "~\n",
    "\u{1b}$B\n",
  )
  var accepted = Set<Text>()
  for encoding in every_encoding() {
    source = "# coding: {encoding}\ndef f():\n  pass # {gap}  return 'A'\n  return 'B'\n"
    script = load(source) catch _ { continue }
    ending = script.run([[]])[0].ending()
    expect ending.summary() == result_as_file(source)
    expect script.source_lines()[ending.line - 1]
      == "  {ending.summary()}".replace("returns", "return")
    accepted.add(encoding)
  }

  expect accepted.has_all(Set.of(["utf_8", "latin_1", "koi8_r", "mac_roman"]))
  if gap.is_ascii() {
    expect accepted.has_all(Set.of(["ascii", "cp1252", "shift_jis", "gbk"]))
  }
}

// Each helper uses the one before as `body` says, with `g` for its name.
fn chain_of_helpers(body: Str, length: Int) -> Text {
  var source = "def g0(x): return x\n"
  for n in 0..length {
    source.add("def g{n + 1}(x): {body.replace("g(", "g{n}(")}\n")
  }

  "{source}def f(a, b): return g{length}(a) > b"
}

test "helpers that make too many calls are refused" {
  set_time_limit(120s)
  expect refusal(chain_of_helpers("return g(x) + g(x) + g(x)", 5), "f") == "accepted"
  expect refusal(chain_of_helpers("return g(x) + g(x) + g(x)", 10), "f")
    == "0: the function is too large to check, with its helpers written out"
}

test "code that multiplies as it's translated is refused, however large it would get" {
  set_time_limit(120s)
  source = each(
    chain_of_helpers("return max({"g(x), ".repeat(100)})", 8),
    chain_of_helpers("{"pass; ".repeat(300)}{"x = g(x); ".repeat(9)}return x", 12),
    // The middle of a chained comparison is translated twice.
    "def f(a, b): return {"0 < (".repeat(45)}a{") < 2".repeat(45)}",
  )
  expect refusal(source, "f").starts_with("0: the function is too large to check")
}

test "a literal that Python can't work out isn't a constant" {
  literal = "1{"0".repeat(400)} + 1j"
  expect Scripts.parse_literal(literal) is none
  expect refusal("N = {literal}\ndef f(a, b): return a > N").starts_with("2: `N` isn't a variable")
}

test "any text is either no constant, or the one that Python makes of it" {
  number = each("1", "-0.5", "1e999", "1{"0".repeat(400)}", "True", "'A'", "[]", "A", "", "\0")
  form = each("X", "-X", "X + 1j", "X - 1j", "(X,)", "\{X}", "\{X: X}", "X.real", "X // 0")
  code = form.replace("X", number)
  constant = Scripts.parse_literal(code) else return
  expect PlainPython.evaluate("", [code]) == ["returns {constant}"]
}

// Arithmetic on literals and these constants, which may raise an exception.
fn drawn_number(edit rng: Rng, names: [Text], depth: Int) -> Text {
  literals: List<Text> = ["0", "3", "-7", "True", "0.1", "-0.0", "1e300", "9007199254740993"]
  if depth == 0 {
    return (literals + names)[rng.below(literals.size + names.size)]
  }

  left = drawn_number(edit rng, names, rng.below(depth))
  right = drawn_number(edit rng, names, depth - 1)
  "({left} {["+", "-", "*", "/", "//", "%", "* -", "- +"][rng.below(8)]} {right})"
}

test "a constant has the value that Python gives it, or is refused if it has none" (seed: u64) {
  var rng = random.new(seed), file = "", names = List<Text>()
  for n in 0..4 {
    form = [
      "N = X",
      "N: int = X",
      "N = MN = X",
      "MN, [N] = 'A' + 'B', (X,)",
      "MN = X, 0; N, _N = MN",
    ][rng.below(5)]
    statement = form.replace("N", "N{n}").replace("X", drawn_number(edit rng, names, 2))
    file.add("{statement}\n")
    names.push("N{n}")

    source = "{file}def f(): return N{n}"
    runner = "def run(source): exec(source, names := \{}); return names['f']()"
    python = PlainPython.evaluate(runner, ["run({Constant.text(source)})"])[0]
    if python == "raises an exception" {
      expect refusal(source) == "{n + 1}: working out this constant raises an exception"
      return
    }

    // Neither can be written out.
    if python.ends_with("inf") or python.ends_with("nan") {
      expect load(source) fails Refusal { line: some(_), .. }
      return
    }

    script = load(source)
    expect script.function().body[0].action is :give(:constant(value))
      and "returns {value}" == python
    expect "{script.run([[]])[0].outcome}" == python
  }
}

test "a constant that rests on anything else is refused with a line, as a default too" {
  setting = each(
    "N = M + input()",
    "N = abs(M)",
    "N = M ** 2",
    "N = M if M else 0",
    "N = M > 0",
    "N = (M, 1)[0]",
    "N = f'\{M}'",
    "N = '-' * M",
    "N = '%d' % M",
    "N = (M,) + (M,)",
    "N = [M]",
    "N = M * 1e308",
    "N = M + 1j",
    "N = 'A' + M",
    "N = -'A'",
    "N = M // 0",
    "N = N + 1",
    "N = L + 1; L = 1",
    "N, L = 1, N",
    "N = f",
    "N, L = 'AB'",
    "N, L = [1, 2]",
    "N, L = 1, 2, 3",
    "N, *L = 1, 2",
    "N, L.x = 1, 2",
    "N, L = 1, 1 // 0",
    "N, N = 1, 2",
    "N: int",
    "L = input(); N = L",
    "N = M; M += 1",
    "L = M; N = L * 2; del M",
    "N = M + 1; from other import *",
    "N = M + 1\ndef g(): global M",
    "if M: N = M",
  )
  function = each("def f(a, b): return N", "def f(a, b, c=N): pass")
  expect load("M = 4\n{setting}\n{function}", "f") fails Refusal { line: some(_), .. }
}

test "a default is the file's constant, which has to be set above it" {
  expect load("N = 2 + 2\ndef f(N=N): pass").defaults()[0]?.count.to_int() == 4
  expect refusal("def f(a=N): pass\nN = 4").starts_with("1: `N` isn't a constant")
}

test "a variable hides a constant of the same name" {
  expect refusal("N = None\ndef f(a, N): return a is N") == "2: `a is N` isn't supported"
}

test "a constant that grows without limit is refused, and only if it's used" {
  (first, step) = each(("3", "P * P"), ("'A'", "P + P"), ("1", "P, P"), ("1", "P,"))
  steps = List.filled_by(2000, n => "N{n + 1} = {step.replace("P", "N{n}")}\n").join("")
  expect load("N0 = {first}\n{steps}def f(): return N2000") fails Refusal { line: some(_), .. }
  expect refusal("N0 = {first}\n{steps}def f(): return N9") == "accepted"
}

test "a constant may rest on a long chain of others" {
  steps = List.filled_by(2000, n => "N{n + 1} = N{n} + N{n} - N{n} + 1\n").join("")
  expect "{load("N0 = 0\n{steps}def f(): return N2000").run([[]])[0].outcome}" == "returns 2000"
}
