import server/scenarios { CommandResult }
import ./plain_python { PlainPython }
import ./testing/command {
  a_and_b, alice_and_bob, check, even, even_report, passing_names, refused,
}

test "an even function" with scenarios {
  expect check(even) == even_report(["line 6 returns 'tie'"])
}

test "roles that may have been left out or misspelled are pointed out" with scenarios {
  expect check(even, "-i a b -o A b").stdout.contains("It never returns 'b'.")
  expect check(even.replace("(a, b)", "(a, b, quorum)")).stdout
    .contains("belong to neither: quorum.")
}

test "what can't be checked exits with 2" with scenarios {
  expect check("def f(a, b):\n  for _ in a: pass") == refused("count.py:2: the function has a loop")
  expect check(even, "-i a c -o A B") == refused("the function has no parameter named c")
  expect check(even, "-i a b -i b a -o A B") == refused("--inputs b a names a parameter again")
  expect check(even, "-i a b -o A A") == refused("--outcomes 'A' 'A' names an outcome again")
  expect check(even, "-i a b").exit_code == 2
}

test "--names and --tallies take the place of --outcomes and --by-sign" with scenarios {
  answer =
    check(even, "-i a b {each("--names A B", "--tallies 0 1")} {each("-o A B", "--by-sign")}")
  expect (answer.exit_code, answer.stdout) == (2, "")
  expect answer.stderr.contains("can't be given with --outcomes or --by-sign")
}

test "a script may print, and the last note says where" with scenarios {
  source = """
    def winner(a, b, spoiled):
        print("Alice:", a, "Bob:", b, (spoiled, None), a > b, 0.5)
        if a > b:
            print("Well done, Alice!")
            return "Alice"
        if b > a:
            return "Bob"
        print()
        return "tie"
    """
  expect check(source, "-i a b -o Alice Bob") == even_report(
    ["line 9 returns 'tie'"],
    [
      "Not swapped, as they belong to neither: spoiled.",
      "What it prints isn't compared: lines 2, 4, 8.",
    ],
  )
}

test "what's printed appears only in a quoted line" with scenarios {
  source = """
    def winner(a, b):
        print("even: nothing to see", end="")
        if a >= b:
            return "Alice"
        return "Bob"
    """
  stdout = """
    biased: winner treats the two candidates differently.
    What it prints isn't compared: line 2.

    winner(a=0, b=0) returns 'Alice'
        2 |     print("even: nothing to see", end="")
        3 |     if a >= b:
        4 |         return "Alice"
    Swapping the candidates leaves these counts the same, so it should also return 'Bob'.

    """
  expect check(source, "-i a b -o Alice Bob") == CommandResult { exit_code: 1, stdout }
}

test "the note has the prints of each helper that's called, and no other's" with scenarios {
  source = """
    def lead(name, own, other):
        print(name,
              own,
              sep=": ")
        return own - other

    def banner():
        print("Results")

    def winner(first, a, second, b):
        if a == b:
            print(f"Tie between \{first} and \{second}"); print("Draw lots")
            return "tie"
        if a > b:
            return first, lead(first, a, b)
        return second, b - a + 1
    """
  stdout = """
    biased: winner treats the two candidates differently.
    What it prints isn't compared: lines 2, 12.

    winner(first='Alice', a=1, second='Bob', b=0) returns ('Alice', 1)
       11 |     if a == b:
       14 |     if a > b:
       15 |         return first, lead(first, a, b)
        1 | def lead(name, own, other):
        2 |     print(name,
        3 |           own,
        4 |           sep=": ")
        5 |     return own - other
    With the candidates swapped it should return ('Bob', 1), but
    winner(first='Alice', a=0, second='Bob', b=1) returns ('Bob', 2)
       11 |     if a == b:
       14 |     if a > b:
       16 |     return second, b - a + 1

    """
  expect check(source, "-f winner -i a b --names first=Alice second=Bob")
    == CommandResult { exit_code: 1, stdout }
}

test "a print is noted once, whether or not it runs, and with any verdict" with scenarios {
  source = """
    def winner(a, b):
        if False: print(shown(a))
        assert a >= 0, print(unread(a))
        return shown(a) - shown(b) + (a == 5000)
        print("done")
    def unread(x): print(x)
    def shown(x):
        print(x)
        return x
    """
  answer = check(source, "-f winner -i a b -o 1 -1 --by-sign --max-votes 3")
  expect answer.exit_code == 3
  expect answer.stdout.lines()[1..4] == [
    "Here 1 stands for any positive result, and -1 for any negative one.",
    "What it prints isn't compared: lines 2, 5, 8.",
    "",
  ]
}

test "a function may end with a print" with scenarios {
  source = even.replace("return \"tie\"", each("print('A')", "print(\n      a, b)"))
  expect check(source)
    == even_report(["line 6 returns None"], ["What it prints isn't compared: line 6."])
}

test "using print's value is refused" with scenarios {
  source = """
    def winner(a, b):
        print("Counting")
        if a > b:
            return "Alice"
        if b > a:
            return "Bob"
        return print("tie")
    """
  expect check(source, "-i a b -o Alice Bob")
    == refused("count.py:7: print has to be a statement of its own, as its value can't be used")
}

test "any other keyword of print's is refused" with scenarios {
  source = """
    def winner(a, b):
        print("Counting", end="...")
        print(a, b, flush=True)
        return "Alice" if a > b else "Bob" if b > a else "tie"
    """
  expect check(source, "-i a b -o Alice Bob")
    == refused("count.py:3: print's only keywords are `sep=` and `end=`, with quoted text")
}

test "a printed f-string may hold any value, and format a number" with scenarios {
  source = """
    def winner(a, b):
        total = a + b
        if total == 0:
            return "no votes"
        print(f"Alice \{a / total:.1%}, Bob \{100 * b / total:.2f}%, tied: \{a == b}")
        if a == b:
            return f"Tie on \{a} votes each"
        return f"Alice wins by \{a - b}" if a > b else f"Bob wins by \{b - a}"
    """
  expect check(source, alice_and_bob) == even_report(
    ["line 4 returns 'no votes'", "line 7 returns 'Tie on <n> votes each'"],
    ["What it prints isn't compared: line 5."],
  )
}

test "any other format is refused in a print" with scenarios {
  source = """
    def winner(a, b):
        print(f"\{a:.0f}")
        print(f"\{b:>5}")
        return "Alice" if a > b else "Bob" if b > a else "tie"
    """
  expect check(source, "-i a b -o Alice Bob")
    == refused("count.py:3: print's only formats are `\{x:.1f}` and `\{x:.1%}`, with any one digit")
}

test "a format is refused in text that's printed later" with scenarios {
  source = """
    def winner(a, b):
        print(f"\{a:.1f}")
        line = f"\{b:.1f}"
        print(line)
        return "Alice" if a > b else "Bob" if b > a else "tie"
    """
  expect check(source, "-i a b -o Alice Bob")
    == refused("count.py:3: a format, such as `\{x:.1f}` or `\{x!r}`, isn't supported")
}

// In UTF-7, `+AA0-` ends the comment's line, so `python count.py` gives a tie to A.
test "a file whose encoding can hide a line is refused" with scenarios {
  (encoding, comment) = each(
    ("utf-7", "+AA0-    if a == b: return 'A'"),
    ("unicode_escape", "{"\\n".repeat(9)}    if a == b: return 'A'"),
    ("idna", "Counts."),
  )
  source = "# coding: {encoding}\n{even.replace("b):", "b):  # {comment}")}"
  expect check(source) == refused(
    "count.py:1: the encoding {encoding} isn't supported, as it changes what ASCII characters mean"
  )
}

// `winner(3, 3)` gives the tie to A.
test "a default that favors one candidate is refused" with scenarios {
  source = even.replace("b):", "b, a_postal=1, b_postal=0):\n    a += a_postal\n    b += b_postal")
  expect check(source, "{a_and_b} -i a_postal b_postal") == refused(
    "count.py:1: a_postal and b_postal have different defaults, which may favor one candidate"
  )
}

test "an even function is even in a call that leaves out a pair of inputs" with scenarios {
  a2 = each("", "=0", "=1", "=True")
  b2 = each("", "=0", "=1")
  heading = each(
    "a1, b1, *, a2{a2}, c=2, b2{b2}",
    "a1, b1, c=1, /, a2{if a2 == "" { "=2" } else { a2 }}, *, b2{b2}",
    "a1=0, b1=0, c=1, *, b2{b2}, a2{a2}",
  )
  source = "def f({heading}):\n  x = a1 + a2 - b1 - b2\n  if x: return 'A' if x > 0 else 'B'"

  // A tie returns None, and a call that needs the pair raises an exception.
  is_even = PlainPython.evaluate(source, ["f(3, 3)"])[0] is not "returns 'A'" | "returns 'B'"
  expect check(source, "-i a1 b1 -i a2 b2 -o A B").exit_code == if is_even { 0 } else { 2 }
}

test "a tuple that's built up too deeply is refused" with scenarios {
  deep = "def f(a, b):\n  x = y = 1\n{"  x = x,; y = y,\n".repeat(1100)}"

  // Python can't compare the two, so this raises an exception for A alone.
  compares = "{deep}  if a > b and x == y: pass\n  if a != b: return 'A' if a > b else 'B'"
  returns = "{deep}  return x if a else 'A'"
  expect check(each(compares, returns)) == refused("count.py:53: this tuple is nested too deeply")
}

test "a tuple of any depth is reported whole or refused, however it's built" with scenarios {
  depth = each(50, 51, 199, 400, 1100)
  step = each("x = x,", "x = 0, x", "x = wrap(x)", "x = x or 0, 0")
  source = "def wrap(x): return x,\ndef f(a, b):\n  x = 1\n{"  {step}\n".repeat(depth)}  return x if a else 'A'"
  answer = check(source, "-f f {a_and_b}")
  if answer.exit_code == 2 {
    expect answer.stderr.ends_with("nested too deeply\n") and depth > 50
  } else {
    python = PlainPython.evaluate(source, ["f(1, 0)"])[0]
    expect answer.exit_code == 1 and answer.stdout.contains("f(a=1, b=0) {python}\n")
  }
}

fn taken_for_a_number(line: Int, parameter: Str) -> CommandResult {
  refused(
    "count.py:{line}: `{parameter}` is taken for a whole number, so it can't be compared with text or None"
  )
}

test "a tie that's settled by a parameter of text is refused" with scenarios {
  source = """
    def winner(a, b, rule):
        if a == b:
            return "Alice" if rule == "first" else "tie"
        return "Alice" if a > b else "Bob"
    """
  expect check(source, "-i a b -o Alice Bob") == taken_for_a_number(3, "rule")
}

test "so is one that's settled by None, through a variable and a helper" with scenarios {
  source = """
    def settle(vote):
        if vote is None:
            return "Alice"
        return "recount"

    def winner(a, b, casting_vote):
        chair = casting_vote
        if a == b:
            return settle(chair)
        return "Alice" if a > b else "Bob"
    """
  expect check(source, "-f winner -i a b -o Alice Bob") == taken_for_a_number(2, "casting_vote")
}

// Each of these leaves just what S holds in x.
const handovers: List<Text> = [
  "x = S",
  "y = z = S; x = z",
  "y, (x, z) = 0, (S, 1)",
  "x = (a, S)[1]",
  "x = S if a == b else 0",
  "x = S or S",
  "x = a == b and S",
  "x = same(S)",
  "x = same((0, same(S)))[-1]",
  "x = max([S])",
  "x = min((0, S), (1, 0))[1]",
]

// A tie goes to A if the comparison tells x from 0. It's made on line 4.
fn with_casting_vote(handover: Str, comparison: Str) -> Text {
  """
    def winner(a, b, c):
        {handover}
        if a == b and {comparison.replace("X", "0")} != (
                {comparison.replace("X", "x")}):
            return "A"
        if a != b:
            return "A" if a > b else "B"
    def same(c): return c
    RULE = "first"
    """
}

fn each_comparison() -> Text {
  each(
    "(X is None)",
    "(X is not None)",
    "(X == None)",
    "(X == 'first')",
    "(RULE != X)",
    "(X == 'fir' + same('st'))",
    "(X in ('last', 'first'))",
    "(X not in [-1, None])",
    "(None in (-1, X))",
    "((a, (X,)) == (b, ('first',)))",
    "((X, 1) in ((None, 1),))",
  )
}

test "a bias that text or None would show is refused, at the comparison's own line" with scenarios {
  set_time_limit(120s)
  source = with_casting_vote(each(handovers).replace("S", "c"), each_comparison())
  expect PlainPython.evaluate(source, ["winner(1, 1, 'first')", "winner(1, 1, None)"])
    .has("returns 'A'")
  expect check(source, "-f winner {a_and_b}") == taken_for_a_number(4, "c")
}

test "a candidate's own count may be compared with text or None" with scenarios {
  set_time_limit(120s)
  source = with_casting_vote(each(handovers).replace("S", "a"), each_comparison())
  expect check(source, "-f winner {a_and_b}").exit_code == 0
}

test "so may a calculated value, even if it equals the parameter" with scenarios {
  set_time_limit(120s)
  handover = each(
    "x = c + 0",
    "x = +c",
    "x = int(c)",
    "x = abs(c)",
    "x = sum([c])",
    "x = max(c, 3)",
    "x = min(a, c)",
    "x = c > 0",
    "c *= 1; x = c",
    "x = c = a",
  )
  expect check(with_casting_vote(handover, each_comparison()), "-f winner {a_and_b}").exit_code == 0
}

test "any text counts, wherever it's compared, and a name isn't taken for a number" with scenarios {
  source = """
    def winner(a, b, c, d, first, second):
        TEST
        if a != b: return first if a > b else second
    """
  statement = each(
    "x = c == first",
    "x = c == f'by \{a}'",
    "x = c in 'first, last'",
    "x = 'first' not in c",
    "x = 0 <= c != None",
    "x = c >= d and max(c, d) == 'first'",
    "print(c is None)",
    "assert c is not None",
  )
  expect check(source.replace("TEST", statement), passing_names) == taken_for_a_number(2, "c")
  expect check(
    source.replace("TEST", "x = first is None, c == d, c in (1, 0.5)"),
    passing_names,
  ).exit_code == 0
}

test "a constant may be worked out from earlier ones, or unpacked" with scenarios {
  source = """
    MEMBERS = 400
    QUORUM = MEMBERS // 100
    ALICE, BOB = "Alice", "Bob"
    SUPER = 2 / 3

    def winner(a, b):
        if a + b < QUORUM:
            return "no quorum"
        if a >= b and SUPER > 0.5:
            return ALICE
        return BOB
    """
  stdout = """
    biased: winner treats the two candidates differently.

    winner(a=2, b=2) returns 'Alice'
        7 |     if a + b < QUORUM:
        9 |     if a >= b and SUPER > 0.5:
       10 |         return ALICE
    Swapping the candidates leaves these counts the same, so it should also return 'Bob'.

    """
  expect check(source, "-i a b -o Alice Bob") == CommandResult { exit_code: 1, stdout }
}

test "a default may be a constant" with scenarios {
  source = """
    MEMBERS = 400
    QUORUM = MEMBERS // 10
    VOID = "no " + "quorum"

    def winner(a, b, quorum=QUORUM):
        if a is None or b is None:
            return "missing"
        if a + b < quorum:
            return VOID
        return "Alice" if a > b else "Bob" if b > a else "tie"
    """
  expect check(source, "-i a b -o Alice Bob") == even_report(
    ["line 9 returns 'no quorum'", "line 10 returns 'tie'"],
    ["Not swapped, as they belong to neither: quorum."],
  )
}

test "a constant that rests on a name that may change is refused" with scenarios {
  source = """
    MEMBERS = 400
    if input("By-election? "):
        MEMBERS = 40
    HEAD_START = 400 - MEMBERS

    def winner(a, b):
        lead = a + HEAD_START - b
        return "Alice" if lead > 0 else "Bob" if lead < 0 else "tie"
    """
  expect check(source, "-i a b -o Alice Bob")
    == refused("count.py:3: `MEMBERS` may be changed here, so its meaning isn't certain")
}

// The exit code and the report, apart from its quoted lines.
fn findings_on(source: Str, arguments: Str) -> (Int, List<Text>) {
  answer = check(source, "-f f {arguments} --max-votes 6")
  lines = answer.stdout.lines().filter(line => not line.contains(" | "))
  (Int(answer.exit_code), lines.map(line => "{line}"))
}

test "a constant acts just as its value would, wherever it's used" with scenarios {
  set_time_limit(120s)
  code = each("7 // 2", "1 - 2", "True", "2 / 4", "0.0 * -1", "None", "'A' + 'B'", "(1 + 1, 'A')")
  value = PlainPython.evaluate("", [code])[0].trim_prefix("returns ")
  (function, arguments) = each(
    ("def f(a, b): return X if a == b else 'A' if a > b else 'B'", a_and_b),
    ("def f(a, b): return -X if a == b else 'A' if a > b else 'B'", a_and_b),
    ("def f(a, b): return a - b if a > X else 0", "-i a b -o 1 -1 --by-sign"),
    ("def f(a, b):\n  if a == b: return X\n  return a - b", "-i a b -o 1 -1 --by-sign"),
    ("def f(a, b): return 'A' if (a or None) is X else 'B'", a_and_b),
    ("def f(a, b): return 'A' if (a or None) is not X else 'B'", a_and_b),
    ("def f(a, b, c): return 'A' if c == X else 'B'", a_and_b),
    ("def f(a, b): return 'A' if a in X else 'B'", a_and_b),
    ("def f(a, b): return ('A', 'B', 'B', 'A')[X]", a_and_b),
    ("def f(a, b): return 'A' if round(a / 7, X) > b else 'B'", a_and_b),
    ("def f(a, b): return f\"A \{X}\"", "-i a b --names A B"),
    ("def f(a, b):\n  print(X, a, sep=X, end=X)\n  return 'A'", a_and_b),
    ("def f(a, b, c=X): return 'A'", a_and_b),
    ("def f(a=X, *, b=3): return 'A'", a_and_b),
    ("def g(x): return x * X\ndef f(a, b): return 'A' if g(a) > b else 'B'", a_and_b),
  )
  expect findings_on("X = {code}\n{function}", arguments)
    == findings_on("\n{function.replace("X", "({value})")}", arguments)
}

test "a value may be named for one candidate, and written out for the other" with scenarios {
  code = each("2 / 3", "-0.5", "1 - 0.1 * 3", "7 // 2")
  source = """
    X = {code}
    def winner(a, b):
        x, y = a * {each("X", "({code})")}, b * {each("X", "({code})")}
        if x != y: return "A" if x > y else "B"
    """
  expect check(source) == even_report(["line 4 returns None"])
}

test "the notes come in one order, above the examples" with scenarios {
  source = """
    def compare(a, b, spoiled):
        print("Spoiled:", spoiled)
        weight = a * 1e300
        return 5 if a >= b else 0
    """
  stdout = """
    biased: compare treats the two candidates differently.
    It never returns -1. Check the spelling in --outcomes.
    Here 1 stands for any positive result, and -1 for any negative one.
    A float may overflow on line 3, so no branch counts as matched.
    Not swapped, as they belong to neither: spoiled.
    What it prints isn't compared: line 2.

    compare(a=0, b=0, spoiled=0) returns 1
        2 |     print("Spoiled:", spoiled)
        3 |     weight = a * 1e300
        4 |     return 5 if a >= b else 0
    Swapping the candidates leaves these counts the same, so it should also return -1.

    Undecided: nothing matches the branch that returns 0
        4 |     return 5 if a >= b else 0
    when b > a.

    The search covered counts that add up to 0 or less. --max-votes takes it further.

    """
  expect check(source, "-i a b -o 1 -1 --by-sign --max-votes 0")
    == CommandResult { exit_code: 1, stdout }
}

test "a pair of defaults that are different constants is refused" with scenarios {
  source = """
    NONE = 0
    ONE = NONE + 1
    def winner(a, b, a_postal=ONE, b_postal=NONE):
        a += a_postal
        b += b_postal
        return "Alice" if a > b else "Bob" if b > a else "tie"
    """
  expect check(source, "-i a b -o Alice Bob -i a_postal b_postal") == refused(
    "count.py:3: a_postal and b_postal have different defaults, which may favor one candidate"
  )
}

test "a constant may follow `is`, `sep=` or a minus sign, and an unused one may be wrong"
    with scenarios {
  source = """
    UNUSED = 1 // 0
    MISSING, GAP = None, ":" + " "
    HALF = 1 / 2

    def winner(a, b):
        print("Votes", a + b, sep=GAP)
        if a is MISSING or b is MISSING:
            return "missing"
        if a == b:
            return "tie", -HALF
        return "Alice" if a > b else "Bob"
    """
  expect check(source, "-i a b -o Alice Bob")
    == even_report(["line 10 returns ('tie', -0.5)"], ["What it prints isn't compared: line 6."])
}

test "the larger of a parameter and a number may be compared with None" with scenarios {
  source = """
    def winner(a, b, quorum):
        needed = max(quorum, 10)
        if needed is None or a + b < needed:
            return "no quorum"
        return "Alice" if a > b else "Bob" if b > a else "tie"
    """
  expect check(source, "-i a b -o Alice Bob") == even_report(
    ["line 4 returns 'no quorum'", "line 5 returns 'tie'"],
    ["Not swapped, as they belong to neither: quorum."],
  )
}

test "the larger of two parameters can't be looked for among texts" with scenarios {
  source = """
    def winner(a, b, rule, fallback):
        if (a == b
                and max(rule, fallback) in ("first", "top")):
            return "Alice"
        return "Alice" if a > b else "Bob" if b > a else "tie"
    """
  expect check(source, "-i a b -o Alice Bob") == taken_for_a_number(3, "rule")
}
