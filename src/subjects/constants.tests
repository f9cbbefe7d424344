// The constants at the top of a file.
import server/scenarios { CommandResult }
import ../plain_python { PlainPython }
import ../testing/command { a_and_b, check, even_report, refused }

test "a constant may be worked out from earlier ones, or unpacked" with scenarios {
  source = """
    MEMBERS = 400
    QUORUM = MEMBERS // 100
    ALICE, BOB = "Alice", "Bob"
    SUPER = 2 / 3

    def winner(a, b):
        if a + b < QUORUM:
            return "no quorum"
        if a >= b and SUPER > 0.5:
            return ALICE
        return BOB
    """
  stdout = """
    biased: winner treats the two candidates differently.

    winner(a=2, b=2) returns 'Alice'
        7 |     if a + b < QUORUM:
        9 |     if a >= b and SUPER > 0.5:
       10 |         return ALICE
    Swapping the candidates leaves these counts the same, so it should also return 'Bob'.

    """
  expect check(source, "-i a b -o Alice Bob") == CommandResult { exit_code: 1, stdout }
}

test "a default may be a constant" with scenarios {
  source = """
    MEMBERS = 400
    QUORUM = MEMBERS // 10
    VOID = "no " + "quorum"

    def winner(a, b, quorum=QUORUM):
        if a is None or b is None:
            return "missing"
        if a + b < quorum:
            return VOID
        return "Alice" if a > b else "Bob" if b > a else "tie"
    """
  expect check(source, "-i a b -o Alice Bob") == even_report(
    ["line 9 returns 'no quorum'", "line 10 returns 'tie'"],
    ["Not swapped, as they belong to neither: quorum."],
  )
}

test "a constant may follow `is`, `sep=` or a minus sign, and an unused one may be wrong"
    with scenarios {
  source = """
    UNUSED = 1 // 0
    MISSING, GAP = None, ":" + " "
    HALF = 1 / 2

    def winner(a, b):
        print("Votes", a + b, sep=GAP)
        if a is MISSING or b is MISSING:
            return "missing"
        if a == b:
            return "tie", -HALF
        return "Alice" if a > b else "Bob"
    """
  expect check(source, "-i a b -o Alice Bob")
    == even_report(["line 10 returns ('tie', -0.5)"], ["What it prints isn't compared: line 6."])
}

test "a constant that rests on a name that may change is refused" with scenarios {
  source = """
    MEMBERS = 400
    if input("By-election? "):
        MEMBERS = 40
    HEAD_START = 400 - MEMBERS

    def winner(a, b):
        lead = a + HEAD_START - b
        return "Alice" if lead > 0 else "Bob" if lead < 0 else "tie"
    """
  expect check(source, "-i a b -o Alice Bob")
    == refused("count.py:3: `MEMBERS` may be changed here, so its meaning isn't certain")
}

test "a pair of defaults that are different constants is refused" with scenarios {
  source = """
    NONE = 0
    ONE = NONE + 1
    def winner(a, b, a_postal=ONE, b_postal=NONE):
        a += a_postal
        b += b_postal
        return "Alice" if a > b else "Bob" if b > a else "tie"
    """
  expect check(source, "-i a b -o Alice Bob -i a_postal b_postal") == refused(
    "count.py:3: a_postal and b_postal have different defaults, which may favor one candidate"
  )
}

// The exit code and the report, apart from its quoted lines.
fn findings_on(source: Str, arguments: Str) -> (Int, List<Text>) {
  answer = check(source, "-f f {arguments} --max-votes 6")
  lines = answer.stdout.lines().filter(line => not line.contains(" | "))
  (Int(answer.exit_code), lines.map(line => "{line}"))
}

test "a constant acts just as its value would, wherever it's used" with scenarios {
  set_time_limit(120s)
  code = each("7 // 2", "1 - 2", "True", "2 / 4", "0.0 * -1", "None", "'A' + 'B'", "(1 + 1, 'A')")
  value = PlainPython.evaluate("", [code])[0].trim_prefix("returns ")
  (function, arguments) = each(
    ("def f(a, b): return X if a == b else 'A' if a > b else 'B'", a_and_b),
    ("def f(a, b): return -X if a == b else 'A' if a > b else 'B'", a_and_b),
    ("def f(a, b): return a - b if a > X else 0", "-i a b -o 1 -1 --by-sign"),
    ("def f(a, b):\n  if a == b: return X\n  return a - b", "-i a b -o 1 -1 --by-sign"),
    ("def f(a, b): return 'A' if (a or None) is X else 'B'", a_and_b),
    ("def f(a, b): return 'A' if (a or None) is not X else 'B'", a_and_b),
    ("def f(a, b, c): return 'A' if c == X else 'B'", a_and_b),
    ("def f(a, b): return 'A' if a in X else 'B'", a_and_b),
    ("def f(a, b): return ('A', 'B', 'B', 'A')[X]", a_and_b),
    ("def f(a, b): return 'A' if round(a / 7, X) > b else 'B'", a_and_b),
    ("def f(a, b): return f\"A \{X}\"", "-i a b --names A B"),
    ("def f(a, b):\n  print(X, a, sep=X, end=X)\n  return 'A'", a_and_b),
    ("def f(a, b, c=X): return 'A'", a_and_b),
    ("def f(a=X, *, b=3): return 'A'", a_and_b),
    ("def g(x): return x * X\ndef f(a, b): return 'A' if g(a) > b else 'B'", a_and_b),
  )
  expect findings_on("X = {code}\n{function}", arguments)
    == findings_on("\n{function.replace("X", "({value})")}", arguments)
}

test "a value may be named for one candidate, and written out for the other" with scenarios {
  code = each("2 / 3", "-0.5", "1 - 0.1 * 3", "7 // 2")
  source = """
    X = {code}
    def winner(a, b):
        x, y = a * {each("X", "({code})")}, b * {each("X", "({code})")}
        if x != y: return "A" if x > y else "B"
    """
  expect check(source) == even_report(["line 4 returns None"])
}
