// The refusal of a parameter of neither candidate's that's compared with text or None.
import server/scenarios { CommandResult }
import ../plain_python { PlainPython }
import ../testing/command { a_and_b, check, even_report, passing_names, refused }

fn taken_for_a_number(line: Int, parameter: Str) -> CommandResult {
  refused(
    "count.py:{line}: `{parameter}` is taken for a whole number, so it can't be compared with text or None"
  )
}

test "a tie that's settled by a parameter of text is refused" with scenarios {
  source = """
    def winner(a, b, rule):
        if a == b:
            return "Alice" if rule == "first" else "tie"
        return "Alice" if a > b else "Bob"
    """
  expect check(source, "-i a b -o Alice Bob") == taken_for_a_number(3, "rule")
}

test "a tie that's settled by None is refused, even through a variable and a helper"
    with scenarios {
  source = """
    def settle(vote):
        if vote is None:
            return "Alice"
        return "recount"

    def winner(a, b, casting_vote):
        chair = casting_vote
        if a == b:
            return settle(chair)
        return "Alice" if a > b else "Bob"
    """
  expect check(source, "-f winner -i a b -o Alice Bob") == taken_for_a_number(2, "casting_vote")
}

test "the larger of two parameters can't be looked for among texts" with scenarios {
  source = """
    def winner(a, b, rule, fallback):
        if (a == b
                and max(rule, fallback) in ("first", "top")):
            return "Alice"
        return "Alice" if a > b else "Bob" if b > a else "tie"
    """
  expect check(source, "-i a b -o Alice Bob") == taken_for_a_number(3, "rule")
}

test "the larger of a parameter and a number may be compared with None" with scenarios {
  source = """
    def winner(a, b, quorum):
        needed = max(quorum, 10)
        if needed is None or a + b < needed:
            return "no quorum"
        return "Alice" if a > b else "Bob" if b > a else "tie"
    """
  expect check(source, "-i a b -o Alice Bob") == even_report(
    ["line 4 returns 'no quorum'", "line 5 returns 'tie'"],
    ["Not swapped, as they belong to neither: quorum."],
  )
}

// Each of these leaves just what S holds in x.
const handovers: List<Text> = [
  "x = S",
  "y = z = S; x = z",
  "y, (x, z) = 0, (S, 1)",
  "x = (a, S)[1]",
  "x = S if a == b else 0",
  "x = S or S",
  "x = a == b and S",
  "x = same(S)",
  "x = same((0, same(S)))[-1]",
  "x = max([S])",
  "x = min((0, S), (1, 0))[1]",
]

// A tie goes to A if the comparison tells x from 0. It's made on line 4.
fn with_casting_vote(handover: Str, comparison: Str) -> Text {
  """
    def winner(a, b, c):
        {handover}
        if a == b and {comparison.replace("X", "0")} != (
                {comparison.replace("X", "x")}):
            return "A"
        if a != b:
            return "A" if a > b else "B"
    def same(c): return c
    RULE = "first"
    """
}

fn each_comparison() -> Text {
  each(
    "(X is None)",
    "(X is not None)",
    "(X == None)",
    "(X == 'first')",
    "(RULE != X)",
    "(X == 'fir' + same('st'))",
    "(X in ('last', 'first'))",
    "(X not in [-1, None])",
    "(None in (-1, X))",
    "((a, (X,)) == (b, ('first',)))",
    "((X, 1) in ((None, 1),))",
  )
}

test "a bias that text or None would show is refused, at the comparison's own line" with scenarios {
  set_time_limit(120s)
  source = with_casting_vote(each(handovers).replace("S", "c"), each_comparison())
  expect PlainPython.evaluate(source, ["winner(1, 1, 'first')", "winner(1, 1, None)"])
    .has("returns 'A'")
  expect check(source, "-f winner {a_and_b}") == taken_for_a_number(4, "c")
}

test "a candidate's own count may be compared with text or None" with scenarios {
  set_time_limit(120s)
  source = with_casting_vote(each(handovers).replace("S", "a"), each_comparison())
  expect check(source, "-f winner {a_and_b}").exit_code == 0
}

test "a calculated value may be compared with text or None, even if it equals the parameter"
    with scenarios {
  set_time_limit(120s)
  handover = each(
    "x = c + 0",
    "x = +c",
    "x = int(c)",
    "x = abs(c)",
    "x = sum([c])",
    "x = max(c, 3)",
    "x = min(a, c)",
    "x = c > 0",
    "c *= 1; x = c",
    "x = c = a",
  )
  expect check(with_casting_vote(handover, each_comparison()), "-f winner {a_and_b}").exit_code == 0
}

test "any text counts, wherever it's compared, and a name isn't taken for a number" with scenarios {
  source = """
    def winner(a, b, c, d, first, second):
        TEST
        if a != b: return first if a > b else second
    """
  statement = each(
    "x = c == first",
    "x = c == f'by \{a}'",
    "x = c in 'first, last'",
    "x = 'first' not in c",
    "x = 0 <= c != None",
    "x = c >= d and max(c, d) == 'first'",
    "print(c is None)",
    "assert c is not None",
  )
  expect check(source.replace("TEST", statement), passing_names) == taken_for_a_number(2, "c")
  expect check(
    source.replace("TEST", "x = first is None, c == d, c in (1, 0.5)"),
    passing_names,
  ).exit_code == 0
}
