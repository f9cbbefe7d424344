// Results that are paired by --outcomes, with or without --by-sign.
import server/scenarios
import ../testing/command { check, even, even_report, refused }

test "outcomes may be numbers, or strings that look like them" with scenarios {
  numbers = even.replace("\"A\"", "1").replace("\"B\"", "-1")
  expect check(numbers, "-i a b -o 1 -1").exit_code == 0
  digits = even.replace("\"A\"", "'1'").replace("\"B\"", "'2'")
  expect check(digits, "-i a b -o \"'1'\" \"'2'\"").exit_code == 0
  expect check(digits, "-i a b -o 1 2") == refused(
    "count.py: the function never returns 1 or 2: it returns '1', or returns '2', or returns 'tie'"
  )
}

test "outcomes may be tuples" with scenarios {
  ranked = even.replace("\"A\"", "'A', 'B'").replace("return \"B\"", "return 'B', 'A'")
  expect check(ranked, "-i a b -o \"'A', 'B'\" \"'B', 'A'\"").exit_code == 0
}

test "there may be several pairs of inputs and of outcomes" with scenarios {
  source = """
    def winner(a1, a2, b1, b2):
        if a1 != b1:
            return "Alice" if a1 > b1 else "Bob"
        if a2 != b2:
            return "Alice on seconds" if a2 > b2 else "Bob on seconds"
        return "tie"
    """
  expect check(source, `-i a1 b1 -i a2 b2 -o Alice Bob -o "Alice on seconds" "Bob on seconds"`)
    == even_report(["line 6 returns 'tie'"])
}

test "a pair of outcomes that are both misspelled is refused" with scenarios {
  source = """
    def winner(a, b):
        return "Alice" if a > b else "Bob" if b > a else "tie"
    """
  expect check(source, "-i a b -o alice bob") == refused(
    "count.py: the function never returns 'alice' or 'bob': it returns 'tie', or returns 'Bob', or returns 'Alice'"
  )
}

test "a comparison function can be judged by its sign" with scenarios {
  source = "def compare(a, b):\n  return 3 * a - 3 * b"
  expect check(source, "-i a b -o 1 -1") == refused(
    "count.py:2: this returns a calculated number; if its sign is the outcome, use --by-sign, and if it's a margin or a tally, use --names or --tallies"
  )
  expect check(source, "-i a b -o 1 -1 --by-sign").exit_code == 0
  expect check("{source} or 7", "-i a b -o 1 -1 --by-sign").stdout
    .contains("compare(a=0, b=0) returns 1")
}

test "a fair function that returns 1.0, -1.0 or 0.0 is even by its sign" with scenarios {
  source = even.replace("\"A\"", "1.0").replace("\"B\"", "-1.0").replace("\"tie\"", "0.0")
  expect check(source, "-i a b -o 1 -1 --by-sign") == even_report(["line 6 returns 0"], notes: [
    "Here 1 stands for any positive result, and -1 for any negative one.",
  ])
}
