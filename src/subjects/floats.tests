// Floats, rounding, and numbers that may overflow.
import server/scenarios { CommandResult }
import ../testing/command { a_and_b, alice_and_bob, check, even, even_report }

test "fixed floats are compared exactly" with scenarios {
  source = """
    def winner(a, b):
        if a == b:
            return "A" if 9007199254740993 == 9007199254740992.0 or 0.5 > 0.75 else "tie"
        return "A" if a > b else "B"
    """
  expect check(source) == even_report(["line 3 returns 'tie'"])
}

test "a whole number may be rounded to some places" with scenarios {
  source = """
    def winner(a, b):
        share = 100 * a / (a + b) if a + b else 0
        print("Alice:", round(share, 1))
        if a == b:
            return "tie", round(7, 1)
        if a > b:
            return f"Alice by \{round(a - b, 2)}"
        return f"Bob by \{b - a}"
    """
  expect check(source, alice_and_bob)
    == even_report(["line 5 returns ('tie', 7)"], ["What it prints isn't compared: line 3."])
}

test "the search gets past a float that overflows" with scenarios {
  source = "def f(a, b):\n  x = a * 1e308 * 0\n  if x != x: return x\n  if a > 2: return 'A'"
  expect check(source).stdout.contains("f(a=2, b=0) returns nan")
}

test "a float that may overflow is pointed out" with scenarios {
  answer = check(even.replace("b):", "b):\n    x = int(a * 1e300)"), "{a_and_b} --max-votes 9")
  expect answer.exit_code == 3
  expect answer.stdout.lines()[1]
    == "A float may overflow on line 2, so no branch counts as matched."
}

// Python raises an exception for A's count from 100 up, and never for B's.
test "a number that may be too long to write is pointed out" with scenarios {
  source = even.replace("b):", "b):\n    x = str(a * 1{"0".repeat(4298)})")
  answer = check(source, "{a_and_b} --max-votes 9")
  expect answer.exit_code == 3
  expect answer.stdout.lines()[1]
    == "A number may be too long to write as text on line 2, so no branch counts as matched."
}

test "a float that a helper returns from an inner block can overflow" with scenarios {
  source = """
    def weight(n):
        if n > 0:
            if n == 1:
                return 1
            else:
                return 1e308
        return 0

    def winner(a, b):
        x = int(a * weight(a))
        if a == b:
            return "tie"
        return "A" if a > b else "B"
    """
  stdout = """
    biased: winner treats the two candidates differently.
    A float may overflow on line 10, so no branch counts as matched.

    winner(a=2, b=0) raises an exception
       10 |     x = int(a * weight(a))
        1 | def weight(n):
        2 |     if n > 0:
        3 |         if n == 1:
        6 |             return 1e308
    With the candidates swapped it should raise one too, but
    winner(a=0, b=2) returns 'B'
       10 |     x = int(a * weight(a))
       11 |     if a == b:
       13 |     return "A" if a > b else "B"
        1 | def weight(n):
        2 |     if n > 0:
        7 |     return 0

    Undecided: nothing matches the branch that returns 'tie'
       12 |         return "tie"
    when a == 1 and a == b, and in 2 more cases.

    Undecided: nothing matches the branch that returns 'A'
       13 |     return "A" if a > b else "B"
    when a == 1 and a > b, and in 2 more cases.

    The search covered counts that add up to 4 or less. --max-votes takes it further.

    """
  expect check(source, "-f winner {a_and_b} --max-votes 4")
    == CommandResult { exit_code: 1, stdout }
}
