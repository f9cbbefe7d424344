// The list in an even report, of the results that belong to neither candidate.
import server/scenarios { CommandResult }
import ../testing/command { a_and_b, alice_and_bob, check, even, even_report }

test "an even report lists a result that may favor one candidate" with scenarios {
  source = """
    def winner(alice, bob, spoiled):
        if alice + bob + spoiled == 0:
            raise ValueError("no ballots")
        if alice > bob:
            return "Alice"
        if bob > alice:
            return "Bob"
        return "Alice (on a tie)"
    """
  stdout = """
    even: winner treats the two candidates alike, whatever the counts.
    Not swapped, as they belong to neither: spoiled.
    These results aren't swapped, so check that they favor neither candidate:
      line 3 raises an exception
      line 8 returns 'Alice (on a tie)'

    """
  expect check(source, "-i alice bob -o Alice Bob") == CommandResult { stdout }
}

test "True is listed, though Python takes it to equal a paired 1" with scenarios {
  source = even.replace("\"A\"", "1").replace("\"B\"", "-1").replace("\"tie\"", "True")
  expect check(source, "-i a b -o 1 -1") == even_report(["line 6 returns True"])
}

test "each line and result is listed once, by line and then by text" with scenarios {
  source = """
    def winner(a, b):
        total = a + b
        if total < 20:
            return "void" if total < 5 else "rerun"
        if total > 900:
            return "void"
        lead = a - b
        if lead > 0:
            return "A"
        if lead < 0:
            return "B"
    """
  expect check(source) == even_report([
    "line 4 returns 'rerun'",
    "line 4 returns 'void'",
    "line 6 returns 'void'",
    "line 10 returns None",
  ])
}

test "any kind of result that isn't paired is listed, and no other" with scenarios {
  (statement, entries) = each<(Str, List<Str>)>(
    ("return 'a'", ["line 6 returns 'a'"]),
    ("raise AliceWins()", ["line 6 raises an exception"]),
    ("return 'A', 'B'", ["line 6 returns ('A', 'B')"]),
    ("return (\n      'tie')", ["line 6 returns 'tie'"]),
    ("return share(a)", ["line 6 raises an exception", "line 6 returns 'tie'"]),
    ("return 9 if a > 5 else 10", ["line 6 returns 10", "line 6 returns 9"]),
    ("return 1 if a > 5 else 1.0", ["line 6 returns 1", "line 6 returns 1.0"]),
    ("return 'é' if a > 5 else 'z'", ["line 6 returns 'z'", "line 6 returns 'é'"]),
    ("return '\\x1b' if a > 5 else 'z'", ["line 6 returns '\\x1b'", "line 6 returns 'z'"]),
    ("return 'tie' if a == 10000 else 'void'", ["line 6 returns 'tie'", "line 6 returns 'void'"]),
    ("return 'tie' if a + b >= 0 else 'never'", ["line 6 returns 'tie'"]),
  )
  helper = "def share(x):\n  assert x > 0\n  return 'tie'"
  source = "{even.replace("return \"tie\"", statement)}\n{helper}"
  expect check(source, "-f winner {a_and_b}") == even_report(entries)
}

test "a result with tallies and no name is listed" with scenarios {
  source = """
    def winner(a, b):
        if a + b == 0:
            raise ValueError("no ballots")
        if a + b < 10:
            return "void", a + b
        if a == b:
            return "tie", a, b
        return "Alice" if a > b else "Bob", a, b
    """
  expect check(source, "{alice_and_bob} --tallies 1 2") == even_report([
    "line 3 raises an exception",
    "line 5 returns ('void', <n>)",
    "line 7 returns ('tie', <n>, <n>)",
  ])
}

test "results that are shown alike share an entry" with scenarios {
  source = even.replace("b):", "b):\n    if a + b < 50: return min(max(a, b), 9),")
  expect check(source, "-i a b --names A B")
    == even_report(["line 2 returns (9,)", "line 2 returns (<n>,)", "line 7 returns 'tie'"])
}
