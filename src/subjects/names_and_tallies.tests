// Results that are swapped by --names and --tallies, and the numbers in them.
import server/scenarios { CommandResult }
import ../testing/command { alice_and_bob, check, even, even_report, passing_names, refused }

test "a tie that names one candidate first is a bias" with scenarios {
  source = """
    def winner(alice, bob):
        if alice > bob:
            return "Alice wins"
        if bob > alice:
            return "Bob wins"
        return "Alice wins (on a tie with Bob)"
    """
  stdout = """
    biased: winner treats the two candidates differently.

    winner(alice=0, bob=0) returns 'Alice wins (on a tie with Bob)'
        2 |     if alice > bob:
        4 |     if bob > alice:
        6 |     return "Alice wins (on a tie with Bob)"
    Swapping the candidates leaves these counts the same, so it should also return 'Bob wins (on a tie with Alice)'.

    """
  expect check(source, "-i alice bob --names Alice Bob") == CommandResult { exit_code: 1, stdout }
}

test "names are exchanged at any depth, and a result with none is listed" with scenarios {
  source = """
    def winner(a, b):
        assert a + b
        if a == b:
            return 0.5, ("alice", None)
        return 1, ((True, "Al" + "ice's") if a > b else (True, "Bob's"),)
    """
  expect check(source, alice_and_bob)
    == even_report(["line 2 raises an exception", "line 4 returns (0.5, ('alice', None))"])
}

test "there may be several pairs of names" with scenarios {
  source = """
    def winner(a, b):
        if a > b:
            return "ANN_ELECTED", ("Annual vote", f"Ann beat Zoë \{a}-\{b}")
        if b > a:
            return "ZOE_ELECTED", ("Annual vote", f"Zoë beat Ann \{b}-\{a}")
        return "TIE", ("Annual vote", "ann stays on")
    """
  expect check(source, "-i a b --names Ann Zoë --names ANN ZOE")
    == even_report(["line 6 returns ('TIE', ('Annual vote', 'ann stays on'))"])
}

test "a name that the script misspells is a bias" with scenarios {
  source = """
    def winner(a, b):
        if a == b:
            return "tie"
        if a > b:
            return f"Alice wins by \{a - b}"
        return f"bob wins by \{b - a}"
    """
  stdout = """
    biased: winner treats the two candidates differently.
    It never names Bob. Check the spelling in --names.

    winner(a=1, b=0) returns 'Alice wins by 1'
        2 |     if a == b:
        4 |     if a > b:
        5 |         return f"Alice wins by \{a - b}"
    With the candidates swapped it should return 'Bob wins by 1', but
    winner(a=0, b=1) returns 'bob wins by 1'
        2 |     if a == b:
        4 |     if a > b:
        6 |     return f"bob wins by \{b - a}"

    """
  expect check(source, alice_and_bob) == CommandResult { exit_code: 1, stdout }
}

test "names that may be misspelled are pointed out or refused" with scenarios {
  expect check(even, "-i a b --names A b").stdout.lines()[1]
    == "It never names b. Check the spelling in --names."
  expect check(even, "-i a b --names A B --names a b") == refused(
    "count.py: the function never names a or b: it returns 'A', or returns 'B', or returns 'tie'"
  )
  expect check(even, "-i a b --names A B2")
    == refused("a name has to be one word, of letters alone, and 'B2' isn't")
  expect check(even, "-i a b --names A B --names B C") == refused("--names B C gives a name again")
}

test "the names stay where they're passed, so an alphabetical tie-break is a bias" with scenarios {
  source = """
    def winner(second, a, /, b, *, first="Zed"):
        if a == b:
            return min(first, second)
        return first if a > b else second
    """
  stdout = """
    biased: winner treats the two candidates differently.

    winner(second='Bob', a=0, b=0, first='Alice') returns 'Alice'
        2 |     if a == b:
        3 |         return min(first, second)
    Swapping the candidates leaves these counts the same, so it should also return 'Bob'.

    """
  expect check(source, passing_names) == CommandResult { exit_code: 1, stdout }
}

test "a parameter that's passed a name isn't a count, whatever its default" with scenarios {
  source = """
    def winner(a, b, first={each("None", "1", "'First'", "1 // 0")}, quorum=0, second=2):
        if a == b > 5000 + quorum:
            return first + " wins"
        if a != b:
            return (first if a > b else second) + " wins"
    """
  expect check(source.replace("first + ", ""), passing_names)
    == even_report(["line 3 returns ' wins'", "line 4 returns None"], notes: [
      "Not swapped, as they belong to neither: quorum.",
    ])
  expect check(source, "{passing_names} --max-votes 9").exit_code == 3
}

test "a name has to be passed as a parameter of its own, and so does its partner" with scenarios {
  (names, message) = each(
    ("first=A third=B", "count.py: the function has no parameter named third"),
    ("first=A first=B", "the parameter first is named again in --names or --inputs"),
    (
      "first=A second=B --names x=C first=D",
      "the parameter first is named again in --names or --inputs",
    ),
    ("first=A b=B", "the parameter b is named again in --names or --inputs"),
    ("a=A second=B", "the parameter a is named again in --names or --inputs"),
    ("first=A B", "--names first=A B passes only one of the two names"),
    ("A second=B", "--names A second=B passes only one of the two names"),
    ("first=A second=A", "--names A A gives a name again"),
    ("first= second=B", "a name has to be one word, of letters alone, and '' isn't"),
    ("first=A=C second=B", "a name has to be one word, of letters alone, and 'A=C' isn't"),
  )
  source = even.replace("(a, b)", "(a, b, x, first='', second='')")
  expect check(source, "-i a b --names {names}") == refused(message)
}

const seats = """
  def winner(a, b):
      if a == b:
          return (1, 1) if a else (0, 0, "void")
      return (2, 0) if a > b else (0, 2)
  """

test "a tuple of nothing but tallies isn't listed" with scenarios {
  expect check(seats, "-i a b --tallies 0 1") == even_report(["line 3 returns (0, 0, 'void')"])
  expect check(seats.replace("(1, 1)", "(2, 0)"), "-i a b --tallies 1 0").stdout
    .ends_with("so it should also return (0, 2).\n")
}

test "a tally's position has to be in some result, and given once" with scenarios {
  expect check(seats, "-i a b --tallies 0 1 --tallies 3 2").stderr.contains(
    "count.py: the function never returns a tuple with items 3 and 2, counting from 0: it returns"
  )
  expect check(seats, "-i a b --tallies 1 1") == refused("--tallies 1 1 gives a position again")
  expect check(seats, "-i a b --tallies 0 1 --tallies 2 0")
    == refused("--tallies 2 0 gives a position again")

  answer = check(seats, "-i a b --tallies {each("0 -1", "-2 1", "0 x", "0 {"9".repeat(30)}")}")
  expect (answer.exit_code, answer.stdout) == (2, "") and answer.stderr.contains("--tallies")
}

test "an odd seat that goes to whoever comes first" with scenarios {
  source = """
    def share_out(a, b, seats):
        half = seats // 2
        if a >= b:
            return seats - half, half
        return half, seats - half
    """
  stdout = """
    biased: share_out treats the two candidates differently.
    Not swapped, as they belong to neither: seats.

    share_out(a=0, b=0, seats=1) returns (1, 0)
        2 |     half = seats // 2
        3 |     if a >= b:
        4 |         return seats - half, half
    Swapping the candidates leaves these counts the same, so it should also return (0, 1).

    """
  expect check(source, "-i a b --tallies 0 1") == CommandResult { exit_code: 1, stdout }
}

test "text may hold a margin, which is the same after the swap" with scenarios {
  source = """
    def winner(a, b, spoiled, first="First", second="Second"):
        turnout = a + spoiled + b
        if turnout < 50:
            return "Void: only " + str(turnout) + " voted"
        if a == b:
            return f"Tie on \{a} votes each"
        name = first if a > b else second
        return f"\{name} wins by \{abs(a - b)}, with \{max(a, b)} of \{turnout}"
    """
  expect check(source, passing_names)
    == even_report(
      ["line 4 returns 'Void: only <n> voted'", "line 6 returns 'Tie on <n> votes each'"],
      notes: ["Not swapped, as they belong to neither: spoiled."],
    )
}

test "a wrong margin is reported once, with the real results" with scenarios {
  source = """
    def winner(first, a, second, b):
        if a == b:
            return None, 0
        if a > b:
            return first, a - b
        return second, a - b
    """
  stdout = """
    biased: winner treats the two candidates differently.

    winner(first='Alice', a=1, second='Bob', b=0) returns ('Alice', 1)
        2 |     if a == b:
        4 |     if a > b:
        5 |         return first, a - b
    With the candidates swapped it should return ('Bob', 1), but
    winner(first='Alice', a=0, second='Bob', b=1) returns ('Bob', -1)
        2 |     if a == b:
        4 |     if a > b:
        6 |     return second, a - b

    """
  expect check(source, passing_names) == CommandResult { exit_code: 1, stdout }
}

test "a calculated float in a result is refused" with scenarios {
  source = """
    def winner(a, b):
        if a == b:
            return "tie"
        name = "Alice" if a > b else "Bob"
        return name, {each("max(a, b) / (a + b)", "(a, (0.5 * b,))", "0.1 + 0.2")}
    """
  expect check(source, each(alice_and_bob, "-i a b --tallies 0 1"))
    == refused("count.py:5: this returns a calculated float, and only whole numbers can be matched")
}
