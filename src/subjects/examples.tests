// The examples of bias, the lines that they quote, and the differences that have no example.
import server/scenarios { CommandResult }
import ../testing/command { a_and_b, alice_and_bob, check, even }
import ../testing/layouts { Layout }

test "a tie that favors whoever comes first" with scenarios {
  stdout = """
    biased: winner treats the two candidates differently.

    winner(a=0, b=0) returns 'A'
        2 |     if a >= b:
        3 |         return "A"
    Swapping the candidates leaves these counts the same, so it should also return 'B'.

    """
  expect check(even.replace("a > b", "a >= b")) == CommandResult { exit_code: 1, stdout }
}

test "a bias shows both calls" with scenarios {
  stdout = """
    biased: winner treats the two candidates differently.

    winner(a=1, b=0) returns 'A'
        2 |     if a > b:
        3 |         return "A"
    With the candidates swapped it should return 'B', but
    winner(a=0, b=1) returns 'tie'
        2 |     if a > b:
        4 |     if b > a + 1:
        6 |     return "tie"

    """
  expect check(even.replace("b > a", "b > a + 1")) == CommandResult { exit_code: 1, stdout }
}

test "an example quotes the helpers that ran" with scenarios {
  source = """
    def winner(alice, bob):
        if beats(alice, bob):
            return "Alice"
        return "Bob" if is_quorate(alice + bob) else "void"

    def points(votes):
        return 2 * votes

    def is_quorate(total):
        return total > 0

    def beats(x, y):
        \"""Whether x has won.\"""
        return points(x) >= points(y)
    """
  stdout = """
    biased: winner treats the two candidates differently.

    winner(alice=0, bob=0) returns 'Alice'
        2 |     if beats(alice, bob):
        3 |         return "Alice"
        6 | def points(votes):
        7 |     return 2 * votes
       12 | def beats(x, y):
       14 |     return points(x) >= points(y)
    Swapping the candidates leaves these counts the same, so it should also return 'Bob'.

    """
  expect check(source, "-f winner -i alice bob -o Alice Bob")
    == CommandResult { exit_code: 1, stdout }
}

test "an example quotes every line of a statement, and no docstring" with scenarios {
  source = """
    def winner(alice, bob):
        \"""The winner.

        Someone always wins.\"""
        total = (alice
                 + bob)
        if (
            total >= 0
            and alice >= bob
        ):
            # The first on the ballot.
            return "Alice"
        return "Bob"
    """
  stdout = """
    biased: winner treats the two candidates differently.

    winner(alice=0, bob=0) returns 'Alice'
        5 |     total = (alice
        6 |              + bob)
        7 |     if (
        8 |         total >= 0
        9 |         and alice >= bob
       10 |     ):
       12 |         return "Alice"
    Swapping the candidates leaves these counts the same, so it should also return 'Bob'.

    """
  expect check(source, "-i alice bob -o Alice Bob") == CommandResult { exit_code: 1, stdout }
}

test "an example quotes just what ran, however the file is laid out" (seed: u64, by_sign: Bool)
    with scenarios {
  set_time_limit(120s)
  layout = Layout(seed)
  sign = if by_sign { " --by-sign" } else { "" }
  answer = check(layout.source, "-f g0 -i a b -o 1 -1 --max-votes 6{sign}")
  expect answer.exit_code != 2 or answer.stderr.ends_with("it raises an exception\n")

  lines = answer.stdout.lines()
  for at, line in lines {
    if not line.starts_with("g0(") { continue }
    below = lines[at + 1..]
    end = below.find_where(other => not other.starts_with(" ")) else below.size
    expect below[..end].join("\n") == layout.quotes("{line.cut(')').0})").join("\n")
  }
}

test "a difference with no example is undecided, until the search reaches one" with scenarios {
  source = even.replace("a > b", "a > b or a == b == 80 - a")
  stdout = """
    undecided: winner doesn't match its mirror image, but no example of bias was found.

    Undecided: nothing matches the branch that returns 'A'
        3 |         return "A"
    when a + b == 80 and a == b.

    The search covered counts that add up to 79 or less. --max-votes takes it further.

    """
  expect check(source, "{a_and_b} --max-votes 79") == CommandResult { exit_code: 3, stdout }
  expect check(source, "{a_and_b} --max-votes 80").stdout.contains("winner(a=40, b=40) returns 'A'")
}

test "a quorum can put a tie beyond the search" with scenarios {
  source = """
    def winner(a, b):
        if a + b < 50:
            return "no quorum"
        return "Alice" if a >= b else "Bob"
    """
  stdout = """
    undecided: winner doesn't match its mirror image, but no example of bias was found.

    Undecided: nothing matches the branch that returns 'Alice'
        4 |     return "Alice" if a >= b else "Bob"
    when a + b >= 50 and a >= b.

    The search covered counts that add up to 49 or less. --max-votes takes it further.

    """
  expect check(source, "-i a b -o Alice Bob --max-votes 49")
    == CommandResult { exit_code: 3, stdout }
}

test "every bias and every undecided difference is reported" with scenarios {
  source = """
    def f(a, b):
      if a == b == 5000: return 'A'
      if a == b == 6000: return 'B'
      if a == b < 2: return 'A' if a else 'B'
      if a == b == 100: return 'A'
    """
  stdout = """
    biased: f treats the two candidates differently.

    f(a=0, b=0) returns 'B'
        2 |   if a == b == 5000: return 'A'
        3 |   if a == b == 6000: return 'B'
        4 |   if a == b < 2: return 'A' if a else 'B'
    Swapping the candidates leaves these counts the same, so it should also return 'A'.

    f(a=1, b=1) returns 'A'
        2 |   if a == b == 5000: return 'A'
        3 |   if a == b == 6000: return 'B'
        4 |   if a == b < 2: return 'A' if a else 'B'
    Swapping the candidates leaves these counts the same, so it should also return 'B'.

    f(a=100, b=100) returns 'A'
        2 |   if a == b == 5000: return 'A'
        3 |   if a == b == 6000: return 'B'
        4 |   if a == b < 2: return 'A' if a else 'B'
        5 |   if a == b == 100: return 'A'
    Swapping the candidates leaves these counts the same, so it should also return 'B'.

    Undecided: nothing matches the branch that returns 'A'
        2 |   if a == b == 5000: return 'A'
    when a == b and b == 5000.

    Undecided: nothing matches the branch that returns 'B'
        3 |   if a == b == 6000: return 'B'
    when a == b and b == 6000.

    The search covered counts that add up to 200 or less. --max-votes takes it further.

    """
  expect check(source, "{a_and_b} --max-votes 200") == CommandResult { exit_code: 1, stdout }
}

test "undecided branches that are shown alike share an entry" with scenarios {
  source = """
    def f(a, b):
      if a == b > 5000: return f'Alice on \{a if a > 6000 else a + b}'
    """
  stdout = """
    undecided: f doesn't match its mirror image, but no example of bias was found.
    It never names Bob. Check the spelling in --names.

    Undecided: nothing matches the branch that returns 'Alice on <n>'
        2 |   if a == b > 5000: return f'Alice on \{a if a > 6000 else a + b}'
    when a == b and 6000 >= a and b >= 5001, and in 1 more case.

    The search covered counts that add up to 9 or less. --max-votes takes it further.

    """
  expect check(source, "{alice_and_bob} --max-votes 9") == CommandResult { exit_code: 3, stdout }
}

// The first line of each example and each undecided entry, for a tie that does this.
fn tie_findings(statement: Str) -> List<Text> {
  source = "def f(a, b):\n  if a != b: return\n  {statement}"
  paragraphs = check(source, "{alice_and_bob} --max-votes 30").stdout.split_text("\n\n").list()
  paragraphs[1..]
    .filter(paragraph => not paragraph.starts_with("The search"))
    .map(paragraph => "{paragraph.cut('\n').0}")
}

test "an example is for the branch that it took, though its result fits another" with scenarios {
  (statement, findings) = each<(Str, List<Text>)>(
    ("return f'Alice \{a}\{b}00'", ["f(a=0, b=0) returns 'Alice 0000'"]),
    ("return 'Alice', a if a < 4 else 2 * a", ["f(a=0, b=0) returns ('Alice', 0)"]),
    (
      "return 'Alice', min(a, 3)",
      ["f(a=0, b=0) returns ('Alice', 0)", "f(a=4, b=4) returns ('Alice', 3)"],
    ),
    (
      "return 'Alice', a - b if a < 5000 else 0",
      [
        "f(a=0, b=0) returns ('Alice', 0)",
        "Undecided: nothing matches the branch that returns ('Alice', 0)",
      ],
    ),
    (
      "return 'Alice', 0 if a * b < 5000 else a",
      [
        "f(a=0, b=0) returns ('Alice', 0)",
        "Undecided: nothing matches the branch that returns ('Alice', <n>)",
      ],
    ),
    (
      "return 'Alice', 0 if a / 2 < 3 else a",
      ["f(a=0, b=0) returns ('Alice', 0)", "f(a=6, b=6) returns ('Alice', 6)"],
    ),
  )
  expect tie_findings(statement) == findings
}

test "a line that only an overflow reaches has one example" with scenarios {
  findings = tie_findings("x = a * 1e308 * 0\n  if x != x: return 'Bob', a\n  return 'Alice'")
  expect findings.filter(line => line.contains("Bob")) == ["f(a=2, b=2) returns ('Bob', 2)"]
}
