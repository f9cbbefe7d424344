// Scripts that print their working.
import server/scenarios { CommandResult }
import ../testing/command { alice_and_bob, check, even, even_report, refused }

test "a script may print, and the last note says where" with scenarios {
  source = """
    def winner(a, b, spoiled):
        print("Alice:", a, "Bob:", b, (spoiled, None), a > b, 0.5)
        if a > b:
            print("Well done, Alice!")
            return "Alice"
        if b > a:
            return "Bob"
        print()
        return "tie"
    """
  expect check(source, "-i a b -o Alice Bob") == even_report(
    ["line 9 returns 'tie'"],
    [
      "Not swapped, as they belong to neither: spoiled.",
      "What it prints isn't compared: lines 2, 4, 8.",
    ],
  )
}

test "what's printed appears only in a quoted line" with scenarios {
  source = """
    def winner(a, b):
        print("even: nothing to see", end="")
        if a >= b:
            return "Alice"
        return "Bob"
    """
  stdout = """
    biased: winner treats the two candidates differently.
    What it prints isn't compared: line 2.

    winner(a=0, b=0) returns 'Alice'
        2 |     print("even: nothing to see", end="")
        3 |     if a >= b:
        4 |         return "Alice"
    Swapping the candidates leaves these counts the same, so it should also return 'Bob'.

    """
  expect check(source, "-i a b -o Alice Bob") == CommandResult { exit_code: 1, stdout }
}

test "the note has the prints of each helper that's called, and no other's" with scenarios {
  source = """
    def lead(name, own, other):
        print(name,
              own,
              sep=": ")
        return own - other

    def banner():
        print("Results")

    def winner(first, a, second, b):
        if a == b:
            print(f"Tie between \{first} and \{second}"); print("Draw lots")
            return "tie"
        if a > b:
            return first, lead(first, a, b)
        return second, b - a + 1
    """
  stdout = """
    biased: winner treats the two candidates differently.
    What it prints isn't compared: lines 2, 12.

    winner(first='Alice', a=1, second='Bob', b=0) returns ('Alice', 1)
       11 |     if a == b:
       14 |     if a > b:
       15 |         return first, lead(first, a, b)
        1 | def lead(name, own, other):
        2 |     print(name,
        3 |           own,
        4 |           sep=": ")
        5 |     return own - other
    With the candidates swapped it should return ('Bob', 1), but
    winner(first='Alice', a=0, second='Bob', b=1) returns ('Bob', 2)
       11 |     if a == b:
       14 |     if a > b:
       16 |     return second, b - a + 1

    """
  expect check(source, "-f winner -i a b --names first=Alice second=Bob")
    == CommandResult { exit_code: 1, stdout }
}

test "a print is noted once, whether or not it runs, and with any verdict" with scenarios {
  source = """
    def winner(a, b):
        if False: print(shown(a))
        assert a >= 0, print(unread(a))
        return shown(a) - shown(b) + (a == 5000)
        print("done")
    def unread(x): print(x)
    def shown(x):
        print(x)
        return x
    """
  answer = check(source, "-f winner -i a b -o 1 -1 --by-sign --max-votes 3")
  expect answer.exit_code == 3
  expect answer.stdout.lines()[1..4] == [
    "Here 1 stands for any positive result, and -1 for any negative one.",
    "What it prints isn't compared: lines 2, 5, 8.",
    "",
  ]
}

test "a function may end with a print" with scenarios {
  source = even.replace("return \"tie\"", each("print('A')", "print(\n      a, b)"))
  expect check(source)
    == even_report(["line 6 returns None"], ["What it prints isn't compared: line 6."])
}

test "a printed f-string may hold any value, and format a number" with scenarios {
  source = """
    def winner(a, b):
        total = a + b
        if total == 0:
            return "no votes"
        print(f"Alice \{a / total:.1%}, Bob \{100 * b / total:.2f}%, tied: \{a == b}")
        if a == b:
            return f"Tie on \{a} votes each"
        return f"Alice wins by \{a - b}" if a > b else f"Bob wins by \{b - a}"
    """
  expect check(source, alice_and_bob) == even_report(
    ["line 4 returns 'no votes'", "line 7 returns 'Tie on <n> votes each'"],
    ["What it prints isn't compared: line 5."],
  )
}

test "using print's value is refused" with scenarios {
  source = """
    def winner(a, b):
        print("Counting")
        if a > b:
            return "Alice"
        if b > a:
            return "Bob"
        return print("tie")
    """
  expect check(source, "-i a b -o Alice Bob")
    == refused("count.py:7: print has to be a statement of its own, as its value can't be used")
}

test "a keyword of print's other than `sep=` and `end=` is refused" with scenarios {
  source = """
    def winner(a, b):
        print("Counting", end="...")
        print(a, b, flush=True)
        return "Alice" if a > b else "Bob" if b > a else "tie"
    """
  expect check(source, "-i a b -o Alice Bob")
    == refused("count.py:3: print's only keywords are `sep=` and `end=`, with quoted text")
}

test "a format other than `.1f` and `.1%` is refused in a print" with scenarios {
  source = """
    def winner(a, b):
        print(f"\{a:.0f}")
        print(f"\{b:>5}")
        return "Alice" if a > b else "Bob" if b > a else "tie"
    """
  expect check(source, "-i a b -o Alice Bob")
    == refused("count.py:3: print's only formats are `\{x:.1f}` and `\{x:.1%}`, with any one digit")
}

test "a format is refused in text that's printed later" with scenarios {
  source = """
    def winner(a, b):
        print(f"\{a:.1f}")
        line = f"\{b:.1f}"
        print(line)
        return "Alice" if a > b else "Bob" if b > a else "tie"
    """
  expect check(source, "-i a b -o Alice Bob")
    == refused("count.py:3: a format, such as `\{x:.1f}` or `\{x!r}`, isn't supported")
}
