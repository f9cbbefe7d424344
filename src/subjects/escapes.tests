// How control and invisible characters are shown.
import server/scenarios { CommandResult }
import ../testing/command { a_and_b, alice_and_bob, check, even_report }

test "a script can't send control codes to the terminal" with scenarios {
  output = check("def f(a, b): return 'A'  # \u{1b}[2J").stdout
  expect output.starts_with("biased") and not output.has(0x1b)
}

test "an example shows how a line break and a tab differ" with scenarios {
  source = """
    def winner(a, b):
        if a > b:
            return f"Winner:\\nAlice\\nMargin: \{a - b}"
        if b > a:
            return f"Winner:\\nBob\\tMargin: \{b - a}"
        return "Tie\\nRecount"
    """
  stdout = """
    biased: winner treats the two candidates differently.

    winner(a=1, b=0) returns 'Winner:\\nAlice\\nMargin: 1'
        2 |     if a > b:
        3 |         return f"Winner:\\nAlice\\nMargin: \{a - b}"
    With the candidates swapped it should return 'Winner:\\nBob\\nMargin: 1', but
    winner(a=0, b=1) returns 'Winner:\\nBob\\tMargin: 1'
        2 |     if a > b:
        4 |     if b > a:
        5 |         return f"Winner:\\nBob\\tMargin: \{b - a}"

    """
  expect check(source, alice_and_bob) == CommandResult { exit_code: 1, stdout }
}

test "the list writes out invisible characters, and is ordered by what it shows" with scenarios {
  source = """
    def winner(a, b):
        if a + b == 0:
            return "\\x1b[2JVoid\\r", "é\\u00a0\\u200b"
        if a + b < 5:
            return f"Only\\t\{a + b}"
        if a == b:
            return "Tie\\nRecount" if a > 9 else "Tie\\\\nRecount"
        return "Alice" if a > b else "Bob"
    """
  expect check(source, alice_and_bob) == even_report([
    `line 3 returns ('\x1b[2JVoid\r', 'é\xa0\u200b')`,
    `line 5 returns 'Only\t<n>'`,
    `line 7 returns 'Tie\\nRecount'`,
    `line 7 returns 'Tie\nRecount'`,
  ])
}

test "a result is written out wherever it's shown" with scenarios {
  code = `'\t\x00\x7f\x85\xad\u2028\u202e\U000e0001'`
  (body, arguments) = each(
    ("return X if a > b else 'A'", a_and_b),
    ("return 'A' if a > b else X", a_and_b),
    ("return X if a == b else 'A' if a > b else 'B'", a_and_b),
    ("return X if a > 5000 else 'A'", "{a_and_b} --max-votes 2"),
    ("return X", a_and_b),
    ("return 'A'", "-i a b -o A \"X\""),
    ("return 'A'", "-i a b -o \"X\" \"X\""),
  )
  source = "def f(a, b): {body}\nX = {code}"
  answer = check(source, arguments.replace("X", code.replace("\\", "\\\\")))
  output = answer.stdout + answer.stderr
  expect output.contains(code) and not output.contains("\u{fffd}")
}
