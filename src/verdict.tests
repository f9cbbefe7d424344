import sim
import ./testing/samples { Sample }

fn findings(parameters: Str, body: Str) -> Findings {
  Sample(samples.load(parameters, body)).judge(12)
}

fn verdict(parameters: Str, body: Str) -> Verdict { findings(parameters, body).verdict() }

test "each verdict" {
  expect verdict("a, b", "if a > b: return 'A'\nif b > a: return 'B'") == :even
  expect verdict("a, b", "return 'A' if a >= b else 'B'") == :biased
  expect verdict("a, b", "if a > b + 5000: return 'A'") == :undecided
}

test "an even function that can't be matched is undecided, and not biased" {
  expect verdict("a, b", "if a * a > b * b: return 'A'\nif b > a: return 'B'") == :undecided
}

test "a bias doesn't hide a difference elsewhere" {
  found = findings("a, b", "if a == 5000: return 'recount'\nreturn 'A' if a >= b else 'B'")
  expect found.verdict() == :biased and found.biases.size == 1
  expect found.undecided.any(branch => branch.ending.line == 2)
}

test "a bias isn't taken for another that ends the same way on one side" {
  body = "if (a, b) == (0, 1): return 'A'\nif (a, b) == (0, 2): return 'A'"
  found = findings("a, b", body)
  expect found.biases.map(bias => bias.original.votes) == [[1, 0], [2, 0]]
  expect found.undecided.is_empty()
}

test "an exception for only one candidate is a bias" {
  body = "if a > b: winner = 'A'\nif a == b: winner = 'tie'\nreturn winner"
  expect findings("a, b", body).biases.map(bias => bias.swapped.outcome) == [:error]
}

test "what's printed may favor a candidate, but an exception while printing may not" {
  fair = "if a != b: return 'A' if a > b else 'B'"
  expect verdict("a, b", "print('A', a, a >= b, a / 2)\nif a > b: print('Hurray')\n{fair}") == :even
  expect verdict("a, b", "print(a / (a + b))\n{fair}") == :even
  expect verdict("a, b", "print(a / b)\n{fair}") == :biased
  expect verdict("a, b", "print(capped(a - 1))\n{fair}") == :biased
  expect verdict("a, b", "if a: x = a\nprint(x)\n{fair}") == :biased
  expect verdict("a, b", "print(a * 1{"0".repeat(4299)})\n{fair}") == :biased
  expect verdict("a, b", "print(1 / (a - 5000))\n{fair}") == :undecided
}

test "max gives a tie to one side" {
  expect verdict("a, b", "return max((a, 'A'), (b, 'B'))[1]") == :biased
  expect verdict("a, b", "return 'A' if max([a, b]) == a else 'B'") == :biased
  expect verdict(
    "a, b",
    "if abs(a - b) in [0, 1]: return None\nreturn 'A' if min(a, b) == b else 'B'",
  ) == :even
}

test "the order of a call of sum doesn't matter" {
  body = "lead = sum([a1, a2, 1]) - sum((1, b2, b1))\nif lead: return 'A' if lead > 0 else 'B'"
  expect verdict("a1, a2, b1, b2", body) == :even
}

test "helpers and constants are followed" {
  body = "return ('tie', 'A', 'B')[cmp(capped(a), capped(b))]"
  expect verdict("a, b", body) == :even
  expect verdict("a, b", body.replace("capped(b)", "b")) == :biased
  expect findings("a, b", "if a > LIMIT: return 'A'").biases[0].original.votes == [4, 0]
}

test "shares that are worked out alike are even" {
  body = "x = a / (a + b)\ny = b / (b + a)\nif x > y: return 'A'\nif y > x: return 'B'\nreturn 0.5"
  expect verdict("a, b", body) == :even
}

test "the order of a sum of floats can be a bias" {
  body = """
    x = 0.1 * a1 + 0.1 * a2 + 0.1 * c
    y = 0.1 * c + 0.1 * b2 + 0.1 * b1
    if x != y: return 'A' if x > y else 'B'
    """
  expect verdict("a1, a2, b1, b2, c", body) == :biased
  expect verdict("a1, a2, b1, b2, c", body.replace("0.1 * ", "")) == :even
}

test "floats aren't taken for exact numbers" {
  // With a and b both 2**53 + 1, half of the total is rounded down, and A wins.
  body = "if a > (a + b) / 2: return 'A'\nif b > (a + b) / 2: return 'B'"
  expect verdict("a, b", body) == :undecided
  large = (1 << 53) + 1
  expect samples.load("a, b", body).run([[large, large]])[0].outcome == :fixed(:text("A"))
}

test "roundings to different places aren't taken for the same" {
  body = """
    x = round(a / 7, 1)
    y = round(b / 7, 2)
    if x != y: return 'A' if x > y else 'B'
    """
  expect verdict("a, b", body) == :biased
  expect verdict("a, b", body.replace("7, 1", "7, 2")) == :even
}

test "the two sides of one float addition or multiplication may be exchanged" {
  operator = each("+", "*")
  body = """
    x = (a1 / 3) {operator} (a2 / 7)
    y = (b2 / 7) {operator} (b1 / 3)
    if x != y: return 'A' if x > y else 'B'
    """
  expect verdict("a1, a2, b1, b2", body) == :even
}

test "a function isn't even if a float overflows for only one candidate" {
  fair = "if a != b: return 'A' if a > b else 'B'"
  expect verdict("a, b", "x = int(a * 1e308)\n{fair}") == :biased
  expect verdict("a, b", "x = a * 1e308 * 0\nif x != x: return 'A'\n{fair}") == :biased

  // This one takes about 1,800 votes, which is past the search.
  expect verdict("a, b", "x = int(a * 1e305)\n{fair}") == :undecided
}

test "a function isn't even if fixed numbers overflow for only one candidate" {
  number = each(
    "1e308 * 10",
    "round(1.7e308, -308)",
    "0.5 * 1{"0".repeat(400)}",
    "0.5 * 0x{"f".repeat(5000)}",
  )
  body = "if a > b: return 'A' if int({number}) > 0 else 'A'\nif b > a: return 'B'"
  expect verdict("a, b", body) == :biased
}

test "a function whose branches take too long to match is refused" {
  set_time_limit(120s)
  sim.allow_panics(1)
  parameters = List.filled_by(9, n => "a{n}, b{n}").join(", ")
  gaps = List.filled_by(9, n => "(a{n} - b{n} if a{n} > b{n} else b{n} - a{n})").join(" + ")
  sample = Sample(samples.load(parameters, "return {gaps} < 10"))
  _ = judge(sample.script, sample.versions, sample.roles, 0, time_to_match: 50ms) catch e {
    expect e.line is none and e.message.starts_with("the function is too large to check")
    return
  }

  panic("it was matched in time")
}
