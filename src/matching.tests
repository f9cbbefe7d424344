import ./testing/samples { Sample }

fn unmatched_lines(parameters: Str, body: Str) -> List<Int> {
  Sample(samples.load(parameters, body)).unmatched().map(branch => branch.ending.line)
}

test "an even function is matched however it's written" {
  body = each(
    "if a > b: return 'A'\nif b > a: return 'B'\nreturn 'tie'",
    "if a == b: return 'tie'\nreturn 'A' if a >= b else 'B'",
    "if a - b >= 1: return 'A'\nif not a != b: raise Tie\nreturn 'B'",
    "if a < 0: return 'A'\nreturn 'tie'",
    "if 2 * a > 2 * b + 1: return 'A'\nif a < b: return 'B'",
  )
  expect unmatched_lines("a, b", body).is_empty()
}

test "a tie-break is matched" {
  body = """
    if a1 > b1 or (a1 == b1 and a2 > b2): return 'A'
    if a2 == b2 and b1 == a1: return 'tie'
    return 'B'
    """
  expect unmatched_lines("a1, a2, b1, b2", body).is_empty()
}

test "only the branch that takes the tie is unmatched" {
  expect unmatched_lines("a, b", "if a >= b: return 'A'\nreturn 'B'") == [2]
  expect unmatched_lines("a, b", "if a > b: return 'A'\nreturn 'B'") == [3]
}

test "a difference that's far away is still unmatched" {
  expect unmatched_lines("a, b", "if a > 1000000 + b: return 'A'\nreturn 'tie'") == [2, 3]
}

test "two candidates can't both have a majority" {
  body = """
    total = a + b + spoiled
    if 2 * a > total: return 'A'
    if 2 * b > total: return 'B'
    return 'runoff'
    """
  expect unmatched_lines("a, b, spoiled", body).is_empty()
}

test "but they can both pass a lower bar" {
  body = "if 3 * a > a + b: return 'A'\nif 3 * b > a + b: return 'B'"
  expect unmatched_lines("a, b", body) == [2]
}

test "a majority may be worked out by whole-number division" {
  body = """
    needed = (a + b + spoiled) // 2 + 1
    if a >= needed: return 'A'
    if b >= needed: return 'B'
    """
  expect unmatched_lines("a, b, spoiled", body).is_empty()
}

test "a tie that's settled by an odd or even count isn't matched" {
  body = "if a != b: return 'A' if a > b else 'B'\nreturn 'A' if a % 2 else 'B'"
  expect unmatched_lines("a, b", body) == [3, 3]
}

// Whether a function of a, b and c is matched, with `--names A B --tallies 2 3`.
fn is_matched(body: Str) -> Bool {
  Sample(samples.load("a, b, c", body), has_names: true).unmatched().is_empty()
}

test "two numbers match where the conditions make them equal, and nowhere else" {
  (condition, number, is_even) = each(
    ("True", "a + c + b", true),
    ("True", "abs(a - b)", true),
    ("True", "max(a, b) * min(b, a)", true),
    ("True", "int((a + b) / 3)", true),
    ("a == b", "a", true),
    ("a == b", "a // 2 + c", true),
    ("a + b == 0", "3 * a - b", true),
    ("True", "a", false),
    ("True", "a - b", false),
    ("abs(a - b) < 2", "a", false),
    ("a + b <= 1", "a * c", false),
    ("a // 2 == b // 2", "b", false),
  )
  form = each("X", "'tie', (X,)", "f'tie on \{X}'", "0, 'é' + str(X) + '0', 1, 1")
  expect is_matched("if {condition}: return {form.replace("X", number)}") == is_even
}

test "a calculated number matches a fixed one, in text too" {
  form = each("'N', X", "f'N by \{X}'", "f'\{X}N'", "f'N \{c}-\{X}-\{c}.'")
  (first, second, is_even) = each(
    ("min(a - b, 10)", "min(10, b - a)", true),
    ("max(b - a, -10)", "max(-10, a - b)", true),
    ("min(a - b, 10)", "min(11, b - a)", false),
    ("max(b - a, -10)", "a - b if b - a < 10 else 10", false),
  )
  for_a = form.replace("N", "A").replace("X", "({first})")
  for_b = form.replace("N", "B").replace("X", "({second})")
  expect is_matched("if a > b: return {for_a}\nif b > a: return {for_b}") == is_even
}

test "a number doesn't match what only looks like it" {
  (calculated, other) = each(
    ("a - b", "True"),
    ("a - b", "1.0"),
    ("a - b", "'1'"),
    ("f'\{a - b}'", "'01'"),
    ("f'\{a - b}'", "'+1'"),
    ("f'\{a - b}'", "'1 '"),
    ("f'\{a - b}'", "''"),
    ("f'\{a - b - 1}'", "'-0'"),
    ("f'\{a - b}\{c}'", "f'\{c}1'"),
    ("(a - b,)", "(1, 1)"),
  )
  expect not is_matched("if a == b + 1: return {calculated}\nif b == a + 1: return {other}")
}

test "tallies change places, and other numbers don't" {
  expect is_matched("return a + b, c, f'\{a} for A', f'\{b} for B'")
  expect not is_matched("return a, b, a, b")
  expect not is_matched("return 0, 0, a, b + (a > 5000)")
  expect not is_matched("return 0, 0, a")
}

test "a gap has the same branches whichever count comes first" {
  script =
    samples.load("a, b", "return {each("abs(a - b)", "abs(b - a)", "abs(2 * b - 2 * a)")} < 10")
  sample = Sample(script)
  versions = sample.versions
  expect Set.of(versions.original) == Set.of(versions.swapped)
}
