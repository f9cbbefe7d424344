import ./samples

fn unmatched_lines(parameters: Str, body: Str) -> List<Int> {
  script = samples.load(parameters, body)
  roles = samples.roles_of(script)
  Versions.of(script.function(), roles).unmatched(roles).map(branch => branch.ending.line)
}

test "an even function is matched however it's written" {
  body = each(
    "if a > b: return 'A'\nif b > a: return 'B'\nreturn 'tie'",
    "if a == b: return 'tie'\nreturn 'A' if a >= b else 'B'",
    "if a - b >= 1: return 'A'\nif not a != b: raise Tie\nreturn 'B'",
    "if a < 0: return 'A'\nreturn 'tie'",
    "if 2 * a > 2 * b + 1: return 'A'\nif a < b: return 'B'",
  )
  expect unmatched_lines("a, b", body).is_empty()
}

test "a tie-break is matched" {
  body = """
    if a1 > b1 or (a1 == b1 and a2 > b2): return 'A'
    if a2 == b2 and b1 == a1: return 'tie'
    return 'B'
    """
  expect unmatched_lines("a1, a2, b1, b2", body).is_empty()
}

test "only the branch that takes the tie is unmatched" {
  expect unmatched_lines("a, b", "if a >= b: return 'A'\nreturn 'B'") == [2]
  expect unmatched_lines("a, b", "if a > b: return 'A'\nreturn 'B'") == [3]
}

test "a difference that's far away is still unmatched" {
  expect unmatched_lines("a, b", "if a > 1000000 + b: return 'A'\nreturn 'tie'") == [2, 3]
}

test "two candidates can't both have a majority" {
  body = """
    total = a + b + spoiled
    if 2 * a > total: return 'A'
    if 2 * b > total: return 'B'
    return 'runoff'
    """
  expect unmatched_lines("a, b, spoiled", body).is_empty()
}

test "but they can both pass a lower bar" {
  body = "if 3 * a > a + b: return 'A'\nif 3 * b > a + b: return 'B'"
  expect unmatched_lines("a, b", body) == [2]
}

test "a majority may be worked out by whole-number division" {
  body = """
    needed = (a + b + spoiled) // 2 + 1
    if a >= needed: return 'A'
    if b >= needed: return 'B'
    """
  expect unmatched_lines("a, b, spoiled", body).is_empty()
}

test "a tie that's settled by an odd or even count isn't matched" {
  body = "if a != b: return 'A' if a > b else 'B'\nreturn 'A' if a % 2 else 'B'"
  expect unmatched_lines("a, b", body) == [3, 3]
}
