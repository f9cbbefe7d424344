import ./conditions { Conditions }
import ./testing/samples

// No call ends this way, so a search for it goes to the end.
const unreachable = Branch { when: Conditions.always(), ending: Ending { line: 0, value: :error } }

fn examples(parameters: Str, body: Str, max_votes: Size) -> List<List<Int>> {
  script = samples.load(parameters, body)
  find_biases(script, samples.roles_of(script), [unreachable], max_votes)
    .map(bias => bias.original.votes)
}

test "every election up to a total comes once, the smallest first" {
  var votes: List<Int> = [0, 0, 0], seen = Set<List<Int>>(), total = 0
  while votes.sum() <= 6 {
    expect votes.sum() >= total and votes.all(count => count >= 0) and not seen.has(votes)
    total = votes.sum()
    seen.add(copy votes)
    advance(edit votes)
  }

  expect seen.size == 9 * 8 * 7 / 6
}

test "the default search is shallower for more inputs" {
  expect [2, 3, 4, 6, 20].map(inputs => default_max_votes(inputs)) == [705, 112, 47, 20, 6]
}

test "the smallest example is found, once" {
  expect examples("a, b", "return 'A' if a >= b else 'B'", 9) == [[0, 0]]
  expect examples("a, b", "if a > b: return 'A'\nif b > a + 1: return 'B'", 9) == [[1, 0]]
  expect examples("a, b", "if a > b: return 'A'\nif b > a: return 'B'", 9).is_empty()
}

test "a lone unequal election is found wherever it is, up to the limit" {
  a = each(0, 7, 33)
  b = each(1, 40)
  body = "if a == {a} and b == {b} and c == 2: return 'A'"
  expect examples("a, b, c", body, a + b + 2) == [[max(a, b), min(a, b), 2]]
  expect examples("a, b, c", body, a + b + 1).is_empty()
}
