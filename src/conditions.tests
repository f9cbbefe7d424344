import random

type Small = Int where -3 <= it <= 3

// The condition that `a`, `b` and `c` times three unknowns, plus the constant, is at least zero.
data Test { a: Small, b: Small, c: Small, constant: Small }

fn Test.sum(self) -> Sum {
  var sum = Sum.of_int(@constant)
  for (name, factor) in [("a", @a), ("b", @b), ("c", @c)] {
    sum = sum.plus(Sum.unknown(name).times(Sum.of_int(factor)))
  }

  sum
}

fn all_of(tests: [Test]) -> Conditions? {
  var conditions = Conditions.always()
  for each_test in tests { conditions = try conditions.assuming(each_test.sum()) }
  conditions
}

fn describe(tests: [Test]) -> Text {
  if all_of(tests) is some(all) { "{all}" } else { "never" }
}

const a_leads = Test { a: 1, b: -1, c: 0, constant: -1 }
const a_keeps_up = Test { a: 1, b: -1, c: 0, constant: 0 }
const b_keeps_up = Test { a: -1, b: 1, c: 0, constant: 0 }

test "conditions are simplified" {
  expect describe([]) == "True"
  expect describe([a_keeps_up, a_leads]) == "a > b"
  expect describe([b_keeps_up, a_keeps_up]) == "a == b"
  expect describe([a_leads, b_keeps_up]) == "never"
  expect describe([Test { a: 2, b: 0, c: 0, constant: -3 }]) == "a >= 2"
  expect describe([Test { a: 0, b: 0, c: 0, constant: -1 }]) == "never"
}

test "the order of the tests doesn't matter" (tests: List<Test>, seed: u64) {
  var shuffled = tests, rng = random.new(seed)
  rng.shuffle(edit shuffled)
  expect all_of(shuffled) == all_of(tests)
}

test "a contradiction may take several conditions" {
  a_has_most = all_of([Test { a: 1, b: -1, c: -1, constant: -1 }]) else panic("possible")
  b_has_most = all_of([Test { a: -1, b: 1, c: -1, constant: -1 }]) else panic("possible")
  c_is_a_count = all_of([Test { a: 0, b: 0, c: 1, constant: 0 }]) else panic("possible")
  expect a_has_most.contradict(b_has_most, c_is_a_count)
  expect not a_has_most.contradict(b_has_most, Conditions.always())
}

test "conditions that some numbers meet don't contradict" (
  tests: List<Test>,
  a: Small,
  b: Small,
  c: Small,
) {
  met = tests.filter(one => one.a * a + one.b * b + one.c * c + one.constant >= 0)
  expect all_of(met) is some(all) and not all.contradict(all, Conditions.always())
}
