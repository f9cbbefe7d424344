// The verdicts on random functions, and the edits to one that mustn't change its branches.
import ../branches
import ../testing/programs { Program, elections, named_program, program }
import ../testing/swaps { is_ever_unequal }
import ../verdict { Verdict }

fn verdict_on(drawn: Program) -> Verdict { drawn.sample().judge(3).verdict() }

test "a function that's called even is even in Python" (seed: u64) {
  set_time_limit(120s)
  drawn = program(seed)
  if verdict_on(drawn) is :even { expect not is_ever_unequal(drawn, elections(seed)) }
}

test "a function that's called even is even in Python, near the limits of a float" (seed: u64) {
  set_time_limit(120s)
  for drawn in programs.extreme_programs(seed, 10) {
    if verdict_on(drawn) is :even { expect not is_ever_unequal(drawn, elections(seed)) }
  }
}

test "each kind of random function gets every verdict" {
  set_time_limit(120s)
  var seen = Set<(Text, Verdict)>()
  for seed in 0..200 {
    drawn = program(u64(seed))
    kind = if drawn.by_sign {
      "sign"
    } else if drawn.body.contains("big") {
      "two pairs"
    } else {
      "one pair"
    }

    seen.add((kind, verdict_on(drawn)))
  }

  expect seen.size == 3 * Verdict.all.size
}

test "random functions with names and numbers get every verdict" {
  set_time_limit(120s)
  verdicts = List.filled_by(200, seed => verdict_on(named_program(u64(seed))))
  for kind in Verdict.all { expect verdicts.count(found => found == kind) >= 5 }
}

fn branches_of(drawn: Program) -> Set<Text> {
  function = drawn.script().function()
  Set.of(
    branches.find(function, function.parameters, may_calculate: true).map(branch => "{branch}")
  )
}

test "reordering the terms of sums never changes the verdict" (seed: u64, order: u64) {
  set_time_limit(120s)
  expect verdict_on(program(seed, order)) == verdict_on(program(seed))
}

test "reordering the terms of sums leaves the very same branches" (seed: u64, order: u64) {
  set_time_limit(120s)
  expect branches_of(program(seed, order)) == branches_of(program(seed))
}

test "reordering the terms of sums inside results leaves the verdict and the branches" (
  seed: u64,
  order: u64,
) {
  set_time_limit(120s)
  expect verdict_on(named_program(seed, order)) == verdict_on(named_program(seed))
  expect branches_of(named_program(seed, order)) == branches_of(named_program(seed))
}

test "prints that can't raise an exception leave the very same branches" (seed: u64) {
  set_time_limit(120s)
  drawn = program(seed).with_prints(seed)
  prints = drawn.body.lines().map(line => line.trim()).filter(line => line.starts_with("print("))
  if prints.any(line => ["/", "%", "[", "capped"].any(mark => line.contains(mark))) { return }

  var body = copy drawn.body
  for line in prints { body = body.replace(line, "pass") }
  expect branches_of(drawn) == branches_of(Program { ..drawn, body })
}

test "rounding any whole number to places leaves the very same branches" (seed: u64) {
  set_time_limit(120s)
  drawn = named_program(seed)
  body = drawn.body.replace("\nW, V", "; x, y = round(x, {seed % 3}), round(y, True)\nW, V")
  expect branches_of(Program { body })
    == branches_of(Program { body: drawn.body.replace("\nW, V", "; x, y = +x, +y\nW, V") })
}
