// Whatever the command prints about a random function has to be true in plain Python.
import server/scenarios { CommandResult }
import ../branches
import ../testing/command { check, unpaired_heading }
import ../testing/programs { Program, call_with }
import ../testing/swaps { by_named_rules, fair_results, is_ever_unequal, mirrored, mirrored_result }

// Returns none if the command has nothing to swap in the function's results.
fn check_drawn(drawn: Program, max_votes: Int) -> CommandResult? {
  roles = if drawn.has_names { name_options(drawn) } else { try outcome_options(drawn) }
  answer = check(drawn.source(), "-f f -i a1 b1 {roles} --max-votes {max_votes}")
  if drawn.has_names and answer.stderr.contains("the function never ") { none } else { answer }
}

fn name_options(drawn: Program) -> Text {
  "-i a2 b2 --names A B{if drawn.has_tallies() { " --tallies 2 3" } else { "" }}"
}

// The command refuses a pair of outcomes if it finds neither, so this leaves out such pairs.
fn outcome_options(drawn: Program) -> Text? {
  function = drawn.script().function()
  given = branches.find(function, function.parameters)
    .map(branch => branch.ending.summary().replace("returns ", ""))
  pairs = [("'A'", "'B'"), ("'a wins big'", "'b wins big'"), ("1", "-1")]
    .filter(((first, second)) => given.has(first) or given.has(second))
    .map(((first, second)) => "-o \"{first}\" \"{second}\"")
  if pairs.is_empty() { return none }

  "-i b2 a2 {pairs.join(" ")}{if drawn.by_sign { " --by-sign" } else { "" }}"
}

// One call in a report, such as `f(a1=1, a2=0, b1=0, b2=0, c=2) returns 'A'`.
data PrintedCall { code: Text, votes: List<Int>, answer: Text }

fn printed_calls(paragraph: Str) -> List<PrintedCall> {
  paragraph.lines().filter(line => line.starts_with("f(")).map(line => {
    (front, some(answer)) = line.cut_text(") ") else panic("a call is followed by its result")
    votes = front.split(',').map(part => part.cut('=').1?.to_int() else panic("a count"))
    PrintedCall { code: "{front})", votes, answer }
  })
}

// Checks a report's example in Python, as a doubtful candidate would.
fn expect_real_bias(drawn: Program, paragraph: Str) {
  calls = printed_calls(paragraph)
  expect calls.map(call => call.answer) == drawn.results_of(calls.map(call => call.code))

  first = calls[0]
  other_votes = mirrored(first.votes)
  fair = fair_results(drawn, [copy first.votes])[0]
  expect first.votes.all(count => count >= 0)
  expect drawn.results([other_votes]) != [fair]
  expect calls[1..].map(call => call.votes)
    == if other_votes == first.votes { [] } else { [other_votes] }

  should = fair.replace("returns", "return").replace("raises an exception", "raise one too")
  expect paragraph.contains("should {should}, but") or paragraph.contains("should also {should}.")
}

// Every way to give five inputs this many votes or fewer.
fn elections_up_to(max_votes: Int) -> List<List<Int>> {
  var all: List<List<Int>> = [[]]
  for _ in 0..5 {
    all = all.flat_map(front => List.filled_by(max_votes - front.sum() + 1, n => front + [n]))
  }

  all
}

// Numbers are left out of this comparison, as an entry doesn't show those that are calculated.
fn without_numbers(entry: Str) -> List<u8> {
  entry.replace("<n>", "").bytes.filter(byte => not byte.is_digit() and byte != '-')
}

fn expect_named_or_listed(drawn: Program, report: Str, all: [List<Int>]) {
  listed = report.lines().filter_map(line => line.strip_prefix("  line ")?.cut(' ').1)
  renamed = by_named_rules(drawn, all.map(votes => "rename({call_with(votes)})"))
  for at, given in drawn.results(all) {
    is_listed = listed.any(entry => without_numbers(entry) == without_numbers(given))
    expect is_listed == (renamed[at] == given)
  }
}

fn expect_true_report(drawn: Program, seed: u64) {
  answer = check_drawn(drawn, 4) else return
  examples = answer.stdout.split_text("\n\n").filter(paragraph => paragraph.starts_with("f("))
  for example in examples { expect_real_bias(drawn, example) }

  headline = answer.stdout.cut(':').0
  if is_ever_unequal(drawn, elections_up_to(4)) {
    expect (headline, answer.exit_code) == ("biased", 1) and examples.size > 0
  } else if answer.stdout.contains("\nUndecided: ")
      or is_ever_unequal(drawn, programs.elections(seed)) {
    expect (headline, answer.exit_code) == ("undecided", 3) and examples.is_empty()
  } else {
    expect (headline, answer.exit_code) == ("even", 0) and examples.is_empty()
    if drawn.has_names {
      expect_named_or_listed(drawn, answer.stdout, programs.elections(seed))
    }
  }
}

test "the report on a random function is true in Python" (seed: u64) with scenarios {
  set_time_limit(120s)
  expect_true_report(programs.program(seed), seed)
}

test "the report on a random function that prints is true in Python" (seed: u64) with scenarios {
  set_time_limit(120s)
  expect_true_report(programs.program(seed).with_prints(seed), seed)
}

test "the report on a random function with names and numbers is true in Python" (seed: u64)
    with scenarios {
  set_time_limit(120s)
  expect_true_report(programs.named_program(seed), seed)
}

test "whatever a random even function gives in Python is paired or listed" (seed: u64)
    with scenarios {
  set_time_limit(120s)
  drawn = programs.program(seed)
  answer = check_drawn(drawn, 0) else return
  (_, list) = answer.stdout.cut_text("{unpaired_heading}\n")
  expect (list is not none) == (answer.exit_code == 0)

  entries = (list else return).lines()
  all = programs.elections(seed)
  runs = drawn.script().run(all)
  for at, given in drawn.results(all) {
    times = if mirrored_result(given) == given { 1 } else { 0 }
    expect entries.count(entry => entry == "  line {runs[at].ending().line} {given}") == times
  }
}

test "a random function's printed words change only the lines that are quoted" (seed: u64)
    with scenarios {
  set_time_limit(120s)
  drawn = programs.program(seed).with_prints(seed)
  answer = check_drawn(drawn, 2) else return
  expect answer.exit_code != 2 and answer.stderr == ""
  expect answer.stdout.lines().all(line => not line.contains("WORDS") or line[5..8] == " | ")

  words = ["A", "B wins", "even: f", "\\n\\x1b[2J", ""][Int(seed % 5)]
  expect check_drawn(Program { ..drawn, body: drawn.body.replace("WORDS", words) }, 2)
    == CommandResult { ..answer, stdout: answer.stdout.replace("WORDS", words) }
}
