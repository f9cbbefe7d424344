// The tests' own account of what a swap does to a random function's counts and results. It judges
// Roles and Parts, so it must share no code with them.
import ../plain_python { PlainPython }
import ./programs { Program, call_with }

pub fn mirrored(votes: [Int]) -> List<Int> { [votes[2], votes[3], votes[0], votes[1], votes[4]] }

pub fn mirrored_result(result_text: Str) -> Text {
  match result_text {
    "returns 'A'" => "returns 'B'"
    "returns 'B'" => "returns 'A'"
    "returns 'a wins big'" => "returns 'b wins big'"
    "returns 'b wins big'" => "returns 'a wins big'"
    "returns 1" => "returns -1"
    "returns -1" => "returns 1"
    else => result_text
  }
}

// What `--names A B` does to a result, with `--tallies 2 3` if TALLIES is true.
const named_rules = """
  import re
  def rename(x):
    if type(x) is tuple: return tuple(map(rename, x))
    if type(x) is not str: return x
    return re.sub('[A-Za-zé]+', lambda word: \{'A': 'B', 'B': 'A'}.get(word[0], word[0]), x)
  def swap(x):
    x = rename(x)
    return x[:2] + (x[3], x[2]) + x[4:] if TALLIES and type(x) is tuple and len(x) > 3 else x
  """

// Works out each expression beside the function and the rules.
pub fn by_named_rules(drawn: Program, expressions: [Text]) -> List<Text> {
  tallies = "TALLIES = {Int(drawn.has_tallies())}"
  PlainPython.evaluate("{drawn.source()}\n{named_rules}\n{tallies}", expressions)
}

// What a fair function would give for each of these elections, with the candidates swapped.
pub fn fair_results(drawn: Program, all: [List<Int>]) -> List<Text> {
  if drawn.has_names {
    by_named_rules(drawn, all.map(votes => "swap({call_with(votes)})"))
  } else {
    drawn.results(all).map(answer => mirrored_result(answer))
  }
}

pub fn is_ever_unequal(drawn: Program, all: [List<Int>]) -> Bool {
  drawn.results(all.map(votes => mirrored(votes))) != fair_results(drawn, all)
}
