// Words the findings for a returning officer.
import printf
import ./branches { Branch, Ending }
import ./roles { Roles }
import ./script { Run, Script }
import ./search { Bias }
import ./shapes { Shape }
import ./verdict { Findings }

pub data Report {
  name: Text,          // the function's
  source: List<Text>,  // the file's lines
  script: Script,
  roles: Roles,
  notes: List<Text>,
  max_votes: Size,
  findings: Findings,
  unpaired: Set<Ending>,  // empty unless the function is even
}

pub fn Report.text(self) -> Text {
  var lines: List<Text> = [@headline()]
  lines.extend(@notes)
  if not @unpaired.is_empty() { lines.append(@unpaired_lines()) }
  for bias in @findings.biases { lines.append([""] + @bias_lines(bias)) }
  for _, group in @findings.undecided.group_by(branch => Shape.of(branch.ending)) {
    lines.append([""] + @undecided_lines(group))
  }

  if not @findings.undecided.is_empty() {
    lines.push("")
    lines.push(
      "The search covered counts that add up to {@max_votes} or less. --max-votes takes it further."
    )
  }

  // A quoted line mustn't be able to redraw the verdict on a terminal.
  lines.map(line => "{printf.replace_control_chars(line)}\n").join("")
}

fn Report.headline(self) -> Text {
  match @findings.verdict() {
    :even => "even: {@name} treats the two candidates alike, whatever the counts."
    :biased => "biased: {@name} treats the two candidates differently."
    :undecided =>
      "undecided: {@name} doesn't match its mirror image, but no example of bias was found."
  }
}

fn Report.unpaired_lines(self) -> List<Text> {
  // Results that differ only in their calculated numbers share an entry.
  entries = Set.of(@unpaired.map(ending => (ending.line, ending.summary()))).keys()
  ["These results aren't swapped, so check that they favor neither candidate:"]
    + entries.sorted().map(((line, outcome)) => "  line {line} {outcome}")
}

fn Report.bias_lines(self, bias: Bias) -> List<Text> {
  expected = match @roles.swap_outcome(bias.original.outcome) {
    :fixed(constant) => "return {constant}"
    :error => "raise one too"
  }

  var lines = @run_lines(bias.original)
  if bias.swapped.votes == bias.original.votes {
    lines.push(
      "Swapping the candidates leaves these counts the same, so it should also {expected}."
    )
  } else {
    lines.push("With the candidates swapped it should {expected}, but")
    lines.append(@run_lines(bias.swapped))
  }

  lines
}

fn Report.run_lines(self, run: Run) -> List<Text> {
  numbers = @script.quoted_lines(run.votes)
  ["{@script.call_text(run.votes)} {run.outcome}"] + numbers.map(number => @quote(number))
}

// The branches all have the same shape.
fn Report.undecided_lines(self, group: [Branch]) -> List<Text> {
  require group.size > 0

  ending = group[0].ending
  others = if group.size > 1 {
    ", and in {(group.size - 1).with_noun("more case", "more cases")}"
  } else {
    ""
  }

  [
    "Undecided: nothing matches the branch that {ending.summary()}",
    @quote(ending.line),
    "when {group[0].when}{others}.",
  ]
}

fn Report.quote(self, line: Int) -> Text {
  "{"{line}".pad_start(5)} | {@source[line - 1].trim_end()}"
}
