// Words the findings for a returning officer.
import printf
import ./branches { Branch, Ending }
import ./overflow { Overflow }
import ./roles { Roles }
import ./script { Run, Script }
import ./search { Bias }
import ./shapes { Shape }
import ./spelling { Word }
import ./verdict { Findings }

pub data Report {
  name: Text,  // the function's
  script: Script,
  roles: Roles,
  by_sign: Bool,
  missing: List<Word>,  // the outcomes and names that it never gives
  overflow: Overflow?,
  max_votes: Size,
  findings: Findings,
  unpaired: Set<Ending>,  // empty unless the function is even
}

pub fn Report.text(self) -> Text {
  source = @script.source_lines()
  var lines = [@headline()] + @notes()
  if not @unpaired.is_empty() { lines.append(@unpaired_lines()) }
  for bias in @findings.biases { lines.append([""] + @bias_lines(bias, source)) }
  for _, group in @findings.undecided.group_by(branch => Shape.of(branch.ending)) {
    lines.append([""] + undecided_lines(group, source))
  }

  if not @findings.undecided.is_empty() {
    lines.push("")
    lines.push(
      "The search covered counts that add up to {@max_votes} or less. --max-votes takes it further."
    )
  }

  // A quoted line mustn't be able to redraw the verdict on a terminal.
  lines.map(line => "{printf.replace_control_chars(line)}\n").join("")
}

fn Report.headline(self) -> Text {
  match @findings.verdict() {
    :even => "even: {@name} treats the two candidates alike, whatever the counts."
    :biased => "biased: {@name} treats the two candidates differently."
    :undecided =>
      "undecided: {@name} doesn't match its mirror image, but no example of bias was found."
  }
}

fn Report.notes(self) -> List<Text> {
  var notes = @missing.map(word => spelling_note(word))
  if @by_sign {
    notes.push("Here 1 stands for any positive result, and -1 for any negative one.")
  }

  if @overflow is some(risk) {
    notes.push("{risk.danger.warning} on line {risk.line}, so no branch counts as matched.")
  }

  shared = @roles.shared_inputs()
  if not shared.is_empty() {
    notes.push("Not swapped, as they belong to neither: {shared.join(", ")}.")
  }

  prints = @script.print_lines()
  if not prints.is_empty() { notes.push(prints_note(prints)) }
  notes
}

fn spelling_note(word: Word) -> Text {
  option = if word is :outcome(_) { "--outcomes" } else { "--names" }
  "It never {word.verb()} {word}. Check the spelling in {option}."
}

fn prints_note(lines: [Int]) -> Text {
  noun = if lines.size == 1 { "line" } else { "lines" }
  "What it prints isn't compared: {noun} {lines.map(line => "{line}").join(", ")}."
}

fn Report.unpaired_lines(self) -> List<Text> {
  // Results that differ only in their calculated numbers share an entry.
  entries = Set.of(@unpaired.map(ending => (ending.line, ending.summary()))).keys()
  ["These results aren't swapped, so check that they favor neither candidate:"]
    + entries.sorted().map(((line, outcome)) => "  line {line} {outcome}")
}

fn Report.bias_lines(self, bias: Bias, source: [Text]) -> List<Text> {
  expected = match @roles.swap_outcome(bias.original.outcome) {
    :fixed(constant) => "return {constant}"
    :error => "raise one too"
  }

  var lines = @run_lines(bias.original, source)
  if bias.swapped.votes == bias.original.votes {
    lines.push(
      "Swapping the candidates leaves these counts the same, so it should also {expected}."
    )
  } else {
    lines.push("With the candidates swapped it should {expected}, but")
    lines.append(@run_lines(bias.swapped, source))
  }

  lines
}

fn Report.run_lines(self, run: Run, source: [Text]) -> List<Text> {
  numbers = @script.quoted_lines(run.votes)
  ["{@script.call_text(run.votes)} {run.outcome}"] + numbers.map(number => quote(number, source))
}

// The branches all have the same shape.
fn undecided_lines(group: [Branch], source: [Text]) -> List<Text> {
  require group.size > 0

  ending = group[0].ending
  others = if group.size > 1 {
    ", and in {(group.size - 1).with_noun("more case", "more cases")}"
  } else {
    ""
  }

  [
    "Undecided: nothing matches the branch that {ending.summary()}",
    quote(ending.line, source),
    "when {group[0].when}{others}.",
  ]
}

fn quote(line: Int, source: [Text]) -> Text {
  "{"{line}".pad_start(5)} | {source[line - 1].trim_end()}"
}
