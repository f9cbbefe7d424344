// Tells which unmatched branches a real call is an example for, so that a wrong margin is reported
// once, and not once for each number that it can be.
import big { Integer }
import ./branches { Branch, Ending }
import ./conditions { Conditions }
import ./roles { Roles }
import ./script { Run }
import ./values { number_mark }

// What endings have in common if a report shows them alike.
pub type Shape =
  | fixed(Ending)
  | calculated(line: Int, summary: Text)
  | unforeseen(line: Int)  // After a float overflows, a call can go a way that no branch does.

pub fn Shape.of(ending: Ending) -> Shape {
  if ending.value.is_calculated() {
    :calculated(ending.line, ending.summary())
  } else {
    :fixed(ending)
  }
}

fn Shape.fits_text(self, line: Int, text: Str) -> Bool {
  self is :calculated(own_line, summary) and own_line == line and is_instance(text, summary)
}

// Whether the text is the summary, with a number for each mark. Numbers may run together, as in
// f"{a}{b}", so this follows every way to read them.
fn is_instance(text: Str, summary: Str) -> Bool {
  // A line can have thousands of shapes, and most are told apart here, with nothing allocated.
  if not summary.split_text(number_mark).all(part => text.contains(part)) { return false }

  var rests: List<Str> = [text]
  for at, part in summary.split_text(number_mark).list() {
    if at > 0 { rests = rests.flat_map(rest => after_number(rest)) }
    rests = rests.filter_map(rest => rest.strip_prefix(part)).sorted_by(rest => rest.size)
    rests.dedup_by(rest => rest.size)
  }

  rests.has("")
}

// What may be left of the text, once a number has been read from its start.
fn after_number(text: Str) -> List<Str> {
  if text.strip_prefix(number_mark) is some(rest) { return [rest] }  // The script wrote this one.

  unsigned = text.trim_prefix("-")
  digit_count = unsigned.bytes.find_where(byte => not byte.is_digit()) else unsigned.size
  List.filled_by(digit_count, at => unsigned[at + 1..])
}

// The unmatched branches, by shape.
pub type Suspects {
  roles: Roles,
  cases: Map<Shape, List<Conditions>>,
  calculated: List<Shape>,  // Those with fewer calculated numbers come first.
}

pub fn Suspects.of(unmatched: [Branch], roles: Roles) -> Suspects {
  var cases = Map<Shape, List<Conditions>>()
  for branch in unmatched {
    cases.get_or_insert(Shape.of(branch.ending), []).push(branch.when)
  }

  calculated = cases.keys().filter(shape => shape is :calculated(_, _))
  Suspects { roles, cases, calculated: calculated.sorted_by(shape => shape.number_count()) }
}

fn Shape.number_count(self) -> Int {
  if self is :calculated(_, summary) { summary.count(number_mark) } else { 0 }
}

pub fn Suspects.are_among(self, shapes: Set<Shape>) -> Bool {
  @cases.all((shape, _) => shapes.has(shape))
}

// The shapes that a biased call may have, going by its line and its result.
pub fn Suspects.possible_shapes(self, run: Run) -> List<Shape> {
  claim result.size > 0 and every shape in result { is_example_of(run, shape) }

  own = Shape.fixed(run.ending())
  if @roles.parts is none { return [own] }

  text = "{run.outcome}"
  var shapes = @calculated.filter(shape => shape.fits_text(run.line, text))
  if @cases.has(own) { shapes.insert(0, own) }
  if shapes.is_empty() { [:unforeseen(run.line)] } else { shapes }
}

// A result can fit several shapes, as the 0 of `max(lead, 0)` does. Then the counts decide.
pub fn Suspects.shape_of(self, run: Run) -> Shape {
  claim is_example_of(run, result)

  shapes = @possible_shapes(run)
  if shapes.size == 1 { return shapes[0] }

  var counts = Map<Text, Integer>()
  for at, name in @roles.parameters { counts[name] = Integer.from_int(run.votes[at]) }
  taken = shapes.first_where(shape => {
    @cases.get(shape) is some(all) and all.any(when => when.may_hold(counts))
  })

  taken else shapes[0]
}

// The call ended on the same line, with the same result unless that's calculated.
pub spec fn ends_like(run: Run, ending: Ending) -> Bool {
  run.line == ending.line and (run.ending() == ending or ending.value.is_calculated())
}

pub spec fn is_example_of(run: Run, shape: Shape) -> Bool {
  match shape {
    :fixed(ending) => ending == run.ending()
    :calculated(line, _) | :unforeseen(line) => line == run.line
  }
}
