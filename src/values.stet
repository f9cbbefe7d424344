// Python's operators, on values that depend on vote counts that aren't known. Where the answer
// depends on the counts, an operator returns a case for each possibility.
import big { Integer }
import ./conditions { Conditions }
import ./model { Object }
import ./script { Scripts }
import ./shared_inputs { Whole }
import ./sums { Sum, Values }
import ./syntax { Constant, Operator, Refusal, Relation, tuple_text }
import ./templates { Template }

// An exception is the value `error`, which spreads to whatever uses it. Both operands are worked
// out even after an error, so that a sum has the same cases whichever term comes first.
pub type Value =
  | whole(Whole)
  // A float has the Python that works it out, and its value if that uses no counts.
  | fraction(code: Text, fixed: Constant?)
  | truth(Bool)
  | text(Template)
  | nothing
  | tuple(List<Value>)
  | error

// The value of an expression while these conditions hold.
pub data Case { when: Conditions, value: Value }

pub fn Case.is_true(self) -> Bool { @value is :truth(true) }

pub fn only(when: Conditions, take value: Value) -> List<Case> { [Case { when, value }] }

pub fn Value.of_sum(take sum: Sum) -> Value { :whole(:plain(sum)) }

pub fn Value.of(constant: Constant) -> Value {
  claim every values: Values { result.object(values) == model.object_of(constant) }

  match constant {
    :whole(number) => Value.of_sum(Sum.of(number))
    :fraction(code) => :fraction(code, constant)
    :truth(is_true) => :truth(is_true)
    :text(text) => :text(Template { start: text })
    :nothing => :nothing
    :tuple(items) => :tuple(items.map(item => Value.of(item)))
  }
}

// Returns none for an error, a calculated float, or a value that depends on the counts.
pub fn Value.as_constant(self) -> Constant? {
  claim every values: Values {
    if result is some(constant) { model.object_of(constant) == @object(values) }
  }

  match self {
    :whole(number) => :whole(try number.as_constant())
    :fraction(code, _) => if code.to_float() is not none { :fraction(code) } else { none }
    :truth(is_true) => :truth(is_true)
    :text(text) => :text(try text.as_fixed())
    :nothing => :nothing
    :tuple(items) => {
      var constants = List<Constant>()
      for item in items { constants.push(try item.as_constant()) }

      :tuple(constants)
    }
    :error => none
  }
}

pub fn Value.is_calculated(self) -> Bool { self is not :error and @as_constant() is none }

pub fn Value.has_calculated_float(self) -> Bool {
  if self is :tuple(items) { return items.any(item => item.has_calculated_float()) }
  self is :fraction(_, _) and @is_calculated()
}

// What a report shows for a calculated number, outside an example.
pub const number_mark = "<n>"

// A result as Python would write it, apart from its calculated numbers.
pub fn Value.summary(self) -> Text {
  match self {
    :text(text) => "{Constant.text(text.marked(number_mark))}"
    :tuple(items) => tuple_text(items.map(item => item.summary()))
    else => if @as_constant() is some(constant) { "{constant}" } else { number_mark }
  }
}

// The value as arithmetic sees it, where True and False are also 1 and 0. Where they're different
// from those, as in text or in a result, match `:whole` instead.
pub fn Value.as_sum(self) -> Sum? {
  claim every values: Values { result?.value(values) == @object(values).number() }

  match self {
    :whole(number) => number.sum()
    :truth(is_true) => Sum.of_int(if is_true { 1 } else { 0 })
    :fraction(_, _) | :text(_) | :nothing | :tuple(_) | :error => none
  }
}

pub fn Value.is_number(self) -> Bool { self is :whole(_) | :fraction(_, _) | :truth(_) }

// How many tuples the innermost item is in.
pub fn Value.depth(self) -> Int {
  :tuple(items) = self else return 0
  1 + (items.map(item => item.depth()).max() else 0)
}

// Python that works a number out, for use as an operand. A fixed float is known by its value, so
// `2 / 3` is the same as a constant that holds it.
pub fn Value.code(self) -> Text {
  require @is_number()

  if self is :fraction(code, fixed) {
    return if fixed is some(number) { "{number}" } else { code }
  }

  (@as_sum() else panic("any other number is whole")).operand_text()
}

// Returns none for anything but a number that's the same whatever the counts.
fn Value.fixed_number(self) -> Constant? {
  if self is :fraction(_, fixed) { fixed } else { :whole(try @as_sum()?.as_constant()) }
}

// Has Python work out the code that `write` makes of some numbers. Returns none if any of them
// isn't fixed, or the answer overflows, which overflow.stet sees to.
pub fn work_out(operands: [Value], write: fn([Text]) -> Text) -> Constant? {
  var numbers = List<Text>()
  for operand in operands { numbers.push("{try operand.fixed_number()}") }
  Scripts.work_out(write(numbers))
}

// The statement that's being followed fills in the line.
pub fn refusal(message: Str) -> Refusal { Refusal { line: none, message } }

pub fn calculate(left: Value, operator: Operator, right: Value, when: Conditions) -> List<Case> {
  claim every values: Values {
    expected = model.calculate(left.object(values), operator, right.object(values))
    if succeeds { gives(result, when, values, expected) }
  }

  if left is :error or right is :error { return only(when, :error) }
  if left is :text(front) and operator is :add and right is :text(back) {
    return only(when, :text(front.plus(back)))
  }

  if not (left.is_number() and right.is_number()) {
    fail refusal("arithmetic is only supported on numbers, apart from `+` of two texts")
  }

  if not operator.divides { return combine(left, operator, right, when) }

  var cases = List<Case>()
  for is_nonzero in truth_of(right, when) {
    cases.append(
      if is_nonzero.is_true() {
        combine(left, operator, right, is_nonzero.when)
      } else {
        only(is_nonzero.when, :error)
      }
    )
  }

  cases
}

// Both values are numbers, and no divisor is zero.
fn combine(left: Value, operator: Operator, right: Value, when: Conditions) -> List<Case> {
  proved require left.is_number() and right.is_number()
  claim every values: Values {
    expected = model.calculate(left.object(values), operator, right.object(values))
    gives(result, when, values, expected)
  }

  (some(x), some(y)) =
    (left.as_sum(), right.as_sum()) else return only(when, fraction_of(left, operator, right))

  match operator {
    :add => only(when, Value.of_sum(x.plus(y)))
    :subtract => only(when, Value.of_sum(x.minus(y)))
    :multiply => only(when, Value.of_sum(x.times(y)))
    :divide => only(when, fraction_of(left, operator, right))
    :floor_divide | :remainder => divide_whole(x, y, operator is :remainder, when)
  }
}

// Floats are rounded at each step, so regrouping them could change the answer. All that's safe is
// to exchange the two sides of one `+` or `*`.
fn fraction_of(left: Value, operator: Operator, right: Value) -> Value {
  var operands = [left.code(), right.code()]
  if operator is :add | :multiply { operands.sort() }
  fixed = work_out([left, right], numbers => numbers.join(" {operator.symbol} "))
  :fraction("({operands[0]} {operator.symbol} {operands[1]})", fixed)
}

fn divide_whole(x: Sum, y: Sum, wants_remainder: Bool, when: Conditions) -> List<Case> {
  claim every values: Values { gives(result, when, values, none) }

  // The facts below rule out no real counts, as long as the quotient's name stands for the
  // quotient.
  claim every values: Values {
    top = x.value(values)
    bottom = y.value(values)
    if bottom != 0
        and quotient_of(x, y) returns named
        and named.value(values) == top.floor_div(bottom) {
      answer = if wants_remainder { top.floor_mod(bottom) } else { top.floor_div(bottom) }
      gives(result, when, values, :whole(answer))
    }
  }

  quotient = quotient_of(x, y)
  remainder = x.minus(quotient.times(y))

  // The remainder's range is what ties `total // 2` to `total`. It's a fact, so conditions that
  // contradict it never hold.
  facts: List<Sum> = if y.as_constant() is some(divisor) and divisor.sign() > 0 {
    [remainder, y.minus(remainder).minus(Sum.of_int(1))]
  } else {
    []
  }

  known = when.assuming_all(facts) else return []
  only(known, Value.of_sum(if wants_remainder { remainder } else { quotient }))
}

fn quotient_of(x: Sum, y: Sum) -> Sum {
  claim every values: Values {
    if x.terms.is_empty() and y.terms.is_empty() {
      y.value(values) != 0 and result.value(values) == x.value(values).floor_div(y.value(values))
    }
  }

  if x.as_constant() is some(top) and y.as_constant() is some(bottom) {
    division = top.div_rem_floor(bottom) else panic("the divisor isn't zero")
    proof is_floor_div(
      top.value(),
      bottom.value(),
      division.quotient.value(),
      division.remainder.value(),
    )
    Sum.of(division.quotient)
  } else {
    Sum.unknown("({x.operand_text()} // {y.operand_text()})")
  }
}

fn check_testable(value: Value) {
  if value is :text(text) and text.as_fixed() is none {
    fail refusal("text that holds a calculated number can't be compared or tested")
  }
}

// Each case is true, false or an error, as `if value:` would find it.
pub fn truth_of(value: Value, when: Conditions) -> List<Case> {
  claim every values: Values {
    if succeeds {
      gives(result, when, values, model.truth_of(value.object(values)))
    }
  }

  check_testable(value)
  match value {
    :whole(_) | :fraction(_, _) => compare(value, :not_equal, Value.of_sum(Sum.of_int(0)), when)
    :truth(_) | :error => only(when, value)
    :text(text) => only(when, :truth(not text.start.is_empty()))
    :nothing => only(when, :truth(false))
    :tuple(items) => only(when, :truth(not items.is_empty()))
  }
}

// Each case is true, false or an error.
pub fn compare(left: Value, relation: Relation, right: Value, when: Conditions) -> List<Case> {
  claim every values: Values {
    expected = model.compare(left.object(values), relation, right.object(values))
    if succeeds { gives(result, when, values, expected) }
  }

  if left is :error or right is :error { return only(when, :error) }

  if left.as_sum() is some(x) and right.as_sum() is some(y) {
    return compare_with_zero(x.minus(y), relation, when)
  }

  if left.fixed_number() is some(x) and right.fixed_number() is some(y) {
    return only(when, :truth(accepts(relation, order_of_numbers(x, y))))
  }

  if left.is_number() and right.is_number() {
    return compare_with_zero(sign_of_difference(left.code(), right.code()), relation, when)
  }

  check_testable(left)
  check_testable(right)
  if left is :text(x) and right is :text(y) {
    return only(when, :truth(accepts(relation, order_of(x.start, y.start))))
  }

  if left is :tuple(x) and right is :tuple(y) { return compare_tuples(x, relation, y, when) }

  if relation is not :equal | :not_equal { fail refusal("these values can't be put in order") }

  only(when, :truth((left == right) == (relation is :equal)))
}

// Python compares a whole number with a float exactly, and doesn't round it to a float first.
fn order_of_numbers(left: Constant, right: Constant) -> Order {
  (left_whole, left_rest) = split_at_point(left)
  (right_whole, right_rest) = split_at_point(right)
  if left_whole == right_whole {
    order_of(left_rest, right_rest)
  } else {
    order_of(left_whole.compare(right_whole), 0)
  }
}

// Both parts have the number's sign, and neither is rounded.
fn split_at_point(number: Constant) -> (Integer, F64) {
  match number {
    :whole(whole) => (whole, 0.0)
    :fraction(code) if code.to_float() is some(float) =>
      (Integer.from_float(float) else panic("a constant is finite"), float - float.trunc())
    else => panic("this is a number")
  }
}

// Unless both are fixed, how a float compares with another number is an unknown of its own, which
// is -1, 0 or 1. It has the same name whichever side the float is on.
fn sign_of_difference(left: Str, right: Str) -> Sum {
  match order_of(left, right) {
    :below => Sum.unknown("cmp({left}, {right})")
    :level => Sum.of_int(0)
    :above => Sum.unknown("cmp({right}, {left})").negated()
  }
}

// The first items that differ decide.
fn compare_tuples(
  left: [Value],
  relation: Relation,
  right: [Value],
  when: Conditions,
) -> List<Case> {
  claim every values: Values {
    expected = model.compare_tuples(objects(left, values), relation, objects(right, values))
    if succeeds { gives(result, when, values, expected) }
  }

  if left.is_empty() or right.is_empty() {
    return only(when, :truth(accepts(relation, order_of(left.size, right.size))))
  }

  firsts = compare(left[0], :equal, right[0], when)
  var cases = List<Case>()
  for at, same in firsts {
    invariant every values: Values {
      expected = model.compare_tuples(objects(left, values), relation, objects(right, values))
      continues(cases, firsts[..at], values, expected)
    }

    prove every values: Values {
      objects(left[1..], values) == objects(left, values)[1..]
        and objects(right[1..], values) == objects(right, values)[1..]
    }

    cases.append(
      if same.is_true() {
        compare_tuples(left[1..], relation, right[1..], same.when)
      } else {
        compare(left[0], relation, right[0], same.when)
      }
    )
  }

  cases
}

// Gives `tuple[position]`.
pub fn item_of(tuple: Value, position: Value) -> Value {
  claim every values: Values {
    if succeeds and model.item_of(tuple.object(values), position.object(values)) is some(item) {
      result.object(values) == item
    }
  }

  if tuple is :error or position is :error { return :error }

  (:tuple(items), some(at)) = (tuple, position.as_sum()?.as_constant()?.to_int())
    else fail refusal("only a tuple can be indexed, and only by a fixed number")

  items.get(if at < 0 { at + items.size } else { at }) else :error
}

// Where the left side of a comparison stands.
type Order = below | level | above

fn order_of<T: Ordered + Equal>(left: T, right: T) -> Order {
  if left < right { :below } else if left == right { :level } else { :above }
}

table accepts(relation: Relation, order: Order) -> Bool {
  :less or :at_most or :not_equal     | :below => true
  :equal or :at_most or :at_least     | :level => true
  :greater or :at_least or :not_equal | :above => true
  _                                   | _      => false
}

fn compare_with_zero(sum: Sum, relation: Relation, when: Conditions) -> List<Case> {
  claim every values: Values {
    gives(result, when, values, :truth(model.relates(sum.value(values), relation, 0)))
  }

  one = Sum.of_int(1)
  below = sum.negated().minus(one)
  above = sum.minus(one)

  // Each way for the test to go, with the sums that are then at least zero.
  ways: List<(Order, List<Sum>)> = match relation {
    :less | :at_least => [(:below, [below]), (:above, [sum])]
    :at_most | :greater => [(:below, [sum.negated()]), (:above, [above])]
    :equal | :not_equal => [(:below, [below]), (:level, [sum, sum.negated()]), (:above, [above])]
  }

  ways.filter_map(((order, bounds)) => {
    Case { when: try (copy when).assuming_all(bounds), value: :truth(accepts(relation, order)) }
  })
}

// What the value is, for these counts.
pub spec fn Value.object(self, values: Values) -> Object {
  match self {
    :whole(number) => :whole(number.value(values))
    :fraction(code, _) => :fraction(code)
    :truth(is_true) => :truth(is_true)
    :text(text) => :text(text.filled(values))
    :nothing => :nothing
    :tuple(items) => :tuple(items.map(item => item.object(values)))
    :error => :error
  }
}

pub spec fn objects(items: [Value], values: Values) -> [Object] {
  items.map(item => item.object(values))
}

// The cases are right for these counts. If the counts meet `when` they take a case, and any that
// they take has the expected value, unless the model has no answer. Otherwise they take none.
pub spec fn gives(cases: [Case], when: Conditions, values: Values, expected: Object?) -> Bool {
  are_right(cases, when.hold(values), values, expected)
}

// The same, for cases that carry on from some earlier ones.
pub spec fn continues(cases: [Case], earlier: [Case], values: Values, expected: Object?) -> Bool {
  are_right(cases, is_taken(earlier, values), values, expected)
}

spec fn are_right(cases: [Case], is_reached: Bool, values: Values, expected: Object?) -> Bool {
  if not is_reached { return not is_taken(cases, values) }

  object = expected else return true
  is_taken(cases, values) and every case in cases {
    if case.when.hold(values) { case.value.object(values) == object }
  }
}

pub spec fn is_taken(cases: [Case], values: Values) -> Bool {
  any case in cases { case.when.hold(values) }
}

proof fn is_floor_div(top: Int, bottom: Int, quotient: Int, remainder: Int) {
  require quotient * bottom + remainder == top
  require 0 <= remainder < bottom or bottom < remainder <= 0
  claim quotient == top.floor_div(bottom)
}
