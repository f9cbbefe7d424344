// The whole rule on shared inputs, which are the parameters that belong to neither candidate.
//
// A shared input is taken for a whole number. If the script compares it with text or None, it's
// meant to hold something else, and whole numbers would hide what it does. So that's refused.
// 1. The input starts out with a mark (`Whole.input`).
// 2. The mark goes wherever the value is only handed on, as by a variable, a tuple or a helper.
// 3. Arithmetic and builtins work on the plain number (`Whole.sum`), so their answers have no mark.
//    `min` and `max` hand on one of their arguments, so they need a rule of their own (`chosen`).
// 4. Each comparison that a branch reaches is checked (`check_comparison`, `check_membership`).
import big { Integer }
import ./sums { Sum, Values }
import ./syntax { Refusal, Relation }
import ./values { Value }

// Any whole number. Only this module asks whether one is marked.
pub type Whole = plain(Sum) | marked(name: Text)

pub fn Whole.input(name: Text, is_shared: Bool) -> Whole {
  if is_shared { :marked(name) } else { :plain(Sum.unknown(name)) }
}

pub fn Whole.sum(self) -> Sum {
  claim every values: Values { result.value(values) == @value(values) }

  match self {
    :plain(sum) => sum
    :marked(name) => Sum.unknown(name)
  }
}

// Returns none if the number depends on the counts.
pub fn Whole.as_constant(self) -> Integer? {
  if self is :plain(sum) { sum.as_constant() } else { none }
}

pub spec fn Whole.value(self, values: Values) -> Int {
  match self {
    :plain(sum) => sum.value(values)
    :marked(name) => sums.number_named(name, values)
  }
}

// What `min` or `max` gives when it prefers `best` to `rival`. Python can't put text or None in
// order with a number, so the answer to `max(quorum, 10)` is surely a number, and loses its mark.
// In `max(rule, fallback)` both inputs might be text, so the answer keeps it. So does an item of a
// tuple that's chosen, as the item may never have been compared.
pub fn chosen(best: Value, rival: Value) -> Value {
  if best is :whole(:marked(name)) and rival is not :whole(:marked(_)) {
    Value.of_sum(Sum.unknown(name))
  } else {
    best
  }
}

// Putting a number in order with text or None is refused anyway, so this is about `==` and `!=`.
// `is None` is translated as `== None`.
pub fn check_comparison(left: Value, relation: Relation, right: Value, line: Int) {
  if relation is :equal | :not_equal { check_equality(left, right, line) }
}

// For `item in group`.
pub fn check_membership(item: Value, group: Value, line: Int) {
  :tuple(members) = group else return check_equality(item, group, line)
  for member in members { check_equality(item, member, line) }
}

fn check_equality(left: Value, right: Value, line: Int) {
  match (left, right) {
    (:whole(:marked(name)), :text(_) | :nothing) | (:text(_) | :nothing, :whole(:marked(name))) => {
      message = "`{name}` is taken for a whole number, so it can't be compared with text or None"
      fail Refusal { line, message }
    }
    (:tuple(x), :tuple(y)) => for at in 0..min(x.size, y.size) {
      check_equality(x[at], y[at], line)
    }
    else => {}
  }
}
