// What has to be true of the vote counts for a branch to be taken, in a standard order.
import ./sums { Sum, Values }

// Each bound is a sum that's at least zero, in lowest terms. They're sorted, and of bounds that
// differ only in their constants, just the strictest is kept. So the order in which a function
// makes its tests leaves no trace.
pub type Conditions { pub readonly bounds: List<Sum> }

pub spec fn Conditions.hold(self, values: Values) -> Bool {
  every bound in @bounds { bound.value(values) >= 0 }
}

pub fn Conditions.always() -> Conditions { Conditions { bounds: [] } }

// Adds the condition `sum >= 0`. Returns none if that plainly contradicts one of the others.
pub fn Conditions.assuming(take self, sum: Sum) -> Conditions? {
  claim every values: Values {
    (result is some(both) and both.hold(values)) == (old @hold(values) and sum.value(values) >= 0)
  }

  if sum.as_constant() is some(number) {
    return if number.sign() < 0 { none } else { self }
  }

  bound = sum.in_lowest_terms()
  if @excludes(bound) { return none }

  var bounds = take @bounds
  if bounds.find_where(other => other.terms == bound.terms) is some(at) {
    if bound.constant.compare(bounds[at].constant) < 0 { bounds[at] = bound }
  } else {
    at = bounds.find_where(other => comes_before(bound, other)) else bounds.size
    bounds.insert(at, bound)
  }

  Conditions { bounds }
}

pub fn Conditions.assuming_all(take self, sums: [Sum]) -> Conditions? {
  claim every values: Values {
    (result is some(all) and all.hold(values))
      == (old @hold(values) and every sum in sums { sum.value(values) >= 0 })
  }

  var conditions = self
  for at, sum in sums {
    invariant every values: Values {
      conditions.hold(values)
        == (old @hold(values) and every done in sums[..at] { done.value(values) >= 0 })
    }

    conditions = try conditions.assuming(sum)
  }

  conditions
}

// True if no whole numbers meet both sets of conditions as well as what's `given`. False only means
// that no contradiction was found.
pub fn Conditions.contradict(self, other: Conditions, given: Conditions) -> Bool {
  claim every values: Values {
    if result {
      not (@hold(values) and other.hold(values) and given.hold(values))
    }
  }

  // Most pairs of branches are told apart here, with nothing copied.
  if other.bounds.any(bound => @excludes(bound)) { return true }

  both = @assuming_all(other.bounds) else return true
  both.assuming_all(given.bounds) is none
}

// True if one of the conditions is the reverse of `bound >= 0`, as `a <= b` is of `a > b`.
fn Conditions.excludes(self, bound: Sum) -> Bool {
  claim every values: Values {
    if result and @hold(values) { bound.value(values) < 0 }
  }

  @bounds.any(other => other.cancels(bound) and other.constant.add(bound.constant).sign() < 0)
}

fn comes_before(x: Sum, y: Sum) -> Bool {
  for at, left in x.terms {
    right = y.terms.get(at) else return false
    if left.product != right.product { return left.product < right.product }
    if left.coefficient != right.coefficient {
      return left.coefficient.compare(right.coefficient) > 0
    }
  }

  x.terms.size < y.terms.size
}

// Conditions print as Python, such as `a == b and c > 2`.
Conditions is Shown {
  fn text(self) -> Text {
    var tests = List<Text>()
    for at, bound in @bounds {
      (left, right) = bound.sides()
      if @bounds.find(bound.negated()) is some(reverse_at) {
        if at < reverse_at { tests.push("{left} == {right}") }
      } else if bound.constant.to_int() == -1 {
        tests.push("{left} > {right.minus(Sum.of_int(1))}")
      } else {
        tests.push("{left} >= {right}")
      }
    }

    if tests.is_empty() { "True" } else { tests.join(" and ") }
  }
}
