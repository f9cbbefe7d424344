// What has to be true of the vote counts for a branch to be taken, in a standard order.
import big { Integer }
import ./sums { Product, Sum, Values }

// Each bound is a sum that's at least zero, in lowest terms. They're sorted, and of bounds that
// differ only in their constants, just the strictest is kept. So the order in which a function
// makes its tests leaves no trace.
pub type Conditions { pub readonly bounds: List<Sum> }

pub spec fn Conditions.hold(self, values: Values) -> Bool { all_hold(@bounds, values) }

pub spec fn all_hold(bounds: [Sum], values: Values) -> Bool {
  every bound in bounds { bound.value(values) >= 0 }
}

pub fn Conditions.always() -> Conditions { Conditions { bounds: [] } }

// Tries the conditions on real counts, apart from any that use a quotient or a float.
pub fn Conditions.may_hold(self, counts: Values) -> Bool {
  not @bounds.any(bound => bound.evaluate(counts) is some(number) and number.negative)
}

// Adds the condition `sum >= 0`. Returns none if that plainly contradicts one of the others.
pub fn Conditions.assuming(take self, sum: Sum) -> Conditions? {
  claim every values: Values {
    (result is some(both) and both.hold(values)) == (old @hold(values) and sum.value(values) >= 0)
  }

  if sum.as_constant() is some(number) {
    return if number.sign() < 0 { none } else { self }
  }

  bound = sum.in_lowest_terms()
  if @excludes(bound) { return none }

  var bounds = take @bounds
  if bounds.find_where(other => other.terms == bound.terms) is some(at) {
    if bound.constant.compare(bounds[at].constant) < 0 { bounds[at] = bound }
  } else {
    at = bounds.find_where(other => comes_before(bound, other)) else bounds.size
    bounds.insert(at, bound)
  }

  Conditions { bounds }
}

pub fn Conditions.assuming_all(take self, sums: [Sum]) -> Conditions? {
  claim every values: Values {
    (result is some(all) and all.hold(values)) == (old @hold(values) and all_hold(sums, values))
  }

  var conditions = self
  for at, sum in sums {
    invariant every values: Values {
      conditions.hold(values) == (old @hold(values) and all_hold(sums[..at], values))
    }

    conditions = try conditions.assuming(sum)
  }

  conditions
}

// True if no whole numbers meet both sets of conditions as well as what's `given`. False only means
// that no contradiction was found.
pub fn Conditions.contradict(self, other: Conditions, given: Conditions) -> Bool {
  claim every values: Values {
    if result {
      not (@hold(values) and other.hold(values) and given.hold(values))
    }
  }

  // Most pairs of branches are told apart here, with nothing copied.
  if other.bounds.any(bound => @excludes(bound)) { return true }

  both = @assuming_all(other.bounds) else return true
  all = both.assuming_all(given.bounds) else return true
  all.are_impossible()
}

// True if the conditions and what's `given` plainly make the two sums equal.
pub fn Conditions.make_equal(self, x: Sum, y: Sum, given: Conditions) -> Bool {
  claim every values: Values {
    if result and @hold(values) and given.hold(values) { x.value(values) == y.value(values) }
  }

  gap = x.minus(y)
  if gap.as_constant() is some(number) { return number.is_zero() }
  @rule_out_positive(gap, given) and @rule_out_positive(gap.negated(), given)
}

fn Conditions.rule_out_positive(self, sum: Sum, given: Conditions) -> Bool {
  claim every values: Values {
    if result and @hold(values) and given.hold(values) { sum.value(values) <= 0 }
  }

  positive = Conditions.always().assuming(sum.minus(Sum.of_int(1))) else return true
  @contradict(positive, given)
}

// Elimination can square the number of bounds each time. Past this many new ones it gives up, which
// can only leave a branch unmatched.
const max_combinations = 400

// Removes one unknown after another, by Fourier-Motzkin elimination, to look for a contradiction.
// This is what shows that two candidates can't both have more than half of the votes.
fn Conditions.are_impossible(self) -> Bool {
  claim every values: Values {
    if result { not @hold(values) }
  }

  var rest = self
  while rest.easiest_to_eliminate() is some(product) {
    invariant every values: Values {
      if @hold(values) { rest.hold(values) }
    }

    rest = rest.without(product) else return true
  }

  false
}

fn Conditions.easiest_to_eliminate(self) -> Product? {
  // How many bounds limit each product from below, and how many from above.
  var limits = Map<Product, (Int, Int)>()
  for bound in @bounds {
    for term in bound.terms {
      edit counts = limits.get_or_insert(term.product, (0, 0))
      if term.coefficient.negative { counts.1 += 1 } else { counts.0 += 1 }
    }
  }

  costs = limits.map((product, (below, above)) => (below * above, copy product))
  (combinations, product) = try costs.min()
  if combinations <= max_combinations { product } else { none }
}

// Returns what the conditions imply about the other unknowns, or none if that's a contradiction.
fn Conditions.without(take self, product: Product) -> Conditions? {
  claim every values: Values {
    if old @hold(values) { result is some(rest) and rest.hold(values) }
  }

  var implied = List<Sum>()
  for lower in @bounds {
    invariant every values: Values {
      if @hold(values) { all_hold(implied, values) }
    }

    rising = lower.coefficient(product) else continue
    if rising.sign() < 0 { continue }

    for upper in @bounds {
      if upper.coefficient(product) is some(falling) and falling.sign() < 0 {
        implied.push(blend(lower, falling.neg(), upper, rising))
      }
    }
  }

  var bounds = take @bounds
  bounds.retain(bound => not bound.terms.any(term => term.product == product))
  Conditions { bounds }.assuming_all(implied)
}

fn blend(x: Sum, x_factor: Integer, y: Sum, y_factor: Integer) -> Sum {
  proved require x_factor.value() >= 0 and y_factor.value() >= 0
  claim every values: Values {
    if x.value(values) >= 0 and y.value(values) >= 0 { result.value(values) >= 0 }
  }

  x.scaled(x_factor).plus_multiple(y, y_factor)
}

// True if one of the conditions is the reverse of `bound >= 0`, as `a <= b` is of `a > b`.
fn Conditions.excludes(self, bound: Sum) -> Bool {
  claim every values: Values {
    if result and @hold(values) { bound.value(values) < 0 }
  }

  @bounds.any(other => are_reversed(other, bound))
}

fn are_reversed(x: Sum, y: Sum) -> Bool {
  claim every values: Values {
    if result { x.value(values) + y.value(values) < 0 }
  }

  x.cancels(y) and x.constant.compare(y.constant.neg()) < 0
}

fn comes_before(x: Sum, y: Sum) -> Bool {
  for at, left in x.terms {
    right = y.terms.get(at) else return false
    if left.product != right.product { return left.product < right.product }
    if left.coefficient != right.coefficient {
      return left.coefficient.compare(right.coefficient) > 0
    }
  }

  x.terms.size < y.terms.size
}

// Conditions print as Python, such as `a == b and c > 2`.
Conditions is Shown {
  fn text(self) -> Text {
    var tests = List<Text>()
    for at, bound in @bounds {
      (left, right) = bound.sides()
      if @bounds.find(bound.negated()) is some(reverse_at) {
        if at < reverse_at { tests.push("{left} == {right}") }
      } else if bound.constant.to_int() == -1 {
        tests.push("{left} > {right.minus(Sum.of_int(1))}")
      } else {
        tests.push("{left} >= {right}")
      }
    }

    if tests.is_empty() { "True" } else { tests.join(" and ") }
  }
}
