// Whole-number sums in a standard order, so that `a + b - 1` and `b - 1 + a` are the same value.
import big { Integer, Nat }

// Unknown whole numbers that are multiplied together, in sorted order. Each is named by a Python
// expression that works it out, such as `a` or `(a // 2)`, so equal names stand for equal numbers.
pub type Product = List<Text>

pub data Term { product: Product, coefficient: Integer }

pub type Sum { pub readonly terms: List<Term>, pub readonly constant: Integer }
  claim is_standard(@terms)

pub fn Sum.of(take constant: Integer) -> Sum { Sum { terms: [], constant } }

pub fn Sum.of_int(n: Int) -> Sum { Sum.of(Integer.from_int(n)) }

pub fn Sum.unknown(name: Str) -> Sum {
  claim every values: Values { result.value(values) == number_named(name, values) }

  term = Term { product: [name], coefficient: Integer.from_int(1) }
  Sum { terms: [term], constant: Integer.from_int(0) }
}

// Returns the number that the sum is, if it has no unknowns.
pub fn Sum.as_constant(self) -> Integer? {
  if @terms.is_empty() { @constant } else { none }
}

// Of a sum with unknowns and its negation, this is true of just one.
pub fn Sum.starts_with_minus(self) -> Bool {
  @terms.first() is some(term) and term.coefficient.negative
}

// Returns none if the sum has an unknown that isn't among these.
pub fn Sum.evaluate(self, known: Values) -> Integer? {
  var answer = @constant
  for term in @terms {
    var amount = term.coefficient
    for name in term.product { amount = amount.mul(try known.get(name)) }
    answer = answer.add(amount)
  }

  answer
}

// Returns none if the sum has no such term.
pub fn Sum.coefficient(self, product: Product) -> Integer? {
  @terms.first_where(term => term.product == product)?.coefficient
}

fn add_term(edit terms: List<Term>, product: Product, coefficient: Integer) {
  proved require is_standard(terms)
  claim is_standard(terms)
  claim every other: Product {
    weight(terms, other)
      == weight(old terms, other) + if other == product { coefficient.value() } else { 0 }
  }

  claim every values: Values {
    total(terms, values)
      == total(old terms, values) + coefficient.value() * value_of(product, values)
  }

  if coefficient.is_zero() { return }

  at = terms.find_where(term => term.product >= product) else terms.size
  if at == terms.size or terms[at].product != product {
    terms.insert(at, Term { product, coefficient })
    return
  }

  combined = terms[at].coefficient.add(coefficient)
  if combined.is_zero() { _ = terms.remove(at) } else { terms[at].coefficient = combined }
}

// Returns this sum plus `factor` times the other.
pub fn Sum.plus_multiple(self, other: Sum, factor: Integer) -> Sum {
  claim every values: Values {
    result.value(values) == @value(values) + factor.value() * other.value(values)
  }

  claim result.constant.value() == @constant.value() + factor.value() * other.constant.value()
  claim every product: Product {
    weight(result.terms, product)
      == weight(@terms, product) + factor.value() * weight(other.terms, product)
  }

  var terms = @terms
  for at, term in other.terms {
    invariant every values: Values {
      total(terms, values)
        == total(@terms, values) + factor.value() * total(other.terms[..at], values)
    }

    add_term(edit terms, term.product, term.coefficient.mul(factor))
  }

  Sum { terms, constant: @constant.add(other.constant.mul(factor)) }
}

pub fn Sum.plus(self, other: Sum) -> Sum { @plus_multiple(other, Integer.from_int(1)) }

pub fn Sum.minus(self, other: Sum) -> Sum { @plus_multiple(other, Integer.from_int(-1)) }

pub fn Sum.scaled(self, factor: Integer) -> Sum { Sum.of_int(0).plus_multiple(self, factor) }

pub fn Sum.negated(self) -> Sum { Sum.of_int(0).minus(self) }

// Multiplies out the brackets.
pub fn Sum.times(self, other: Sum) -> Sum {
  claim every values: Values { result.value(values) == @value(values) * other.value(values) }

  var terms = @scaled(other.constant).terms
  for at, right in other.terms {
    invariant every values: Values {
      total(terms, values)
        == total(@terms, values) * other.constant.value()
          + @value(values) * total(other.terms[..at], values)
    }

    add_multiple(edit terms, self, right)
  }

  Sum { terms, constant: @constant.mul(other.constant) }
}

// Adds `sum` times one term.
fn add_multiple(edit terms: List<Term>, sum: Sum, factor: Term) {
  proved require is_standard(terms)
  claim is_standard(terms)
  claim every values: Values {
    total(terms, values)
      == total(old terms, values)
        + sum.value(values) * factor.coefficient.value() * value_of(factor.product, values)
  }

  add_term(edit terms, factor.product, factor.coefficient.mul(sum.constant))
  for at, term in sum.terms {
    invariant every values: Values {
      total(terms, values)
        == total(old terms, values)
          + (total(sum.terms[..at], values) + sum.constant.value()) * factor.coefficient.value()
            * value_of(factor.product, values)
    }

    add_term(
      edit terms,
      multiply(term.product, factor.product),
      term.coefficient.mul(factor.coefficient),
    )
  }
}

fn multiply(x: Product, y: Product) -> Product {
  claim every values: Values {
    value_of(result, values) == value_of(x, values) * value_of(y, values)
  }

  product = (x + copy y).sorted()
  prove every values: Values {
    value_of(product, values) == value_of(x, values) * value_of(y, values)
  } by {
    value_of_joined(x, y, values)
    value_of_reordered(product, x + y, values)
  }

  product
}

// Divides by the coefficients' common factor. For whole numbers, `2*a - 3 >= 0` says the same as
// `a - 2 >= 0`.
pub fn Sum.in_lowest_terms(self) -> Sum {
  claim every values: Values { (result.value(values) >= 0) == (@value(values) >= 0) }

  var common = Nat.zero()
  for term in @terms { common = common.gcd(term.coefficient.magnitude) }
  divisor = common.to_integer()
  constant = @constant.div_rem_floor(divisor) else return self  // There are no terms.

  var terms = List<Term>()
  for at, term in @terms {
    invariant every values: Values {
      divisor.value() * total(terms, values) == total(@terms[..at], values)
    }

    division = term.coefficient.div_rem_floor(divisor) else panic("the divisor isn't zero")
    if not division.remainder.is_zero() { panic("a common factor divides every coefficient") }
    add_term(edit terms, term.product, division.quotient)
  }

  Sum { terms, constant: constant.quotient }
}

// True if adding the two sums would leave no unknowns.
pub fn Sum.cancels(self, other: Sum) -> Bool {
  claim every values: Values {
    if result {
      @value(values) + other.value(values) == @constant.value() + other.constant.value()
    }
  }

  if @terms.size != other.terms.size { return false }
  for at, term in @terms {
    twin = other.terms[at]
    if term.coefficient.negative == twin.coefficient.negative { return false }
    if term.product != twin.product { return false }
    if term.coefficient.magnitude != twin.coefficient.magnitude { return false }
  }

  true
}

// Returns what's added and what's subtracted, which are `a + 1` and `b` for `a - b + 1`.
pub fn Sum.sides(self) -> (Sum, Sum) {
  var added = List<Term>()
  for term in @terms {
    if not term.coefficient.negative { add_term(edit added, term.product, term.coefficient) }
  }

  left = Sum {
    terms: added,
    constant: if @constant.negative { Integer.from_int(0) } else { @constant },
  }

  (left, left.minus(self))
}

// A sum prints as Python, such as `2*a - b + 1`.
Sum is Shown {
  fn text(self) -> Text {
    var text = ""
    for term in @terms { add_signed(edit text, term.coefficient, term.product) }
    if text.is_empty() or not @constant.is_zero() { add_signed(edit text, @constant, []) }
    text
  }
}

// The sum's text, in brackets unless it's a lone number or unknown.
pub fn Sum.operand_text(self) -> Text {
  is_lone = match @terms {
    [] => true
    [term] => self == Sum.unknown(term.product[0])
    else => false
  }

  if is_lone { "{self}" } else { "({self})" }
}

fn add_signed(edit text: Text, coefficient: Integer, unknowns: [Text]) {
  if not text.is_empty() {
    text.add(if coefficient.negative { " - " } else { " + " })
  } else if coefficient.negative {
    text.add("-")
  }

  var factors = copy unknowns
  digits = coefficient.abs().decimal()
  if factors.is_empty() or digits != "1" { factors.insert(0, digits) }
  text.add(factors.join("*"))
}

// A number for each unknown. The claims hold for any numbers at all, so they hold for those that
// real vote counts give.
pub type Values = Map<Text, Integer>

pub spec fn number_named(name: Str, values: Values) -> Int {
  if values.get(name) is some(number) { number.value() } else { 0 }
}

pub spec fn value_of(product: [Text], values: Values) -> Int {
  opaque
  last = product.last() else return 1
  value_of(product[..product.size - 1], values) * number_named(last, values)
}

pub spec fn total(terms: [Term], values: Values) -> Int {
  terms.sum(term => term.coefficient.value() * value_of(term.product, values))
}

pub spec fn Sum.value(self, values: Values) -> Int { total(@terms, values) + @constant.value() }

// The terms are sorted, like terms are merged, and those that cancel are gone.
spec fn is_standard(terms: [Term]) -> Bool {
  (every term in terms { term.coefficient.value() != 0 }) and every j in 0..terms.size {
    every i in 0..j { terms[i].product < terms[j].product }
  }
}

// **Order doesn't matter.** Terms give the very same Sum in whatever order they're added or
// subtracted, and however they're bracketed.
pub proof fn order_is_ignored(x: Sum, y: Sum, z: Sum) {
  claim x.plus(y) == y.plus(x)
  claim x.plus(y).plus(z) == x.plus(y.plus(z))
  claim x.minus(y) == x.plus(y.negated())

  if x.plus(y) returns left and y.plus(x) returns right { same_sum(left, right) }
  if x.plus(y) returns front and y.plus(z) returns back {
    if front.plus(z) returns left and x.plus(back) returns right { same_sum(left, right) }
  }

  if y.negated() returns opposite {
    if x.minus(y) returns left and x.plus(opposite) returns right { same_sum(left, right) }
  }
}

proof fn same_sum(x: Sum, y: Sum) {
  require x.constant.value() == y.constant.value()
  require every product: Product { weight(x.terms, product) == weight(y.terms, product) }
  claim x == y

  x.constant.equals_by_value(y.constant)
  same_terms(x.terms, y.terms)
}

// How many times the terms count this product.
spec fn weight(terms: [Term], product: Product) -> Int {
  terms.sum(term => if term.product == product { term.coefficient.value() } else { 0 })
}

proof fn weight_is_coefficient(terms: [Term], product: Product) {
  require is_standard(terms)
  claim every term in terms {
    if term.product == product { weight(terms, product) == term.coefficient.value() }
  }

  claim if every term in terms { term.product != product } { weight(terms, product) == 0 }

  if terms.size > 0 { weight_is_coefficient(terms[..terms.size - 1], product) }
}

proof fn same_terms(x: [Term], y: [Term]) {
  require is_standard(x), is_standard(y)
  require every product: Product { weight(x, product) == weight(y, product) }
  claim x == y

  if x.last() is some(last) {
    weight_is_coefficient(x, last.product)
    weight_is_coefficient(y, last.product)
  }

  if y.last() is some(last) { weight_is_coefficient(y, last.product) }

  if x.last() is some(left) and y.last() is some(right) {
    prove left.product == right.product
    left.coefficient.equals_by_value(right.coefficient)
    same_terms(x[..x.size - 1], y[..y.size - 1])
  }
}

proof fn value_of_joined(x: [Text], y: [Text], values: Values) {
  claim value_of(x + y, values) == value_of(x, values) * value_of(y, values)

  if y.size > 0 { value_of_joined(x, y[..y.size - 1], values) }
}

proof fn value_of_reordered(x: [Text], y: [Text], values: Values) {
  require is_permutation(x, y)
  claim value_of(x, values) == value_of(y, values)
  decreases x.size

  // Take x's last unknown out of both.
  if x.last() is some(last) and y.find(last) is some(at) {
    value_of_joined(y[..at + 1], y[at + 1..], values)
    value_of_joined(y[..at], y[at + 1..], values)
    value_of_reordered(x[..x.size - 1], y[..at] + y[at + 1..], values)
  }
}
