// Looks for a float that may overflow. The branches take every float for an ordinary number, but
// one that's too large raises an exception, or becomes an inf and then perhaps a nan. A whole
// number that's too long to write as text raises an exception too.
import big { Integer, Nat }
import ./syntax { Builtin, Constant, Expression, Function, Operator, Statement, Target }

// Returns the first place where a number may overflow, for counts below 2^63. This ignores the
// function's tests, so it may name a line that's safe.
pub fn find(function: Function) -> Overflow? {
  count = Bound.whole(Nat.from_u64(1).shl(63))
  _ = call(function, List.filled(function.parameters.size, count)) catch e { return e }
  none
}

pub data Overflow { line: Int, danger: Danger }

pub table Danger | warning: Str {
  float          | "A float may overflow"
  text           | "A number may be too long to write as text"
}

// Floats go up to twice 2^1023, which leaves room for any rounding on the way.
const safe_bits = 1023

// Python writes a number of up to 4,300 digits.
const too_long = Nat.from_u64(10).pow(4300)

// A float has 53 binary digits, and none more than 1,074 places after the point.
const float_digits = 53
const max_places = 1074

// What's known of a number, whatever the counts. A tuple has the bound of its items' sum.
data Bound {
  largest: Nat,  // ignoring its sign
  places: Size,  // how many binary places it can have, which says how small a divisor can be
  may_be_float: Bool,
}

// Numbers that are too large for a float and for text are all alike, so they're kept from growing.
fn Bound.new(take largest: Nat, places: Size, may_be_float: Bool) -> Bound {
  if largest.compare(too_long) > 0 { largest = too_long }
  Bound { largest, places: min(places, max_places), may_be_float }
}

fn Bound.whole(take largest: Nat) -> Bound { Bound.new(largest, 0, false) }
fn Bound.zero() -> Bound { Bound.whole(Nat.zero()) }
fn Bound.truth() -> Bound { Bound.whole(Nat.from_u64(1)) }

fn Bound.of(constant: Constant) -> Bound {
  match constant {
    :whole(number) => Bound.whole(number.magnitude)
    :fraction(code) => Bound.of_float(code.to_float() else panic("Python wrote this float"))
    :truth(_) => Bound.truth()
    :text(_) | :nothing => Bound.zero()
    :tuple(items) => total(items.map(item => Bound.of(item)))
  }
}

fn Bound.of_float(number: F64) -> Bound {
  var scaled = number, places = 0
  while scaled != scaled.floor() {
    scaled *= 2.0
    places += 1
  }

  largest = Integer.from_float(number.abs().ceil()) else panic("a constant is finite")
  Bound.new(largest.magnitude, places, true)
}

fn Bound.is_too_large(self) -> Bool { @largest.bit_length() > safe_bits }

// The bound of a number that may have either of these.
fn Bound.either(self, other: Bound) -> Bound {
  largest = if @largest.compare(other.largest) > 0 { @largest } else { other.largest }
  Bound.new(copy largest, max(@places, other.places), @may_be_float or other.may_be_float)
}

fn Bound.plus(self, other: Bound) -> Bound {
  places = max(@places, other.places)
  Bound.new(@largest.add(other.largest), places, @may_be_float or other.may_be_float)
}

fn total(items: [Bound]) -> Bound {
  var sum = Bound.zero()
  for item in items { sum = sum.plus(item) }
  sum
}

fn calculate(x: Bound, operator: Operator, y: Bound, line: Int) -> Bound {
  may_be_float = x.may_be_float or y.may_be_float or operator is :divide
  quotient = x.largest.shl(y.places)
  answer = match operator {
    :add | :subtract => x.plus(y)
    :multiply => Bound.new(x.largest.mul(y.largest), x.places + y.places, may_be_float)
    :divide => Bound.new(quotient, x.places + y.largest.bit_length() + float_digits, may_be_float)
    :floor_divide => Bound.new(quotient, 0, may_be_float)
    :remainder => Bound.new(y.largest, max(x.places, y.places), may_be_float)
  }

  // A whole number is turned into a float first, which can overflow too.
  _ = checked(x.either(y).either(answer), line)
  answer
}

fn checked(take bound: Bound, line: Int) -> Bound {
  if bound.may_be_float and bound.is_too_large() { fail Overflow { line, danger: :float } }
  bound
}

fn apply(builtin: Builtin, arguments: [Bound], line: Int) -> Bound {
  match (builtin, arguments) {
    (:round, [x, _]) if not x.may_be_float => x
    // Rounding to some places can't double a number, or halve one that doesn't become zero.
    (:round, [x, _]) =>
      checked(Bound.new(x.largest.shl(1), x.places + 1 + float_digits, true), line)
    (:int | :round, _) => Bound.whole(total(arguments).largest)
    (:sum, _) => checked(total(arguments), line)
    (:abs | :min | :max, _) => any_of(arguments)
    (:str, [x]) if x.largest == too_long => fail Overflow { line, danger: :text }
    (:str, _) => Bound.zero()
    (:is_in(_), _) => Bound.truth()
  }
}

// A percentage that's too large is printed as "inf%", so only making the float can raise.
fn print(bound: Bound, has_format: Bool, line: Int) {
  if has_format { _ = checked(Bound { ..bound, may_be_float: true }, line) }
  _ = apply(:str, [copy bound], line)
}

fn any_of(bounds: [Bound]) -> Bound {
  var widest = Bound.zero()
  for bound in bounds { widest = widest.either(bound) }
  widest
}

type Variables = Map<Text, Bound>

fn call(function: Function, arguments: [Bound]) -> Bound {
  var variables = Map<Text, Bound>()
  for at, name in function.parameters { variables[name] = arguments[at] }
  follow(function.body, edit variables)
}

// Returns the bound of whatever the block returns.
fn follow(block: [Statement], edit variables: Variables) -> Bound {
  var returned = List<Bound>()
  for statement in block {
    match statement.action {
      :assign(targets, value) => {
        bound = evaluate(value, variables, statement.line)
        for target in targets { assign(edit variables, target, bound) }
      }
      :fork(condition, yes, no) => {
        _ = evaluate(condition, variables, statement.line)
        var otherwise = copy variables
        returned.push(follow(yes, edit variables))
        returned.push(follow(no, edit otherwise))
        for name, bound in otherwise { variables[name] = look_up(variables, name).either(bound) }
      }
      :give(value) => returned.push(evaluate(value, variables, statement.line))
      :print(value, has_format) =>
        print(evaluate(value, variables, statement.line), has_format, statement.line)
      :throw | :skip => {}
    }
  }

  any_of(returned)
}

fn assign(edit variables: Variables, target: Target, bound: Bound) {
  match target {
    :variable(name) => variables[name] = copy bound
    :tuple(targets) => for item in targets { assign(edit variables, item, bound) }
  }
}

// A variable that hasn't been set gives no number at all.
fn look_up(variables: Variables, name: Text) -> Bound { variables.get(name) else Bound.zero() }

fn evaluate(expression: Expression, variables: Variables, line: Int) -> Bound {
  match expression {
    :constant(constant) => Bound.of(constant)
    :variable(name) => look_up(variables, name)
    :tuple(items) => total(evaluate_each(items, variables, line))
    :item(tuple, position) => {
      _ = evaluate(position, variables, line)
      evaluate(tuple, variables, line)
    }
    :arithmetic(first, steps) => {
      var bound = evaluate(first, variables, line)
      for step in steps {
        bound = calculate(bound, step.operator, evaluate(step.operand, variables, line), line)
      }

      bound
    }
    :comparison(left, _, right, _) => {
      _ = evaluate(left, variables, line)
      _ = evaluate(right, variables, line)
      Bound.truth()
    }
    :builtin(builtin, arguments) => apply(builtin, evaluate_each(arguments, variables, line), line)
    :call(helper, arguments) => call(helper, evaluate_each(arguments, variables, line))
    :all_of(operands) | :any_of(operands) => any_of(evaluate_each(operands, variables, line))
    :choice(condition, yes, no) => {
      _ = evaluate(condition, variables, line)
      evaluate(yes, variables, line).either(evaluate(no, variables, line))
    }
  }
}

fn evaluate_each(expressions: [Expression], variables: Variables, line: Int) -> List<Bound> {
  expressions.map(expression => evaluate(expression, variables, line))
}
