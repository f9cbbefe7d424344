// What Python does with real vote counts, written plainly for the claims to use. It shares no code
// with the checker. It leaves out division and arithmetic on floats, and gives none for those.
import ./syntax {
  Builtin, Constant, Expression, Function, Operator, Relation, Statement, Step, Target,
}

// A Python value. An exception is `error`, which spreads to whatever uses it.
pub spec type Object =
  | whole(Int)
  | fraction(Text)
  | truth(Bool)
  | text(List<u8>)
  | nothing
  | tuple(List<Object>)
  | error

pub spec fn object_of(constant: Constant) -> Object {
  match constant {
    :whole(number) => :whole(number.value())
    :fraction(code) => :fraction(code)
    :truth(is_true) => :truth(is_true)
    :text(text) => :text(text.bytes)
    :nothing => :nothing
    :tuple(items) => :tuple(items.map(item => object_of(item)))
  }
}

pub proof fn same_constant(x: Constant, y: Constant) {
  claim if object_of(x) == object_of(y) { x == y }

  if x is :whole(left) and y is :whole(right) { left.equals_by_value(right) }
  if x is :tuple(left) and y is :tuple(right) and left.size == right.size {
    prove every at in 0..left.size {
      if object_of(left[at]) == object_of(right[at]) { left[at] == right[at] }
    } by {
      same_constant(left[at], right[at])
    }
  }
}

pub spec fn Object.number(self) -> Int? {
  match self {
    :whole(number) => number
    :truth(is_true) => if is_true { 1 } else { 0 }
    else => none
  }
}

pub spec fn calculate(left: Object, operator: Operator, right: Object) -> Object? {
  if left is :error or right is :error { return :error }
  if left is :text(front) and operator is :add and right is :text(back) {
    return :text(front + back)
  }

  x = try left.number()
  y = try right.number()
  match operator {
    :add => :whole(x + y)
    :subtract => :whole(x - y)
    :multiply => :whole(x * y)
    :divide | :floor_divide | :remainder => none
  }
}

// Gives `bool(object)`.
pub spec fn truth_of(object: Object) -> Object? {
  match object {
    :whole(number) => :truth(number != 0)
    :fraction(_) => none
    :truth(_) | :error => object
    :text(text) => :truth(text.size > 0)
    :nothing => :truth(false)
    :tuple(items) => :truth(items.size > 0)
  }
}

pub spec fn relates(x: Int, relation: Relation, y: Int) -> Bool {
  match relation {
    :less => x < y
    :at_most => x <= y
    :equal => x == y
    :not_equal => x != y
    :at_least => x >= y
    :greater => x > y
  }
}

pub spec fn compare(left: Object, relation: Relation, right: Object) -> Object? {
  if left is :error or right is :error { return :error }
  if left is :fraction(_) or right is :fraction(_) { return none }
  if left.number() is some(x) and right.number() is some(y) {
    return :truth(relates(x, relation, y))
  }

  if left is :tuple(x) and right is :tuple(y) { return compare_tuples(x, relation, y) }
  if left is :text(x) and right is :text(y) {
    return :truth(relates(if x < y { -1 } else if x == y { 0 } else { 1 }, relation, 0))
  }

  are_equal = left is :nothing and right is :nothing
  match relation {
    :equal => :truth(are_equal)
    :not_equal => :truth(not are_equal)
    else => none
  }
}

pub spec fn compare_tuples(left: [Object], relation: Relation, right: [Object]) -> Object? {
  if left.size == 0 or right.size == 0 { return :truth(relates(left.size, relation, right.size)) }

  same = try compare(left[0], :equal, right[0])
  if same is :truth(true) {
    compare_tuples(left[1..], relation, right[1..])
  } else {
    compare(left[0], relation, right[0])
  }
}

pub spec fn item_of(tuple: Object, position: Object) -> Object? {
  if tuple is :error or position is :error { return :error }

  :tuple(items) = tuple else return none
  at = try position.number()
  if 0 <= at < items.size {
    items[at]
  } else if -items.size <= at < 0 {
    items[items.size + at]
  } else {
    :error
  }
}

pub spec fn apply(builtin: Builtin, arguments: [Object]) -> Object? {
  match (builtin, arguments) {
    (:abs, [object]) => {
      number = try object.number()
      :whole(if number < 0 { -number } else { number })
    }
    (:int | :round, [object]) => :whole(try object.number())
    (:round, [object, places]) if places.number() is some(count) and count >= 0 =>
      :whole(try object.number())
    (:min, [:tuple(items)]) => best_of(items, :less)
    (:min, [_, _, ..]) => best_of(arguments, :less)
    (:max, [:tuple(items)]) => best_of(items, :greater)
    (:max, [_, _, ..]) => best_of(arguments, :greater)
    (:sum, [:tuple(items)]) => add_up(items)
    (:str, [:text(text)]) => :text(text)
    (:str, [:whole(number)]) => :text(signed_decimal(number))
    (:is_in(_), [item, :tuple(items)]) => is_in(item, items)
    else => none
  }
}

pub spec fn best_of(items: [Object], beats: Relation) -> Object? {
  last = items.last() else return :error
  if items.size == 1 { return last }

  better_of(try best_of(items[..items.size - 1], beats), last, beats)
}

pub spec fn better_of(earlier: Object, later: Object, beats: Relation) -> Object? {
  is_better = try compare(later, beats, earlier)
  if is_better is :truth(true) { later } else { earlier }
}

pub spec fn add_up(items: [Object]) -> Object? {
  claim if any item in items { item is :fraction(_) } { result is none }

  last = items.last() else return :whole(0)
  if last is :fraction(_) { return none }
  calculate(try add_up(items[..items.size - 1]), :add, last)
}

pub spec fn is_in(item: Object, items: [Object]) -> Object? {
  first = items.first() else return :truth(false)
  same = try compare(item, :equal, first)
  if same is :truth(true) { same } else { is_in(item, items[1..]) }
}

pub spec data Variable { name: Text, object: Object }

pub spec fn look_up(scope: [Variable], name: Text) -> Object {
  at = scope.find_where(variable => variable.name == name) else return :error
  scope[at].object
}

pub spec fn with_variable(scope: [Variable], name: Text, object: Object) -> [Variable] {
  variable = Variable { name, object }
  at = scope.find_where(other => other.name == name) else return scope + [variable]
  scope.with_item_at(at, variable)
}

pub spec fn evaluate(expression: Expression, scope: [Variable]) -> Object? {
  match expression {
    :constant(constant) => object_of(constant)
    :variable(name) => look_up(scope, name)
    :tuple(items) => evaluate_tuple(items, scope)
    :item(tuple, position) => item_of(try evaluate(tuple, scope), try evaluate(position, scope))
    :arithmetic(first, steps) => take_steps(try evaluate(first, scope), steps, scope)
    :comparison(left, relation, right, _) =>
      compare(try evaluate(left, scope), relation, try evaluate(right, scope))
    :builtin(builtin, arguments) => {
      :tuple(items) = try evaluate_tuple(arguments, scope) else return :error
      apply(builtin, items)
    }
    :call(helper, arguments) => {
      :tuple(items) = try evaluate_tuple(arguments, scope) else return :error
      call(helper, items)
    }
    :all_of(operands) => short_circuit(operands, false, scope)
    :any_of(operands) => short_circuit(operands, true, scope)
    :choice(condition, yes, no) => match try truth_of(try evaluate(condition, scope)) {
      :truth(true) => evaluate(yes, scope)
      :truth(false) => evaluate(no, scope)
      else => :error
    }
  }
}

pub spec fn evaluate_tuple(items: [Expression], scope: [Variable]) -> Object? {
  if items.size == 0 { return :tuple([]) }

  front = try evaluate_tuple(items[..items.size - 1], scope)
  append(front, try evaluate(items[items.size - 1], scope))
}

pub spec fn append(front: Object, last: Object) -> Object {
  if front is :tuple(before) and last is not :error { :tuple(before + [last]) } else { :error }
}

pub spec fn take_steps(first: Object, steps: [Step], scope: [Variable]) -> Object? {
  if steps.size == 0 { return first }

  step = steps[steps.size - 1]
  so_far = try take_steps(first, steps[..steps.size - 1], scope)
  calculate(so_far, step.operator, try evaluate(step.operand, scope))
}

pub spec fn short_circuit(operands: [Expression], stop_at: Bool, scope: [Variable]) -> Object? {
  if operands.size == 0 { return none }

  first = try evaluate(operands[0], scope)
  if operands.size == 1 { return first }

  truth = try truth_of(first)
  if truth is :truth(is_true) and is_true != stop_at {
    short_circuit(operands[1..], stop_at, scope)
  } else {
    first
  }
}

// Where a call has got to.
pub spec type State = running(List<Variable>) | ended(Object)

pub spec fn call(function: Function, arguments: [Object]) -> Object? {
  match try follow(function.body, bind(function.parameters, arguments)) {
    :running(_) => :nothing
    :ended(object) => object
  }
}

pub spec fn bind(names: [Text], objects: [Object]) -> [Variable] {
  if names.size == 0 or names.size > objects.size { return [] }

  last = names.size - 1
  with_variable(bind(names[..last], objects), names[last], objects[last])
}

pub spec fn follow(block: [Statement], scope: [Variable]) -> State? {
  if block.size == 0 { return :running(scope) }

  match try follow(block[..block.size - 1], scope) {
    :running(later) => perform(block[block.size - 1], later)
    :ended(object) => :ended(object)
  }
}

pub spec fn perform(statement: Statement, scope: [Variable]) -> State? {
  match statement.action {
    :skip => :running(scope)
    :throw => :ended(:error)
    :give(expression) => :ended(try evaluate(expression, scope))
    :assign(targets, expression) => {
      object = try evaluate(expression, scope)
      assign_each(scope, targets, targets.map(_ => object))
    }
    :fork(condition, yes, no) => match try truth_of(try evaluate(condition, scope)) {
      :truth(true) => follow(yes, scope)
      :truth(false) => follow(no, scope)
      else => :ended(:error)
    }
    :print(expression, has_format) => match print(try evaluate(expression, scope), has_format) {
      :error => :ended(:error)
      else => :running(scope)
    }
  }
}

// Gives None, or an exception. Only a number can have a format.
pub spec fn print(object: Object, has_format: Bool) -> Object {
  match object {
    :whole(_) | :fraction(_) | :truth(_) => :nothing
    :text(_) | :nothing | :tuple(_) => if has_format { :error } else { :nothing }
    :error => :error
  }
}

pub spec fn assign(scope: [Variable], target: Target, object: Object) -> State? {
  if object is :error { return :ended(:error) }

  match target {
    :variable(name) => :running(with_variable(scope, name, object))
    :tuple(targets) => {
      :tuple(items) = object else return none
      if items.size == targets.size { assign_each(scope, targets, items) } else { :ended(:error) }
    }
  }
}

pub spec fn assign_each(scope: [Variable], targets: [Target], objects: [Object]) -> State? {
  if targets.size == 0 or objects.size == 0 { return :running(scope) }

  match try assign(scope, targets[0], objects[0]) {
    :running(later) => assign_each(later, targets[1..], objects[1..])
    :ended(object) => :ended(object)
  }
}
