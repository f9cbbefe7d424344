// Follows every way through a function, to find when it gives each outcome.
import ./builtins
import ./conditions { Conditions }
import ./model { Object, State, Variable }
import ./shared_inputs { Whole }
import ./sums { Values }
import ./syntax {
  Builtin, Constant, Expression, Function, Operator, Refusal, Relation, Statement, Step, Target,
}
import ./values {
  Case, Value, calculate, compare, continues, gives, is_taken, item_of, objects, only, refusal,
  truth_of,
}

// Every exception is the same outcome, which belongs to neither candidate.
pub type Outcome = fixed(Constant) | error

Outcome is Shown {
  fn text(self) -> Text {
    match self {
      :fixed(constant) => "returns {constant}"
      :error => "raises an exception"
    }
  }
}

pub fn Outcome.value(self) -> Value {
  match self {
    :fixed(constant) => Value.of(constant)
    :error => :error
  }
}

pub spec fn Outcome.object(self) -> Object {
  match self {
    :fixed(constant) => model.object_of(constant)
    :error => :error
  }
}

// How a call ends. `line` is that of the last statement that ran.
pub data Ending { line: Int, value: Value }

// Such as "returns ('tie', <n>)".
pub fn Ending.summary(self) -> Text {
  if @value is :error { "{Outcome.error}" } else { "returns {@value.summary()}" }
}

pub data Branch { when: Conditions, ending: Ending }

// Returns the branches of a call whose arguments are these unknowns. Any vote counts take exactly
// one of them. Unless `may_calculate`, a result that depends on the counts is refused. `shared` has
// the unknowns that belong to neither candidate.
pub fn find(
  function: Function,
  unknowns: [Text],
  may_calculate: Bool = false,
  shared: [Text] = [],
) -> List<Branch> {
  claim every values: Values {
    expected = model.call(function, counts(unknowns, values))
    if succeeds and expected is some(object) { end_with(result, values, object) }
  }

  arguments = unknowns.map(name => Value.whole(Whole.input(name, is_shared: shared.has(name))))
  call(function, arguments, Conditions.always()).map(exit => {
    exit.check(may_calculate)
    Branch { when: exit.when, ending: Ending { line: exit.line, value: exit.value } }
  })
}

type Variables = Map<Text, Value>

// One way through a function, as far as `line`.
data Route { when: Conditions, variables: Variables, line: Int }

// One way out of a function.
data Exit { when: Conditions, value: Value, line: Int }

// The routes that have got as far as some point, and those that have left before it.
data Progress { routes: List<Route> = [], exits: List<Exit> = [] }

fn Progress.onward(take route: Route) -> Progress { Progress { routes: [route] } }

fn Progress.out(when: Conditions, value: Value, line: Int) -> Progress {
  Progress { exits: [Exit { when, value, line }] }
}

fn Progress.add(edit self, take other: Progress) {
  @routes.append(take other.routes)
  @exits.append(take other.exits)
}

fn Exit.check(self, may_calculate: Bool) {
  if not @value.is_calculated() { return }

  if not may_calculate {
    message = "this returns a calculated number; if its sign is the outcome, use --by-sign, and if "
      + "it's a margin or a tally, use --names or --tallies"
    fail Refusal { line: @line, message }
  }

  if @value.has_calculated_float() {
    message = "this returns a calculated float, and only whole numbers can be matched"
    fail Refusal { line: @line, message }
  }
}

fn call(function: Function, arguments: [Value], when: Conditions) -> List<Exit> {
  require arguments.size == function.parameters.size
  claim every values: Values {
    expected = model.call(function, objects(arguments, values))
    if succeeds { gives(as_cases(result), when, values, expected) }
  }

  var variables = Map<Text, Value>()
  for at, name in function.parameters {
    invariant every values: Values {
      scope(variables, values) == model.bind(function.parameters[..at], objects(arguments, values))
    }

    set(edit variables, name, arguments[at])
  }

  Progress { routes, exits } = follow(function.body, Route { when, variables, line: 0 })
  exits + routes.map(route => Exit { when: route.when, value: :nothing, line: route.line })
}

fn follow(block: [Statement], take start: Route) -> Progress {
  claim every values: Values {
    expected = model.follow(block, scope((old start).variables, values))
    if succeeds {
      result.is_right((old start).when.hold(values), values, expected)
    }
  }

  var progress = Progress.onward(start)
  for at, statement in block {
    invariant every values: Values {
      expected = model.follow(block[..at], scope((old start).variables, values))
      progress.is_right((old start).when.hold(values), values, expected)
    }

    routes = replace(edit progress.routes, [])
    spec earlier = progress.exits
    for done, route in routes {
      invariant every values: Values {
        expected = model.follow(block[..at + 1], scope((old start).variables, values))
        is_reached = has_left(earlier, values) or is_on(routes[..done], values)
        progress.is_right(is_reached, values, expected)
      }

      progress.add(perform(statement, route) catch e {
        fail Refusal { line: e.line else statement.line, message: e.message }
      })
    }
  }

  progress
}

fn perform(statement: Statement, route: Route) -> Progress {
  claim every values: Values {
    expected = model.perform(statement, scope(route.variables, values))
    if succeeds { result.is_right(route.when.hold(values), values, expected) }
  }

  line = statement.line
  cases = match statement.action {
    :skip => return Progress.onward(Route { ..route, line })
    :throw => return Progress.out(route.when, :error, line)
    :give(expression) | :assign(_, expression) => evaluate(expression, route.variables, route.when)
    :fork(condition, _, _) => decide(condition, route.variables, route.when)
    :print(expression, has_format) => print(expression, has_format, route.variables, route.when)
  }

  var progress = Progress {}
  for at, case in cases {
    invariant every values: Values {
      expected = model.perform(statement, scope(route.variables, values))
      progress.is_right(is_taken(cases[..at], values), values, expected)
    }

    progress.add(complete(statement, case, route.variables))
  }

  progress
}

// Does the rest of a statement, once its expression has been worked out.
fn complete(statement: Statement, case: Case, variables: Variables) -> Progress {
  claim every values: Values {
    expected = completed(statement, case.value.object(values), scope(variables, values))
    if succeeds { result.is_right(case.when.hold(values), values, expected) }
  }

  line = statement.line
  match statement.action {
    :assign(targets, _) => {
      var later = copy variables
      if assign_each(edit later, targets, List.filled(targets.size, case.value)) {
        Progress.onward(Route { when: case.when, variables: later, line })
      } else {
        Progress.out(case.when, :error, line)
      }
    }
    :fork(_, yes, no) => {
      :truth(is_true) = case.value else return Progress.out(case.when, :error, line)
      follow(if is_true { yes } else { no }, Route { when: case.when, variables, line })
    }
    :give(_) => Progress.out(case.when, case.value, line)
    :print(_, _) if case.value is :error => Progress.out(case.when, :error, line)
    :print(_, _) => Progress.onward(Route { when: case.when, variables, line })
    :skip | :throw => panic("this statement has no expression")
  }
}

// Returns false if Python would raise an exception.
fn assign(edit variables: Variables, target: Target, value: Value) -> Bool {
  claim every values: Values {
    expected = model.assign(scope(old variables, values), target, value.object(values))
    if succeeds { expected == after_assigning(result, variables, values) }
  }

  if value is :error { return false }

  match target {
    :variable(name) => {
      set(edit variables, name, value)
      true
    }
    :tuple(targets) => {
      :tuple(items) = value else fail refusal("only a tuple can be unpacked")
      items.size == targets.size and assign_each(edit variables, targets, items)
    }
  }
}

fn assign_each(edit variables: Variables, targets: [Target], items: [Value]) -> Bool {
  require items.size == targets.size
  claim every values: Values {
    expected = model.assign_each(scope(old variables, values), targets, objects(items, values))
    if succeeds { expected == after_assigning(result, variables, values) }
  }

  for at, target in targets {
    invariant every values: Values {
      model.assign_each(scope(variables, values), targets[at..], objects(items, values)[at..])
        == model.assign_each(scope(old variables, values), targets, objects(items, values))
    }

    if not assign(edit variables, target, items[at]) { return false }
  }

  true
}

fn set(edit variables: Variables, name: Text, value: Value) {
  claim every values: Values {
    scope(variables, values)
      == model.with_variable(scope(old variables, values), name, value.object(values))
  }

  variables[name] = value
}

// Python raises UnboundLocalError for a variable that this route hasn't set.
fn look_up(variables: Variables, name: Text) -> Value {
  claim every values: Values {
    result.object(values) == model.look_up(scope(variables, values), name)
  }

  variables.get(name) else :error
}

// Each case is true, false or an error.
fn decide(condition: Expression, variables: Variables, when: Conditions) -> List<Case> {
  claim every values: Values {
    expected = decision(condition, scope(variables, values))
    if succeeds { gives(result, when, values, expected) }
  }

  tested = evaluate(condition, variables, when)
  var cases = List<Case>()
  for at, case in tested {
    invariant every values: Values {
      expected = decision(condition, scope(variables, values))
      continues(cases, tested[..at], values, expected)
    }

    cases.append(truth_of(case.value, case.when))
  }

  cases
}

// Each case is None or an error.
fn print(
  expression: Expression,
  has_format: Bool,
  variables: Variables,
  when: Conditions,
) -> List<Case> {
  claim every values: Values {
    expected = printing(expression, has_format, scope(variables, values))
    if succeeds { gives(result, when, values, expected) }
  }

  cases = evaluate(expression, variables, when)
  if has_format and cases.any(case => case.value is not :error and not case.value.is_number()) {
    fail refusal("only a number can be printed with a format")
  }

  // What's printed mustn't multiply the branches, or change how they're matched.
  if cases.all(case => case.value is not :error) { return only(when, :nothing) }

  cases.map(case => Case {
    when: case.when,
    value: if case.value is :error { :error } else { :nothing },
  })
}

fn evaluate(expression: Expression, variables: Variables, when: Conditions) -> List<Case> {
  claim every values: Values {
    expected = model.evaluate(expression, scope(variables, values))
    if succeeds { gives(result, when, values, expected) }
  }

  match expression {
    :constant(constant) => only(when, Value.of(constant))
    :variable(name) => only(when, look_up(variables, name))
    :tuple(items) => evaluate_tuple(items, variables, when)
    :item(tuple, position) => operate(evaluate(tuple, variables, when), :index, position, variables)
    :arithmetic(first, steps) => evaluate_steps(first, steps, variables, when)
    :comparison(left, relation, right, line) =>
      operate(evaluate(left, variables, when), :compare(relation, line), right, variables)
    :builtin(builtin, arguments) => evaluate_builtin(builtin, arguments, variables, when)
    :call(helper, arguments) => evaluate_call(helper, arguments, variables, when)
    :all_of(operands) => short_circuit(operands, false, variables, when)
    :any_of(operands) => short_circuit(operands, true, variables, when)
    :choice(condition, yes, no) => choose(condition, yes, no, variables, when)
  }
}

fn evaluate_steps(
  first: Expression,
  steps: [Step],
  variables: Variables,
  when: Conditions,
) -> List<Case> {
  claim every values: Values {
    expected = model.evaluate(:arithmetic(first, steps), scope(variables, values))
    if succeeds { gives(result, when, values, expected) }
  }

  var cases = evaluate(first, variables, when)
  for step in steps {
    cases = operate(cases, :calculate(step.operator), step.operand, variables)
  }

  cases
}

// Python can't compare tuples that are much deeper, or pass them back from a run.
const max_tuple_depth = 50

// What can be done with two values.
type Operation = calculate(Operator) | compare(Relation, line: Int) | index | append

// Works out the operand in each of the cases, and joins it to the case's value.
fn operate(
  lefts: [Case],
  operation: Operation,
  operand: Expression,
  variables: Variables,
) -> List<Case> {
  claim every values: Values {
    expected =
      operation.of(object_in(lefts, values), model.evaluate(operand, scope(variables, values)))
    if succeeds { continues(result, lefts, values, expected) }
  }

  var cases = List<Case>()
  for at, left in lefts {
    invariant every values: Values {
      expected =
        operation.of(object_in(lefts, values), model.evaluate(operand, scope(variables, values)))
      continues(cases, lefts[..at], values, expected)
    }

    rights = evaluate(operand, variables, left.when)
    for done, right in rights {
      invariant every values: Values {
        expected =
          operation.of(object_in(lefts, values), model.evaluate(operand, scope(variables, values)))
        continues(cases, lefts[..at] + rights[..done], values, expected)
      }

      cases.append(operation.apply(left.value, right.value, right.when))
    }
  }

  cases
}

fn Operation.apply(self, left: Value, right: Value, when: Conditions) -> List<Case> {
  claim every values: Values {
    expected = @of(left.object(values), right.object(values))
    if succeeds { gives(result, when, values, expected) }
  }

  match self {
    :calculate(operator) => calculate(left, operator, right, when)
    :compare(relation, line) => {
      shared_inputs.check_comparison(left, relation, right, line)
      compare(left, relation, right, when)
    }
    :index => only(when, item_of(left, right))
    :append if right.depth() >= max_tuple_depth => fail refusal("this tuple is nested too deeply")
    :append if left is :tuple(items) and right is not :error => only(when, :tuple(items + [right]))
    :append => only(when, :error)
  }
}

// Each case is a tuple or an error.
fn evaluate_tuple(items: [Expression], variables: Variables, when: Conditions) -> List<Case> {
  claim every values: Values {
    expected = model.evaluate_tuple(items, scope(variables, values))
    if succeeds { gives(result, when, values, expected) }
  }

  var cases = only(when, :tuple([]))
  for at, item in items {
    invariant every values: Values {
      expected = model.evaluate_tuple(items[..at], scope(variables, values))
      gives(cases, when, values, expected)
    }

    cases = operate(cases, :append, item, variables)
  }

  cases
}

fn evaluate_builtin(
  builtin: Builtin,
  arguments: [Expression],
  variables: Variables,
  when: Conditions,
) -> List<Case> {
  claim every values: Values {
    expected = model.evaluate(:builtin(builtin, arguments), scope(variables, values))
    if succeeds { gives(result, when, values, expected) }
  }

  tuples = evaluate_tuple(arguments, variables, when)
  var cases = List<Case>()
  for at, case in tuples {
    invariant every values: Values {
      expected = model.evaluate(:builtin(builtin, arguments), scope(variables, values))
      continues(cases, tuples[..at], values, expected)
    }

    cases.append(match case.value {
      :tuple(items) => builtins.apply(builtin, items, case.when)
      else => only(case.when, :error)
    })
  }

  cases
}

fn evaluate_call(
  helper: Function,
  arguments: [Expression],
  variables: Variables,
  when: Conditions,
) -> List<Case> {
  claim every values: Values {
    expected = model.evaluate(:call(helper, arguments), scope(variables, values))
    if succeeds { gives(result, when, values, expected) }
  }

  tuples = evaluate_tuple(arguments, variables, when)
  var cases = List<Case>()
  for at, case in tuples {
    invariant every values: Values {
      expected = model.evaluate(:call(helper, arguments), scope(variables, values))
      continues(cases, tuples[..at], values, expected)
    }

    cases.append(match case.value {
      :tuple(items) => as_cases(call(helper, items, case.when))
      else => only(case.when, :error)
    })
  }

  cases
}

fn as_cases(exits: [Exit]) -> List<Case> {
  exits.map(exit => Case { when: exit.when, value: exit.value })
}

fn choose(
  condition: Expression,
  yes: Expression,
  no: Expression,
  variables: Variables,
  when: Conditions,
) -> List<Case> {
  claim every values: Values {
    expected = model.evaluate(:choice(condition, yes, no), scope(variables, values))
    if succeeds { gives(result, when, values, expected) }
  }

  decisions = decide(condition, variables, when)
  var cases = List<Case>()
  for at, case in decisions {
    invariant every values: Values {
      expected = model.evaluate(:choice(condition, yes, no), scope(variables, values))
      continues(cases, decisions[..at], values, expected)
    }

    cases.append(match case.value {
      :truth(true) => evaluate(yes, variables, case.when)
      :truth(false) => evaluate(no, variables, case.when)
      else => only(case.when, :error)
    })
  }

  cases
}

// Gives the first operand whose truth is `stop_at`, or else the last one, as `and` and `or` do.
fn short_circuit(
  operands: [Expression],
  stop_at: Bool,
  variables: Variables,
  when: Conditions,
) -> List<Case> {
  require operands.size > 0
  claim every values: Values {
    expected = model.short_circuit(operands, stop_at, scope(variables, values))
    if succeeds { gives(result, when, values, expected) }
  }

  firsts = evaluate(operands[0], variables, when)
  if operands.size == 1 { return firsts }

  var cases = List<Case>()
  for at, first in firsts {
    invariant every values: Values {
      expected = model.short_circuit(operands, stop_at, scope(variables, values))
      continues(cases, firsts[..at], values, expected)
    }

    truths = truth_of(first.value, first.when)
    for done, truth in truths {
      invariant every values: Values {
        expected = model.short_circuit(operands, stop_at, scope(variables, values))
        continues(cases, firsts[..at] + truths[..done], values, expected)
      }

      cases.append(
        if truth.value == :truth(not stop_at) {
          short_circuit(operands[1..], stop_at, variables, truth.when)
        } else {
          only(truth.when, first.value)
        }
      )
    }
  }

  cases
}

pub spec fn counts(unknowns: [Text], values: Values) -> [Object] {
  unknowns.map(name => Object.whole(sums.number_named(name, values)))
}

// The counts take a branch, and any that they take has this outcome.
pub spec fn end_with(all: [Branch], values: Values, object: Object) -> Bool {
  (any branch in all { branch.when.hold(values) }) and every branch in all {
    if branch.when.hold(values) { branch.ending.value.object(values) == object }
  }
}

spec fn scope(variables: Variables, values: Values) -> [Variable] {
  variables.entry_list()
    .map(entry => Variable { name: entry.key, object: entry.value.object(values) })
}

spec fn after_assigning(is_done: Bool, variables: Variables, values: Values) -> State {
  if is_done { :running(scope(variables, values)) } else { :ended(:error) }
}

// The value of the cases that the counts take, if there's just one such value.
spec fn object_in(cases: [Case], values: Values) -> Object? {
  taken = try cases.first_where(case => case.when.hold(values))
  object = taken.value.object(values)
  if continues(cases, cases, values, object) { object } else { none }
}

spec fn Operation.of(self, left: Object?, right: Object?) -> Object? {
  match self {
    :calculate(operator) => model.calculate(try left, operator, try right)
    :compare(relation, _) => model.compare(try left, relation, try right)
    :index => model.item_of(try left, try right)
    :append => model.append(try left, try right)
  }
}

spec fn is_on(routes: [Route], values: Values) -> Bool {
  any route in routes { route.when.hold(values) }
}

spec fn has_left(exits: [Exit], values: Values) -> Bool {
  any exit in exits { exit.when.hold(values) }
}

// What `gives` says of cases, for routes and exits.
spec fn Progress.is_right(self, is_reached: Bool, values: Values, expected: State?) -> Bool {
  if not is_reached {
    return not is_on(@routes, values) and not has_left(@exits, values)
  }

  state = expected else return true
  (is_on(@routes, values) or has_left(@exits, values))
    and (every route in @routes {
      if route.when.hold(values) { state == :running(scope(route.variables, values)) }
    })
    and every exit in @exits {
      if exit.when.hold(values) { state == :ended(exit.value.object(values)) }
    }
}

spec fn decision(condition: Expression, known: [Variable]) -> Object? {
  model.truth_of(try model.evaluate(condition, known))
}

spec fn printing(expression: Expression, has_format: Bool, known: [Variable]) -> Object? {
  model.print(try model.evaluate(expression, known), has_format)
}

spec fn completed(statement: Statement, object: Object, known: [Variable]) -> State? {
  match (statement.action, object) {
    (:assign(targets, _), _) => model.assign_each(known, targets, targets.map(_ => object))
    (:fork(_, yes, _), :truth(true)) => model.follow(yes, known)
    (:fork(_, _, no), :truth(false)) => model.follow(no, known)
    (:fork(_, _, _), _) | (:print(_, _), :error) => :ended(:error)
    (:print(_, _), _) => :running(known)
    else => :ended(object)
  }
}
