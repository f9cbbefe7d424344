// Follows every way through a function, to find when it gives each outcome.
import ./builtins
import ./conditions { Conditions }
import ./model { Object }
import ./sums { Sum }
import ./syntax {
  Builtin, Constant, Expression, Function, Operator, Refusal, Relation, Statement, Target,
}
import ./values { Case, Value, only }

// Every exception is the same outcome, which belongs to neither candidate.
pub type Outcome = fixed(Constant) | error

Outcome is Shown {
  fn text(self) -> Text {
    match self {
      :fixed(constant) => "returns {constant}"
      :error => "raises an exception"
    }
  }
}

pub spec fn Outcome.object(self) -> Object {
  match self {
    :fixed(constant) => model.object_of(constant)
    :error => :error
  }
}

// How a call ends. `line` is that of the last statement that ran.
pub data Ending { line: Int, outcome: Outcome }

pub data Branch { when: Conditions, ending: Ending }

// Returns the branches of a call whose arguments are these unknowns. Any vote counts take exactly
// one of them.
pub fn find(function: Function, unknowns: [Text]) -> List<Branch> {
  arguments: List<Value> = unknowns.map(name => :whole(Sum.unknown(name)))
  call(function, arguments, Conditions.always()).map(exit => {
    Branch { when: exit.when, ending: Ending { line: exit.line, outcome: exit.outcome() } }
  })
}

type Variables = Map<Text, Value>

// One way through a function, as far as `line`.
data Route { when: Conditions, variables: Variables, line: Int }

// One way out of a function.
data Exit { when: Conditions, value: Value, line: Int }

// The routes that have got as far as some point, and those that have left before it.
data Progress { routes: List<Route> = [], exits: List<Exit> = [] }

fn Progress.onward(take route: Route) -> Progress { Progress { routes: [route] } }

fn Progress.out(when: Conditions, value: Value, line: Int) -> Progress {
  Progress { exits: [Exit { when, value, line }] }
}

fn Progress.add(edit self, take other: Progress) {
  @routes.append(take other.routes)
  @exits.append(take other.exits)
}

fn Exit.outcome(self) -> Outcome {
  if @value is :error { return :error }

  message = "this returns a calculated number; if its sign is the outcome, use --by-sign"
  :fixed(@value.as_constant() else fail Refusal { line: @line, message })
}

fn call(function: Function, arguments: [Value], when: Conditions) -> List<Exit> {
  require arguments.size == function.parameters.size

  var variables = Map<Text, Value>()
  for at, name in function.parameters { variables[name] = arguments[at] }

  Progress { routes, exits } = follow(function.body, Route { when, variables, line: 0 })
  exits + routes.map(route => Exit { when: route.when, value: :nothing, line: route.line })
}

fn follow(block: [Statement], take start: Route) -> Progress {
  var progress = Progress.onward(start)
  for statement in block {
    routes = replace(edit progress.routes, [])
    for route in routes {
      progress.add(perform(statement, route) catch e {
        fail Refusal { line: e.line else statement.line, message: e.message }
      })
    }
  }

  progress
}

fn perform(statement: Statement, route: Route) -> Progress {
  line = statement.line
  cases = match statement.action {
    :skip => return Progress.onward(Route { ..route, line })
    :throw => return Progress.out(route.when, :error, line)
    :give(expression) | :assign(_, expression) => evaluate(expression, route.variables, route.when)
    :fork(condition, _, _) => decide(condition, route.variables, route.when)
  }

  var progress = Progress {}
  for case in cases { progress.add(complete(statement, case, route.variables)) }
  progress
}

// Does the rest of a statement, once its expression has been worked out.
fn complete(statement: Statement, case: Case, variables: Variables) -> Progress {
  line = statement.line
  match statement.action {
    :assign(targets, _) => {
      var later = copy variables
      if assign_each(edit later, targets, List.filled(targets.size, case.value)) {
        Progress.onward(Route { when: case.when, variables: later, line })
      } else {
        Progress.out(case.when, :error, line)
      }
    }
    :fork(_, yes, no) => {
      :truth(is_true) = case.value else return Progress.out(case.when, :error, line)
      follow(if is_true { yes } else { no }, Route { when: case.when, variables, line })
    }
    :give(_) => Progress.out(case.when, case.value, line)
    :skip | :throw => panic("this statement has no expression")
  }
}

// Returns false if Python would raise an exception.
fn assign(edit variables: Variables, target: Target, value: Value) -> Bool {
  if value is :error { return false }

  match target {
    :variable(name) => {
      variables[name] = value
      true
    }
    :tuple(targets) => {
      :tuple(items) = value else fail values.refusal("only a tuple can be unpacked")
      items.size == targets.size and assign_each(edit variables, targets, items)
    }
  }
}

fn assign_each(edit variables: Variables, targets: [Target], items: [Value]) -> Bool {
  require items.size == targets.size

  for at, target in targets {
    if not assign(edit variables, target, items[at]) { return false }
  }

  true
}

// Each case is true, false or an error.
fn decide(condition: Expression, variables: Variables, when: Conditions) -> List<Case> {
  var cases = List<Case>()
  for case in evaluate(condition, variables, when) {
    cases.append(values.truth_of(case.value, case.when))
  }

  cases
}

fn evaluate(expression: Expression, variables: Variables, when: Conditions) -> List<Case> {
  match expression {
    :constant(constant) => only(when, Value.of(constant))
    // Python raises UnboundLocalError for a variable that this route hasn't set.
    :variable(name) => only(when, variables.get(name) else :error)
    :tuple(items) => evaluate_tuple(items, variables, when)
    :item(tuple, position) => operate(evaluate(tuple, variables, when), :index, position, variables)
    :arithmetic(first, steps) => {
      var cases = evaluate(first, variables, when)
      for step in steps {
        cases = operate(cases, :calculate(step.operator), step.operand, variables)
      }

      cases
    }
    :comparison(left, relation, right) =>
      operate(evaluate(left, variables, when), :compare(relation), right, variables)
    :builtin(builtin, arguments) => evaluate_builtin(builtin, arguments, variables, when)
    :call(helper, arguments) => evaluate_call(helper, arguments, variables, when)
    :all_of(operands) => short_circuit(operands, false, variables, when)
    :any_of(operands) => short_circuit(operands, true, variables, when)
    :choice(condition, yes, no) => choose(condition, yes, no, variables, when)
  }
}

// What can be done with two values.
type Operation = calculate(Operator) | compare(Relation) | index | append

// Works out the operand in each of the cases, and joins it to the case's value.
fn operate(
  lefts: [Case],
  operation: Operation,
  operand: Expression,
  variables: Variables,
) -> List<Case> {
  var cases = List<Case>()
  for left in lefts {
    for right in evaluate(operand, variables, left.when) {
      cases.append(operation.apply(left.value, right.value, right.when))
    }
  }

  cases
}

fn Operation.apply(self, left: Value, right: Value, when: Conditions) -> List<Case> {
  match self {
    :calculate(operator) => values.calculate(left, operator, right, when)
    :compare(relation) => values.compare(left, relation, right, when)
    :index => only(when, values.item_of(left, right))
    :append if left is :tuple(items) and right is not :error => only(when, :tuple(items + [right]))
    :append => only(when, :error)
  }
}

// Each case is a tuple or an error.
fn evaluate_tuple(items: [Expression], variables: Variables, when: Conditions) -> List<Case> {
  var cases = only(when, :tuple([]))
  for item in items { cases = operate(cases, :append, item, variables) }
  cases
}

fn evaluate_builtin(
  builtin: Builtin,
  arguments: [Expression],
  variables: Variables,
  when: Conditions,
) -> List<Case> {
  var cases = List<Case>()
  for case in evaluate_tuple(arguments, variables, when) {
    cases.append(match case.value {
      :tuple(items) => builtins.apply(builtin, items, case.when)
      else => only(case.when, :error)
    })
  }

  cases
}

fn evaluate_call(
  helper: Function,
  arguments: [Expression],
  variables: Variables,
  when: Conditions,
) -> List<Case> {
  var cases = List<Case>()
  for case in evaluate_tuple(arguments, variables, when) {
    cases.append(match case.value {
      :tuple(items) => as_cases(call(helper, items, case.when))
      else => only(case.when, :error)
    })
  }

  cases
}

fn as_cases(exits: [Exit]) -> List<Case> {
  exits.map(exit => Case { when: exit.when, value: exit.value })
}

fn choose(
  condition: Expression,
  yes: Expression,
  no: Expression,
  variables: Variables,
  when: Conditions,
) -> List<Case> {
  var cases = List<Case>()
  for case in decide(condition, variables, when) {
    cases.append(match case.value {
      :truth(true) => evaluate(yes, variables, case.when)
      :truth(false) => evaluate(no, variables, case.when)
      else => only(case.when, :error)
    })
  }

  cases
}

// Gives the first operand whose truth is `stop_at`, or else the last one, as `and` and `or` do.
fn short_circuit(
  operands: [Expression],
  stop_at: Bool,
  variables: Variables,
  when: Conditions,
) -> List<Case> {
  require operands.size > 0

  firsts = evaluate(operands[0], variables, when)
  if operands.size == 1 { return firsts }

  var cases = List<Case>()
  for first in firsts {
    for truth in values.truth_of(first.value, first.when) {
      cases.append(
        if truth.value == :truth(not stop_at) {
          short_circuit(operands[1..], stop_at, variables, truth.when)
        } else {
          only(truth.when, first.value)
        }
      )
    }
  }

  cases
}
