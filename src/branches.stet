// Follows every way through a function, to find when it gives each outcome.
import ./builtins
import ./conditions { Conditions }
import ./model { Object }
import ./sums { Sum }
import ./syntax { Constant, Expression, Function, Refusal, Statement, Target }
import ./values { Case, Value, only }

// Every exception is the same outcome, which belongs to neither candidate.
pub type Outcome = fixed(Constant) | error

Outcome is Shown {
  fn text(self) -> Text {
    match self {
      :fixed(constant) => "returns {constant}"
      :error => "raises an exception"
    }
  }
}

pub spec fn Outcome.object(self) -> Object {
  match self {
    :fixed(constant) => model.object_of(constant)
    :error => :error
  }
}

// How a call ends. `line` is that of the last statement that ran.
pub data Ending { line: Int, outcome: Outcome }

pub data Branch { when: Conditions, ending: Ending }

// Returns the branches of a call whose arguments are these unknowns. Any vote counts take exactly
// one of them.
pub fn find(function: Function, unknowns: [Text]) -> List<Branch> {
  arguments: List<Value> = unknowns.map(name => :whole(Sum.unknown(name)))
  call(function, arguments, Conditions.always()).map(exit => {
    Branch { when: exit.when, ending: Ending { line: exit.line, outcome: exit.outcome() } }
  })
}

type Variables = Map<Text, Value>

// One way through a function, as far as `line`.
data Route { when: Conditions, variables: Variables, line: Int }

// One way out of a function.
data Exit { when: Conditions, value: Value, line: Int }

fn Exit.outcome(self) -> Outcome {
  if @value is :error { return :error }

  message = "this returns a calculated number; if its sign is the outcome, use --by-sign"
  :fixed(@value.as_constant() else fail Refusal { line: @line, message })
}

fn call(function: Function, arguments: [Value], when: Conditions) -> List<Exit> {
  require arguments.size == function.parameters.size

  var variables = Map<Text, Value>(), exits = List<Exit>()
  for at, name in function.parameters { variables[name] = arguments[at] }

  for route in follow(function.body, Route { when, variables, line: 0 }, edit exits) {
    exits.push(Exit { when: route.when, value: :nothing, line: route.line })
  }

  exits
}

// Returns the routes that reach the end of the block, and adds the others to `exits`.
fn follow(block: [Statement], take start: Route, edit exits: List<Exit>) -> List<Route> {
  var routes: List<Route> = [start]
  for statement in block {
    var next = List<Route>()
    for route in routes {
      next.append(perform(statement, route, edit exits) catch e {
        fail Refusal { line: e.line else statement.line, message: e.message }
      })
    }

    routes = next
  }

  routes
}

fn perform(statement: Statement, route: Route, edit exits: List<Exit>) -> List<Route> {
  line = statement.line
  var onward = List<Route>()
  match statement.action {
    :skip => onward.push(Route { ..route, line })
    :throw => exits.push(Exit { when: route.when, value: :error, line })
    :give(expression) => for case in evaluate(expression, route.variables, route.when) {
      exits.push(Exit { when: case.when, value: case.value, line })
    }
    :assign(targets, expression) => for case in evaluate(expression, route.variables, route.when) {
      var variables = copy route.variables
      if targets.all(target => assign(edit variables, target, case.value)) {
        onward.push(Route { when: case.when, variables, line })
      } else {
        exits.push(Exit { when: case.when, value: :error, line })
      }
    }
    :fork(condition, yes, no) => for case in decide(condition, route.variables, route.when) {
      if case.value is :truth(is_true) {
        start = Route { when: case.when, variables: copy route.variables, line }
        onward.append(follow(if is_true { yes } else { no }, start, edit exits))
      } else {
        exits.push(Exit { when: case.when, value: :error, line })
      }
    }
  }

  onward
}

// Returns false if Python would raise an exception.
fn assign(edit variables: Variables, target: Target, value: Value) -> Bool {
  if value is :error { return false }

  match target {
    :variable(name) => variables[name] = value
    :tuple(targets) => {
      :tuple(items) = value else fail values.refusal("only a tuple can be unpacked")
      if items.size != targets.size { return false }
      for at, item in items {
        if not assign(edit variables, targets[at], item) { return false }
      }
    }
  }

  true
}

// Each case is true, false or an error.
fn decide(condition: Expression, variables: Variables, when: Conditions) -> List<Case> {
  evaluate(condition, variables, when).flat_map(case => values.truth_of(case.value, case.when))
}

fn evaluate(expression: Expression, variables: Variables, when: Conditions) -> List<Case> {
  match expression {
    :constant(constant) => only(when, Value.of(constant))
    // Python raises UnboundLocalError for a variable that this route hasn't set.
    :variable(name) => only(when, variables.get(name) else :error)
    :tuple(items) => evaluate_tuple(items, variables, when)
    :item(tuple, position) => evaluate(tuple, variables, when).flat_map(items => {
      evaluate(position, variables, items.when).map(at => {
        Case { when: at.when, value: values.item_of(items.value, at.value) }
      })
    })
    :arithmetic(first, steps) => {
      var cases = evaluate(first, variables, when)
      for step in steps {
        cases = cases.flat_map(
          left => evaluate(step.operand, variables, left.when).flat_map(right => {
            values.calculate(left.value, step.operator, right.value, right.when)
          })
        )
      }

      cases
    }
    :comparison(first, relation, second) => evaluate(first, variables, when).flat_map(left => {
      evaluate(second, variables, left.when).flat_map(right => {
        values.compare(left.value, relation, right.value, right.when)
      })
    })
    :builtin(builtin, arguments) => evaluate_tuple(arguments, variables, when).flat_map(case => {
      :tuple(items) = case.value else return only(case.when, :error)
      builtins.apply(builtin, items, case.when)
    })
    :call(helper, arguments) => evaluate_tuple(arguments, variables, when).flat_map(case => {
      :tuple(items) = case.value else return only(case.when, :error)
      call(helper, items, case.when).map(exit => Case { when: exit.when, value: exit.value })
    })
    :all_of(operands) => short_circuit(operands, false, variables, when)
    :any_of(operands) => short_circuit(operands, true, variables, when)
    :choice(condition, yes, no) => decide(condition, variables, when).flat_map(case => {
      :truth(is_true) = case.value else return only(case.when, :error)
      evaluate(if is_true { yes } else { no }, variables, case.when)
    })
  }
}

// Each case is a tuple or an error.
fn evaluate_tuple(items: [Expression], variables: Variables, when: Conditions) -> List<Case> {
  var cases = only(when, :tuple([]))
  for item in items {
    cases = cases.flat_map(front => evaluate(item, variables, front.when).map(last => {
      if front.value is :tuple(before) and last.value is not :error {
        Case { when: last.when, value: :tuple(before + [last.value]) }
      } else {
        Case { when: last.when, value: :error }
      }
    }))
  }

  cases
}

// Gives the first operand whose truth is `stop_at`, or else the last one, as `and` and `or` do.
fn short_circuit(
  operands: [Expression],
  stop_at: Bool,
  variables: Variables,
  when: Conditions,
) -> List<Case> {
  require operands.size > 0

  cases = evaluate(operands[0], variables, when)
  if operands.size == 1 { return cases }

  cases.flat_map(case => values.truth_of(case.value, case.when).flat_map(truth => {
    if truth.value == :truth(not stop_at) {
      short_circuit(operands[1..], stop_at, variables, truth.when)
    } else {
      only(truth.when, case.value)
    }
  }))
}
