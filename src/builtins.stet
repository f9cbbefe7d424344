// Python's built-in functions, on values that depend on vote counts that aren't known.
import ./conditions { Conditions }
import ./model
import ./shared_inputs { chosen }
import ./sums { Sum, Values }
import ./syntax { Builtin, Operator, Refusal, Relation }
import ./templates { Template }
import ./values {
  Case, Value, calculate, compare, continues, gives, objects, only, refusal, work_out,
}

// No argument is an error.
pub fn apply(builtin: Builtin, arguments: [Value], when: Conditions) -> List<Case> {
  claim every values: Values {
    if succeeds {
      gives(result, when, values, model.apply(builtin, objects(arguments, values)))
    }
  }

  match (builtin, arguments) {
    (:abs, [number]) => absolute(number, when)
    (:min, [:tuple(items)]) => best_of(items, :less, when)
    (:min, [_, _, ..]) => best_of(arguments, :less, when)
    (:max, [:tuple(items)]) => best_of(items, :greater, when)
    (:max, [_, _, ..]) => best_of(arguments, :greater, when)
    (:sum, [:tuple(items)]) => add_up(items, when)
    (:int, [number]) => only(when, made_whole(:int, number))
    (:round, _) => only(when, rounded(arguments))
    (:str, [:text(text)]) => only(when, :text(text))
    (:str, [:whole(number)]) => only(when, :text(Template.of_number(number.sum())))
    (:str, _) => fail refusal("text can only be built from text and whole numbers")
    (:is_in(line), [item, group]) => {
      shared_inputs.check_membership(item, group, line)
      :tuple(items) = group else fail refusal("`in` is only supported with a tuple")
      is_in(item, items, when)
    }
    (:abs | :min | :max | :sum | :int | :is_in(_), _) => fail wrong_arguments(builtin)
  }
}

fn wrong_arguments(builtin: Builtin) -> Refusal {
  refusal("{builtin} isn't supported with these arguments")
}

// Gives `int(number)` or `round(number)`.
fn made_whole(builtin: Builtin, number: Value) -> Value {
  if number.as_sum() is some(sum) { return Value.of_sum(sum) }

  :fraction(code, _) = number else fail wrong_arguments(builtin)
  fixed = work_out([number], numbers => "{builtin}({numbers[0]})")
  if fixed is some(whole) {
    Value.of(whole)
  } else {
    Value.of_sum(Sum.unknown("{builtin}({code})"))
  }
}

fn rounded(arguments: [Value]) -> Value {
  match arguments {
    [number] => made_whole(:round, number)
    [:fraction(_, _), :whole(places)] => {
      fixed = work_out(arguments, numbers => "round({numbers.join(", ")})")
      :fraction("round({arguments[0].code()}, {places.sum()})", fixed)
    }
    // Negative places would change a whole number, and places that aren't fixed might be negative.
    [number, places] if number.as_sum() is some(sum) and is_fixed_count(places) => Value.of_sum(sum)
    else => fail wrong_arguments(:round)
  }
}

fn is_fixed_count(value: Value) -> Bool {
  value.as_sum()?.as_constant() is some(number) and not number.negative
}

fn zero() -> Value { Value.of_sum(Sum.of_int(0)) }

fn absolute(number: Value, when: Conditions) -> List<Case> {
  claim every values: Values {
    if succeeds {
      gives(result, when, values, model.apply(:abs, [number.object(values)]))
    }
  }

  // Zero can go either way. `abs(b - a)` puts it on the same side as `abs(a - b)`, so that a
  // function and its mirror image have the same branches. With n of them, 3^n pairs would overlap
  // otherwise.
  var signs = compare(number, :less, zero(), when)
  if signs.size > 1 and number is :whole(whole) and whole.sum().starts_with_minus() {
    signs = compare(number, :at_most, zero(), when)
  }

  var cases = List<Case>()
  for at, is_negative in signs {
    invariant every values: Values {
      continues(cases, signs[..at], values, model.apply(:abs, [number.object(values)]))
    }

    operator: Operator = if is_negative.is_true() { :subtract } else { :add }
    cases.append(calculate(zero(), operator, number, is_negative.when))
  }

  cases
}

fn best_of(items: [Value], beats: Relation, when: Conditions) -> List<Case> {
  claim every values: Values {
    if succeeds {
      gives(result, when, values, model.best_of(objects(items, values), beats))
    }
  }

  var cases = only(when, items.first() else return only(when, :error))
  for at in 1..items.size {
    invariant every values: Values {
      gives(cases, when, values, model.best_of(objects(items, values)[..at], beats))
    }

    var next = List<Case>()
    for done, best in cases {
      invariant every values: Values {
        continues(
          next,
          cases[..done],
          values,
          model.best_of(objects(items, values)[..at + 1], beats),
        )
      }

      next.append(better_of(best.value, items[at], beats, best.when))
    }

    cases = next
  }

  cases
}

// In a tie, the earlier item wins.
fn better_of(earlier: Value, later: Value, beats: Relation, when: Conditions) -> List<Case> {
  claim every values: Values {
    expected = model.better_of(earlier.object(values), later.object(values), beats)
    if succeeds { gives(result, when, values, expected) }
  }

  compare(later, beats, earlier, when).map(is_better => Case {
    when: is_better.when,
    value: if is_better.is_true() { chosen(later, earlier) } else { chosen(earlier, later) },
  })
}

fn add_up(items: [Value], when: Conditions) -> List<Case> {
  claim every values: Values {
    if succeeds {
      gives(result, when, values, model.add_up(objects(items, values)))
    }
  }

  // Since Python 3.12, sum rounds floats differently from `+`.
  if items.all(item => item.is_number()) and items.any(item => item is :fraction(_, _)) {
    fixed = work_out(items, numbers => "sum([{numbers.join(", ")}])")
    return only(when, :fraction("sum([{items.map(item => item.code()).join(", ")}])", fixed))
  }

  var cases = only(when, zero())
  for at, item in items {
    invariant every values: Values {
      gives(cases, when, values, model.add_up(objects(items, values)[..at]))
    }

    var next = List<Case>()
    for done, total in cases {
      invariant every values: Values {
        continues(next, cases[..done], values, model.add_up(objects(items, values)[..at + 1]))
      }

      next.append(calculate(total.value, :add, item, total.when))
    }

    cases = next
  }

  cases
}

fn is_in(item: Value, items: [Value], when: Conditions) -> List<Case> {
  claim every values: Values {
    expected = model.is_in(item.object(values), objects(items, values))
    if succeeds { gives(result, when, values, expected) }
  }

  first = items.first() else return only(when, :truth(false))
  prove every values: Values { objects(items[1..], values) == objects(items, values)[1..] }
  matches = compare(item, :equal, first, when)
  var cases = List<Case>()
  for at, same in matches {
    invariant every values: Values {
      expected = model.is_in(item.object(values), objects(items, values))
      continues(cases, matches[..at], values, expected)
    }

    cases.append(
      if same.is_true() { only(same.when, same.value) } else { is_in(item, items[1..], same.when) }
    )
  }

  cases
}
