// Python's built-in functions, on values that depend on vote counts that aren't known.
import ./conditions { Conditions }
import ./sums { Sum }
import ./syntax { Builtin, Relation }
import ./values { Case, Value, calculate, compare, only, refusal }

// No argument is an error.
pub fn apply(builtin: Builtin, arguments: [Value], when: Conditions) -> List<Case> {
  match (builtin, arguments) {
    (:abs, [number]) => absolute(number, when)
    (:min, [:tuple(items)]) => best_of(items, :less, when)
    (:min, [_, _, ..]) => best_of(arguments, :less, when)
    (:max, [:tuple(items)]) => best_of(items, :greater, when)
    (:max, [_, _, ..]) => best_of(arguments, :greater, when)
    (:sum, [:tuple(items)]) => add_up(items, when)
    (:int | :round, [:fraction(code)]) => only(when, :whole(Sum.unknown("{builtin.name}({code})")))
    (:int | :round, [number]) if number.as_sum() is some(sum) => only(when, :whole(sum))
    (:round, [:fraction(code), :whole(places)]) => only(when, :fraction("round({code}, {places})"))
    (:is_in, [item, :tuple(items)]) => is_in(item, items, when)
    (:is_in, _) => fail refusal("`in` is only supported with a tuple")
    (:abs | :min | :max | :sum | :int | :round, _) =>
      fail refusal("{builtin.name} isn't supported with these arguments")
  }
}

fn zero() -> Value { :whole(Sum.of_int(0)) }

fn absolute(number: Value, when: Conditions) -> List<Case> {
  compare(number, :less, zero(), when).flat_map(is_negative => {
    calculate(
      zero(),
      if is_negative.is_true() { :subtract } else { :add },
      number,
      is_negative.when,
    )
  })
}

// In a tie, the earlier item wins.
fn best_of(items: [Value], beats: Relation, when: Conditions) -> List<Case> {
  var cases = only(when, items.first() else return only(when, :error))
  for item in items[1..] {
    cases = cases.flat_map(best => compare(item, beats, best.value, best.when).map(is_better => {
      Case {
        when: is_better.when,
        value: if is_better.is_true() { copy item } else { copy best.value },
      }
    }))
  }

  cases
}

fn add_up(items: [Value], when: Conditions) -> List<Case> {
  // Since Python 3.12, sum rounds floats differently from `+`.
  if items.all(item => item.is_number()) and items.any(item => item is :fraction(_)) {
    return only(when, :fraction("sum([{items.map(item => item.code()).join(", ")}])"))
  }

  var cases = only(when, zero())
  for item in items {
    cases = cases.flat_map(total => calculate(total.value, :add, item, total.when))
  }

  cases
}

fn is_in(item: Value, items: [Value], when: Conditions) -> List<Case> {
  first = items.first() else return only(when, :truth(false))
  compare(item, :equal, first, when).flat_map(same => {
    if same.is_true() { only(same.when, same.value) } else { is_in(item, items[1..], same.when) }
  })
}
