// Matches a function's branches against those that it has when the candidates are swapped.
import ./branches { Branch, Ending }
import ./conditions { Conditions }
import ./equality { are_equal }
import ./model { Object }
import ./overflow { Overflow }
import ./roles { Roles }
import ./sums { Sum, Values }
import ./syntax { Function }
import ./values { Value }

pub data Versions {
  original: List<Branch>,
  swapped: List<Branch>,  // with each candidate given the other's inputs
  given: Conditions,      // what's true of any vote counts
  overflow: Overflow?,    // where a number may overflow, which the branches don't show
}

pub fn Versions.of(function: Function, roles: Roles) -> Versions {
  claim if succeeds { result.describes(function, roles) }

  swapped_names = roles.swap_inputs(function.parameters)
  prove every values: Values {
    branches.counts(swapped_names, values) == swapped_counts(function, roles, values)
  }

  counts = function.parameters.map(name => Sum.unknown(name))
  may_calculate = roles.parts is not none
  shared = roles.shared_inputs()
  Versions {
    original: branches.find(function, function.parameters, may_calculate, shared),
    swapped: branches.find(function, swapped_names, may_calculate, shared),
    given: Conditions.always().assuming_all(counts) else panic("every count can be zero"),
    overflow: overflow.find(function),
  }
}

// Returns the original's branches for which swapping the candidates may not swap the outcome.
pub fn Versions.unmatched(self, roles: Roles) -> List<Branch> {
  claim every branch in @original { result.has(branch) or @swaps_outcome(branch, roles) }

  if @overflow is not none { return @original }

  // A branch is matched by one with the same conditions and the swapped outcome.
  var twins = Map<Conditions, Int>()
  for at, other in @swapped { twins[other.when] = at }
  rest = @original.filter(branch => {
    not (twins.get(branch.when) is some(at) and @is_mirrored_by(branch, @swapped[at], roles))
  })

  if rest.is_empty() { return [] }

  // The two versions may divide the cases up differently, so it's also matched if it overlaps no
  // branch with another outcome. Most branches can be impossible, as when seats are shared out one
  // at a time, so those are left out before each is tried against each.
  others = @swapped.filter(other => @may_be_taken(other.when))
  rest.filter(branch => {
    expected = roles.swap_value(branch.ending.value)
    @may_be_taken(branch.when) and not others.all(other => @agrees(other, expected, branch.when))
  })
}

fn Versions.is_mirrored_by(self, branch: Branch, other: Branch, roles: Roles) -> Bool {
  claim if result and @swapped.has(other) { @swaps_outcome(branch, roles) }

  expected = roles.swap_value(branch.ending.value)
  other.when == branch.when and are_equal(other.ending.value, expected, branch.when, @given)
}

fn Versions.may_be_taken(self, when: Conditions) -> Bool {
  not when.contradict(Conditions.always(), @given)
}

// True if the branch has the expected result for any counts that take it and meet `when`.
fn Versions.agrees(self, branch: Branch, expected: Value, when: Conditions) -> Bool {
  claim every values: Values {
    if result and @given.hold(values) and when.hold(values) and branch.when.hold(values) {
      branch.ending.value.object(values) == expected.object(values)
    }
  }

  if branch.ending.value == expected or when.contradict(branch.when, @given) { return true }

  both = when.assuming_all(branch.when.bounds) else return true
  are_equal(branch.ending.value, expected, both, @given)
}

// Returns the original's endings whose outcomes belong to neither candidate. It leaves out a branch
// that plainly takes a negative count.
pub fn Versions.unpaired(self, roles: Roles) -> Set<Ending> {
  claim every values: Values {
    every branch in @original {
      if @given.hold(values) and branch.when.hold(values) {
        result.has(branch.ending) != roles.is_paired(branch.ending.value)
      }
    }
  }

  var endings = Set<Ending>()
  for Branch { when, ending } in @original {
    if endings.has(ending) or roles.is_paired(ending.value) { continue }
    if @may_be_taken(when) { endings.add(ending) }
  }

  endings
}

// For all counts from 0 up, what the function does in Python is either paired or among the endings.
// Like `is_even`, this leaves out counts for which it uses division or floats.
pub spec fn is_paired_or_listed(function: Function, roles: Roles, listed: Set<Ending>) -> Bool {
  every values: Values {
    if are_counts(function.parameters, values)
        and model.call(function, branches.counts(function.parameters, values)) is some(object) {
      roles.pairs(object) or any ending in listed { ending.value.object(values) == object }
    }
  }
}

// For all counts from 0 up, swapping the candidates swaps what the function does in Python. This
// leaves out counts for which either call uses division or floats.
pub spec fn is_even(function: Function, roles: Roles) -> Bool {
  every values: Values { is_even_for(function, roles, values) }
}

spec fn is_even_for(function: Function, roles: Roles, values: Values) -> Bool {
  if not are_counts(function.parameters, values) { return true }

  first = model.call(function, branches.counts(function.parameters, values)) else return true
  second = model.call(function, swapped_counts(function, roles, values)) else return true
  second == roles.swapped(first)
}

spec fn are_counts(names: [Text], values: Values) -> Bool {
  every name in names { sums.number_named(name, values) >= 0 }
}

spec fn swapped_counts(function: Function, roles: Roles, values: Values) -> [Object] {
  counts = branches.counts(function.parameters, values)
  range_list(0, counts.size).map(at => counts.get(roles.counterpart(at)) else Object.error)
}

// Each version has a branch for any counts, with the outcome that Python gives.
pub spec fn Versions.describes(self, function: Function, roles: Roles) -> Bool {
  every values: Values {
    original = model.call(function, branches.counts(function.parameters, values))
    swapped = model.call(function, swapped_counts(function, roles, values))
    (if original is some(object) { branches.end_with(@original, values, object) })
      and (if swapped is some(object) { branches.end_with(@swapped, values, object) })
      and if are_counts(function.parameters, values) { @given.hold(values) }
  }
}

// For any counts that take this branch, swapping the candidates swaps the outcome.
pub spec fn Versions.swaps_outcome(self, branch: Branch, roles: Roles) -> Bool {
  every values: Values {
    if @given.hold(values) and branch.when.hold(values) and has_one_outcome(@swapped, values) {
      every other in @swapped {
        if other.when.hold(values) {
          other.ending.value.object(values) == roles.swapped(branch.ending.value.object(values))
        }
      }
    }
  }
}

// This is so for any real function's branches, since a call goes only one way.
spec fn has_one_outcome(all: [Branch], values: Values) -> Bool {
  every x in all {
    every y in all {
      if x.when.hold(values) and y.when.hold(values) {
        x.ending.value.object(values) == y.ending.value.object(values)
      }
    }
  }
}

// `swaps_outcome` says nothing of counts that take no swapped branch, or two that disagree. This
// shows that there are no such counts, wherever the model has an answer.
pub proof fn matched_means_even(versions: Versions, function: Function, roles: Roles) {
  require versions.describes(function, roles)
  require every branch in versions.original { versions.swaps_outcome(branch, roles) }
  claim is_even(function, roles)
}
