// Matches a function's branches against those that it has when the candidates are swapped.
import ./branches { Branch }
import ./conditions { Conditions }
import ./roles { Roles }
import ./sums { Sum, Values }
import ./syntax { Function }

pub data Versions {
  original: List<Branch>,
  swapped: List<Branch>,  // with each candidate given the other's inputs
  given: Conditions,      // what's true of any vote counts
}

pub fn Versions.of(function: Function, roles: Roles) -> Versions {
  counts = function.parameters.map(name => Sum.unknown(name))
  Versions {
    original: branches.find(function, function.parameters),
    swapped: branches.find(function, roles.swap_inputs(function.parameters)),
    given: Conditions.always().assuming_all(counts) else panic("every count can be zero"),
  }
}

// Returns the original's branches for which swapping the candidates may not swap the outcome.
pub fn Versions.unmatched(self, roles: Roles) -> List<Branch> {
  claim every branch in @original { result.has(branch) or @swaps_outcome(branch, roles) }

  @original.filter(branch => not @has_match(branch, roles))
}

// A branch is matched by one with the same conditions and the swapped outcome. The two versions may
// divide the cases up differently, so it's also matched if it overlaps no branch with another
// outcome.
fn Versions.has_match(self, branch: Branch, roles: Roles) -> Bool {
  claim if result { @swaps_outcome(branch, roles) }

  expected = roles.swap_outcome(branch.ending.outcome)
  @swapped.any(other => other.ending.outcome == expected and other.when == branch.when)
    or @swapped.all(
      other => other.ending.outcome == expected or branch.when.contradict(other.when, @given)
    )
}

// For any counts that take this branch, swapping the candidates swaps the outcome.
pub spec fn Versions.swaps_outcome(self, branch: Branch, roles: Roles) -> Bool {
  every values: Values {
    if @given.hold(values) and branch.when.hold(values) and has_one_outcome(@swapped, values) {
      every other in @swapped {
        if other.when.hold(values) {
          other.ending.outcome == roles.swap_outcome(branch.ending.outcome)
        }
      }
    }
  }
}

// This is so for any real function's branches, since a call goes only one way.
spec fn has_one_outcome(all: [Branch], values: Values) -> Bool {
  every x in all {
    every y in all {
      if x.when.hold(values) and y.when.hold(values) { x.ending.outcome == y.ending.outcome }
    }
  }
}
