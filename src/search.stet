// Tries small elections in Python, to find ones in which the candidates are treated unequally.
import ./branches { Ending }
import ./roles { Roles }
import ./script { Run, Script, Scripts }

// Two real calls of the function.
pub data Bias { original: Run, swapped: Run }

// The candidates were swapped, and the outcome wasn't. The claims use this and the search uses
// `is_genuine`, so that one slip can't change both.
pub spec fn Bias.is_unequal_treatment(self, roles: Roles) -> Bool {
  roles.is_swap(@original.votes, @swapped.votes)
    and @swapped.outcome != roles.swap_outcome(@original.outcome)
}

fn Bias.is_genuine(self, roles: Roles) -> Bool {
  claim result == @is_unequal_treatment(roles)

  @swapped.votes == roles.swap_inputs(@original.votes)
    and @swapped.outcome != roles.swap_outcome(@original.outcome)
}

pub fn Bias.explains(self, ending: Ending) -> Bool {
  @original.ending() == ending or @swapped.ending() == ending
}

// By default, the search is a few seconds' work.
const default_elections = 250_000

const batch_size = 500

// Returns the largest total of votes that keeps the search to its default size.
pub fn default_max_votes(inputs: Size) -> Size {
  require inputs > 0

  var total = 0, elections = 1
  loop {
    elections = elections * (total + 1 + inputs) / (total + 1)  // The number up to the next total
    if elections > default_elections { return total }
    total += 1
  }
}

// Tries each election whose counts add up to `max_votes` or less, from the smallest up. Returns the
// first example for each ending, and stops once there's one for every suspect.
pub fn find_biases(
  script: Script,
  roles: Roles,
  suspects: [Ending],
  max_votes: Size,
) -> List<Bias> {
  claim every bias in result { bias.is_unequal_treatment(roles) }

  // Both of an example's calls were really made.
  claim every bias in result { was_run(bias.original) and was_run(bias.swapped) }

  var biases = List<Bias>(), votes = List.filled(roles.parameters.size, 0)
  while votes.sum() <= max_votes and not suspects.all(ending => is_explained(ending, biases)) {
    invariant every bias in biases { bias.is_unequal_treatment(roles) }

    elections = next_batch(edit votes, roles, max_votes)
    originals = script.run(elections)
    swapped = script.run(elections.map(election => roles.swap_inputs(election)))
    for at, original in originals {
      bias = Bias { original, swapped: swapped[at] }
      if not bias.is_genuine(roles) { continue }
      if is_explained(original.ending(), biases) and is_explained(bias.swapped.ending(), biases) {
        continue
      }

      biases.push(bias)
    }
  }

  biases
}

pub spec fn was_run(run: Run) -> Bool {
  any Scripts.run(_, _) returned runs { runs.has(run) }
}

pub fn is_explained(ending: Ending, biases: [Bias]) -> Bool {
  biases.any(bias => bias.explains(ending))
}

// An election is tried together with its mirror image, so this lists only one of the two.
fn next_batch(edit votes: List<Int>, roles: Roles, max_votes: Size) -> List<List<Int>> {
  var elections = List<List<Int>>()
  while elections.size < batch_size and votes.sum() <= max_votes {
    if votes >= roles.swap_inputs(votes) { elections.push(copy votes) }
    advance(edit votes)
  }

  elections
}

// Moves on to the next way to share out the same total, as from [2, 0] to [1, 1] and [0, 2], or
// else to the first way to share out one more vote.
fn advance(edit votes: List<Int>) {
  require votes.size > 0

  moved = replace(edit votes[votes.size - 1], 0) + 1
  if votes.find_last_where(count => count > 0) is some(at) {
    votes[at] -= 1
    votes[at + 1] = moved
  } else {
    votes[0] = moved
  }
}
