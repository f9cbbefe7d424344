// Tries small elections in Python, to find ones in which the candidates are treated unequally.
import ./branches { Branch, Ending }
import ./roles { Roles }
import ./script { Run, Script, Scripts }
import ./shapes { Shape, Suspects, is_example_of }

// Two real calls of the function, and the shapes of the branches that they took.
pub data Bias { original: Run, swapped: Run, shapes: (Shape, Shape) }

// The candidates were swapped, and the outcome wasn't. The claims use this and the search uses
// `is_genuine`, so that one slip can't change both.
pub spec fn Bias.is_unequal_treatment(self, roles: Roles) -> Bool {
  are_unequal(@original, @swapped, roles)
}

spec fn are_unequal(original: Run, swapped: Run, roles: Roles) -> Bool {
  roles.is_swap(original.votes, swapped.votes)
    and swapped.outcome != roles.swap_outcome(original.outcome)
}

fn is_genuine(original: Run, swapped: Run, roles: Roles) -> Bool {
  claim result == are_unequal(original, swapped, roles)

  swapped.votes == roles.swap_inputs(original.votes)
    and swapped.outcome != roles.swap_outcome(original.outcome)
}

// By default, the search is a few seconds' work.
const default_elections = 250_000

const batch_size = 500

// Returns the largest total of votes that keeps the search to its default size.
pub fn default_max_votes(inputs: Size) -> Size {
  require inputs > 0

  var total = 0, elections = 1
  loop {
    elections = elections * (total + 1 + inputs) / (total + 1)  // The number up to the next total
    if elections > default_elections { return total }
    total += 1
  }
}

// Tries each election whose counts add up to `max_votes` or less, from the smallest up. Returns the
// first example for each shape, and stops once there's one for every unmatched branch.
pub fn find_biases(
  script: Script,
  roles: Roles,
  unmatched: [Branch],
  max_votes: Size,
) -> List<Bias> {
  claim every bias in result { bias.is_unequal_treatment(roles) }

  // Both of an example's calls were really made.
  claim every bias in result { was_run(bias.original) and was_run(bias.swapped) }

  claim every bias in result {
    is_example_of(bias.original, bias.shapes.0) and is_example_of(bias.swapped, bias.shapes.1)
  }

  suspects = Suspects.of(unmatched, roles)
  var biases = List<Bias>(), shown = Set<Shape>(), votes = List.filled(roles.parameters.size, 0)
  while votes.sum() <= max_votes and not suspects.are_among(shown) {
    elections = next_batch(edit votes, roles, max_votes)
    originals = script.run(elections)
    mirrors = script.run(elections.map(election => roles.swap_inputs(election)))
    for at, original in originals {
      swapped = mirrors[at]
      if not is_genuine(original, swapped, roles) { continue }

      // This is much quicker than finding the branches that the calls took.
      possible = suspects.possible_shapes(original) + suspects.possible_shapes(swapped)
      if possible.all(shape => shown.has(shape)) { continue }

      shapes = (suspects.shape_of(original), suspects.shape_of(swapped))
      if shown.has(shapes.0) and shown.has(shapes.1) { continue }

      shown.extend([shapes.0, shapes.1])
      biases.push(Bias { original, swapped, shapes })
    }
  }

  biases
}

pub spec fn was_run(run: Run) -> Bool {
  any Scripts.run(_, _) returned runs { runs.has(run) }
}

pub fn is_explained(ending: Ending, biases: [Bias]) -> Bool {
  shape = Shape.of(ending)
  biases.any(bias => bias.shapes.0 == shape or bias.shapes.1 == shape)
}

// An election is tried together with its mirror image, so this lists only one of the two.
fn next_batch(edit votes: List<Int>, roles: Roles, max_votes: Size) -> List<List<Int>> {
  var elections = List<List<Int>>()
  while elections.size < batch_size and votes.sum() <= max_votes {
    if votes >= roles.swap_inputs(votes) { elections.push(copy votes) }
    advance(edit votes)
  }

  elections
}

// Moves on to the next way to share out the same total, as from [2, 0] to [1, 1] and [0, 2], or
// else to the first way to share out one more vote.
fn advance(edit votes: List<Int>) {
  require votes.size > 0

  moved = replace(edit votes[votes.size - 1], 0) + 1
  if votes.find_last_where(count => count > 0) is some(at) {
    votes[at] -= 1
    votes[at + 1] = moved
  } else {
    votes[0] = moved
  }
}
