// Decides whether a function is even, biased or undecided.
import ./branches { Branch }
import ./effort
import ./matching { Versions }
import ./roles { Roles }
import ./script { Script }
import ./search { Bias }
import ./shapes { ends_like }

pub type Verdict = even | biased | undecided

pub data Findings {
  biases: List<Bias>,
  undecided: List<Branch>,  // unmatched, with no example
}

pub fn Findings.verdict(self) -> Verdict {
  claim (result is :biased) == (@biases.size > 0)
  claim (result is :undecided) == (@biases.size == 0 and @undecided.size > 0)

  if not @biases.is_empty() {
    :biased
  } else if not @undecided.is_empty() {
    :undecided
  } else {
    :even
  }
}

pub fn judge(
  script: Script,
  versions: Versions,
  roles: Roles,
  max_votes: Size,
  time_to_match: Duration = effort.max_time,
) -> Findings {
  // **Nobody is wrongly cleared.**
  claim if succeeds and result.verdict() is :even {
    every branch in versions.original { versions.swaps_outcome(branch, roles) }
  }

  // **Nobody is accused without an example.**
  claim if succeeds {
    every bias in result.biases { bias.is_unequal_treatment(roles) }
  }

  // **No difference goes unreported.**
  claim if succeeds {
    every branch in versions.original {
      versions.swaps_outcome(branch, roles)
        or result.biases.any(bias => {
          ends_like(bias.original, branch.ending) or ends_like(bias.swapped, branch.ending)
        })
        or result.undecided.has(branch)
    }
  }

  // Each branch may have to be tried against every branch of the other version.
  unmatched = effort.limit_or_refuse(time: time_to_match, () => versions.unmatched(roles))
  biases = search.find_biases(script, roles, unmatched, max_votes)
  undecided = unmatched.filter(branch => not search.is_explained(branch.ending, biases))
  Findings { biases, undecided }
}
