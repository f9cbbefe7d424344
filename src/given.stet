// The results and names that the command line gives to each candidate.
import ./names
import ./parts { Parts }
import ./script { PassedName, Scripts }
import ./syntax { Constant }

pub data Given {
  outcomes: List<(Constant, Constant)>,
  names: List<(Text, Text)>,
  tallies: List<(Size, Size)>,
  parts: Parts?,             // the swap of the names and tallies, unless there are outcomes
  passed: List<PassedName>,  // the parameters that get a name in each call
}

// The arguments are the pairs of --inputs, --outcomes, --names and --tallies.
pub fn Given.read(
  inputs: [(Text, Text)],
  outcomes: [(Text, Text)],
  written_names: [(Text, Text)],
  tallies: [(Size, Size)],
) -> Given {
  (name_pairs, passed) = names.read_pairs(written_names, inputs)
  Given {
    outcomes: outcomes.map(((first, second)) => (parse_outcome(first), parse_outcome(second))),
    parts: if outcomes.is_empty() { Parts.of(name_pairs, tallies) } else { none },
    names: name_pairs,
    tallies,
    passed,
  }
}

// A word that isn't a Python literal is a string, so that `A` needs no quotes.
fn parse_outcome(word: Str) -> Constant { Scripts.parse_literal(word) else :text(word) }
