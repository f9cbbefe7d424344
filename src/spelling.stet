// A misspelled outcome or name would look like a bias. If the function gives neither of a pair,
// that's surely the cause, so it's refused. If it gives only one, it may really never let the other
// candidate win, so the report just says so.
import ./branches { Branch }
import ./given { Given }
import ./parts { Parts }
import ./syntax { Constant, Refusal }
import ./values { Value }

// What the command line expects to find in some result.
pub type Word = outcome(Constant) | name(Text)

Word is Shown {
  fn text(self) -> Text {
    match self {
      :outcome(constant) => "{constant}"
      :name(name) => name
    }
  }
}

pub fn Word.verb(self) -> Str {
  if self is :outcome(_) { "returns" } else { "names" }
}

// Returns each word that no branch gives, though some branch gives its partner.
pub fn missing_or_refuse(given: Given, all: [Branch]) -> List<Word> {
  pairs = given.outcomes.map(((first, second)) => (Word.outcome(first), Word.outcome(second)))
    + given.names.map(((first, second)) => (Word.name(first), Word.name(second)))

  var missing = List<Word>()
  for (first, second) in pairs {
    absent = [first, second].filter(word => not word.is_in(all, given.parts))
    if absent.size == 2 { fail never_does("{first.verb()} {first} or {second}", all) }
    missing.append(absent)
  }

  for (first, second) in given.tallies { check_tallies(first, second, all) }
  missing
}

fn Word.is_in(self, all: [Branch], parts: Parts?) -> Bool {
  match self {
    :outcome(constant) => {
      value = Value.of(constant)
      all.any(branch => branch.ending.value == value)
    }
    :name(name) =>
      parts is some(named) and all.any(branch => named.names_in(branch.ending.value).has(name))
  }
}

fn check_tallies(first: Size, second: Size, all: [Branch]) {
  last = max(first, second)
  if not all.any(branch => branch.ending.value is :tuple(items) and last < items.size) {
    fail never_does("returns a tuple with items {first} and {second}, counting from 0", all)
  }
}

fn never_does(what: Str, all: [Branch]) -> Refusal {
  others = Set.of(all.map(branch => branch.ending.summary())).keys().join(", or ")
  Refusal { line: none, message: "the function never {what}: it {others}" }
}
