// The parts of a result that belong to each candidate, and how to exchange them.
import ./names { Names }
import ./syntax { Constant }
import ./values { Value }

pub type Parts { names: Names }

// The parts that --names describes.
pub fn Parts.of(names: [(Text, Text)]) -> Parts {
  var paired = Names()
  for (first, second) in names { paired.pair(first, second) }
  Parts { names: paired }
}

pub fn Parts.swap(self, constant: Constant) -> Constant {
  match constant {
    :text(text) => :text(@names.swap(text))
    :tuple(items) => :tuple(items.map(item => @swap(item)))
    :whole(_) | :fraction(_) | :truth(_) | :nothing => constant
  }
}

pub fn Parts.names_in(self, value: Value) -> List<Text> {
  match value {
    :text(text) =>
      @names.found_in(text.start) + text.slots.flat_map(slot => @names.found_in(slot.after))
    :tuple(items) => items.flat_map(item => @names_in(item))
    :whole(_) | :fraction(_, _) | :truth(_) | :nothing | :error => []
  }
}

// Whether the swap is enough to show that this result favors nobody.
pub fn Parts.is_paired(self, value: Value) -> Bool { not @names_in(value).is_empty() }
