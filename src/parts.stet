// The parts of a result that belong to each candidate, and how to exchange them.
import ./names { Names }
import ./pairing { Pairing }
import ./roles { RoleError }
import ./syntax { Constant }
import ./values { Value }

pub type Parts {
  names: Names,
  tallies: Pairing<Size>,  // positions in a returned tuple, and not in any tuple inside it
}

// The parts that --names and --tallies describe.
pub fn Parts.of(names: [(Text, Text)], tallies: [(Size, Size)]) -> Parts {
  var parts = Parts { names: Names(), tallies: Pairing() }
  for (first, second) in names { parts.names.pair(first, second) }
  for (first, second) in tallies {
    if not parts.tallies.add(first, second) { fail RoleError.tally_repeated(first, second) }
  }

  parts
}

pub fn Parts.swap(self, constant: Constant) -> Constant {
  renamed = @swap_names(constant)
  if renamed is :tuple(items) { :tuple(@swap_tallies(items)) } else { renamed }
}

fn Parts.swap_names(self, constant: Constant) -> Constant {
  match constant {
    :text(text) => :text(@names.swap(text))
    :tuple(items) => :tuple(items.map(item => @swap_names(item)))
    :whole(_) | :fraction(_) | :truth(_) | :nothing => constant
  }
}

fn Parts.swap_tallies<T: Copy>(self, items: [T]) -> List<T> {
  List.filled_by(items.size, at => {
    items[if @is_tally(at, items.size) { @tallies.partner(at) } else { at }]
  })
}

// An item is only a tally if the tuple has its partner too.
fn Parts.is_tally(self, at: Size, tuple_size: Size) -> Bool {
  @tallies.partners.get(at) is some(partner) and partner < tuple_size
}

pub fn Parts.names_in(self, value: Value) -> List<Text> {
  match value {
    :text(text) =>
      @names.found_in(text.start) + text.slots.flat_map(slot => @names.found_in(slot.after))
    :tuple(items) => items.flat_map(item => @names_in(item))
    :whole(_) | :fraction(_, _) | :truth(_) | :nothing | :error => []
  }
}

// Whether the swap is enough to show that this result favors nobody.
pub fn Parts.is_paired(self, value: Value) -> Bool {
  @is_all_tallies(value) or not @names_in(value).is_empty()
}

fn Parts.is_all_tallies(self, value: Value) -> Bool {
  :tuple(items) = value else return false
  for at in 0..items.size {
    if not @is_tally(at, items.size) { return false }
  }

  not items.is_empty()
}
