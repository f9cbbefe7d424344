// The parts of a result that belong to each candidate, and how to exchange them.
import ./model { Object }
import ./names { Names, only_names_change }
import ./pairing { Pairing }
import ./roles { RoleError }
import ./sums { Values }
import ./syntax { Constant }
import ./values { Value }

pub type Parts {
  names: Names,
  tallies: Pairing<Size>,  // positions in a returned tuple, and not in any tuple inside it
}

// The parts that --names and --tallies describe.
pub fn Parts.of(names: [(Text, Text)], tallies: [(Size, Size)]) -> Parts {
  // **The swap exchanges what was named, and nothing else.**
  claim if succeeds { result.exchange_just(names, tallies) }

  var parts = Parts { names: Names.of(names), tallies: Pairing() }
  for at, (first, second) in tallies {
    invariant parts.exchange_just(names, tallies[..at])

    if not parts.tallies.add(first, second) { fail RoleError.tally_repeated(first, second) }
  }

  parts
}

pub fn Parts.swap(self, constant: Constant) -> Constant {
  claim model.object_of(result) == @swapped(model.object_of(constant))

  renamed = @swap_names(constant)
  if renamed is :tuple(items) { :tuple(@swap_tallies(items)) } else { renamed }
}

fn Parts.swap_names(self, constant: Constant) -> Constant {
  claim model.object_of(result) == @renamed(model.object_of(constant))

  match constant {
    :text(text) => :text(@names.swap(text))
    :tuple(items) => :tuple(items.map(item => @swap_names(item)))
    :whole(_) | :fraction(_) | :truth(_) | :nothing => constant
  }
}

// The same swap, of a result that may hold calculated numbers.
pub fn Parts.swap_value(self, value: Value) -> Value {
  claim every values: Values { result.object(values) == @swapped(value.object(values)) }

  renamed = @swap_value_names(value)
  if renamed is :tuple(items) { :tuple(@swap_tallies(items)) } else { renamed }
}

fn Parts.swap_value_names(self, value: Value) -> Value {
  claim every values: Values { result.object(values) == @renamed(value.object(values)) }

  match value {
    :text(text) => :text(@names.swap_template(text))
    :tuple(items) => :tuple(items.map(item => @swap_value_names(item)))
    :whole(_) | :fraction(_, _) | :truth(_) | :nothing | :error => value
  }
}

fn Parts.swap_tallies<T: Copy>(self, items: [T]) -> List<T> {
  List.filled_by(items.size, at => {
    items[if @is_tally(at, items.size) { @tallies.partner(at) } else { at }]
  })
}

// An item is only a tally if the tuple has its partner too.
fn Parts.is_tally(self, at: Size, tuple_size: Size) -> Bool {
  @tallies.partners.get(at) is some(partner) and partner < tuple_size
}

pub fn Parts.names_in(self, value: Value) -> List<Text> {
  claim every values: Values {
    if result.size > 0 { @has_name(value.object(values)) }
  }

  match value {
    :text(text) => @names.found_in(text)
    :tuple(items) => items.flat_map(item => @names_in(item))
    :whole(_) | :fraction(_, _) | :truth(_) | :nothing | :error => []
  }
}

// Whether the swap is enough to show that this result favors nobody.
pub fn Parts.is_paired(self, value: Value) -> Bool {
  @is_all_tallies(value) or not @names_in(value).is_empty()
}

fn Parts.is_all_tallies(self, value: Value) -> Bool {
  :tuple(items) = value else return false
  for at in 0..items.size {
    if not @is_tally(at, items.size) { return false }
  }

  not items.is_empty()
}

pub spec fn Parts.exchange_just(self, names: [(Text, Text)], tallies: [(Size, Size)]) -> Bool {
  @names.exchange_just(names)
    and (every pair in tallies { @tallies.partners.get(pair.0) == pair.1 })
    and every at, _ in @tallies.partners {
      any pair in tallies { pair.0 == at or pair.1 == at }
    }
}

// What the swap makes of a real result.
pub spec fn Parts.swapped(self, object: Object) -> Object {
  :tuple(items) = object else return @renamed(object)
  :tuple(range_list(0, items.size).map(at => @renamed(items[@source(at, items.size)])))
}

// The position that an item of the swapped tuple comes from.
spec fn Parts.source(self, at: Int, size: Int) -> Int {
  if @tallies.partners.get(at) is some(partner) and partner < size { partner } else { at }
}

spec fn Parts.renamed(self, object: Object) -> Object {
  match object {
    :text(text) => :text(@names.swapped(text))
    :tuple(items) => :tuple(items.map(item => @renamed(item)))
    else => object
  }
}

// The result has a name, or is a tuple of nothing but tallies.
pub spec fn Parts.pairs(self, object: Object) -> Bool {
  @has_name(object)
    or (object is :tuple(items)
      and items.size > 0
      and every at in 0..items.size { @source(at, items.size) != at })
}

spec fn Parts.has_name(self, object: Object) -> Bool {
  match object {
    :text(text) => @names.are_in(text)
    :tuple(items) => items.any(item => @has_name(item))
    else => false
  }
}

pub proof fn swapped_twice(parts: Parts, constant: Constant) {
  claim parts.swapped(parts.swapped(model.object_of(constant))) == model.object_of(constant)

  if constant is :tuple(items) {
    prove every item in items {
      parts.renamed(parts.renamed(model.object_of(item))) == model.object_of(item)
    } by {
      renamed_twice(parts, item)
    }
  }
}

proof fn renamed_twice(parts: Parts, constant: Constant) {
  claim parts.renamed(parts.renamed(model.object_of(constant))) == model.object_of(constant)

  if constant is :text(text) { only_names_change(parts.names, text) }
  if constant is :tuple(items) {
    prove every item in items {
      parts.renamed(parts.renamed(model.object_of(item))) == model.object_of(item)
    } by {
      renamed_twice(parts, item)
    }
  }
}
