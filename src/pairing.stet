// Things in twos. Whatever isn't in a pair is its own partner.
pub type Pairing<T: Key + Copy + Owned> { pub readonly partners: Map<T, T> }
  claim every item, partner in @partners { partner != item and @partners.get(partner) == item }

pub fn Pairing.new() -> Pairing<T> { Pairing { partners: Map() } }

pub fn Pairing.partner(self, item: T) -> T { @partners.get(item) else item }

// Returns false if the two are the same, or either already has a partner.
pub fn Pairing.add(edit self, first: T, second: T) -> Bool {
  if first == second or @partners.has(first) or @partners.has(second) { return false }

  @partners[first] = second
  @partners[second] = first
  true
}
