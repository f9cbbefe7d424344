// Whether two results are the same under some conditions, as f"Tie on {a}" and f"Tie on {b}" are
// when a == b.
import big { Integer }
import ./conditions { Conditions }
import ./sums { Sum, Values }
import ./templates { Slot, Template }
import ./values { Value }

// False only means that they weren't shown to be equal.
pub fn are_equal(left: Value, right: Value, when: Conditions, given: Conditions) -> Bool {
  claim every values: Values {
    if result and when.hold(values) and given.hold(values) {
      left.object(values) == right.object(values)
    }
  }

  match (left, right) {
    (:whole(x), :whole(y)) => when.make_equal(x.sum(), y.sum(), given)
    (:text(x), :text(y)) => are_same_text(x, y, when, given)
    (:tuple(x), :tuple(y)) if x.size == y.size => {
      for at, item in x {
        if not are_equal(item, y[at], when, given) { return false }
      }

      true
    }
    else => left == right
  }
}

// A calculated number in one may be fixed in the other, as `min(lead, 10)` is at a lead of 10.
fn are_same_text(x: Template, y: Template, when: Conditions, given: Conditions) -> Bool {
  claim every values: Values {
    if result and when.hold(values) and given.hold(values) { x.filled(values) == y.filled(values) }
  }

  var left = Unread { text: x.start, slots: x.slots }
  var right = Unread { text: y.start, slots: y.slots }
  loop {
    invariant every values: Values {
      if when.hold(values) and given.hold(values) and left.filled(values) == right.filled(values) {
        x.filled(values) == y.filled(values)
      }
    }

    shared = if left.text.size < right.text.size { left.text } else { right.text }
    left.text = left.text.strip_prefix(shared) else return false
    right.text = right.text.strip_prefix(shared) else return false
    if left.is_empty() and right.is_empty() { return true }

    (first, left_rest) = left.read_number() else return false
    (second, right_rest) = right.read_number() else return false
    if not when.make_equal(first, second, given) { return false }
    left = copy left_rest
    right = copy right_rest
  }
}

// The rest of a template, from some point on.
type Unread { text: Str, slots: [Slot] }

fn Unread.is_empty(self) -> Bool { @text.is_empty() and @slots.is_empty() }

const digits = ascii_set("0123456789")

// Returns the number that comes next, whether it's calculated or written out, and what follows it.
fn Unread.read_number(self) -> (Sum, Unread)? {
  claim every values: Values {
    if result is some((number, rest)) {
      @filled(values) == signed_decimal(number.value(values)) + rest.filled(values)
    }
  }

  if @text.is_empty() {
    slot = try @slots.first()
    return (slot.number, Unread { text: slot.after, slots: @slots[1..] })
  }

  end = @text.skip(if @text.starts_with("-") { 1 } else { 0 }, digits)
  number = try Integer.parse_decimal(@text[..end])
  (Sum.of(number), Unread { text: try @text.strip_prefix(number.decimal()), slots: @slots })
}

spec fn Unread.filled(self, values: Values) -> [u8] {
  @text.bytes + @slots.flat_map(slot => slot.filled(values))
}
