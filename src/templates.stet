// Text that may hold numbers which depend on the vote counts, such as f"Alice wins by {a - b}".
import ./sums { Sum, Values }

// A calculated number, and the text from there to the next one.
pub data Slot { number: Sum, after: Text }

// Fixed text is always joined up, so a word is in one piece however it was built.
pub data Template { start: Text, slots: List<Slot> = [] }

pub fn Template.of_number(number: Sum) -> Template {
  claim every values: Values {
    result.filled(values) == signed_decimal(number.value(values))
  }

  if number.as_constant() is some(fixed) { return Template { start: fixed.decimal() } }
  Template { start: "", slots: [Slot { number, after: "" }] }
}

// Returns none if the text holds a calculated number.
pub fn Template.as_fixed(self) -> Str? {
  if @slots.is_empty() { @start } else { none }
}

pub fn Template.plus(self, other: Template) -> Template {
  claim every values: Values {
    result.filled(values) == @filled(values) + other.filled(values)
  }

  last = @slots.last() else return Template { start: @start + other.start, slots: other.slots }
  joint = Slot { number: last.number, after: last.after + other.start }
  Template { start: @start, slots: @slots[..@slots.size - 1] + [joint] + other.slots }
}

// The text, with `mark` in place of each calculated number.
pub fn Template.marked(self, mark: Str) -> Text {
  @start + @slots.map(slot => mark + slot.after).join("")
}

// What the text is, for these counts.
pub spec fn Template.filled(self, values: Values) -> [u8] {
  @start.bytes + @slots.flat_map(slot => slot.filled(values))
}

pub spec fn Slot.filled(self, values: Values) -> [u8] {
  signed_decimal(@number.value(values)) + @after.bytes
}
