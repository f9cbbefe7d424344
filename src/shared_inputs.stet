// A parameter that belongs to neither candidate is taken for a whole number. If the script compares
// it with text or None, it's meant to hold something else, and whole numbers would hide what it
// does.
import ./syntax { Refusal }
import ./values { Value }

// For `left == right` or `left != right`.
pub fn check_equality(left: Value, right: Value, line: Int) {
  match (left, right) {
    (:shared(name), :text(_) | :nothing) | (:text(_) | :nothing, :shared(name)) => {
      message = "`{name}` is taken for a whole number, so it can't be compared with text or None"
      fail Refusal { line, message }
    }
    (:tuple(x), :tuple(y)) => for at in 0..min(x.size, y.size) {
      check_equality(x[at], y[at], line)
    }
    else => {}
  }
}

// For `item in group`.
pub fn check_membership(item: Value, group: Value, line: Int) {
  :tuple(members) = group else return check_equality(item, group, line)
  for member in members { check_equality(item, member, line) }
}
