import ./script { Scripts }

fn literal(code: Str) -> Constant { Scripts.parse_literal(code) else panic("a literal") }

fn sample() -> Parts { Parts.of([("A", "B")], [(1, 0), (2, 4)]) }

test "tallies change places if the result has both, and names are exchanged in them too" {
  (original, swapped) = each(
    ("(1, 2)", "(2, 1)"),
    ("(1,)", "(1,)"),
    ("()", "()"),
    ("'AB'", "'AB'"),
    ("(1, 2, 3, 4)", "(2, 1, 3, 4)"),
    ("(1, 2, 3, 4, 5, 6)", "(2, 1, 5, 4, 3, 6)"),
    ("((1, 2), ('A won', None))", "(('B won', None), (1, 2))"),
    ("((1, 2),)", "((1, 2),)"),
  )
  expect sample().swap(literal(original)) == literal(swapped)
  expect sample().swap(literal(swapped)) == literal(original)
  expect sample().swap_value(Value.of(literal(original))) == Value.of(literal(swapped))
}

test "a result is paired if it has a name, or is nothing but tallies" {
  expect sample().is_paired(Value.of(literal(each("(1, 2)", "'A'", "(0, 0, (('B won',),))"))))
  unpaired = each("()", "(1,)", "(1, 2, 3)", "(1, 2, 3, 4, 5)", "((1, 2),)", "'AB'", "1", "None")
  expect not sample().is_paired(Value.of(literal(unpaired)))
  expect not sample().is_paired(:error)
}
