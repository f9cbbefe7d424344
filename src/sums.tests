import random
import ./plain_python { PlainPython }

type Name = a | b | c
type Small = Int where -4 <= it <= 4
data Piece { factor: Small, first: Name?, second: Name? }

fn Piece.sum(self) -> Sum {
  var sum = Sum.of_int(@factor)
  if @first is some(name) { sum = sum.times(Sum.unknown(name.name)) }
  if @second is some(name) { sum = Sum.unknown(name.name).times(sum) }
  sum
}

fn add_up(pieces: [Piece]) -> Sum {
  var sum = Sum.of_int(0)
  for piece in pieces { sum = sum.plus(piece.sum()) }
  sum
}

// Works a sum out for these values of a, b and c.
fn Sum.at(self, numbers: [Small; 3]) -> Int {
  var answer = @constant.to_int() else panic("small")
  for term in @terms {
    var part = term.coefficient.to_int() else panic("small")
    for name in term.product {
      part *= numbers[Int(Name.from_name(name) else panic("a name"))]
    }

    answer += part
  }

  answer
}

test "like terms are merged and printed in order" {
  a = Sum.unknown("a")
  b = Sum.unknown("b")
  expect "{b.plus(Sum.of_int(1)).plus(a).plus(a)}" == "2*a + b + 1"
  expect "{b.minus(a).minus(Sum.of_int(1))}" == "-a + b - 1"
  expect "{a.plus(b).times(a.minus(b))}" == "a*a - b*b"
  expect "{a.minus(a)}" == "0"
}

test "numbers don't overflow" {
  large = Sum.of_int(1 << 62)
  expect "{large.times(large).times(Sum.unknown("a"))}"
    == "21267647932558653966460912964485513216*a"
}

test "the order of the terms doesn't matter" (pieces: List<Piece>, seed: u64) {
  var shuffled = pieces, rng = random.new(seed)
  rng.shuffle(edit shuffled)
  expect add_up(shuffled) == add_up(pieces)
}

test "arithmetic agrees with plain numbers" (x: List<Piece>, y: List<Piece>, numbers: [Small; 3]) {
  left = add_up(x)
  right = add_up(y)
  expect left.plus(right).at(numbers) == left.at(numbers) + right.at(numbers)
  expect left.minus(right).at(numbers) == left.at(numbers) - right.at(numbers)
  expect left.times(right).at(numbers) == left.at(numbers) * right.at(numbers)
  expect left.times(right) == right.times(left)
}

// A quotient or a float is known only by its text, so the text has to mean just what the sum does.
test "an operand's text is the sum in Python, on either side of an operator" (
  pieces: List<Piece>,
  numbers: [Small; 3],
) {
  for sum in [add_up(pieces)] + pieces.map(piece => piece.sum()) {
    operand = sum.operand_text()
    value = "({sum.at(numbers)})"
    forms: List<Str> = ["1000 // X", "X // 7", "1000 - X", "0.5 / X"]
    source = "a, b, c = {numbers[0]}, {numbers[1]}, {numbers[2]}"
    expect PlainPython.evaluate(source, forms.map(form => form.replace("X", operand)))
      == PlainPython.evaluate(source, forms.map(form => form.replace("X", value)))
  }
}
