import ./testing/samples
import ./script { Script }

// The body starts at line 2.
fn line_in(body: Str) -> Int? { find(samples.load("a, b", body).function())?.line }

test "the floats of an ordinary count can't overflow" {
  body = each(
    "x = round(100 * a / (a + b + 1e-9), 2) / 0.01",
    "x = (a / (a + b) - 0.5) * (b / (a + b) - 0.5) / (a * b / (a + b) / (a + b))",
    "x = sum([a * WEIGHTS[2], b / 0.3, 1.5]) // 0.1 % 7",
    "best = 1e308\nx = min(best, a / 2, -1e308) < best",
    "x = a * 1{"0".repeat(400)} // 3",
    "x = a * 1e280",
  )
  expect line_in(body) is none
}

// For each of these there are counts below 2^63 with which Python overflows.
test "a float that can overflow is found, with its line" {
  expression = each(
    "a * 1e290",
    "a / 1e-290",
    "a // 1e-290",
    "1e290 / (1 / a)",
    "1e290 // round(1 / a, 30)",
    "1e10 / (1e-150 * 1e-150)",
    "1e10 / (1e-300 % 1)",
    "(-1 % 1e300) * a",
    "int(1e300) * a / 1",
    "0.0 * (a * 1{"0".repeat(300)})",
    "1 / 3 // (a * 1{"0".repeat(300)})",
    "8e307 + 8e307 - -8e307",
    "sum((8e307, 8e307, 8e307))",
    "round(1.7e308, -308)",
    "(a > 0) * (a in (1, b)) * True * 1e300 * a",
  )
  statement = each(
    "x = X",
    "return X",
    "if X: pass",
    "if b: x = (0, X)",
    "assert 0 < X",
    "x = X < 0",
    "x = (0, 1)[X > 0]",
    "x = 0 if X else 1",
    "x = same(X)",
    "print('x', 0, X)",
    "print(f'\{X:.1f}')",
  )
  expect line_in("pass\n{statement.replace("X", "({expression})")}") == 3
}

test "a large number is followed to where it overflows" {
  setting = each(
    "x = 1e300",
    "y = x = 1e300",
    "y, (x,) = 0, (1e300,)",
    "if b: x = 1e300",
    "x = 1e300\nif b: x = 0",
    "x = 0\nif b: pass\nelse: x = 1e300",
    "x = same(1e300)",
    "x = 1e300 if b else 0",
    "x = 0 if b else 1e300",
    "x = b or 1e300",
    "x = max(0, abs(-1e300))",
    "x = (0, 1e300)[1]",
  )
  expect line_in("{setting}\nx *= a") == 2 + setting.lines().size
}

test "a large number is followed out of a helper, from any of its blocks" {
  // Each of these runs X if n is 2.
  forms: List<Text> = [
    "if n > 1:\n  X",
    "if n > 1:\n  X\nelse: return 1",
    "if n < 2: return 1\nelse:\n  X",
    "if n < 2: return 1\nelif n == 2:\n  X\nelse: return 0",
  ]
  var block: Text = each("return 1e300", "x = 1e300", "return large()")
  for _ in 0..each(0, 1, 2) {
    block = each(forms).replace("X", block.replace("\n", "\n  "))
  }

  source = """
    def f(a, b): return a * weight(b)
    def large(): return 1e300
    def weight(n):
      x = 0
      {block.replace("\n", "\n  ")}
      return x
    """
  script = Script.load(source, "f", by_sign: false, passed: [])
  expect "{script.run([[1 << 62, 2]])[0].outcome}" == "returns inf"
  expect find(script.function())?.line == 1
}

test "a number that may be too long to write is found, and no shorter one" {
  zeros = each(0, 400, 4281, 4282)
  writes = each(
    "return str(x)",
    "return f'\{-x}'",
    "print(b, x)",
    "print((0, (-x,)))",
    "print(f'\{x, 0}')",
  )
  script = samples.load("a, b", "x = a * 1{"0".repeat(zeros)}\n{writes}")
  raises = script.run([[Int.max_value(), 0]])[0].outcome is :error
  expect raises == (zeros == 4282)
  expect find(script.function()) == if raises { Overflow { line: 3, danger: :text } } else { none }
}

test "a whole number that may be too large to print with a format is found" {
  zeros = each(0, 288, 290, 4282)
  format = each(".0f", ".1%")
  script = samples.load("a, b", "x = a * 1{"0".repeat(zeros)}\nprint(f'\{x:{format}}')")
  raises = script.run([[Int.max_value(), 0]])[0].outcome is :error
  expect raises == (zeros >= 290)
  expect find(script.function()) == if raises { Overflow { line: 3, danger: :float } } else { none }
}

test "rounding a whole number to places doesn't bring it nearer to overflowing" {
  use = each("str(X * 1{"0".repeat(4281)})", "a * 1e280 / X", "a * 1e290 / X")
  expect line_in("x = {use.replace("X", "round(a, 1)")}") == line_in("x = {use.replace("X", "a")}")
}
