// Helpers for tests about a function `f`, whose inputs that start with a or b belong to A or B.
import big { Integer }
import ./roles { Roles }
import ./script { Script }

// What `f` can use from the rest of its file.
const helpers = """
  LIMIT = 3
  WEIGHTS = (2, -1, 0.5)
  def cmp(x, y): return (x > y) - (x < y)
  def same(x): return x
  def capped(x):
    if x > LIMIT: return LIMIT
    assert x >= 0
    return x
  """

// The body starts at line 2.
pub fn source(parameters: Str, body: Str) -> Text {
  "def f({parameters}):\n  {body.replace("\n", "\n  ")}\n{helpers}"
}

pub fn load(parameters: Str, body: Str) -> Script {
  Script.load(source(parameters, body), "f", by_sign: false, passed: [])
}

pub fn roles_of(script: Script) -> Roles {
  parameters = script.function().parameters
  var roles = Roles.new(parameters)
  for name in parameters {
    if name.strip_prefix("a") is some(rest) { roles.pair_inputs(name, "b{rest}") }
  }

  roles.pair_outcomes(:text("A"), :text("B"))
  roles.pair_outcomes(:text("a wins big"), :text("b wins big"))
  roles.pair_outcomes(:whole(Integer.from_int(1)), :whole(Integer.from_int(-1)))
  roles
}
