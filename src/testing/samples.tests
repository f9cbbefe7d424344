// Helpers for tests about a function `f`, whose inputs that start with a or b belong to A or B.
import big { Integer }
import ../parts { Parts }
import ../roles { Roles }
import ../script { Script }

// What `f` can use from the rest of its file.
const helpers = """
  LIMIT = 3
  WEIGHTS = (2, -1, 0.5)
  def cmp(x, y): return (x > y) - (x < y)
  def same(x): return x
  def capped(x):
    if x > LIMIT: return LIMIT
    assert x >= 0
    return x
  """

// The body starts at line 2.
pub fn source(parameters: Str, body: Str) -> Text {
  "def f({parameters}):\n  {body.replace("\n", "\n  ")}\n{helpers}"
}

pub fn load(parameters: Str, body: Str) -> Script {
  Script.load(source(parameters, body), "f", by_sign: false, passed: [])
}

pub fn roles_of(script: Script) -> Roles {
  parameters = script.function().parameters
  var roles = Roles.of(parameters, input_pairs(parameters), [], none)
  roles.pair_outcomes(:text("A"), :text("B"))
  roles.pair_outcomes(:text("a wins big"), :text("b wins big"))
  roles.pair_outcomes(:whole(Integer.from_int(1)), :whole(Integer.from_int(-1)))
  roles
}

// The roles with `--names A B`, and these tallies.
pub fn named_roles_of(script: Script, tallies: [(Size, Size)] = []) -> Roles {
  parameters = script.function().parameters
  Roles.of(parameters, input_pairs(parameters), [], Parts.of([("A", "B")], tallies))
}

fn input_pairs(parameters: [Text]) -> List<(Text, Text)> {
  parameters.filter_map(name => (copy name, "b{try name.strip_prefix("a")}"))
}
