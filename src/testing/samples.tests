// Helpers for tests about a function `f`, whose inputs that start with a or b belong to A or B.
import big { Integer }
import ../branches { Branch }
import ../matching { Versions }
import ../parts { Parts }
import ../roles { Roles }
import ../script { Script }
import ../verdict { Findings }

// What `f` can use from the rest of its file.
const helpers = """
  LIMIT = 3
  WEIGHTS = (2, -1, 0.5)
  def cmp(x, y): return (x > y) - (x < y)
  def same(x): return x
  def capped(x):
    if x > LIMIT: return LIMIT
    assert x >= 0
    return x
  """

// The body starts at line 2.
pub fn source(parameters: Str, body: Str) -> Text {
  "def f({parameters}):\n  {body.replace("\n", "\n  ")}\n{helpers}"
}

pub fn load(parameters: Str, body: Str) -> Script {
  Script.load(source(parameters, body), "f", by_sign: false, passed: [])
}

pub fn roles_of(script: Script) -> Roles {
  parameters = script.function().parameters
  var roles = Roles.of(parameters, input_pairs(parameters), [], none)
  roles.pair_outcomes(:text("A"), :text("B"))
  roles.pair_outcomes(:text("a wins big"), :text("b wins big"))
  roles.pair_outcomes(:whole(Integer.from_int(1)), :whole(Integer.from_int(-1)))
  roles
}

// The roles with `--names A B --tallies 2 3`.
fn named_roles_of(script: Script) -> Roles {
  parameters = script.function().parameters
  Roles.of(parameters, input_pairs(parameters), [], Parts.of([("A", "B")], [(2, 3)]))
}

fn input_pairs(parameters: [Text]) -> List<(Text, Text)> {
  parameters.filter_map(name => (copy name, "b{try name.strip_prefix("a")}"))
}

// A function that's been read and given its roles, with its branches before and after the swap.
pub data Sample { script: Script, roles: Roles, versions: Versions }

pub fn Sample.new(take script: Script, has_names: Bool = false) -> Sample {
  roles = if has_names { named_roles_of(script) } else { roles_of(script) }
  Sample { versions: Versions.of(script.function(), roles), script, roles }
}

pub fn Sample.unmatched(self) -> List<Branch> { @versions.unmatched(@roles) }

pub fn Sample.judge(self, max_votes: Size) -> Findings {
  verdict.judge(@script, @versions, @roles, max_votes)
}
