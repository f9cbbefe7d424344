// Helpers for tests about a function `f`, whose inputs that start with a or b belong to A or B.
import ./roles { Roles }
import ./script { Script }

// The body starts at line 2.
pub fn load(parameters: Str, body: Str) -> Script {
  Script.load("def f({parameters}):\n  {body.replace("\n", "\n  ")}", "f")
}

pub fn roles_of(script: Script) -> Roles {
  parameters = script.function().parameters
  var roles = Roles.new(parameters)
  for name in parameters {
    if name.strip_prefix("a") is some(rest) { roles.pair_inputs(name, "b{rest}") }
  }

  roles.pair_outcomes(:text("A"), :text("B"))
  roles
}
