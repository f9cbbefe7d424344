// Which inputs and outcomes belong to each candidate, and how to exchange them.
import ./branches { Outcome }
import ./syntax { Constant }

// Things in twos. Whatever isn't in a pair is its own partner.
type Pairing<T: Key + Copy + Owned> { partners: Map<T, T> = Map() }
  claim every item, partner in @partners { @partners.get(partner) == item }

fn Pairing.partner(self, item: T) -> T { @partners.get(item) else item }

// Returns false if the two are the same, or either already has a partner.
fn Pairing.add(edit self, first: T, second: T) -> Bool {
  if first == second or @partners.has(first) or @partners.has(second) { return false }

  @partners[first] = second
  @partners[second] = first
  true
}

pub type Roles {
  pub readonly parameters: List<Text>,
  inputs: Pairing<Int>,  // positions in `parameters`
  outcomes: Pairing<Constant>,
}
  claim every _, partner in @inputs.partners { 0 <= partner < @parameters.size }

pub type RoleError =
  | no_such_input(Text)
  | input_repeated(Text, Text)
  | outcome_repeated(Constant, Constant)

RoleError is Shown {
  fn text(self) -> Text {
    match self {
      :no_such_input(name) => "the function has no parameter named {name}"
      :input_repeated(first, second) => "--inputs {first} {second} names a parameter again"
      :outcome_repeated(first, second) => "--outcomes {first} {second} names an outcome again"
    }
  }
}

pub fn Roles.new(take parameters: List<Text>) -> Roles {
  Roles { parameters, inputs: Pairing {}, outcomes: Pairing {} }
}

pub fn Roles.pair_inputs(edit self, first: Str, second: Str) {
  left = @parameters.find(first) else fail RoleError.no_such_input(first)
  right = @parameters.find(second) else fail RoleError.no_such_input(second)
  if not @inputs.add(left, right) { fail RoleError.input_repeated(first, second) }
}

pub fn Roles.pair_outcomes(edit self, first: Constant, second: Constant) {
  claim if succeeds {
    @swap_outcome(:fixed(first)) == :fixed(second)
      and @swap_outcome(:fixed(second)) == :fixed(first)
  }

  if not @outcomes.add(first, second) { fail RoleError.outcome_repeated(first, second) }
}

// Gives each candidate what the other had. There's an item for each parameter.
pub fn Roles.swap_inputs<T: Copy>(self, inputs: [T]) -> List<T> {
  require inputs.size == @parameters.size

  List.filled_by(inputs.size, at => inputs[@inputs.partner(at)])
}

pub fn Roles.swap_outcome(self, outcome: Outcome) -> Outcome {
  match outcome {
    :fixed(constant) => :fixed(@outcomes.partner(constant))
    :error => :error
  }
}

// The parameters that belong to neither candidate, such as a quorum.
pub fn Roles.shared_inputs(self) -> List<Text> {
  var shared = List<Text>()
  for at, name in @parameters {
    if @inputs.partner(at) == at { shared.push(name) }
  }

  shared
}

// So the swap itself favors nobody, and it doesn't matter which candidate is named first.
pub proof fn swapping_twice_changes_nothing(roles: Roles, votes: [Int], outcome: Outcome) {
  require votes.size == roles.parameters.size
  claim roles.swap_inputs(roles.swap_inputs(votes)) == votes
  claim roles.swap_outcome(roles.swap_outcome(outcome)) == outcome
}
