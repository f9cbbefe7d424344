// Which inputs and outcomes belong to each candidate, and how to exchange them.
import ./branches { Outcome }
import ./model { Object }
import ./pairing { Pairing }
import ./parts { Parts, swapped_twice }
import ./sums { Values }
import ./syntax { Constant }
import ./values { Value }

pub type Roles {
  pub readonly parameters: List<Text>,
  inputs: Pairing<Int>,  // positions in `parameters`
  outcomes: Pairing<Constant>,
  pub readonly parts: Parts?,  // if there are any, they take the place of `outcomes`
}
  claim every _, partner in @inputs.partners { 0 <= partner < @parameters.size }

pub type RoleError =
  | no_such_input(Text)
  | input_repeated(Text, Text)
  | outcome_repeated(Constant, Constant)
  | not_one_word(Text)
  | name_repeated(Text, Text)
  | one_parameter(Text, Text)
  | parameter_repeated(Text)
  | tally_repeated(Int, Int)

RoleError is Shown {
  fn text(self) -> Text {
    match self {
      :no_such_input(name) => "the function has no parameter named {name}"
      :input_repeated(first, second) => "--inputs {first} {second} names a parameter again"
      :outcome_repeated(first, second) => "--outcomes {first} {second} names an outcome again"
      :not_one_word(name) => "a name has to be one word, of letters alone, and '{name}' isn't"
      :name_repeated(first, second) => "--names {first} {second} gives a name again"
      :one_parameter(first, second) => "--names {first} {second} passes only one of the two names"
      :parameter_repeated(name) => "the parameter {name} is named again in --names or --inputs"
      :tally_repeated(first, second) => "--tallies {first} {second} gives a position again"
    }
  }
}

// The roles that the command line describes.
pub fn Roles.of(
  parameters: [Text],
  inputs: [(Text, Text)],
  outcomes: [(Constant, Constant)],
  take parts: Parts?,
) -> Roles {
  // **The swap exchanges what was named, and nothing else.**
  claim if succeeds {
    result.parameters == parameters
      and result.exchanges_just_inputs(inputs)
      and identical(result.parts, old parts)
      and if result.parts is none { result.exchanges_just_outcomes(outcomes) }
  }

  var roles = Roles.new(parameters)
  for at, (first, second) in inputs {
    invariant roles.exchanges_just_inputs(inputs[..at]) and roles.exchanges_just_outcomes([])

    roles.pair_inputs(first, second)
  }

  for at, (first, second) in outcomes {
    invariant roles.exchanges_just_inputs(inputs) and roles.exchanges_just_outcomes(outcomes[..at])

    roles.pair_outcomes(first, second)
  }

  roles.parts = parts
  roles
}

pub fn Roles.new(take parameters: List<Text>) -> Roles {
  Roles { parameters, inputs: Pairing(), outcomes: Pairing(), parts: none }
}

pub fn Roles.pair_inputs(edit self, first: Str, second: Str) {
  left = @parameters.find(first) else fail RoleError.no_such_input(first)
  right = @parameters.find(second) else fail RoleError.no_such_input(second)
  if not @inputs.add(left, right) { fail RoleError.input_repeated(first, second) }
}

pub fn Roles.pair_outcomes(edit self, first: Constant, second: Constant) {
  claim if succeeds and @parts is none {
    @swap_outcome(:fixed(first)) == :fixed(second)
      and @swap_outcome(:fixed(second)) == :fixed(first)
  }

  if not @outcomes.add(first, second) { fail RoleError.outcome_repeated(first, second) }
}

// Gives each candidate what the other had. There's an item for each parameter.
pub fn Roles.swap_inputs<T: Copy>(self, inputs: [T]) -> List<T> {
  require inputs.size == @parameters.size
  claim @is_swap(inputs, result)

  List.filled_by(inputs.size, at => inputs[@inputs.partner(at)])
}

pub fn Roles.swap_outcome(self, outcome: Outcome) -> Outcome {
  claim (result is :error) == (outcome is :error)
  claim result.object() == @swapped(outcome.object())

  match outcome {
    :fixed(constant) if @parts is some(parts) => :fixed(parts.swap(constant))
    :fixed(constant) => :fixed(@partner_outcome(constant))
    :error => :error
  }
}

// The same swap, of a branch's result.
pub fn Roles.swap_value(self, value: Value) -> Value {
  claim every values: Values { result.object(values) == @swapped(value.object(values)) }

  if @parts is some(parts) { return parts.swap_value(value) }
  if value is :error { return :error }
  Value.of(@partner_outcome(value.as_constant() else panic("a calculated result was refused")))
}

fn Roles.partner_outcome(self, constant: Constant) -> Constant {
  claim if @parts is none {
    model.object_of(result) == @swapped(model.object_of(constant))
  }

  prove every entry in @outcomes.partners.entry_list() {
    if model.object_of(entry.key) == model.object_of(constant) { entry.key == constant }
  } by {
    model.same_constant(entry.key, constant)
  }

  @outcomes.partner(constant)
}

// An even report lists every result but these.
pub fn Roles.is_paired(self, value: Value) -> Bool {
  claim every values: Values {
    if result { @pairs(value.object(values)) }
  }

  if @parts is some(parts) { return parts.is_paired(value) }

  constant = value.as_constant() else return false
  partner = @partner_outcome(constant)
  proof model.same_constant(partner, constant)
  partner != constant
}

// The parameters that belong to neither candidate, such as a quorum.
pub fn Roles.shared_inputs(self) -> List<Text> {
  var shared = List<Text>()
  for at, name in @parameters {
    if @inputs.partner(at) == at { shared.push(name) }
  }

  shared
}

// What a call should give with the candidates swapped, if it gave this before.
pub spec fn Roles.swapped(self, object: Object) -> Object {
  if @parts is some(parts) { return parts.swapped(object) }

  pair = @outcomes.partners.entry_list().first_where(entry => model.object_of(entry.key) == object)
  if pair is some(entry) { model.object_of(entry.value) } else { object }
}

pub spec fn Roles.pairs(self, object: Object) -> Bool {
  if @parts is some(parts) { parts.pairs(object) } else { @swapped(object) != object }
}

// The position of the parameter that this one is exchanged with.
pub spec fn Roles.counterpart(self, at: Int) -> Int { @inputs.partners.get(at) else at }

pub spec fn Roles.is_swap<T: Exact>(self, inputs: [T], swapped: [T]) -> Bool {
  inputs.size == @parameters.size and swapped.size == inputs.size and every at in 0..inputs.size {
    inputs.get(@counterpart(at)) is some(other) and identical(swapped[at], other)
  }
}

pub spec fn Roles.exchanges_just_inputs(self, pairs: [(Text, Text)]) -> Bool {
  (every pair in pairs {
    @parameters.find(pair.0) is some(left)
      and @parameters.find(pair.1) is some(right)
      and left != right
      and @counterpart(left) == right
      and @counterpart(right) == left
  })
    and every at, name in @parameters {
      @counterpart(at) == at or any pair in pairs { pair.0 == name or pair.1 == name }
    }
}

pub spec fn Roles.exchanges_just_outcomes(self, pairs: [(Constant, Constant)]) -> Bool {
  (every pair in pairs {
    pair.0 != pair.1
      and @swap_outcome(:fixed(pair.0)) == :fixed(pair.1)
      and @swap_outcome(:fixed(pair.1)) == :fixed(pair.0)
  })
    and every constant: Constant {
      @swap_outcome(:fixed(constant)) == :fixed(constant)
        or any pair in pairs { pair.0 == constant or pair.1 == constant }
    }
}

// So the swap itself favors nobody, and it doesn't matter which candidate is named first.
pub proof fn swapping_twice_changes_nothing(roles: Roles, votes: [Int], outcome: Outcome) {
  require votes.size == roles.parameters.size
  claim roles.swap_inputs(roles.swap_inputs(votes)) == votes
  claim if roles.parts is none { roles.swap_outcome(roles.swap_outcome(outcome)) == outcome }

  // Exchanging names builds text, so this is about the calls that don't run out of memory.
  claim if roles.swap_outcome(outcome) returns once and roles.swap_outcome(once) returns twice {
    twice == outcome
  }

  if outcome is :fixed(constant) and roles.parts is some(parts) {
    swapped_twice(parts, constant)
    prove every twice: Constant {
      if model.object_of(twice) == model.object_of(constant) { twice == constant }
    } by {
      model.same_constant(twice, constant)
    }
  }
}
