// The part of Python that the checker understands. script_jobs/translating.py builds these from
// Python's ast.
import big { Integer }
import unicode

pub type Constant =
  | whole(Integer)
  | fraction(Text)  // a float, as Python writes it
  | truth(Bool)
  | text(Text)
  | nothing
  | tuple(List<Constant>)

// A constant prints as Python would write it.
Constant is Shown {
  fn text(self) -> Text {
    match self {
      :whole(number) => number.decimal()
      :fraction(code) => code
      :truth(is_true) => if is_true { "True" } else { "False" }
      :text(text) => "'{text.char_list().map(char => escaped(char)).join("")}'"
      :nothing => "None"
      :tuple(items) => tuple_text(items.map(item => "{item}"))
    }
  }
}

// A character between single quotes, as Python's repr writes it.
fn escaped(char: Char) -> Text {
  code = Int(char)
  match char {
    '\\' | '\'' => "\\{char}"
    '\n' => `\n`
    '\r' => `\r`
    '\t' => `\t`
    _ if unicode.is_printable(char) => "{char}"
    _ if code <= 0xff => "\\x{code.hex(2)}"
    _ if code <= 0xffff => "\\u{code.hex(4)}"
    else => "\\U{code.hex(8)}"
  }
}

pub fn tuple_text(items: [Text]) -> Text {
  "({items.join(", ")}{if items.size == 1 { "," } else { "" }})"
}

pub table Operator | symbol: Str | divides: Bool {
  add              | "+"         | false
  subtract         | "-"         | false
  multiply         | "*"         | false
  divide           | "/"         | true
  floor_divide     | "//"        | true
  remainder        | "%"         | true
}

pub type Relation = less | at_most | equal | not_equal | at_least | greater

// `is_in` is the operator `in`. It and `Expression.comparison` have a line, as shared_inputs.stet
// refuses a comparison at its own line. Other code is refused at its statement's first line.
pub type Builtin = abs | min | max | sum | int | round | str | is_in(line: Int)

pub data Step { operator: Operator, operand: Expression }

pub type Expression =
  | constant(Constant)
  | variable(Text)
  | tuple(List<Expression>)
  | item(tuple: Expression, position: Expression)
  | arithmetic(first: Expression, steps: List<Step>)  // worked out from left to right
  | comparison(left: Expression, relation: Relation, right: Expression, line: Int)
  | builtin(function: Builtin, arguments: List<Expression>)
  | call(helper: Function, arguments: List<Expression>)
  | all_of(List<Expression>)  // `and`
  | any_of(List<Expression>)  // `or`
  | choice(condition: Expression, yes: Expression, no: Expression)

// What's on the left of an `=`.
pub type Target = variable(Text) | tuple(List<Target>)

pub type Action =
  | assign(targets: List<Target>, value: Expression)
  | fork(condition: Expression, yes: List<Statement>, no: List<Statement>)
  | give(Expression)  // `return`
  | throw             // `raise`
  | skip              // `pass`
  // One of a print's values, which matters only if it raises an exception. A format, such as `.1f`,
  // turns a number into a float.
  | print(value: Expression, has_format: Bool)

pub data Statement { line: Int, action: Action }

pub data Function { name: Text, parameters: List<Text>, body: List<Statement> }

// Why a script can't be checked.
pub data Refusal { line: Int?, message: Text }
