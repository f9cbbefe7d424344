// Reads and runs a counting function with Python itself. script.py answers the port.
import big { Integer }
import ./branches { Ending, Outcome }
import ./syntax { Constant, Function, Refusal }

// One function of a Python file, which uses only what syntax.stet can express.
pub foreign type Script

// One call of the function, with the line of the last of its own statements that ran.
pub data Run { votes: List<Int>, line: Int, outcome: Outcome }

pub fn Run.ending(self) -> Ending { Ending { line: @line, value: @outcome.value() } }

// The count that a parameter has if a call leaves it out.
pub data Default { line: Int, count: Integer }

pub data PassedName { parameter: Text, name: Text }

pub port Scripts {
  // The name may be left out if the file has only one function. With `by_sign`, each number that
  // it returns is replaced by -1, 0 or 1. `passed` has the parameters that get a name in each call.
  Script.load(source: [u8], name: Str?, by_sign: Bool, passed: [PassedName]) readonly -> Script
    fails Refusal

  // Its parameters are just the counts. It starts by assigning the names to the others.
  Script.function(self) readonly -> Function
  Script.defaults(self) readonly -> List<Default?>  // one for each count
  Script.source_lines(self) readonly -> List<Text>

  // The first line of each print in the function and the helpers that it calls, once and in order.
  Script.print_lines(self) readonly -> List<Int>

  // Calls the function once with each list of counts. The rest of the file is never run.
  Script.run(self, elections: [List<Int>]) readonly -> List<Run>

  // Calls it once, and returns each line of the statements that ran. The function's own come first,
  // and then each helper's, after its `def` line.
  Script.quoted_lines(self, votes: [Int]) readonly -> List<Int>

  // Writes a call, such as `winner(first='Alice', a=1, second='Bob', b=0)`.
  Script.call_text(self, votes: [Int]) readonly -> Text

  // Reads a Python literal, such as `-1`, `None` or `'1'`.
  parse_literal(code: Str) readonly -> Constant?

  // Works out arithmetic on numbers that the checker has written, such as `round(0.25, 1)`. Returns
  // none if it overflows.
  work_out(code: Str) readonly -> Constant?
}
