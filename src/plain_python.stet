// For tests only: Python as it is, with none of script.py's reading or rewriting.

pub port PlainPython {
  // Runs the whole source, and then works out each expression. An answer is worded as in a report:
  // "returns 'A'", or "raises an exception".
  evaluate(source: Str, expressions: [Text]) readonly -> List<Text>
}
