// Reads a counting function with Python's own parser. script.py answers the port.
import ./syntax { Function, Refusal }

// One function of a Python file, which uses only what syntax.stet can express.
pub foreign type Script

pub port Scripts {
  // The name may be left out if the file has only one function.
  Script.load(source: [u8], name: Str?) readonly -> Script fails Refusal

  Script.function(self) readonly -> Function
}
