import codec
import ./plain_python { PlainPython }

const characters_per_run = 0x8000

// Python's Unicode tables may be older than ours, so it isn't asked about a character that it
// lacks.
const judge = """
  import ast, unicodedata
  def is_right(code, shown):
    char = chr(code)
    if ast.literal_eval(shown) != char: return False
    if char == "'": return shown == r"'\\''"
    return shown == repr(char) or (unicodedata.category(char) == 'Cn' and shown == f"'\{char}'")
  def wrong(codes, shown):
    return [code for code, text in zip(codes, bytes.fromhex(shown).split(b'\\0'), strict=True)
            if not is_right(code, text.decode())]
  """

test "every character is shown as Python's repr has it, and is safe for a terminal" {
  set_time_limit(120s)
  first = each(0..0x110000 / characters_per_run) * characters_per_run
  chars =
    List.filled_by(characters_per_run, at => u32(first + at)).filter_map(code => Char.of(code))
  shown = chars.map(char => "{Constant.text("{char}")}")
  expect shown.count(text => text.char_list().any(char => char.is_unsafe_to_print())) == 0

  call = "wrong({chars.map(char => Int(char))}, '{codec.hex(shown.join("\0"))}')"
  expect PlainPython.evaluate(judge, [call]) == ["returns []"]
}

// So no two results are shown alike.
test "Python reads any text back from the way that it's shown" (text: Text) {
  shown = "{Constant.tuple([:text(text)])}"
  expect PlainPython.evaluate("", ["{shown}[0].encode().hex()"]) == ["returns '{codec.hex(text)}'"]
}
