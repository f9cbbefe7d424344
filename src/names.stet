// The candidates' names, and how to exchange them in any text.
import unicode
import ./pairing { Pairing }
import ./roles { RoleError }
import ./script { PassedName }
import ./sums { Values }
import ./templates { Slot, Template }

// Reads pairs such as `Alice Bob` and `first=Alice second=Bob`. Returns the pairs of names, and the
// parameters that they're passed as.
pub fn read_pairs(
  pairs: [(Text, Text)],
  inputs: [(Text, Text)],
) -> (List<(Text, Text)>, List<PassedName>) {
  var names = List<(Text, Text)>(), passed = List<PassedName>()
  for (first, second) in pairs {
    match (read_passed(first), read_passed(second)) {
      (none, none) => names.push((first, second))
      (some(left), some(right)) => {
        names.push((left.name, right.name))
        passed.append([left, right])
      }
      else => fail RoleError.one_parameter(first, second)
    }
  }

  for at, PassedName { parameter, .. } in passed {
    if passed[..at].any(earlier => earlier.parameter == parameter)
        or inputs.any(((first, second)) => first == parameter or second == parameter) {
      fail RoleError.parameter_repeated(parameter)
    }
  }

  (names, passed)
}

fn read_passed(argument: Str) -> PassedName? {
  (parameter, name) = argument.cut('=')
  PassedName { parameter, name: try name }
}

// Unicode's numbers for some characters, which is how the proofs see text.
type Codes = List<Int>

pub type Names { words: Pairing<Codes> }
  claim every word, _ in @words.partners { is_word(word) }

pub fn Names.new() -> Names { Names { words: Pairing() } }

pub fn Names.pair(edit self, first: Str, second: Str) {
  if not @words.add(read_word(first), read_word(second)) {
    fail RoleError.name_repeated(first, second)
  }
}

fn read_word(name: Str) -> Codes {
  claim if succeeds { is_word(result) }

  [word] = split(name) else fail RoleError.not_one_word(name)
  if not is_letter(word[0]) { fail RoleError.not_one_word(name) }
  word
}

pub fn Names.swap(self, text: Str) -> Text {
  claim result.bytes == @swapped(text)

  text_of(split(text).flat_map(piece => @words.partner(piece)))
}

pub fn Names.swap_template(self, text: Template) -> Template {
  claim every values: Values { result.filled(values) == @swapped(text.filled(values)) }

  slots = text.slots.map(slot => Slot { number: slot.number, after: @swap(slot.after) })
  Template { start: @swap(text.start), slots }
}

pub fn Names.found_in(self, text: Str) -> List<Text> {
  split(text).filter(piece => @words.partners.has(piece)).map(word => text_of(word))
}

// Each piece is a whole word, or one character that's in no word.
fn split(text: Str) -> List<Codes> {
  claim result == pieces(utf8_chars(text))

  var all = List<Codes>()
  for code in text.char_list().map(char => Int(char)) {
    if all.last() is some(last) and is_letter(last[0]) and (is_letter(code) or is_mark(code)) {
      all[all.size - 1].push(code)
    } else {
      all.push([code])
    }
  }

  all
}

fn is_letter(code: Int) -> Bool {
  if code < 128 { code is 'A'..='Z' | 'a'..='z' } else { unicode.is_letter(char_of(code)) }
}

// An accent, or a vowel sign as in राम, is a part of the letter before it.
fn is_mark(code: Int) -> Bool {
  code >= 128
    and unicode.category(char_of(code)) is :nonspacing_mark | :spacing_mark | :enclosing_mark
}

fn char_of(code: Int) -> Char { Char.of(u32(code)) else panic("this came from a character") }

fn text_of(codes: [Int]) -> Text { Text.from_chars(codes.map(code => char_of(code))) }

// The text with each word that's a name replaced by its partner.
pub spec fn Names.swapped(self, text: [u8]) -> [u8] {
  pieces(utf8_chars(text)).flat_map(piece => @partner(piece)).flat_map(code => utf8_of(code))
}

pub spec fn Names.are_in(self, text: [u8]) -> Bool {
  any piece in pieces(utf8_chars(text)) { @words.partners.has(piece) }
}

spec fn Names.partner(self, piece: [Int]) -> [Int] { @words.partners.get(piece) else piece }

spec fn pieces(codes: [Int]) -> [List<Int>] {
  code = codes.last() else return []
  before = pieces(codes[..codes.size - 1])
  if before.last() is some(last) and is_word(last + [code]) {
    before[..before.size - 1] + [last + [code]]
  } else {
    before + [[code]]
  }
}

spec fn is_word(codes: [Int]) -> Bool {
  codes.size > 0
    and is_letter(codes[0])
    and every code in codes { is_letter(code) or is_mark(code) }
}
