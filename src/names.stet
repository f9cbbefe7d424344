// The candidates' names, and how to exchange them in any text.
import unicode
import ./pairing { Pairing }
import ./roles { RoleError }

// Unicode's numbers for some characters, which is how the proofs see text.
type Codes = List<Int>

pub type Names { words: Pairing<Codes> }
  claim every word, _ in @words.partners { is_word(word) }

pub fn Names.new() -> Names { Names { words: Pairing() } }

pub fn Names.pair(edit self, first: Str, second: Str) {
  if not @words.add(read_word(first), read_word(second)) {
    fail RoleError.name_repeated(first, second)
  }
}

fn read_word(name: Str) -> Codes {
  claim if succeeds { is_word(result) }

  [word] = split(name) else fail RoleError.not_one_word(name)
  if not is_letter(word[0]) { fail RoleError.not_one_word(name) }
  word
}

pub fn Names.swap(self, text: Str) -> Text {
  text_of(split(text).flat_map(piece => @words.partner(piece)))
}

pub fn Names.found_in(self, text: Str) -> List<Text> {
  split(text).filter(piece => @words.partners.has(piece)).map(word => text_of(word))
}

// Each piece is a whole word, or one character that's in no word.
fn split(text: Str) -> List<Codes> {
  var all = List<Codes>()
  for code in text.char_list().map(char => Int(char)) {
    if all.last() is some(last) and is_letter(last[0]) and (is_letter(code) or is_mark(code)) {
      all[all.size - 1].push(code)
    } else {
      all.push([code])
    }
  }

  all
}

fn is_letter(code: Int) -> Bool {
  if code < 128 { code is 'A'..='Z' | 'a'..='z' } else { unicode.is_letter(char_of(code)) }
}

// An accent, or a vowel sign as in राम, is a part of the letter before it.
fn is_mark(code: Int) -> Bool {
  code >= 128
    and unicode.category(char_of(code)) is :nonspacing_mark | :spacing_mark | :enclosing_mark
}

fn char_of(code: Int) -> Char { Char.of(u32(code)) else panic("this came from a character") }

fn text_of(codes: [Int]) -> Text { Text.from_chars(codes.map(code => char_of(code))) }

spec fn is_word(codes: [Int]) -> Bool {
  codes.size > 0
    and is_letter(codes[0])
    and every code in codes { is_letter(code) or is_mark(code) }
}
