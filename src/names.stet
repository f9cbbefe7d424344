// The candidates' names, and how to exchange them in any text.
part proofs/names

import unicode
import ./pairing { Pairing }
import ./roles { RoleError }
import ./script { PassedName }
import ./sums { Values }
import ./templates { Slot, Template }

// Reads pairs such as `Alice Bob` and `first=Alice second=Bob`. Returns the pairs of names, and the
// parameters that they're passed as.
pub fn read_pairs(
  pairs: [(Text, Text)],
  inputs: [(Text, Text)],
) -> (List<(Text, Text)>, List<PassedName>) {
  var names = List<(Text, Text)>(), passed = List<PassedName>()
  for (first, second) in pairs {
    match (read_passed(first), read_passed(second)) {
      (none, none) => names.push((first, second))
      (some(left), some(right)) => {
        names.push((left.name, right.name))
        passed.append([left, right])
      }
      else => fail RoleError.one_parameter(first, second)
    }
  }

  for at, PassedName { parameter, .. } in passed {
    if passed[..at].any(earlier => earlier.parameter == parameter)
        or inputs.any(((first, second)) => first == parameter or second == parameter) {
      fail RoleError.parameter_repeated(parameter)
    }
  }

  (names, passed)
}

fn read_passed(argument: Str) -> PassedName? {
  (parameter, name) = argument.cut('=')
  PassedName { parameter, name: try name }
}

// Unicode's numbers for some characters, which is how the proofs see text.
type Codes = List<Int>

pub type Names { words: Pairing<Codes> }
  claim every word, _ in @words.partners { is_word(word) }

pub fn Names.of(pairs: [(Text, Text)]) -> Names {
  claim if succeeds { result.exchange_just(pairs) }

  var names = Names { words: Pairing() }
  for at, (first, second) in pairs {
    invariant names.exchange_just(pairs[..at])

    if not names.words.add(read_word(first), read_word(second)) {
      fail RoleError.name_repeated(first, second)
    }
  }

  names
}

fn read_word(name: Str) -> Codes {
  claim if succeeds { is_word(result) and result == utf8_chars(name) }

  [word] = split(name) else fail RoleError.not_one_word(name)
  proof pieces_make_the_text(utf8_chars(name))
  if not is_letter(word[0]) { fail RoleError.not_one_word(name) }
  word
}

pub fn Names.swap(self, text: Str) -> Text {
  claim result.bytes == @swapped(text)

  swapped = text_of(split(text).flat_map(piece => @words.partner(piece)))
  proof unicode.utf8_round_trips_text(swapped)
  swapped
}

pub fn Names.swap_template(self, text: Template) -> Template {
  claim every values: Values { result.filled(values) == @swapped(text.filled(values)) }

  slots = text.slots.map(slot => Slot { number: slot.number, after: @swap(slot.after) })
  start = @swap(text.start)
  prove every values: Values {
    start.bytes + slots.flat_map(slot => slot.filled(values)) == @swapped(text.filled(values))
  } by {
    numbers_keep_words_apart(self, text.start, text.slots, slots, values)
  }

  Template { start, slots }
}

pub fn Names.found_in(self, text: Template) -> List<Text> {
  claim every values: Values {
    if result.size > 0 { @are_in(text.filled(values)) }
  }

  found = @found_in_fixed(text.start) + text.slots.flat_map(slot => @found_in_fixed(slot.after))
  prove every values: Values {
    if found.size > 0 { @are_in(text.filled(values)) }
  } by {
    numbers_hide_no_name(self, text.start, text.slots, values)
  }

  found
}

fn Names.found_in_fixed(self, text: Str) -> List<Text> {
  claim (result.size > 0) == @are_in(text)

  split(text).filter(piece => @words.partners.has(piece)).map(word => text_of(word))
}

// Each piece is a whole word, or one character that's in no word.
fn split(text: Str) -> List<Codes> {
  claim result == pieces(utf8_chars(text))

  codes = text.char_list().map(char => Int(u32(char)))
  var all = List<Codes>()
  for at, code in codes {
    invariant all == pieces(codes[..at])

    if all.last() is some(last) and is_letter(last[0]) and (is_letter(code) or is_mark(code)) {
      all[all.size - 1].push(code)
    } else {
      all.push([code])
    }
  }

  all
}

fn is_letter(code: Int) -> Bool {
  if code < 128 { return code is 'A'..='Z' | 'a'..='z' }
  char_of(code) is some(char) and unicode.is_letter(char)
}

// An accent, or a vowel sign as in राम, is a part of the letter before it.
fn is_mark(code: Int) -> Bool {
  code >= 128
    and char_of(code) is some(char)
    and unicode.category(char) is :nonspacing_mark | :spacing_mark | :enclosing_mark
}

fn char_of(code: Int) -> Char? { Char.of(try u32.of(code)) }

fn text_of(codes: [Int]) -> Text {
  claim utf8_chars(result) == codes

  Text.from_chars(codes.map(code => char_of(code) else panic("this came from a character")))
}

pub spec fn Names.exchange_just(self, pairs: [(Text, Text)]) -> Bool {
  (every pair in pairs {
    @are_partners(pair.0, pair.1) and @are_partners(pair.1, pair.0)
  })
    and every word, _ in @words.partners {
      any pair in pairs { word == utf8_chars(pair.0) or word == utf8_chars(pair.1) }
    }
}

spec fn Names.are_partners(self, first: Str, second: Str) -> Bool {
  any word, partner in @words.partners {
    word == utf8_chars(first) and partner == utf8_chars(second)
  }
}

// The text with each word that's a name replaced by its partner.
pub spec fn Names.swapped(self, text: [u8]) -> [u8] {
  unicode.utf8_of_chars(@renamed(utf8_chars(text)))
}

pub spec fn Names.are_in(self, text: [u8]) -> Bool {
  any piece in pieces(utf8_chars(text)) { @partner(piece) != piece }
}

spec fn Names.renamed(self, codes: [Int]) -> [Int] {
  pieces(codes).flat_map(piece => @partner(piece))
}

spec fn Names.partner(self, piece: [Int]) -> [Int] {
  claim result == piece or (is_word(piece) and is_word(result))

  pair = @words.partners.entry_list().first_where(entry => entry.key == piece)
  if pair is some(entry) { entry.value } else { piece }
}

spec fn pieces(codes: [Int]) -> [List<Int>] {
  claim are_pieces(result)

  code = codes.last() else return []
  before = pieces(codes[..codes.size - 1])
  if before.last() is some(last) and is_word(last) and continues_word(code) {
    before[..before.size - 1] + [last + [code]]
  } else {
    before + [[code]]
  }
}

// Each word is as long as it can be.
spec fn are_pieces(all: [List<Int>]) -> Bool {
  (every piece in all { is_word(piece) or piece.size == 1 }) and every at in 1..all.size {
    if is_word(all[at - 1]) { not continues_word(all[at][0]) }
  }
}

spec fn is_word(codes: [Int]) -> Bool {
  codes.size > 0 and starts_word(codes[0]) and every code in codes { continues_word(code) }
}

spec fn starts_word(code: Int) -> Bool { unicode.is_scalar_value(code) and is_letter(code) }

spec fn continues_word(code: Int) -> Bool {
  unicode.is_scalar_value(code) and (is_letter(code) or is_mark(code))
}

// **The swap changes only names.** The text has the same words and other characters in the same
// order, apart from names. So swapping it twice gives it back.
pub proof fn only_names_change(names: Names, text: [u8]) {
  require is_utf8(text)
  claim is_utf8(names.swapped(text))
  claim pieces(utf8_chars(names.swapped(text)))
    == pieces(utf8_chars(text)).map(piece => names.partner(piece))
  claim names.swapped(names.swapped(text)) == text

  spec codes = utf8_chars(text)
  unicode.utf8_round_trips_text(text)
  renamed_are_characters(names, codes)
  unicode.utf8_round_trips_chars(names.renamed(codes))
  renamed_twice(names, codes)
}
