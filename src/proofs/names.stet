// Lemmas about how text divides into words.
part of names

proof fn pieces_make_the_text(codes: [Int]) {
  claim pieces(codes).flat_map(piece => piece) == codes

  if codes.size > 0 { pieces_make_the_text(codes[..codes.size - 1]) }
}

proof fn word_is_one_piece(front: [Int], word: [Int]) {
  require is_word(word), not (pieces(front).last() is some(last) and is_word(last))
  claim pieces(front + word) == pieces(front) + [word]
  decreases word.size

  if word.size > 1 { word_is_one_piece(front, word[..word.size - 1]) }
}

proof fn pieces_are_found_again(all: [List<Int>]) {
  require are_pieces(all)
  claim pieces(all.flat_map(piece => piece)) == all
  decreases all.size

  if all.last() is some(last) {
    spec before = all[..all.size - 1]
    pieces_are_found_again(before)
    if is_word(last) { word_is_one_piece(before.flat_map(piece => piece), last) }
  }
}

proof fn renamed_twice(names: Names, codes: [Int]) {
  claim pieces(names.renamed(codes)) == pieces(codes).map(piece => names.partner(piece))
  claim names.renamed(names.renamed(codes)) == codes

  spec swapped = pieces(codes).map(piece => names.partner(piece))
  flat_map_same(swapped, piece => piece, pieces(codes), piece => names.partner(piece))
  pieces_are_found_again(swapped)
  flat_map_same(swapped, piece => names.partner(piece), pieces(codes), piece => piece)
  pieces_make_the_text(codes)
}

proof fn renamed_are_characters(names: Names, codes: [Int]) {
  require every code in codes { unicode.is_scalar_value(code) }
  claim every code in names.renamed(codes) { unicode.is_scalar_value(code) }

  pieces_are_characters(codes)
}

proof fn pieces_are_characters(codes: [Int]) {
  require every code in codes { unicode.is_scalar_value(code) }
  claim every piece in pieces(codes) {
    every code in piece { unicode.is_scalar_value(code) }
  }

  if codes.size > 0 { pieces_are_characters(codes[..codes.size - 1]) }
}

proof fn gap_divides_pieces(front: [Int], gap: Int, back: [Int]) {
  require not continues_word(gap)
  claim pieces(front + [gap] + back) == pieces(front) + [[gap]] + pieces(back)
  decreases back.size

  if back.size > 0 {
    gap_divides_pieces(front, gap, back[..back.size - 1])
    prove (front + [gap] + back)[..front.size + back.size] == front + [gap] + back[..back.size - 1]
  }
}

proof fn encoded_in_turn(front: [Int], back: [Int]) {
  claim unicode.utf8_of_chars(front + back)
    == unicode.utf8_of_chars(front) + unicode.utf8_of_chars(back)
  decreases back.size

  if back.size > 0 { encoded_in_turn(front, back[..back.size - 1]) }
}

// `gap` is a digit or a minus sign.
proof fn gap_divides_text(names: Names, front: [u8], gap: u8, back: [u8]) {
  require is_utf8(front), gap < 'A'
  claim names.swapped(front + [gap] + back) == names.swapped(front) + [gap] + names.swapped(back)
  claim if names.are_in(front) or names.are_in(back) { names.are_in(front + [gap] + back) }

  utf8_push(front, gap)
  spec code = Int(gap)
  gap_divides_pieces(utf8_chars(front), code, utf8_chars(back))
  spec left = names.renamed(utf8_chars(front))
  spec right = names.renamed(utf8_chars(back))
  prove names.partner([code]) == [code]
  prove names.renamed(utf8_chars(front + [gap] + back)) == left + [code] + right
  encoded_in_turn(left + [code], right)
}

proof fn gaps_divide_text(names: Names, front: [u8], gaps: [u8], back: [u8]) {
  require is_utf8(front), gaps.size > 0, every gap in gaps { gap < 'A' }
  claim names.swapped(front + gaps + back) == names.swapped(front) + gaps + names.swapped(back)
  claim if names.are_in(front) or names.are_in(back) { names.are_in(front + gaps + back) }
  decreases gaps.size

  gap_divides_text(names, front, gaps[0], gaps[1..] + back)
  prove front + gaps + back == front + [gaps[0]] + (gaps[1..] + back)
  if gaps.size > 1 { gaps_divide_text(names, [], gaps[1..], back) }
}

proof fn numbers_keep_words_apart(
  names: Names,
  start: Str,
  slots: [Slot],
  swapped: [Slot],
  values: Values,
) {
  require swapped.size == slots.size
  require every at, slot in slots {
    swapped[at].number == slot.number and swapped[at].after.bytes == names.swapped(slot.after)
  }

  claim names.swapped(start.bytes + slots.flat_map(slot => slot.filled(values)))
    == names.swapped(start) + swapped.flat_map(slot => slot.filled(values))
  decreases slots.size

  if slots.first() is some(first) {
    spec number = signed_decimal(first.number.value(values))
    spec rest = first.after.bytes + slots[1..].flat_map(slot => slot.filled(values))
    numbers_keep_words_apart(names, first.after, slots[1..], swapped[1..], values)
    gaps_divide_text(names, start, number, rest)
    prove start.bytes + slots.flat_map(slot => slot.filled(values)) == start.bytes + number + rest
  }
}

proof fn numbers_hide_no_name(names: Names, start: Str, slots: [Slot], values: Values) {
  claim if names.are_in(start) or any slot in slots { names.are_in(slot.after) } {
    names.are_in(start.bytes + slots.flat_map(slot => slot.filled(values)))
  }

  decreases slots.size

  if slots.first() is some(first) {
    spec number = signed_decimal(first.number.value(values))
    spec rest = first.after.bytes + slots[1..].flat_map(slot => slot.filled(values))
    numbers_hide_no_name(names, first.after, slots[1..], values)
    gaps_divide_text(names, start, number, rest)
    prove start.bytes + slots.flat_map(slot => slot.filled(values)) == start.bytes + number + rest
  }
}
