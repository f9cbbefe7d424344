import ./plain_python { PlainPython }

test "a name is a whole run of letters, and case matters" {
  names = Names.of([("Ann", "Bo")])
  expect names.swap("Ann's Ann_2 2Ann, Bo-Ann") == "Bo's Bo_2 2Bo, Ann-Bo"
  expect names.found_in(Template { start: "Ann beat Bo" }) == ["Ann", "Bo"]

  other = each("", "Annual", "ann", "ANN", "JoAnn", "AnnBo", "Anné", "Ann\u{301}", "яAnn")
  expect names.swap(other) == other and names.found_in(Template { start: other }).is_empty()
}

test "a name may be in any alphabet, with its accents and vowel signs" {
  name = each("Zoë", "Zoe\u{308}", "Иван", "李明", "राम", "مُحَمَّد")
  expect Names.of([(name, "Zoe")]).swap("«{name}» ✔\u{fe0f}Zoe") == "«Zoe» ✔\u{fe0f}{name}"
}

test "a name that isn't one word, or is given twice, is refused" {
  name = each("", " ", "Ann Lee", "Ann-Marie", "O'Neil", "A1", "A_", "7", "\u{301}A", " Ann")
  expect Names.of([(name, "Bo")]) fails :not_one_word(_)
  expect Names.of([("Bo", name)]) fails :not_one_word(_)
  expect Names.of([("Ann", "Ann")]) fails :name_repeated(_, _)
  expect Names.of([("Ann", "Bo"), ("Cy", "Ann")]) fails :name_repeated(_, _)
}

const scraps: List<Text> = ["A", "B", "é", "ß", "я", "\u{301}", "²", "1", "_", " ", "-", "😀"]

type Scrap = Int where 0 <= it < 12

test "any text is swapped as a regular expression would swap it, and back" (picks: List<Scrap>) {
  text = picks.map(at => copy scraps[at]).join("")
  names = Names.of([("A", "Bé"), ("я", "A\u{301}")])
  plain = """
    import re
    partners = \{'A': 'Bé', 'Bé': 'A', 'я': 'A\u{301}', 'A\u{301}': 'я'}
    def swap(text): return re.sub('[ABéßя][ABéßя\u{301}]*', lambda m: partners.get(m[0], m[0]), text)
    """
  expect PlainPython.evaluate(plain, ["swap('{text}')"]) == ["returns '{names.swap(text)}'"]
  expect names.swap(names.swap(text)) == text
}
