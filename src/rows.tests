// When two names are the same name.

fn is_same(first: Str, second: Str) -> Bool { name_key(first) == name_key(second) }

test "capitals make no difference, in any alphabet" {
  expect is_same("Éleveurs", "éLEVEURS") and is_same("Ɗan Ɓauna", "ɗan ɓauna")
  expect is_same("Пастухи", "ПАСТУХИ") and is_same("Βοσκός", "ΒΟΣΚΌΣ")
  expect is_same("Straße", "STRASSE")
}

test "an accent may be typed with its letter or after it" {
  expect is_same("Éleveurs", "e\u{301}leveurs")
}

test "any kind of space is a space, as in a name that's pasted from a document" {
  gap = each("  ", "\t", "\n", "\u{a0}", " \u{a0}", "\u{2009}", "\u{202f}", "\u{3000}")
  expect is_same("Young herders", "Young{gap}herders")
  expect is_same("Young herders", "{gap}Young herders{gap}")
}

test "names that differ in anything else are different names" {
  expect not is_same("Pêcheurs", "Pécheurs") and not is_same("Ɓauna", "Bauna")
  expect not is_same("Herders 1", "Herders 2") and not is_same("الرعاة", "التجار")
  expect not is_same("Group 1 2", "Group 12")
  expect Place { name: "Sabon Gari" }.key() != Place { name: "Sabon", district: "Gari" }.key()
}

fn characters(is_wanted: fn(Char) -> Bool) -> List<Text> {
  List
    .filled_by(0xf_0000, code => code)
    .filter_map(code => Char.of(code))
    .filter(is_wanted)
    .map(character => "{character}")
}

test "nothing that's invisible makes a difference, wherever it is" {
  marks = characters(mark => {
    unicode.is_default_ignorable(mark)
      or (unicode.category(mark) is :control and not mark.is_space())
  })

  expect marks.size > 4_000
  (before, after) = each(
    ("", "Jeunes éleveurs"),
    ("Jeu", "nes éleveurs"),
    ("Jeunes ", " éleveurs"),
    ("Jeunes e", "\u{301}leveurs"),
    ("Jeunes éleveurs", ""),
  )

  expect marks.filter(mark => not is_same("Jeunes éleveurs", "{before}{mark}{after}")) == []
}

test "it makes no difference which apostrophe, quotes or dash a keyboard types" {
  expect is_same("'Yan kasuwa", "{each("’", "‘", "ʼ", "ʻ", "＇")}Yan kasuwa")
  expect is_same(`The "Hope" group`, "The “Hope” group")
  dashes = characters(dash => unicode.category(dash) is :dash_punctuation)
  expect dashes.size > 20 and dashes.filter(dash => not is_same("Co-op", "Co{dash}op")) == []
}

// These are ligatures, wide letters and joined Arabic letters, as in a name that's copied from a
// PDF.
test "every character is the same as its plain form" {
  expect is_same("Fish sellers", "ﬁsh sellers") and is_same("Group 2", "Group ２")
  shaped = characters(unicode.is_printable).filter(letter => unicode.nfkc(letter) != letter)
  expect shaped.size > 4_000
  expect shaped.filter(letter => not is_same(letter, unicode.nfkc(letter))) == []
}

test "no two plain small letters or digits are the same" {
  plain = characters(letter => unicode.is_letter(letter) or unicode.is_digit(letter))
    .filter(letter => unicode.nfkc(letter) == letter and unicode.fold_full(letter) == letter)
    .filter(letter => not letter.chars.any(unicode.is_default_ignorable))
    .filter(letter => letter != "ʼ" and letter != "ʻ")
  expect plain.size > 100_000 and Set.of(plain.map(letter => name_key(letter))).size == plain.size
}

test "every letter is the same as its capital, apart from the Turkish i that has no dot" {
  letters = characters(_ => true)
  cased = letters.filter(letter => unicode.upper(letter) != letter)
  expect cased.size > 1_000
  expect cased.filter(letter => not is_same(letter, unicode.upper(letter))) == ["ı"]
}

type Gap = Char where it.is_space()

test "spacing makes no difference to any two words" (first: Text, second: Text, gap: Gap) {
  expect is_same("{first} {second}", "{gap}{first}{gap}{gap}{second} ")
}
