// When two names are the same name.

fn is_same(first: Str, second: Str) -> Bool { name_key(first) == name_key(second) }

test "capitals make no difference, in any alphabet" {
  expect is_same("Éleveurs", "éLEVEURS") and is_same("Ɗan Ɓauna", "ɗan ɓauna")
  expect is_same("Пастухи", "ПАСТУХИ") and is_same("Βοσκός", "ΒΟΣΚΌΣ")
  expect is_same("Straße", "STRASSE")
}

test "an accent may be typed with its letter or after it" {
  expect is_same("Éleveurs", "e\u{301}leveurs")
}

test "any kind of space is a space, as in a name that's pasted from a document" {
  gap = each("  ", "\t", "\n", "\u{a0}", " \u{a0}", "\u{2009}", "\u{202f}", "\u{3000}")
  expect is_same("Young herders", "Young{gap}herders")
  expect is_same("Young herders", "{gap}Young herders{gap}")
}

test "names that differ in anything else are different names" {
  expect not is_same("Pêcheurs", "Pécheurs") and not is_same("Ɓauna", "Bauna")
  expect not is_same("Herders 1", "Herders 2") and not is_same("الرعاة", "التجار")
  expect not is_same("Group 1 2", "Group 12")
  expect Place { name: "Sabon Gari" }.key() != Place { name: "Sabon", district: "Gari" }.key()
}

test "every letter is the same as its capital, apart from the Turkish i that has no dot" {
  letters = List
    .filled_by(0x2_0000, code => code)
    .filter_map(code => Char.of(code))
    .map(letter => "{letter}")
  cased = letters.filter(letter => unicode.upper(letter) != letter)
  expect cased.size > 1_000
  expect cased.filter(letter => not is_same(letter, unicode.upper(letter))) == ["ı"]
}

type Gap = Char where it.is_space()

test "spacing makes no difference to any two words" (first: Text, second: Text, gap: Gap) {
  expect is_same("{first} {second}", "{gap}{first}{gap}{gap}{second} ")
}
