// When two names are the same name.

fn is_same(first: Str, second: Str) -> Bool { name_key(first) == name_key(second) }

test "capitals make no difference, in any alphabet" {
  expect is_same("Éleveurs", "éLEVEURS") and is_same("Ɗan Ɓauna", "ɗan ɓauna")
  expect is_same("Пастухи", "ПАСТУХИ") and is_same("Βοσκός", "ΒΟΣΚΌΣ")
  expect is_same("Straße", "STRASSE")
}

test "an accent may be typed with its letter or after it" {
  expect is_same("Éleveurs", "e\u{301}leveurs")
}

test "any kind of space is a space, as in a name that's pasted from a document" {
  gap = each("  ", "\t", "\n", "\u{a0}", " \u{a0}", "\u{2009}", "\u{202f}", "\u{3000}")
  expect is_same("Young herders", "Young{gap}herders")
  expect is_same("Young herders", "{gap}Young herders{gap}")
}

test "names that differ in anything else are different names" {
  expect not is_same("Pêcheurs", "Pécheurs") and not is_same("Ɓauna", "Bauna")
  expect not is_same("Herders 1", "Herders 2") and not is_same("الرعاة", "التجار")
  expect not is_same("Group 1 2", "Group 12")
}

fn characters(is_wanted: fn(Char) -> Bool) -> List<Text> {
  List
    .filled_by(0xf_0000, code => code)
    .filter_map(code => Char.of(code))
    .filter(is_wanted)
    .map(character => "{character}")
}

test "nothing that's invisible makes a difference, wherever it is" {
  marks = characters(mark => {
    unicode.is_default_ignorable(mark)
      or (unicode.category(mark) is :control and not mark.is_space())
  })

  expect marks.size > 4_000
  (before, after) = each(
    ("", "Jeunes éleveurs"),
    ("Jeu", "nes éleveurs"),
    ("Jeunes ", " éleveurs"),
    ("Jeunes e", "\u{301}leveurs"),
    ("Jeunes éleveurs", ""),
  )

  expect marks.filter(mark => not is_same("Jeunes éleveurs", "{before}{mark}{after}")) == []
}

test "it makes no difference which apostrophe, quotes or dash a keyboard types" {
  expect is_same("'Yan kasuwa", "{each("’", "‘", "ʼ", "ʻ", "＇")}Yan kasuwa")
  expect is_same(`The "Hope" group`, "The “Hope” group")
  dashes = characters(dash => unicode.category(dash) is :dash_punctuation)
  expect dashes.size > 20 and dashes.filter(dash => not is_same("Co-op", "Co{dash}op")) == []
}

// These are ligatures, wide letters and joined Arabic letters, as in a name that's copied from a
// PDF.
test "every character is the same as its plain form" {
  expect is_same("Fish sellers", "ﬁsh sellers") and is_same("Group 2", "Group ２")
  shaped = characters(unicode.is_printable).filter(letter => unicode.nfkc(letter) != letter)
  expect shaped.size > 4_000
  expect shaped.filter(letter => not is_same(letter, unicode.nfkc(letter))) == []
}

test "no two plain small letters or digits are the same" {
  plain = characters(letter => unicode.is_letter(letter) or unicode.is_digit(letter))
    .filter(letter => unicode.nfkc(letter) == letter and unicode.fold_full(letter) == letter)
    .filter(letter => not letter.chars.any(unicode.is_default_ignorable))
    .filter(letter => letter != "ʼ" and letter != "ʻ")
  expect plain.size > 100_000 and Set.of(plain.map(letter => name_key(letter))).size == plain.size
}

test "every letter is the same as its capital, apart from the Turkish i that has no dot" {
  letters = characters(_ => true)
  cased = letters.filter(letter => unicode.upper(letter) != letter)
  expect cased.size > 1_000
  expect cased.filter(letter => not is_same(letter, unicode.upper(letter))) == ["ı"]
}

type Gap = Char where it.is_space()

test "spacing makes no difference to any two words" (first: Text, second: Text, gap: Gap) {
  expect is_same("{first} {second}", "{gap}{first}{gap}{gap}{second} ")
}

// Each character whose key is this one's, out of all that there are.
fn twins_of(plain: Str) -> Text {
  characters(_ => true).filter(letter => is_same("a{letter}b", "a{plain}b")).join("")
}

test "just the spaces and the two blank signs count as a space, and no other letter is blank" {
  spaces = characters(letter => {
    letter is '\u{2800}' | '\u{1d159}'
      or (unicode.trim("{letter}") == "" and not unicode.is_default_ignorable(letter))
  })

  expect twins_of(" ") == spaces.join("")

  blanks = characters(_ => true).filter(letter => not can_be_seen(letter))
  expect blanks.filter(letter => not is_same("a{letter}b", "ab")) == spaces
}

test "every curly quote counts as a straight one, whether it's high, low or reversed" {
  expect twins_of("'") == "'ʻʼ‘’‚‛＇"
  expect twins_of(`"`) == "\"“”„\u{201f}\u{ff02}"
}

test "a sign counts as its plain one wherever it is in a name" (before: Text, after: Text) {
  (sign, plain) = each(
    ("\u{2800}", " "),
    ("\u{1d159}", " "),
    ("‚", "'"),
    ("‛", "'"),
    ("„", `"`),
    ("\u{201f}", `"`),
  )

  expect is_same("{before}{sign}{after}", "{before}{plain}{after}")
}

test "letters of different alphabets stay different, however alike they look" {
  expect not is_same("Omar", "\u{43e}mar") and not is_same("Jama'a", "Jama´a")
}
