// Comparing names, whether they're of people, villages, districts or groups.
import unicode

// Two names are the same if they differ only in capitals, in spacing, or in what a keyboard or a
// paste can change without anyone noticing.
pub fn name_key(name: Str) -> Text {
  var visible = "", plain = ""
  for letter in with_plain_spaces(name).chars {
    if not is_invisible(letter) { visible.push_char(letter) }
  }

  for letter in unicode.name_key(unicode.nfkc(visible)).chars { plain.push_char(straight(letter)) }
  unicode.words(plain).join(" ")
}

pub fn can_be_seen(text: Str) -> Bool { not name_key(text).is_empty() }

// What names are sorted by. A stray space can't be seen, so it mustn't put a name out of order.
pub fn as_read(name: Str) -> Text { unicode.words(with_plain_spaces(name)).join(" ") }

// The Braille blank and music's null notehead draw nothing, though Unicode doesn't call them
// spaces.
fn with_plain_spaces(name: Str) -> Text { name.replace("\u{2800}", " ").replace("\u{1d159}", " ") }

fn is_invisible(letter: Char) -> Bool {
  unicode.is_default_ignorable(letter)
    or (unicode.category(letter) is :control and not letter.is_space())
}

fn straight(letter: Char) -> Char {
  match letter {
    '‘' | '’' | '‚' | '‛' | 'ʻ' | 'ʼ' => '\''
    '“' | '”' | '„' | '\u{201f}' => '"'
    else => if unicode.category(letter) is :dash_punctuation { '-' } else { letter }
  }
}
