// Comparing members' names as a reader would.
import unicode

// Names have the same key if they differ only in case, spacing, style of letter or characters that
// don't show.
pub fn name_key(name: Str) -> Text {
  var shown = ""
  for letter in unicode.nfkc(name).chars {
    if leaves_ink(letter) { shown.push_char(letter) }
  }

  unicode.name_key(shown)
}

const blank_braille = '\u{2800}'

fn leaves_ink(letter: Char) -> Bool {
  unicode.is_printable(letter)
    and not (letter.is_space() or unicode.is_default_ignorable(letter) or letter == blank_braille)
}

// Something of it shows, and no control has its letters drawn in another order.
pub fn is_legible(name: Str) -> Bool {
  for letter in name.chars {
    if letter is '\u{202a}'..='\u{202e}' | '\u{2066}'..='\u{2069}' { return false }
  }

  not name_key(name).is_empty()
}
