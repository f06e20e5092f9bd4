// Comparing members' names as a reader would.
import unicode
import ../share/letters { is_right_to_left, is_unseen }

// Names have the same key if they differ only in case, spacing, style of letter or characters that
// don't show.
pub fn name_key(name: Str) -> Text {
  var shown = ""
  for letter in unicode.nfkc(name).chars {
    if leaves_ink(letter) { shown.push_char(letter) }
  }

  unicode.name_key(shown)
}

// Unlike in a title, a private or unassigned character doesn't count, since one box reads like
// another.
fn leaves_ink(letter: Char) -> Bool { unicode.is_printable(letter) and not is_unseen(letter) }

// Something of it shows, and nothing that's invisible has its letters drawn in another order.
pub fn is_legible(name: Str) -> Bool {
  letters = name.chars.list()
  is_reordered =
    letters.any(sets_direction) or (letters.any(is_right_to_left) and letters.any(breaks_a_run))
  not is_reordered and not name_key(name).is_empty()
}

table sets_direction(letter: Char) -> Bool {
  '\u{200e}' or '\u{200f}' or '\u{61c}' => true  // the marks of direction
  '\u{70f}'                             => true  // Syriac's abbreviation mark, which acts as one
  '\u{202a}'..='\u{202e}'               => true  // the embeddings and overrides
  '\u{2066}'..='\u{2069}'               => true  // the isolates
  else                                  => false
}

// Most invisible characters have a direction of their own, or part one number from the next. So in
// right-to-left writing, they swap what's on either side. Joiners and selectors don't, and a word's
// space can be seen.
fn breaks_a_run(letter: Char) -> Bool {
  has_no_direction = unicode.is_default_ignorable(letter) and not unicode.is_letter(letter)
  is_unseen(letter) and not has_no_direction and letter is not ' ' | '\u{a0}'
}
