// Which titles a topic may be given. This can't be part of the type Title, since a board may have
// saved one that doesn't show, and has to be able to read it and rename it.
import calls
import unicode

// Refuses it in the same words as the type does a blank one.
pub fn check_visible(title: Str) {
  claim succeeds == is_visible(title)

  if not is_visible(title) {
    fail calls.invalid("Enter a title of up to 120 characters.", field: "title")
  }
}

pub fn is_visible(title: Str) -> Bool {
  for letter in title.chars {
    if not is_unseen(letter) { return true }
  }

  false
}

// Unlike in a name, a private or unassigned character counts as showing, since it's drawn as a
// logo, a newer emoji or a box.
fn is_unseen(letter: Char) -> Bool {
  letter.is_space()
    or unicode.is_default_ignorable(letter)
    or unicode.category(letter) is :control
    or is_drawn_empty(letter)
}

// Unicode doesn't call these spaces or ignorable.
table is_drawn_empty(letter: Char) -> Bool {
  '\u{2800}'                => true  // the blank of braille
  '\u{fff9}'..='\u{fffc}'   => true  // marks for an annotation or an embedded object
  '\u{13430}'..='\u{13442}' => true  // the joiners and blanks of hieroglyphs
  '\u{16fe4}'               => true  // the filler of Khitan
  '\u{1d159}'               => true  // a musical note with no head
  else                      => false
}
