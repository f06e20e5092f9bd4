// How characters are drawn, for whatever has to read as what it is.
import unicode

// A private or unassigned character counts as showing, since it's drawn as a logo, a newer emoji or
// a box.
pub fn is_unseen(letter: Char) -> Bool {
  letter.is_space()
    or unicode.is_default_ignorable(letter)
    or is_control(letter)
    or is_drawn_empty(letter)
}

// Asking for its category would add that whole table to the page.
fn is_control(letter: Char) -> Bool { letter is '\u{0}'..='\u{1f}' | '\u{7f}'..='\u{9f}' }

// Unicode doesn't call these spaces or ignorable.
table is_drawn_empty(letter: Char) -> Bool {
  '\u{2800}'                => true  // the blank of braille
  '\u{fff9}'..='\u{fffc}'   => true  // marks for an annotation or an embedded object
  '\u{13430}'..='\u{13442}' => true  // the joiners and blanks of hieroglyphs
  '\u{16fe4}'               => true  // the filler of Khitan
  '\u{1d159}'               => true  // a musical note with no head
  else                      => false
}

// These are the blocks that Unicode keeps for such scripts.
pub table is_right_to_left(letter: Char) -> Bool {
  '\u{590}'..='\u{8ff}'     => true  // Hebrew, Arabic, Syriac and their neighbors
  '\u{fb1d}'..='\u{fdff}'   => true  // the joined and shaped forms of Hebrew and Arabic
  '\u{fe70}'..='\u{fefc}'   => true  // more of Arabic's
  '\u{10800}'..='\u{10fff}' => true  // Phoenician and other old scripts
  '\u{1e800}'..='\u{1efff}' => true  // Adlam and others
  else                      => false
}
