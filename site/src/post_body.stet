// A post's words. They're plain text, except that web addresses become links.
import ../../share/letters { is_right_to_left, is_unseen }

pub view PostBody(text: Str) {
  <p class="body" dir="auto">
    for i, piece in pieces_of(text) key i {
      if piece.is_address and safe_href(piece.text) is some(href) {
        <a href={href} rel="nofollow noreferrer">{piece.text}</a>
      } else {
        {piece.text}
      }
    }
  </p>
}

data Piece { text: Text, is_address: Bool = false }

fn pieces_of(text: Str) -> List<Piece> {
  var pieces = List<Piece>(), done = 0
  lower_case = text.lower_ascii()
  while lower_case[done..].find_bytes("http") is some(offset) {
    start = done + offset
    address = address_at(text[start..])
    pieces.push(Piece { text: text[done..start] })
    done = start + (address else "http").size
    pieces.push(Piece {
      text: text[start..done],
      is_address: address is some(it) and reads_true(it),
    })
  }

  pieces + [Piece { text: text[done..] }]
}

const address_ends = "<>\"“”«»…—。、，！？（）「」"

// An address can have these, but not at its end. The last five are Arabic's and Hebrew's.
const punctuation = ".,;:!?'’*([\u{60c}\u{61b}\u{61f}\u{6d4}\u{5f4}"

// Returns the address that `text` begins with, without the punctuation or the marks of direction of
// the sentence round it.
fn address_at(text: Str) -> Str? {
  scheme = text.first_bytes("https://".size).lower_ascii()
  if not (scheme.starts_with("http://") or scheme.starts_with("https://")) { return none }
  var scanned = 0, end = 0, open_brackets = 0
  for letter in text.chars {
    if letter is '(' | '[' { open_brackets += 1 }
    if letter is ')' | ']' { open_brackets -= 1 }
    written: Text = "{letter}"
    if open_brackets < 0 or letter.is_space() or address_ends.contains(written) { break }
    scanned += written.size
    if not (punctuation.contains(written) or is_unseen(letter)) { end = scanned }
  }

  text[..end]
}

// A link is drawn strictly from left to right (post_body.css). That can't show an invisible
// character, and would spell a right-to-left host backwards, so that it read as another site.
fn reads_true(address: Str) -> Bool {
  after_scheme = address.cut_text("//").1 else ""
  host = after_scheme.cut('/').0.cut('?').0.cut('#').0
  not (address.chars.any(is_unseen) or host.chars.any(is_right_to_left))
}
