// A post's words. They're plain text, except that web addresses become links.

pub view PostBody(text: Str) {
  <p class="body" dir="auto">
    for i, piece in pieces_of(text) key i {
      if piece.is_address and safe_href(piece.text) is some(href) {
        <a href={href} rel="nofollow noreferrer">{piece.text}</a>
      } else {
        {piece.text}
      }
    }
  </p>
}

data Piece { text: Text, is_address: Bool = false }

fn pieces_of(text: Str) -> List<Piece> {
  var pieces = List<Piece>(), done = 0
  lower_case = text.lower_ascii()
  while lower_case[done..].find_bytes("http") is some(offset) {
    start = done + offset
    address = address_at(text[start..])
    pieces.push(Piece { text: text[done..start] })
    done = start + (address else "http").size
    pieces.push(Piece { text: text[start..done], is_address: address is not none })
  }

  pieces + [Piece { text: text[done..] }]
}

const address_ends = "<>\"“”«»…—。、，！？（）「」"
const punctuation = ".,;:!?'’*(["  // An address can have these, but not at its end.

// Returns the address that `text` begins with, without the punctuation of the sentence round it.
fn address_at(text: Str) -> Str? {
  scheme = text.first_bytes("https://".size).lower_ascii()
  if not (scheme.starts_with("http://") or scheme.starts_with("https://")) { return none }
  var scanned = 0, end = 0, open_brackets = 0
  for letter in text.chars {
    if letter is '(' | '[' { open_brackets += 1 }
    if letter is ')' | ']' { open_brackets -= 1 }
    written: Text = "{letter}"
    if open_brackets < 0 or letter.is_space() or address_ends.contains(written) { break }
    scanned += written.size
    if not punctuation.contains(written) { end = scanned }
  }

  text[..end]
}
