// A post's words. They're plain text, except that web addresses become links.

pub view PostBody(text: Str) {
  <p class="body" dir="auto">
    for i, piece in pieces_of(text) key i {
      if piece.is_address and safe_href(piece.text) is some(href) {
        <a href={href} rel="nofollow noreferrer">{piece.text}</a>
      } else {
        {piece.text}
      }
    }
  </p>
}

data Piece { text: Text, is_address: Bool = false }

fn pieces_of(text: Str) -> List<Piece> {
  var pieces = List<Piece>(), done = 0
  while text[done..].find_bytes("http") is some(offset) {
    start = done + offset
    address = address_at(text[start..])
    pieces.push(Piece { text: text[done..start] })
    pieces.push(Piece { text: address else "http", is_address: address is not none })
    done = start + (address else "http").size
  }

  pieces + [Piece { text: text[done..] }]
}

const address_ends = ascii_set(" \t\r\n<>\"")
const punctuation = ascii_set(".,;:!?')")

// Returns the address that `text` begins with, without the punctuation of the sentence round it.
fn address_at(text: Str) -> Str? {
  if not (text.starts_with("http://") or text.starts_with("https://")) { return none }
  var end = text.find_in(address_ends) else text.size
  has_own_brackets = text[..end].has('(')
  while punctuation.has(text[end - 1]) and not (has_own_brackets and text[end - 1] == ')') {
    end -= 1
  }

  text[..end]
}
