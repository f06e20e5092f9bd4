// Finding a post by its words, whichever topic it has ended up in.
import text_search
import unicode
import server/backend { User }
import ../share/ids { PostId }
import ./glimpse { Glimpse, excerpt_of, glimpse_of }
import ./marks
import ./state { State }

pub type SearchText = Text where it.char_count() <= 100, "Search for up to 100 characters."

pub data Hit { post: Glimpse, is_read: Bool }

// `next` is what to pass as `before` to go on through older posts, if there are any.
pub data Hits { hits: List<Hit> = [], next: PostId? = none }

// These keep one call quick, however large the board grows.
const max_hits = 30
const max_bytes_searched = 4_000_000

// Gives the posts that have all of the words, newest first.
export query find(user: User, db: State, text: SearchText, before: PostId?) -> Hits {
  claim succeeds and every it in result.hits { it.is_right(db, user) }

  words = unicode.words(text).map(word => text_search.fold(word))
  var hits = List<Hit>(), bytes_searched = 0, next = copy before
  for row in db.posts.all().before(before).reversed() {
    if hits.size == max_hits or bytes_searched > max_bytes_searched { return Hits { hits, next } }
    next = row.key()
    body = text_search.fold(row.value().body else continue)
    bytes_searched += body.size
    if words.all(word => body.contains(word)) { hits.push(hit(db, user, row.key(), words)) }
  }

  Hits { hits }
}

spec fn Hit.is_right(self, db: State, user: User) -> Bool {
  @post.is_placed_right(db) and @is_read == marks.has_read(db, user, @post.id)
}

fn hit(db: State, user: User, id: PostId, words: [Text]) -> Hit {
  claim result.is_right(db, user)

  excerpt = excerpt_near(db.post(id).body else "", words)
  Hit { post: Glimpse { ..glimpse_of(db, id), excerpt }, is_read: marks.has_read(db, user, id) }
}

const words_before_match = 12

// An excerpt that starts shortly before the first of the words that were searched for.
fn excerpt_near(body: Str, wanted: [Text]) -> Text {
  words = body.words().list()
  found = words.find_where(word => wanted.any(it => text_search.contains(word, it))) else 0
  if found <= words_before_match { return excerpt_of(body) }
  "…{excerpt_of(words[found - words_before_match..].join(" "))}"
}

expect excerpt_near("Beer traps", ["trap"]) == "Beer traps"
expect excerpt_near("{"so ".repeat(200)}Traps", ["trap"]) == "…{"so ".repeat(12)}Traps"
