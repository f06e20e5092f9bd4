// Enough of a post to recognize it somewhere else, with where it is now.
import ../share/ids { PostId, TopicId }
import ./account
import ./state { State }

pub data Glimpse {
  key id: PostId,
  topic: TopicId,
  topic_title: Text,
  number: Int,
  author: Text,
  written: Moment,
  excerpt: Text,
}

pub fn glimpse_of(db: State, id: PostId) -> Glimpse {
  post = db.post(id)
  Glimpse {
    id,
    topic: post.topic,
    topic_title: db.topic(post.topic).title,
    number: db.posts.all_with_key(it => it.topic, post.topic).through(id).count(),
    author: account.name_of(db, post.author_id),
    written: post.written,
    excerpt: excerpt_of(post.body else "This post has been removed."),
  }
}

const excerpt_bytes = 200

// The start of a text, on one line.
pub fn excerpt_of(text: Str) -> Text {
  line = text.words().list().join(" ")
  if line.size <= excerpt_bytes { line } else { "{line.first_bytes(excerpt_bytes).trim()}…" }
}

expect excerpt_of(" Two\n\nlines ") == "Two lines"
expect excerpt_of("語".repeat(100)) == "{"語".repeat(66)}…"
