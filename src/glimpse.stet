// Enough of a post to recognize it somewhere else, with where it is now.
import ../share/ids { PostId, TopicId }
import ./account
import ./numbering
import ./state { State }

pub data Glimpse {
  key id: PostId,
  topic: TopicId,
  topic_title: Text,
  number: Int,
  author: Text,
  written: Moment,
  excerpt: Text,
}

pub fn glimpse_of(db: State, id: PostId) -> Glimpse {
  claim result.id == id and result.is_placed_right(db)

  post = db.post(id)
  Glimpse {
    id,
    topic: post.topic,
    topic_title: db.topic(post.topic).title,
    number: number_of(db, post.topic, id),
    author: account.name_of(db, post.author_id),
    written: post.written,
    excerpt: excerpt_of(post.body else "This post has been removed."),
  }
}

const max_glimpses = 100

// The first few of these posts, in the order that they'd have in one topic.
pub fn first_glimpses(db: State, posts: [PostId]) -> List<Glimpse> {
  claim every it in result { it.is_placed_right(db) }
  claim result.map(it => it.id) == posts.sorted()[..min(posts.size, max_glimpses)]

  posts.sorted()[..min(posts.size, max_glimpses)].map(id => glimpse_of(db, id))
}

// It names the topic that the post is in now, and its number there.
pub spec fn Glimpse.is_placed_right(self, db: State) -> Bool {
  db.is_in(@id, @topic)
    and db.topics.row(@topic)?.title == @topic_title
    and @number == min(numbering.number_in(db, @topic, @id), state.max_count)
}

fn number_of(db: State, topic: TopicId, id: PostId) -> Int {
  claim result == min(numbering.number_in(db, topic, id), state.max_count)

  so_far = db.posts.all_with_key(it => it.topic, topic).through(id)
  proof numbering.counts_up_to(db, topic, id, so_far.plan.rows.keys())
  so_far.count()
}

const excerpt_bytes = 200

// The start of a text, on one line.
pub fn excerpt_of(text: Str) -> Text {
  line = text.words().list().join(" ")
  if line.size <= excerpt_bytes { line } else { "{line.first_bytes(excerpt_bytes).trim()}…" }
}

expect excerpt_of(" Two\n\nlines ") == "Two lines"
expect excerpt_of("語".repeat(100)) == "{"語".repeat(66)}…"
