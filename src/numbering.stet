// What the number beside a post means. The code works it out in two ways, for a topic's page and
// for a glimpse, and each is proved to give this.
import ../share/ids { PostId, TopicId }
import ./state { State }

// How many of the topic's posts were written no later than this one.
pub spec fn number_in(db: State, topic: TopicId, id: PostId) -> Int {
  db.posts.contents().keys().count(other => db.is_in(other, topic) and other <= id)
}

// Any list that has just those posts, each once, is as long as the number.
pub proof fn counts_up_to(db: State, topic: TopicId, id: PostId, posts: [PostId]) {
  require posts.all_distinct(it => it)
  require every other: PostId { posts.has(other) == (db.is_in(other, topic) and other <= id) }

  claim posts.size == number_in(db, topic, id)

  counted = db.posts.contents().keys().filter(other => db.is_in(other, topic) and other <= id)
  pigeonhole(posts, it => it, counted)
  pigeonhole(counted, it => it, posts)
}

// So a topic's posts are numbered from 1, with no gaps.
pub proof fn has_no_gaps(db: State, topic: TopicId, posts: [PostId]) {
  require every id: PostId { posts.has(id) == db.is_in(id, topic) }
  require every i in 1..posts.size { posts[i - 1] < posts[i] }

  claim every i, id in posts { number_in(db, topic, id) == i + 1 }

  prove every i, id in posts { number_in(db, topic, id) == i + 1 } by {
    counts_up_to(db, topic, id, posts[..i + 1])
  }
}
