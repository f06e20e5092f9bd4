// What splitting and merging do to the saved data. moderation.stet decides whether they may.
import ../share/ids { PostId, TopicId }
import ./state { Post, State, Title }

pub fn move_posts(edit db: State, posts: [PostId], target: TopicId) {
  // The chosen posts change their topic and nothing else, and the others stay as they are.
  claim every id: PostId {
    db.posts.row(id)
      == if posts.has(id) { moved((old db).posts.row(id), target) } else { (old db).posts.row(id) }
  }

  // Nothing else changes, so everyone has read just what they had.
  claim identical(db, State { ..old db, posts: db.posts })

  for id in posts { db.posts.put(id, Post { ..db.post(id), topic: target }) }
}

spec fn moved(post: Post?, target: TopicId) -> Post? { Post { ..try post, topic: target } }

// Lifts the posts into a new topic, and returns that.
pub fn split(edit db: State, posts: [PostId], title: Title) -> TopicId {
  claim (old db).topics.row(result) is none and db.topics.row(result)?.title == title
  claim every id: PostId {
    db.posts.row(id)
      == if posts.has(id) { moved((old db).posts.row(id), result) } else { (old db).posts.row(id) }
  }

  claim identical(db.marks, old db.marks)

  target = db.add_topic(title)
  move_posts(edit db, posts, target)
  target
}
