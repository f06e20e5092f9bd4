// Writing posts.
import server/backend { Tx, User }
import ../share/ids { PostId, TopicId }
import ./access
import ./marks
import ./state { Body, Post, State }

export mutation reply(user: User, edit db: State, edit tx: Tx, id: TopicId, body: Body) -> PostId {
  // A merge never gets a reply refused, and it lands in the combined topic.
  claim succeeds == ((old db).leads_to(id) is not none)
  claim if succeeds {
    db.posts.row(result) is some(post) and post.topic == (old db).leads_to(id) and post.body == body
  }

  topic = access.topic(db, user, id)
  add(edit db, user, Post { topic, author_id: user.id, written: tx.now, body })
}

// Saves a new post, which its author has of course read.
pub fn add(edit db: State, user: User, take post: Post) -> PostId {
  id = db.add_post(post)
  marks.set(edit db, user, id, true)
  id
}
