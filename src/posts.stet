// Writing posts.
import server/backend { Tx, User }
import ../share/ids { PostId, TopicId }
import ./access
import ./state { Body, Post, State }

export mutation reply(user: User, edit db: State, edit tx: Tx, id: TopicId, body: Body) -> PostId {
  topic = access.topic(db, user, id)
  db.add_post(Post { topic, author_id: user.id, written: tx.now, body })
}
