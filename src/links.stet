// Following a link to a post, wherever that is now.
import server/backend { User }
import ../share/ids { PostId, TopicId }
import ./access
import ./state { State }

export query topic_of(user: User, db: State, id: PostId) -> TopicId {
  claim succeeds == db.posts.has(id)
  claim if succeeds { db.is_in(id, result) }

  // It's a topic that's still there, so topic_page.show then gives the page that has the post.
  claim if succeeds and db.is_valid() { db.leads_to(result) == result }

  access.post(db, user, id, :read).topic
}
