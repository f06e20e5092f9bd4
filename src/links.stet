// Following a link to a post, wherever that is now.
import server/backend { User }
import ../share/ids { PostId, TopicId }
import ./access
import ./state { State }

export query topic_of(user: User, db: State, id: PostId) -> TopicId {
  access.post(db, user, id, :read).topic
}
