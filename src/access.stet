// Who may see and do what. Queries and mutations get the rows that a browser names from these
// functions, and don't test the user themselves.

import calls
import server/backend { User }
import ../share/ids { PostId, TopicId }
import ./state { Post, State }

// Every member may read and reply to every topic.
pub fn topic(db: State, _user: User, id: TopicId) -> TopicId {
  if not db.topics.has(id) { fail calls.not_found("There's no such topic.") }
  id
}

// Every member may read every post.
pub fn post(db: State, _user: User, id: PostId) -> Post {
  db.posts.get(id) else fail calls.not_found("There's no such post.")
}
