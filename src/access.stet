// Who may see and do what. Queries and mutations get the rows that a browser names from these
// functions, and don't test the user themselves.

import calls
import server/backend { User }
import server/private_rows { Private }
import ../share/ids { PostId, TopicId }
import ./roles { Role }
import ./state { Post, State }

// Returns none if the row is someone else's, whatever the user's role.
pub fn own<T>(user: User, stored: Private<T>) -> read T? {
  from stored

  claim if result is not none { stored.owner == user.id }

  stored.read(private_rows.read_as(user.id))
}

// Every member may read and reply to every topic. If it has been merged away, they get the combined
// topic.
pub fn topic(db: State, _user: User, id: TopicId) -> TopicId {
  db.leads_to(id) else fail calls.not_found("There's no such topic.")
}

// Every member may read every post.
pub fn post(db: State, _user: User, id: PostId) -> Post {
  db.posts.get(id) else fail calls.not_found("There's no such post.")
}

pub fn may_moderate(user: User) -> Bool { user.role >= Role.moderator.rank() }
