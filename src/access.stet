// Who may see and do what. Queries and mutations get the rows that a browser names from these
// functions, and don't test the user themselves.

import calls
import server/backend { User }
import server/private_rows { Private }
import ../share/ids { PostId, TopicId }
import ./roles { Role }
import ./state { Post, State }

// Returns none if the row is someone else's, whatever the user's role.
pub fn own<T>(user: User, stored: Private<T>) -> read T? {
  from stored

  claim if result is not none { stored.owner == user.id }

  stored.read(private_rows.read_as(user.id))
}

// Every member may read and reply to every topic. If it has been merged away, they get the combined
// topic.
pub fn topic(db: State, _user: User, id: TopicId) -> TopicId {
  db.leads_to(id) else fail calls.not_found("There's no such topic.")
}

pub type PostAction = read | update | remove

// Returns the post if `user` may do `action` to it. Otherwise the page shows why they may not.
pub fn post(db: State, user: User, id: PostId, action: PostAction) -> Post {
  saved = db.posts.get(id) else fail calls.not_found("There's no such post.")
  if post_refusal(user, saved, action) is some(reason) { fail calls.forbidden(reason) }
  saved
}

// A topic's page asks this too, so it offers only what the server would allow.
pub fn post_refusal(user: User, saved: Post, action: PostAction) -> Str? {
  post_rules(
    action,
    is_removed: saved.body is none,
    is_author: saved.author_id == user.id,
    is_moderator: may_moderate(user),
  )
}

// The first row that matches wins.
table post_rules(
  action: PostAction,
  is_removed: Bool,
  is_author: Bool,
  is_moderator: Bool,
) -> Str? {
  :read   | _    | _    | _     => none
  _       | true | _    | _     => "That post has been removed."
  _       | _    | true | _     => none
  :update | _    | _    | _     => "Only its author can edit a post."
  :remove | _    | _    | true  => none
  :remove | _    | _    | false => "Only its author or a moderator can remove a post."
}

pub fn may_moderate(user: User) -> Bool { user.role >= Role.moderator.rank() }
