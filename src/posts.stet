// Writing, editing and removing posts.
import calls { Edit, Seen }
import server/backend { Tx, User }
import ../share/ids { PostId, TopicId }
import ./access
import ./marks
import ./state { Post, State }

pub type Body = state.Body

export mutation reply(
  user: User,
  edit db: State,
  edit tx: Tx,
  id: TopicId,
  answers: PostId?,
  body: Body,
) -> PostId {
  // A merge never gets a reply refused, and it lands in the combined topic.
  claim succeeds
    == ((old db).leads_to(id) is not none
      and if answers is some(earlier) { (old db).posts.row(earlier) is not none })
  claim if succeeds {
    db.posts.row(result) is some(post) and post.topic == (old db).leads_to(id) and post.body == body
  }

  topic = access.topic(db, user, id)
  if answers is some(earlier) { _ = access.post(db, user, earlier, :read) }
  add(edit db, user, Post { topic, author_id: user.id, written: tx.now, body, answers })
}

// Saves a new post, which its author has of course read.
pub fn add(edit db: State, user: User, take post: Post) -> PostId {
  id = db.add_post(post)
  marks.set(edit db, user, id, true)
  id
}

export mutation update(user: User, edit db: State, id: PostId, change: Edit<Body>) -> Body {
  saved = access.post(db, user, id, :update)
  body = change.over(saved.body else panic("a removed post can't be edited"))
  if saved.body != body { db.posts.put(id, Post { ..saved, body, is_edited: true }) }
  body
}

// A post's words as someone saw them when they chose to remove it.
pub data PostText { id: PostId, body: Body? }

// The post stays as a placeholder, so that its link, its number and its marks all still hold.
export mutation remove(user: User, edit db: State, seen: Seen<PostText>) {
  id = seen.value.id
  saved = access.post(db, user, id, :remove)
  seen.check_unchanged(PostText { id, body: saved.body })
  db.posts.put(id, Post { ..saved, body: none, is_edited: false })
}
