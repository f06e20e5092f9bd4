// Writing, editing and removing posts.
import calls { Edit, Seen }
import server/backend { Tx, User }
import ../share/ids { PostId, TopicId }
import ./access
import ./marks
import ./state { Post, State }

pub type Body = state.Body

export mutation reply(
  user: User,
  edit db: State,
  edit tx: Tx,
  id: TopicId,
  answers: PostId?,
  body: Body,
) -> PostId {
  // A merge never gets a reply refused, and it lands in the combined topic.
  claim succeeds
    == ((old db).leads_to(id) is not none
      and if answers is some(earlier) { (old db).posts.row(earlier) is not none })
  claim if succeeds {
    db.posts.row(result) is some(post) and post.topic == (old db).leads_to(id) and post.body == body
  }

  claim if succeeds { only_added(old db, db, user, result) }

  topic = access.topic(db, user, id)
  if answers is some(earlier) { _ = access.post(db, user, earlier, :read) }
  add(edit db, user, Post { topic, author_id: user.id, written: tx.now, body, answers })
}

// Saves a new post, which its author has of course read.
pub fn add(edit db: State, user: User, take post: Post) -> PostId {
  claim db.posts.row(result) == old post and only_added(old db, db, user, result)

  id = db.add_post(post)
  marks.set(edit db, user, id, true)
  id
}

// There's one more post, which the user has read, and their other marks are as they were. Its id is
// higher than any before it, so the order of ids is the order of writing.
pub spec fn only_added(before: State, after: State, user: User, id: PostId) -> Bool {
  is_newest = every earlier: PostId {
    if before.posts.has(earlier) { earlier < id }
  }

  is_marked = every post: PostId {
    marks.has_read(after, user, post) == (post == id or marks.has_read(before, user, post))
  }

  after.posts.differs_only_at(before.posts, id) and is_marked and if before.is_valid() { is_newest }
}

export mutation update(user: User, edit db: State, id: PostId, change: Edit<Body>) -> Body {
  claim if succeeds {
    result == change.stand_in().now and only_reworded(old db, db, id, result)
  }

  saved = access.post(db, user, id, :update)
  body = change.over(saved.body else panic("a removed post can't be edited"))
  if saved.body != body { db.posts.put(id, Post { ..saved, body, is_edited: true }) }
  body
}

// A post's words as someone saw them when they chose to remove it.
pub data PostText { id: PostId, body: Body? }

// The post stays as a placeholder, so that its link, its number and its marks all still hold.
export mutation remove(user: User, edit db: State, seen: Seen<PostText>) {
  claim if succeeds { only_reworded(old db, db, seen.value.id, none) }

  id = seen.value.id
  saved = access.post(db, user, id, :remove)
  seen.check_unchanged(PostText { id, body: saved.body })
  db.posts.put(id, Post { ..saved, body: none, is_edited: false })
}

// The post says this now, and stays where it was. No other post has changed, and nobody's marks.
spec fn only_reworded(before: State, after: State, id: PostId, body: Body?) -> Bool {
  after.posts.row(id) is some(post)
    and post.body == body
    and before.is_in(id, post.topic)
    and after.posts.differs_only_at(before.posts, id)
    and identical(after, State { ..before, posts: after.posts })
}
