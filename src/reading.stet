// Marking posts as read or unread.
import calls { Seen }
import server/backend { User }
import ../share/ids { PostId }
import ./access
import ./arrangement { Arrangement, arrangement_of }
import ./marks
import ./state { State }

// This goes by ids, so it marks the posts that the member chose even if they've been moved since.
export mutation mark(user: User, edit db: State, posts: List<PostId>, is_read: Bool) {
  claim succeeds == every post in posts { (old db).posts.has(post) }
  claim if succeeds { only_marked(old db, db, user, posts, is_read) }

  for post in posts { _ = access.post(db, user, post, :read) }
  marks.set_all(edit db, user, posts, is_read)
}

// Marks a topic as read from its start through `last`, and returns the posts that were unread, for
// an Undo. It's refused after a rearrangement, which may have woven in posts that they never saw.
export mutation mark_through(
  user: User,
  edit db: State,
  seen: Seen<Arrangement>,
  last: PostId,
) -> List<PostId> {
  claim if (old db).is_valid() { succeeds == arrangement.is_current(old db, seen.value) }
  claim if succeeds { only_marked(old db, db, user, result, true) }
  claim if succeeds and (old db).is_valid() {
    every post: PostId {
      result.has(post)
        == ((old db).is_in(post, seen.value.topic)
          and post <= last
          and not marks.has_read(old db, user, post))
    }
  }

  topic = access.topic(db, user, seen.value.topic)
  seen.check_unchanged(
    arrangement_of(db, topic),
    message: "This topic has changed since you opened it, so nothing was marked. A moderator has rearranged it, so look again first.",
  )
  newly_read = marks.unread_in(db, user, topic).filter(post => post <= last)
  marks.set_all(edit db, user, newly_read, true)
  newly_read
}

// These posts have been marked, the user's other marks are as they were, and so is the board.
spec fn only_marked(
  before: State,
  after: State,
  user: User,
  posts: [PostId],
  is_read: Bool,
) -> Bool {
  identical(after, State { ..before, marks: after.marks }) and every post: PostId {
    marks.has_read(after, user, post)
      == if posts.has(post) { is_read } else { marks.has_read(before, user, post) }
  }
}
