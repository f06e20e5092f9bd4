// Marking posts as read or unread.
import calls { Seen }
import server/backend { User }
import ../share/ids { PostId }
import ./access
import ./arrangement { Arrangement, arrangement_of }
import ./marks
import ./state { State }

// This goes by ids, so it marks the posts that the member chose even if they've been moved since.
export mutation mark(user: User, edit db: State, posts: List<PostId>, is_read: Bool) {
  for post in posts { _ = access.post(db, user, post, :read) }
  marks.set_all(edit db, user, posts, is_read)
}

// Marks a topic as read from its start through `last`, and returns the posts that were unread, for
// an Undo. It's refused after a rearrangement, which may have woven in posts that they never saw.
export mutation mark_through(
  user: User,
  edit db: State,
  seen: Seen<Arrangement>,
  last: PostId,
) -> List<PostId> {
  topic = access.topic(db, user, seen.value.topic)
  seen.check_unchanged(
    arrangement_of(db, topic),
    message: "A moderator has just rearranged this topic, so nothing was marked. Look again first.",
  )
  newly_read = marks.unread_in(db, user, topic).filter(post => post <= last)
  marks.set_all(edit db, user, newly_read, true)
  newly_read
}
