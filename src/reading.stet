// Marking posts as read or unread.
import server/backend { User }
import ../share/ids { PostId }
import ./access
import ./marks
import ./state { State }

// This goes by ids, so it marks the posts that the member chose even if they've been moved since.
export mutation mark(user: User, edit db: State, posts: List<PostId>, is_read: Bool) {
  for post in posts {
    _ = access.post(db, user, post)
    marks.set(edit db, user, post, is_read)
  }
}
