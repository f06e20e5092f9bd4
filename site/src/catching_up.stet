// Marking a topic as read up to some post, with a chance to undo that.
import calls
import widgets/toasts
import ../../share/ids { PostId }
import ../../src/arrangement { Arrangement }
import ../../src/reading

pub helper catch_up(shown: Arrangement) {
  live decision = calls.deciding_on(shown)

  pub fn through(last: PostId) {
    offer_undo(await Server.reading.mark_through(@decision.seen, last))
  }
}

// One slip could otherwise wipe out which posts the member had left for later.
action offer_undo(posts: List<PostId>) {
  restart if running

  if await toasts.show_with_button(
    "Marked {posts.size.with_noun("post", "posts")} as read.",
    "Undo",
  ) {
    Server.reading.mark(posts, false)
  }
}
