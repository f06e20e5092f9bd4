// Marking a topic as read up to some post, with a chance to undo that.
import calls { Seen }
import widgets/toasts
import ../../share/ids { PostId, TopicId }
import ../../src/arrangement { Arrangement }
import ../../src/reading
import ../../src/topic_page

// What `seen` last was for each topic, since following a post's link starts its screen over.
var seen_before = Map<TopicId, Arrangement>()

// calls.deciding_on won't do here. It lets a press through if the rearrangement has relabeled the
// button, or has come with the answer to one of the member's own saves.
pub helper catch_up(address: TopicId, shown: Arrangement) {
  // The topic as the member opened it, or as it was when they were last told to look again.
  var seen = @seen_before.get(shown.topic) else shown

  task remember {
    restart on shown.topic, @seen

    @seen_before[shown.topic] = @seen
  }

  pub fn through(last: PostId) {
    // After an undo, the address leads away from a topic that's still there, so `seen` can be up to
    // date for the wrong topic. No topic has this count, so that press is stopped too.
    version = if @seen.topic == shown.topic {
      @seen
    } else {
      Arrangement { ..shown, move_count: -1 }
    }

    // allow(unchecked-edit): `seen` is a var, which no refresh changes.
    marked = await Server.reading.mark_through(Seen.of(version), last) catch error {
      // The refusal can come before the screen has the rearrangement.
      if error.code == "changed_elsewhere" {
        @seen = (await Server.topic_page.show(address)).arrangement
      }

      fail error
    }

    offer_undo(marked)
  }
}

// One slip could otherwise wipe out which posts the member had left for later.
action offer_undo(posts: List<PostId>) {
  restart if running

  how_many = posts.size.with_noun("post", "posts")
  var is_wanted = await toasts.show_with_button("Marked {how_many} as read.", "Undo")
  while is_wanted {
    is_wanted = false
    await Server.reading.mark(posts, false) catch error {
      // Nothing else knows which posts these were, so this stays until it's dismissed.
      is_wanted = await toasts.show_with_button(error.message, "Undo", kind: :warning, duration: 0s)
    }
  }
}
