// Which posts are being edited, and the way back to an edit that a rearrangement has interrupted.
import icons { Icon }
import json { Json }
import storage
import ../../share/ids { PostId }
import ../../src/topic_page { TopicPage }

// The posts on the screen whose editors are open.
var open_editors = Set<PostId>()

data Interrupted { posts: List<PostId> = [] }
Interrupted is Json

// Those whose editors a rearrangement has closed, until their author goes back or says not to.
live interrupted = storage.slot("interrupted edits", Interrupted {}, area: :session)

pub fn is_open(post: PostId) -> Bool { @open_editors.has(post) }

pub fn open(post: PostId) {
  _ = @open_editors.add(post)
  drop_notice(post)
}

pub fn close(post: PostId) { _ = @open_editors.swap_remove(post) }

pub fn drop_notice(post: PostId) {
  if @interrupted.value.posts.has(post) {
    @interrupted.change(it => it.posts.retain(id => id != post))
  }
}

// Call this before leaving a topic because of a rearrangement.
pub fn interrupt_all() {
  for post in copy @open_editors { interrupt(post) }
}

fn interrupt(post: PostId) {
  close(post)
  @interrupted.change(it => it.posts.push(post))
}

// A topic's screen draws this once. `page` and `linked` are what its address asks for.
pub view EditorWatch(topic: TopicPage, page: Int, linked: PostId?) {
  var arrangement = topic.arrangement
  var address: (Int, PostId?)? = none  // At first, any editor that's open is the last screen's.
  live shown = topic.posts.map(post => post.id)

  task resume {
    _closing = on_exit(() => @open_editors.clear())

    // Only this takes down a notice that has been clicked, since the post may move on the way here.
    if linked is some(post) and @shown.has(post) and @interrupted.value.posts.has(post) {
      open(post)
    }

    await sleep(forever)
  }

  task follow {
    restart on topic.arrangement, @shown, page, linked

    is_rearranged = @arrangement != topic.arrangement
    has_turned_page = @address != (page, linked) and not is_rearranged
    (@arrangement, @address) = (topic.arrangement, (page, linked))
    for post in copy @open_editors {
      if @shown.has(post) { continue }
      if has_turned_page { close(post) } else { interrupt(post) }
    }

    if is_rearranged { keep_in_sight() }
  }
}

// Posts may have come or gone above an editor. If they're typing in another field, that comes
// first.
fn keep_in_sight() {
  first = @open_editors.keys().first() else return
  focused = Window.find("textarea", "id").first_where(((_, has_focus)) => has_focus)
  Window.scroll_into_view(focused?.0 else "edit-{first}")
}

// The layout draws this, so that a notice stays from one screen to the next. A toast won't do: if
// they go on typing, Stet quotes their words at the foot of the window, and on a phone covers it.
pub view InterruptedEdits() {
  <div class="interruptions" role="status">
    for post in @interrupted.value.posts {
      <p class="alert warning">
        <span>
          "The post that you were editing is elsewhere now. Your words are kept. "
          <a href="/p/{post}" on.click={interrupt_all()}>"Continue editing"</a>
        </span>
        <button class="ghost small icon" aria-label="Not now" on.click={drop_notice(post)}>
          <Icon name={icons.x}/>
        </button>
      </p>
    }
  </div>
}
