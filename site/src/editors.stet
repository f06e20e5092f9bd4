// Which posts are being edited, and the way back to an edit that a rearrangement has interrupted.
import icons { Icon }
import json { Json }
import router
import storage
import ../../share/ids { PostId }
import ../../src/arrangement { Arrangement }
import ../../src/topic_page { TopicPage }

// The posts on the screen whose editors are open.
var open_editors = Set<PostId>()

data Interrupted { posts: List<PostId> = [] }
Interrupted is Json

// Those whose editors a rearrangement has closed, until their author goes back or says not to.
live interrupted = storage.slot("interrupted edits", Interrupted {}, area: :session)

pub fn is_open(post: PostId) -> Bool { @open_editors.has(post) }

pub fn open(post: PostId) {
  _ = @open_editors.add(post)
  drop_notice(post)
}

pub fn close(post: PostId) { _ = @open_editors.swap_remove(post) }

pub fn drop_notice(post: PostId) {
  if @interrupted.value.posts.has(post) {
    @interrupted.change(it => it.posts.retain(id => id != post))
  }
}

// Goes where a moderator's own split, move or merge has put the posts. `EditorWatch` takes leaving
// a screen for the author's choice, so any open editor is given its notice here.
pub fn follow_rearrangement(to: Href, is_topic_gone: Bool = false) {
  interrupt_all()
  if is_topic_gone { router.replace(to) } else { router.push(to) }
}

fn interrupt_all() {
  for post in copy @open_editors { interrupt(post) }
}

fn interrupt(post: PostId) {
  close(post)
  @interrupted.change(it => it.posts.push(post))
}

// ## When a post leaves the screen
// Nothing tells the page why a post has left, so it goes by what else has changed.

// `page` and `linked` are what the screen's address asks for.
data Showing { arrangement: Arrangement, page: Int, linked: PostId? }

type Earlier = another_screen | this_screen(Showing)

type Cause = navigation | rearrangement | reply

fn cause_of_change(earlier: Earlier, now: Showing) -> Cause {
  match earlier {
    :another_screen => :navigation  // An editor that's still open was that screen's.
    :this_screen(was) if was.arrangement != now.arrangement => :rearrangement
    :this_screen(was) if (was.page, was.linked) != (now.page, now.linked) => :navigation

    // If a split has emptied the page that's asked for, the one before it is shown, until a reply
    // brings that page back.
    :this_screen(_) => :reply
  }
}

// A topic's screen draws this once. It closes an editor whose post has left, with a notice unless
// its author chose to go elsewhere.
pub view EditorWatch(topic: TopicPage, page: Int, linked: PostId?) {
  var earlier = Earlier.another_screen
  live showing = Showing { arrangement: topic.arrangement, page, linked }
  live shown = topic.posts.map(post => post.id)

  task resume {
    _closing = on_exit(() => @open_editors.clear())

    // Only this takes down a notice that has been clicked, since the post may move on the way here.
    if linked is some(post) and @shown.has(post) and @interrupted.value.posts.has(post) {
      open(post)
    }

    await sleep(forever)
  }

  task follow {
    restart on @showing, @shown

    cause = cause_of_change(@earlier, @showing)
    @earlier = :this_screen(@showing)
    for post in copy @open_editors {
      if @shown.has(post) { continue }
      if cause is :navigation { close(post) } else { interrupt(post) }
    }

    if cause is :rearrangement { keep_in_sight() }
  }
}

// Posts may have come or gone above an editor. If they're typing in another field, that comes
// first.
fn keep_in_sight() {
  first = @open_editors.keys().first() else return
  focused = Window.find("textarea", "id").first_where(((_, has_focus)) => has_focus)
  Window.scroll_into_view(focused?.0 else "edit-{first}")
}

// ## The notices

// The layout draws this, so that a notice stays from one screen to the next. A toast won't do: if
// they go on typing, Stet quotes their words at the foot of the window, and on a phone covers it.
pub view InterruptedEdits() {
  <div class="interruptions" role="status">
    for post in @interrupted.value.posts {
      <p class="alert warning">
        <span>
          "The post that you were editing is elsewhere now. Your words are kept. "
          // Going back to this edit closes any other that's open, which then needs a notice too.
          <a href="/p/{post}" on.click={interrupt_all()}>"Continue editing"</a>
        </span>
        <button class="ghost small icon" aria-label="Not now" on.click={drop_notice(post)}>
          <Icon name={icons.x}/>
        </button>
      </p>
    }
  </div>
}
