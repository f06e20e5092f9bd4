// One post in a topic.
import avatar { Avatar }
import browser
import icons { Icon }
import locale
import widgets/toasts
import ../../src/reading
import ../../src/topic_page { ShownPost }

// `on.pick` is told whether Shift was held.
pub view PostCard(
  post: ShownPost,
  is_linked: Bool,
  is_selected: Bool,
  follows_unread: Bool,
  on.read_through,
  on.pick: Bool,
) {
  <li
    id="post-{post.id}"
    class="post"
    class.unread={not post.is_read}
    class.linked={is_linked}
    class.selected={is_selected}
  >
    <header>
      <Avatar name={post.author}/>
      <div class="byline">
        <strong class="author">{post.author}</strong>
        <small class="muted">{locale.date_time(post.written)}</small>
      </div>
      if not post.is_read { <span class="badge primary">"Unread"</span> }
      <a class="post-number" href="/p/{post.id}">"#{post.number}"</a>
      <input
        type="checkbox"
        aria-label="Select #{post.number}"
        data-tip="Select. Hold Shift for a whole stretch."
        checked={is_selected}
        on.click={on.pick(event.shift)}
      />
    </header>
    <p class="body" dir="auto">{post.body}</p>
    <footer>
      <MarkButton post={post}/>
      if follows_unread {
        <button
          class="ghost small"
          aria-label="Read up to here, #{post.number}"
          on.click={await on.read_through()}
        >
          <Icon name={icons.check_check}/>"Read up to here"
        </button>
      }
      <button
        class="ghost small"
        aria-label="Copy link to #{post.number}"
        on.click={await copy_link(post)}
      >
        <Icon name={icons.link}/>"Copy link"
      </button>
    </footer>
  </li>
}

view MarkButton(post: ShownPost) {
  live wanted = if post.is_read { "unread" } else { "read" }

  <button
    class="ghost small"
    aria-label="Mark #{post.number} {@wanted}"
    on.click={await Server.reading.mark([post.id], not post.is_read)}
  >
    <Icon name={if post.is_read { icons.undo_2 } else { icons.check }}/>"Mark {@wanted}"
  </button>
}

fn copy_link(post: ShownPost) {
  link: Text = "{window.origin}/p/{post.id}"
  if await Clipboard.write(link) {
    toasts.show("Link copied. It will follow this post wherever it's moved.", kind: :success)
  } else {
    toasts.show("This browser wouldn't copy it. The link is {link}", kind: :warning, duration: 0s)
  }
}
