// One post in a topic.
import avatar { Avatar }
import browser
import icons { Icon }
import locale
import widgets/toasts
import ../../src/topic_page { ShownPost }

pub view PostCard(post: ShownPost, is_linked: Bool) {
  <li id="post-{post.id}" class="post" class.linked={is_linked}>
    <header>
      <Avatar name={post.author}/>
      <div class="byline">
        <strong class="author">{post.author}</strong>
        <small class="muted">{locale.date_time(post.written)}</small>
      </div>
      <a class="post-number" href="/p/{post.id}">"#{post.number}"</a>
    </header>
    <p class="body" dir="auto">{post.body}</p>
    <footer>
      <button
        class="ghost small"
        aria-label="Copy link to #{post.number}"
        on.click={await copy_link(post)}
      >
        <Icon name={icons.link}/>"Copy link"
      </button>
    </footer>
  </li>
}

fn copy_link(post: ShownPost) {
  link: Text = "{window.origin}/p/{post.id}"
  if await Clipboard.write(link) {
    toasts.show("Link copied. It will follow this post wherever it's moved.", kind: :success)
  } else {
    toasts.show("This browser wouldn't copy it. The link is {link}", kind: :warning, duration: 0s)
  }
}
