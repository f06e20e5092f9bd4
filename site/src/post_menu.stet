// The things that are done to a post less often: copying its link, editing it and removing it.
import browser
import calls
import icons { Icon }
import widgets/dialog
import widgets/menus
import widgets/toasts
import ../../src/posts { PostText }
import ../../src/topic_page { ShownPost }

pub view PostMenu(post: ShownPost, on.edit) {
  live decision = calls.deciding_on(PostText { id: post.id, body: post.body })

  fn remove() {
    detail = "Its words can't be brought back. A placeholder keeps its number and its link."
    if await dialog.confirm(
      "Remove this post by {post.author}?",
      detail: detail,
      accept: "Remove it",
      is_destructive: true,
    ) {
      await Server.posts.remove(@decision.seen)
    }
  }

  <menus.Menu class="ghost small icon end" aria-label="More for #{post.number}">
    view label() { <Icon name={icons.ellipsis}/> }
    <menus.MenuItem on.click={await copy_link(post)}>
      <Icon name={icons.link}/>"Copy link"
    </menus.MenuItem>
    if post.may_edit {
      <menus.MenuItem on.click={on.edit()}><Icon name={icons.pencil}/>"Edit"</menus.MenuItem>
    }
    if post.may_remove {
      <menus.MenuItem on.click={await remove()}>
        <Icon name={icons.trash_2}/>"Remove"
      </menus.MenuItem>
    }
  </menus.Menu>
}

fn copy_link(post: ShownPost) {
  link: Text = "{window.origin}/p/{post.id}"
  if await Clipboard.write(link) {
    toasts.show("Link copied. It will follow this post wherever it's moved.", kind: :success)
  } else {
    toasts.show("This browser wouldn't copy it. The link is {link}", kind: :warning, duration: 0s)
  }
}
