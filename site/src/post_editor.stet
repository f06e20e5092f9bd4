// Takes the place of a post's words while its author edits them.
import drafts
import editing { Draft }
import notices
import ../../share/ids { PostId }
import ../../src/posts { Body }
import ./editors

pub view PostEditor(id: PostId, body: Body, on.close) {
  var draft = Draft.of(body)

  // Stet quotes the words of an editor that has gone. Once they're back, that only covers them.
  task drop_quote {
    restart on @draft.text()

    for notice in copy notices.all {
      is_back = notice.kind is :text_removed and notice.quote.trim() == @draft.text().trim()
      if is_back { notice.choose(:dismiss) }
    }
  }

  <form
    class="writing"
    edits={edit @draft}
    key={Int(id)}
    on.submit={
      await Server.posts.update(id, form)
      editors.drop_notice(id)  // A rearrangement may have overtaken the save.
      on.close()
    }
  >
    <div>
      <textarea
        id="edit-{id}"
        aria-label="Your post"
        value={edit @draft}
        required
        autofocus
      ></textarea>
    </div>
    // With the slash, the draft is found in whichever topic the post is in by then.
    <drafts.Autosave name="/post {id}"/>
    <footer>
      <button
        type="button"
        class="ghost"
        on.click={
          form.reset()
          on.close()
        }
      >
        "Cancel"
      </button>
      <button class="primary">"Save"</button>
    </footer>
  </form>
}
