// Takes the place of a post's words while its author edits them.
import drafts
import editing { Draft }
import ../../share/ids { PostId }
import ../../src/posts { Body }

pub view PostEditor(id: PostId, body: Body, on.close) {
  var draft = Draft.of(body)

  <form
    class="writing"
    edits={edit @draft}
    key={Int(id)}
    on.submit={
      await Server.posts.update(id, form)
      on.close()
    }
  >
    <div><textarea aria-label="Your post" value={edit @draft} required autofocus></textarea></div>
    <drafts.Autosave name="post {id}"/>
    <footer>
      <button
        type="button"
        class="ghost"
        on.click={
          form.reset()
          on.close()
        }
      >
        "Cancel"
      </button>
      <button class="primary">"Save"</button>
    </footer>
  </form>
}
