// Shows a moderator which posts an undo will take back and to where, or else why it can't.
import calls
import widgets/dialog
import widgets/toasts
import ../../src/undoing { UndoPreview }
import ./layout { Field }
import ./post_preview { PostPreview }

pub view UndoDialog(id: Int, on.close) {
  live outlook = Server.undoing.preview(id)

  <dialog.Dialog aria-label="Undo a rearrangement" class="roomy" on.close={on.close()}>
    <div class="stack">
      <h2>"Undo entry {id}"</h2>
      if @outlook is some(:ready(preview)) {
        <Confirmation preview={preview} on.close={on.close()}/>
      } else {
        if @outlook is some(:refused(reason)) {
          <p class="alert danger" role="alert">{reason}</p>
        } else if @outlook.failure is some(failure) {
          <p class="alert danger" role="alert">{failure.message}</p>
        }
        <div class="row"><button class="end" on.click={on.close()}>"Close"</button></div>
      }
    </div>
  </dialog.Dialog>
}

view Confirmation(preview: UndoPreview, on.close) {
  live decision = calls.deciding_on(preview.plan)
  live how_many = preview.total.with_noun("post", "posts")
  live source = if preview.source_title is some(title) { "“{title}”" } else { "the merged topic" }

  <form
    on.submit={
      await Server.undoing.undo(@decision.seen, form)
      toasts.show("Entry {preview.plan.entry} has been undone.", kind: :success)
      await on.close()
    }
  >
    <p class="outcome">"{@how_many} will go from “{preview.target_title}” back to {@source}."</p>
    <PostPreview posts={preview.posts} total={preview.total} numbers={preview.numbers}/>
    if preview.source_title is none {
      <Field label="New title for the returning topic" name="title" required autocomplete="off"/>
    }
    <p class="muted">
      if preview.kind is :split {
        "The split's new topic will leave the list, and its address will follow its posts. "
      } else if preview.source_title is none {
        "It will be back at its old address, but can't have its last title. "
      } else if preview.kind is :merge {
        "The merged topic will be back in the list, at its old address. "
      }
      "An undo can't be undone."
    </p>
    <footer>
      <button type="button" on.click={on.close()}>"Cancel"</button>
      // The count isn't in the label, since a press of a relabeled button is never stopped.
      <button class="primary">"Send posts back"</button>
    </footer>
  </form>
}
