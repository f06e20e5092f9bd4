// A moderator's buttons for a whole topic.
import editing { Draft }
import icons { Icon }
import widgets/dialog
import ../../share/ids { TopicId }
import ../../src/moderation { Title }
import ../../src/topic_page { TopicPage }
import ./layout { Field }
import ./merge_dialog { MergeDialog }

type Tool = rename | merge

pub view TopicTools(topic: TopicPage) {
  var open: Tool? = none

  <div class="row">
    <button class="ghost" on.click={@open = :rename}><Icon name={icons.pencil}/>"Rename…"</button>
    <button on.click={@open = :merge}><Icon name={icons.merge}/>"Merge…"</button>
  </div>
  if @open == :rename {
    <RenameDialog id={topic.id} title={topic.title} on.close={@open = none}/>
  }
  if @open == :merge { <MergeDialog source={topic.id} on.close={@open = none}/> }
}

view RenameDialog(id: TopicId, title: Title, on.close) {
  var draft = Draft.of(title)

  <dialog.Dialog aria-label="Rename this topic" class="roomy" on.close={on.close()}>
    <form
      edits={edit @draft}
      key={Int(id)}
      on.submit={
        await Server.moderation.rename(id, form)
        on.close()
      }
    >
      <h2>"Rename this topic"</h2>
      <Field label="Title" value={edit @draft} required autofocus/>
      <footer>
        <button type="button" on.click={on.close()}>"Cancel"</button>
        <button class="primary">"Save"</button>
      </footer>
    </form>
  </dialog.Dialog>
}
