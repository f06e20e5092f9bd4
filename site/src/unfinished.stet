// Replies and edits that were begun and not saved, and whose forms aren't showing.
import drafts

pub view Unfinished() {
  <drafts.UnsavedDrafts/>

  // A draft stays at the address where it was begun, which the list has no link to after a merge.
  for path in Set.of(drafts.on_other_screens().map(draft => draft.path)) {
    <p class="alert" role="status">
      <span>
        "You began writing elsewhere, and haven't finished. "
        <a href={safe_href(path)}>"Go back to it"</a> "."
      </span>
    </p>
  }
}
