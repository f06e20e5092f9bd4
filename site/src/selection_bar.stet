// Stays at the foot of the window while posts are selected, with what can be done to them.
import icons { Icon }
import ../../share/stretches { describe }
import ../../src/reading
import ../../src/topic_page { TopicPage }
import ./lift_dialogs { Lift, MoveDialog, SplitDialog }
import ./post_selection { picking }

pub view SelectionBar(topic: TopicPage, picked: picking) {
  var splitting: Lift? = none
  var moving: Lift? = none
  live lift = Lift { source: topic.id, posts: picked.posts }

  fn mark(is_read: Bool) {
    await Server.reading.mark(picked.posts, is_read)
    picked.clear()
  }

  if not picked.posts.is_empty() {
    <div class="selection-bar" role="group" aria-label="Selected posts">
      <div class="summary">
        <p class="one-line">
          <strong>"{picked.posts.size.with_commas()} selected"</strong>
          <span class="muted">" {describe(picked.stretches)}"</span>
        </p>
        if picked.stretches.size > 1 {
          <button class="link" on.click={picked.fill_gaps()}>"Select all between"</button>
        }
      </div>
      <div class="row">
        <button on.click={await mark(true)}><Icon name={icons.check}/>"Mark read"</button>
        <button on.click={await mark(false)}><Icon name={icons.undo_2}/>"Mark unread"</button>
        if topic.may_moderate {
          <button on.click={@splitting = @lift}><Icon name={icons.split}/>"Split…"</button>
          <button on.click={@moving = @lift}><Icon name={icons.corner_up_right}/>"Move…"</button>
        }
      </div>
      <button class="ghost icon clear" aria-label="Clear selection" on.click={picked.clear()}>
        <Icon name={icons.x}/>
      </button>
    </div>
  }
  if @moving is some(chosen) { <MoveDialog lift={chosen} on.close={@moving = none}/> }
  if @splitting is some(chosen) {
    <SplitDialog lift={chosen} on.close={@splitting = none}/>
  }
}
