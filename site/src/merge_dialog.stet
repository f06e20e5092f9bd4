// Asks a moderator which topic to merge this one into, and shows how the two will be woven.
import calls
import widgets/dialog
import widgets/toasts
import ../../share/ids { TopicId }
import ../../src/moderation { MergePreview }
import ./editors
import ./post_preview { PostPreview }
import ./topic_picker { TopicPicker }

pub view MergeDialog(source: TopicId, on.close) {
  var target: TopicId? = none

  <dialog.Dialog aria-label="Merge into another topic" class="roomy" on.close={on.close()}>
    <div class="stack">
      <h2>"Merge into another topic"</h2>
      <TopicPicker label="Merge into" except={source} chosen={edit @target}/>
      if @target is some(target) {
        <Weave key={Int(target)} source={source} target={target} on.close={on.close()}/>
      } else {
        <p class="muted">"Choose a topic to see how the two will be woven together by date."</p>
        <div class="row"><button class="end" on.click={on.close()}>"Cancel"</button></div>
      }
    </div>
  </dialog.Dialog>
}

view Weave(source: TopicId, target: TopicId, on.close) {
  live preview = Server.moderation.preview_merge(source, target)

  if @preview is some(preview) {
    <Confirmation preview={preview} on.close={on.close()}/>
  } else if @preview.failure is some(failure) {
    <p class="alert danger" role="alert">{failure.message}</p>
  }
}

view Confirmation(preview: MergePreview, on.close) {
  live decision = calls.deciding_on(preview.plan)

  fn merge() {
    target = preview.plan.target.topic
    await Server.moderation.merge(@decision.seen)
    toasts.show("The topics have been merged.", kind: :success)
    editors.follow_rearrangement("/t/{target}", is_topic_gone: true)
  }

  <PostPreview posts={preview.posts} total={preview.total} arriving={preview.plan.source.topic}/>
  <p class="muted">
    "The tinted posts come from “{preview.source_title}”. The combined topic will have {preview.total.with_commas()} posts, and be called “{preview.target_title}”."
  </p>
  <div class="row">
    <button class="end" on.click={on.close()}>"Cancel"</button>
    <button class="primary" on.click={await merge()}>"Merge topics"</button>
  </div>
}
