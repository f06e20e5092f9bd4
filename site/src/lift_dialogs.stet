// The dialogs that ask a moderator where the selected posts should go.
import widgets/dialog
import widgets/toasts
import ../../share/ids { PostId, TopicId }
import ../../src/moderation
import ./editors
import ./layout { Field }
import ./post_preview { PostPreview }
import ./topic_picker { TopicPicker }

// A selection as it was when its dialog opened. If another moderator moves one of these posts
// meanwhile, the server refuses, where a live selection would quietly leave that post out.
pub data Lift { source: TopicId, posts: List<PostId> }

pub view SplitDialog(lift: Lift, on.close) {
  live preview = Server.moderation.preview_split(lift.posts)

  <dialog.Dialog aria-label="Split into a new topic" class="roomy" on.close={on.close()}>
    <form
      on.submit={
        target = await Server.moderation.split(lift.source, lift.posts, form)
        toasts.show("Split off {lift.posts.size.with_noun("post", "posts")}.", kind: :success)
        editors.follow_rearrangement("/t/{target}")
      }
    >
      <h2>"Split into a new topic"</h2>
      <Field label="New topic's title" name="title" required autofocus autocomplete="off"/>
      if @preview is some(posts) { <PostPreview posts={posts} total={lift.posts.size}/> }
      <p class="muted">
        "Links to these posts will follow them, and so will what everyone has read."
      </p>
      <footer>
        <button type="button" on.click={on.close()}>"Cancel"</button>
        <button class="primary">"Split off {lift.posts.size.with_noun("post", "posts")}"</button>
      </footer>
    </form>
  </dialog.Dialog>
}

pub view MoveDialog(lift: Lift, on.close) {
  var target: TopicId? = none
  live how_many = lift.posts.size.with_noun("post", "posts")

  fn move() {
    topic = @target else return
    await Server.moderation.move(lift.source, lift.posts, topic)
    toasts.show("Moved {@how_many}.", kind: :success)
    editors.follow_rearrangement("/p/{lift.posts[0]}")
  }

  <dialog.Dialog aria-label="Move to another topic" class="roomy" on.close={on.close()}>
    <div class="stack">
      <h2>"Move to another topic"</h2>
      <TopicPicker label="Move to" except={lift.source} chosen={edit @target}/>
      <p class="muted">
        "They'll be woven in by date. Links will follow them, and so will what everyone has read."
      </p>
      <div class="row">
        <button class="end" on.click={on.close()}>"Cancel"</button>
        <button class="primary" disabled={@target is none} on.click={await move()}>
          "Move {@how_many}"
        </button>
      </div>
    </div>
  </dialog.Dialog>
}
