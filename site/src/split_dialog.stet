// Asks a moderator what to call the topic that the chosen posts will make.
import router
import widgets/dialog
import widgets/toasts
import ../../share/ids { PostId, TopicId }
import ../../src/moderation
import ./layout { Field }
import ./post_preview { PostPreview }

// A selection as it was when its dialog opened. If another moderator moves one of these posts
// meanwhile, the server refuses, where a live selection would quietly leave that post out.
pub data Lift { source: TopicId, posts: List<PostId> }

pub view SplitDialog(lift: Lift, on.close) {
  live preview = Server.moderation.preview_split(lift.posts)

  <dialog.Dialog aria-label="Split into a new topic" class="roomy" on.close={on.close()}>
    <form
      on.submit={
        target = await Server.moderation.split(lift.source, lift.posts, form)
        toasts.show("Split off {lift.posts.size.with_noun("post", "posts")}.", kind: :success)
        router.push("/t/{target}")
      }
    >
      <h2>"Split into a new topic"</h2>
      <Field label="New topic's title" name="title" required autofocus autocomplete="off"/>
      if @preview is some(posts) { <PostPreview posts={posts} total={lift.posts.size}/> }
      <p class="muted">
        "Links to these posts will follow them, and so will what everyone has read."
      </p>
      <footer>
        <button type="button" on.click={on.close()}>"Cancel"</button>
        <button class="primary">"Split off {lift.posts.size.with_noun("post", "posts")}"</button>
      </footer>
    </form>
  </dialog.Dialog>
}
