// The form at the foot of a topic.
import drafts
import editing { Draft }
import icons { Icon }
import router
import ../../share/ids { TopicId }
import ../../src/posts { Body }
import ../../src/topic_page { ShownPost }
import ./topic_screen { post_address }

// `topic` is the one in the address, which stays the same through a merge, and so keeps what has
// been typed.
pub view ReplyForm(topic: TopicId, edit answering: ShownPost?) {
  var draft = Draft<Body>.blank()

  <form
    class="writing"
    edits={edit @draft}
    key={Int(topic)}
    on.submit={
      post = await Server.posts.reply(topic, @answering?.id, form)
      form.reset()
      @answering = none
      router.replace(post_address(topic, post))
    }
  >
    if @answering is some(earlier) {
      <div class="quote">
        <Icon name={icons.reply}/>
        <span class="one-line">
          <strong>"Answering {earlier.author}: "</strong>{earlier.body else ""}
        </span>
        <button
          type="button"
          class="ghost small icon"
          aria-label="Reply to the whole topic"
          on.click={@answering = none}
        >
          <Icon name={icons.x}/>
        </button>
      </div>
    }
    <div>
      <label>
        "Your reply" <textarea id="reply" value={edit @draft} rows="4" required></textarea>
      </label>
    </div>
    <drafts.Autosave name="reply"/>
    <footer><button class="primary">"Post reply"</button></footer>
  </form>
}
