// The form at the foot of a topic.
import router
import ../../share/ids { TopicId }
import ../../src/posts
import ./topic_screen { post_address }

pub view ReplyForm(topic: TopicId) {
  <form
    class="writing"
    key={Int(topic)}
    on.submit={
      post = await Server.posts.reply(topic, form)
      form.reset()
      router.replace(post_address(topic, post))
    }
  >
    <div>
      <label>"Your reply" <textarea id="reply" name="body" rows="4" required></textarea></label>
    </div>
    <footer><button class="primary">"Post reply"</button></footer>
  </form>
}
