// Stays at the top of a topic, and shows what's left to read.
import icons { Icon }
import ../../share/ids { PostId }
import ../../src/topic_page { TopicPage }
import ./read_map { ReadMap }
import ./topic_screen { post_address }

pub view ReadingBar(topic: TopicPage, on.read_through: PostId) {
  live progress = topic.progress

  <div class="reading-bar">
    <div class="row">
      <p class="tally">
        if @progress.unread_count == 0 {
          "You've read everything here"
        } else {
          <strong>"{@progress.unread_count.with_commas()} unread"</strong>
          " of {@progress.post_count.with_commas()}"
        }
      </p>
      // After a jump to a post, the heading is out of sight.
      <span class="one-line muted wide-only">"· {topic.title}"</span>
      if @progress.first_unread is some(post) {
        <a class="button small end" href={post_address(topic.id, post)}>
          <Icon name={icons.arrow_down_to_line} class="wide-only"/>"First unread"
        </a>
        if topic.post_ids.last() is some(last) {
          <button class="small" on.click={await on.read_through(last)}>
            <Icon name={icons.check_check} class="wide-only"/>"Mark all read"
          </button>
        }
      }
    </div>
    <ReadMap progress={@progress}/>
  </div>
}
