// One post in a topic.
import avatar { Avatar }
import icons { Icon }
import locale
import ../../share/ids { TopicId }
import ../../src/badges { Badge }
import ../../src/glimpse { Glimpse }
import ../../src/reading
import ../../src/topic_page { ShownPost }
import ./editors
import ./post_body { PostBody }
import ./post_editor { PostEditor }
import ./post_menu { PostMenu }
import ./role_badge { RoleBadge }
import ./topic_screen { post_address }

// `on.pick` is told whether Shift was held.
pub view PostCard(
  post: ShownPost,
  badge: Badge?,
  topic: TopicId,
  is_linked: Bool,
  is_selected: Bool,
  follows_unread: Bool,
  on.read_through,
  on.answer,
  on.pick: Bool,
) {
  <li
    id="post-{post.id}"
    class="post"
    class.unread={not post.is_read}
    class.linked={is_linked}
    class.selected={is_selected}
  >
    <header>
      <Avatar name={post.author}/>
      <div class="byline">
        <strong class="author">{post.author}</strong>
        <RoleBadge badge={badge}/>
        <small class="muted">
          {locale.date_time(post.written)}
          if post.is_edited { " · edited" }
        </small>
      </div>
      if not post.is_read { <span class="badge primary">"Unread"</span> }
      <a class="post-number" href="/p/{post.id}">"#{post.number}"</a>
      <input
        type="checkbox"
        aria-label="Select #{post.number}"
        data-tip="Select. Hold Shift for a whole stretch."
        checked={is_selected}
        on.click={on.pick(event.shift)}
      />
    </header>
    if post.answers is some(earlier) { <Quote earlier={earlier} topic={topic}/> }
    match post.body {
      none => <p class="body removed">"This post has been removed."</p>
      some(body) if editors.is_open(post.id) => <PostEditor
        id={post.id}
        body={body}
        on.close={editors.close(post.id)}
      />
      some(body) => <PostBody text={body}/>
    }
    <footer>
      <MarkButton post={post}/>
      if follows_unread {
        <button
          class="ghost small"
          aria-label="Read up to here, #{post.number}"
          on.click={await on.read_through()}
        >
          <Icon name={icons.check_check}/>"Read up to here"
        </button>
      }
      <button class="ghost small" aria-label="Reply to #{post.number}" on.click={on.answer()}>
        <Icon name={icons.reply}/>"Reply"
      </button>
      <PostMenu post={post} on.edit={editors.open(post.id)}/>
    </footer>
  </li>
}

// The post that this one answers, as it's numbered now.
view Quote(earlier: Glimpse, topic: TopicId) {
  live elsewhere: Text = if earlier.topic == topic { "" } else { " in {earlier.topic_title}" }

  <a class="quote" href={post_address(earlier.topic, earlier.id)}>
    <Icon name={icons.reply}/>
    <span class="one-line">
      <strong>"{earlier.author}, #{earlier.number}{@elsewhere}: "</strong>{earlier.excerpt}
    </span>
  </a>
}

view MarkButton(post: ShownPost) {
  live wanted = if post.is_read { "unread" } else { "read" }

  <button
    class="ghost small"
    aria-label="Mark #{post.number} {@wanted}"
    on.click={await Server.reading.mark([post.id], not post.is_read)}
  >
    <Icon name={if post.is_read { icons.undo_2 } else { icons.check }}/>"Mark {@wanted}"
  </button>
}
