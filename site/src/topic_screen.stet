// A topic's posts, a page at a time.
import calls
import router
import extra/data_table/pagination { Pagination }
import ../../share/ids { PostId, TopicId }
import ../../src/badges
import ../../src/history
import ../../src/topic_page { ShownPost, TopicPage }
import ./catching_up { catch_up }
import ./editors { EditorWatch }
import ./history_screen { EntryList }
import ./layout { Shell }
import ./post_card { PostCard }
import ./post_selection { picking }
import ./reading_bar { ReadingBar }
import ./reply_form { ReplyForm }
import ./selection_bar { SelectionBar }
import ./topic_tools { TopicTools }
import ./unfinished { Unfinished }

// Where a post is for now. Its lasting link, /p/ID, forwards here.
pub fn post_address(topic: TopicId, post: PostId) -> Href { "/t/{topic}?post={post}#post-{post}" }

// `post` is the one that a link has led to.
view TopicScreen(id: TopicId, page: Int = 1, post: PostId? = none) at "/t/{id}" in Shell {
  live topic = await Server.topic_page.show(id, page: page, post: post)
  live entries = await Server.history.of_topic(id)
  live latest_badges = Server.badges.of_posts(@topic.posts.map(shown => shown.id))
  live badges = calls.keep_previous(@latest_badges)
  live picked = picking(@topic.post_ids)
  live reader = catch_up(id, @topic.arrangement)
  var answering: ShownPost? = none

  <title>"{@topic.title} · Skein"</title>
  <main class="flow column">
    <header>
      <hgroup>
        <h1>{@topic.title}</h1>
        <p>{@topic.post_ids.size.with_noun("post", "posts")}</p>
      </hgroup>
      // The key closes a dialog if someone else merges its topic away.
      if @topic.may_moderate { <TopicTools key={Int(@topic.id)} topic={@topic}/> }
    </header>
    if not @entries.is_empty() {
      <details>
        <summary>"Rearranged {@topic.arrangement.move_count.with_noun("time", "times")}"</summary>
        <EntryList entries={@entries}/>
      </details>
    }
    <AddressNotices topic={@topic}/>
    <ReadingBar topic={@topic} on.read_through={await @reader.through(value)}/>
    if @topic.page_number > 1 {
      <a href="/t/{id}?page={@topic.page_number - 1}">"Earlier posts"</a>
    }
    <ol class="posts">
      for shown in @topic.posts {
        <PostCard
          post={shown}
          badge={@badges.value?.get(shown.id)}
          topic={@topic.id}
          is_linked={post == shown.id}
          is_selected={@picked.posts.has(shown.id)}
          follows_unread={@topic.progress.first_unread is some(first) and first < shown.id}
          on.read_through={await @reader.through(shown.id)}
          on.answer={
            @answering = shown
            Window.focus("reply")
          }
          on.pick={@picked.click(shown.id, extend: value)}
        />
      }
    </ol>
    if @topic.page_count > 1 {
      <Pagination
        page={@topic.page_number}
        page_count={@topic.page_count}
        on.change={router.push("/t/{id}?page={value}")}
      />
    }
    <EditorWatch topic={@topic} page={page} linked={post}/>
    <Unfinished/>
    <ReplyForm topic={id} answering={edit @answering}/>
    <SelectionBar topic={@topic} picked={@picked}/>
  </main>
}

// Says why this isn't quite what the address asked for.
view AddressNotices(topic: TopicPage) {
  if topic.merged_title is some(title) {
    reason = if topic.is_unsplit { ", since its split was undone" } else { "" }
    <p class="alert warning" role="status">
      "“{title}” has been merged into this topic{reason}. Replies to it land here."
    </p>
  }
  if topic.moved_away is some(moved) {
    <p class="alert warning" role="status">
      <span>
        "The post that you came for has been moved. It's now "
        <a href="/p/{moved.id}">"#{moved.number} in {moved.topic_title}"</a> "."
      </span>
    </p>
  }
}
