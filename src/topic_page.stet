// One page of a topic, as a member sees it.
import server/backend { User }
import ../share/ids { PostId, TopicId }
import ./access
import ./account
import ./arrangement { Arrangement, arrangement_of }
import ./glimpse { Glimpse, glimpse_of }
import ./marks
import ./progress { Progress, progress_in }
import ./state { Body, State, Title }

const posts_per_page = 40

pub data ShownPost {
  key id: PostId,
  number: Int,
  author: Text,
  written: Moment,
  body: Body?,  // This is none if the post has been removed.
  answers: Glimpse?,
  is_edited: Bool,
  is_read: Bool,
  may_edit: Bool,
  may_remove: Bool,
}

pub data TopicPage {
  id: TopicId,
  title: Title,
  merged_title: Text?,  // of the topic that was asked for, if it has been merged into this one
  arrangement: Arrangement,
  post_ids: List<PostId>,  // of the whole topic, in order
  progress: Progress,
  page_number: Size,
  page_count: Size,
  posts: List<ShownPost>,  // on this page
  moved_away: Glimpse?,    // the post that was asked for, if it has left this topic
  may_moderate: Bool,
}

// Gives the page that has `post`, or else the page with that number, or the nearest that there is.
export query show(
  user: User,
  db: State,
  id: TopicId,
  page: Int = 1,
  post: PostId? = none,
) -> TopicPage {
  topic = access.topic(db, user, id)
  post_ids = db.posts_in(topic)
  page_count = post_ids.size.ceil_div(posts_per_page)
  page_number = (page_with(post_ids, post) else page).clamp(1, page_count)
  start = (page_number - 1) * posts_per_page
  on_page = post_ids[start..min(start + posts_per_page, post_ids.size)]
  posts = List.filled_by(on_page.size, i => shown(db, user, on_page[i], start + i + 1))
  TopicPage {
    id: topic,
    title: db.topic(topic).title,
    merged_title: db.forwards.get(id)?.title,
    arrangement: arrangement_of(db, topic),
    post_ids,
    progress: progress_in(db, user, topic),
    page_number,
    page_count,
    posts,
    moved_away: if_moved_away(db, topic, post),
    may_moderate: access.may_moderate(user),
  }
}

// If the post has been moved away, this is the page where it was, so a reader keeps their place.
fn page_with(post_ids: [PostId], post: PostId?) -> Int? {
  wanted = try post
  post_ids.partition_point(id => id < wanted) / posts_per_page + 1
}

fn if_moved_away(db: State, topic: TopicId, post: PostId?) -> Glimpse? {
  id = try post
  if (try db.posts.get(id)).topic == topic { none } else { glimpse_of(db, id) }
}

fn shown(db: State, user: User, id: PostId, number: Int) -> ShownPost {
  post = db.post(id)
  ShownPost {
    id,
    number,
    author: account.name_of(db, post.author_id),
    written: post.written,
    body: post.body,
    answers: post.answers.map(earlier => glimpse_of(db, earlier)),
    is_edited: post.is_edited,
    is_read: marks.has_read(db, user, id),
    may_edit: access.post_refusal(user, post, :update) is none,
    may_remove: access.post_refusal(user, post, :remove) is none,
  }
}
