// One page of a topic, as a member sees it.
import server/backend { User }
import ../share/ids { PostId, TopicId }
import ./access
import ./account
import ./arrangement { Arrangement, arrangement_of }
import ./glimpse { Glimpse, glimpse_of }
import ./marks
import ./numbering
import ./progress { Progress, progress_in }
import ./state { Body, State, Title }

const posts_per_page = 40

pub data ShownPost {
  key id: PostId,
  number: Int,
  author: Text,
  written: Moment,
  body: Body?,  // This is none if the post has been removed.
  answers: Glimpse?,
  is_edited: Bool,
  is_read: Bool,
  may_edit: Bool,
  may_remove: Bool,
}

pub data TopicPage {
  id: TopicId,
  title: Title,
  merged_title: Text?,  // of the topic that was asked for, if it has been merged into this one
  is_unsplit: Bool,     // The topic that was asked for has gone because its split was undone.
  arrangement: Arrangement,
  post_ids: List<PostId>,  // of the whole topic, in order
  progress: Progress,
  page_number: Size,
  page_count: Size,
  posts: List<ShownPost>,  // on this page
  moved_away: Glimpse?,    // the post that was asked for, if it has left this topic
  may_moderate: Bool,
}

// Gives the page that has `post`, or else the page with that number, or the nearest that there is.
export query show(
  user: User,
  db: State,
  id: TopicId,
  page: Int = 1,
  post: PostId? = none,
) -> TopicPage {
  claim succeeds == (db.leads_to(id) is not none)
  claim if succeeds {
    result.id == db.leads_to(id) and result.progress.is_right(db, user, result.id)
  }

  claim if succeeds and db.is_valid() {
    result.arrangement.topic == result.id and arrangement.is_current(db, result.arrangement)
  }

  claim if succeeds { db.topics.row(result.id)?.title == result.title }
  claim if succeeds and result.merged_title is some(title) {
    db.forwards.row(id) is some(merged) and db.may_send(id, merged.title, title)
  }

  claim if succeeds { result.lists_every_post(db) and result.has_its_share() }
  claim if succeeds {
    every it in result.posts { it.is_right(db, user, result.id) }
  }

  // A link or a jump gets the page with its post, or else says where that post has gone.
  claim if succeeds and post is some(wanted) and db.posts.has(wanted) {
    if db.is_in(wanted, result.id) {
      result.moved_away is none and any it in result.posts { it.id == wanted }
    } else {
      result.moved_away is some(gone) and gone.id == wanted and gone.is_placed_right(db)
    }
  }

  claim if succeeds and post is none and 1 <= page <= result.page_count {
    result.page_number == page
  }

  topic = access.topic(db, user, id)
  post_ids = db.posts_in(topic)
  proof numbering.has_no_gaps(db, topic, post_ids)
  page_count = post_ids.size.ceil_div(posts_per_page)
  page_number = (page_with(post_ids, post) else page).clamp(1, page_count)
  start = (page_number - 1) * posts_per_page
  on_page = post_ids[start..min(start + posts_per_page, post_ids.size)]
  posts = List.filled_by(on_page.size, i => shown(db, user, on_page[i], start + i + 1))
  TopicPage {
    id: topic,
    title: db.topic(topic).title,
    merged_title: db.forwards.get(id).map(merged => db.past_title(id, merged.title)),
    is_unsplit: id != topic and db.was_last_undone(id),
    arrangement: arrangement_of(db, topic),
    post_ids,
    progress: progress_in(db, user, topic),
    page_number,
    page_count,
    posts,
    moved_away: if_moved_away(db, topic, post),
    may_moderate: access.may_moderate(user),
  }
}

spec fn TopicPage.lists_every_post(self, db: State) -> Bool {
  (every post: PostId { @post_ids.has(post) == db.is_in(post, @id) })
    and every i in 1..@post_ids.size { @post_ids[i - 1] < @post_ids[i] }
}

// The pages divide the topic's posts between them, in order, and none is left off the last.
spec fn TopicPage.has_its_share(self) -> Bool {
  skipped = (@page_number - 1) * posts_per_page
  1 <= @page_number <= @page_count
    and (@page_count - 1) * posts_per_page < @post_ids.size <= @page_count * posts_per_page
    and @posts.size == min(posts_per_page, @post_ids.size - skipped)
    and every i, post in @posts { post.id == @post_ids.get(skipped + i) }
}

spec fn ShownPost.is_right(self, db: State, user: User, topic: TopicId) -> Bool {
  db.posts.row(@id) is some(saved)
    and (saved.topic, saved.written, saved.body, saved.answers)
      == (topic, @written, @body, @answers?.id)
    and @number == numbering.number_in(db, topic, @id)
    and @is_read == marks.has_read(db, user, @id)
    and if @answers is some(quoted) { quoted.is_placed_right(db) }
}

// If the post has been moved away, this is the page where it was, so a reader keeps their place.
fn page_with(post_ids: [PostId], post: PostId?) -> Int? {
  wanted = try post
  post_ids.partition_point(id => id < wanted) / posts_per_page + 1
}

fn if_moved_away(db: State, topic: TopicId, post: PostId?) -> Glimpse? {
  id = try post
  if (try db.posts.get(id)).topic == topic { none } else { glimpse_of(db, id) }
}

fn shown(db: State, user: User, id: PostId, number: Int) -> ShownPost {
  claim result.id == id
  claim every topic: TopicId {
    if db.is_in(id, topic) and number == numbering.number_in(db, topic, id) {
      result.is_right(db, user, topic)
    }
  }

  post = db.post(id)
  ShownPost {
    id,
    number,
    author: account.name_of(db, post.author_id),
    written: post.written,
    body: post.body,
    answers: post.answers.map(earlier => glimpse_of(db, earlier)),
    is_edited: post.is_edited,
    is_read: marks.has_read(db, user, id),
    may_edit: access.post_refusal(user, post, :update) is none,
    may_remove: access.post_refusal(user, post, :remove) is none,
  }
}
