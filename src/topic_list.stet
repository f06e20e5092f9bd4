// The list of topics, which a member can search, sort and page through.
import fields
import text_search
import extra/data_table { Query, ServerPage }
import server/backend { User }
import ../share/ids { PostId, TopicId }
import ./account
import ./marks
import ./progress { Progress, progress_in }
import ./state { State }

pub data ListedTopic {
  id: TopicId,
  title: Text,
  includes: Text?,  // the title of a merged topic, if that's why a search found this one
  starter: Text,
  progress: Progress,
  latest_post: PostId,
  latest_author: Text,
  latest_time: Moment,
}

pub ListedTopic is fields.Fields

// With `by_merged_titles`, a search also finds a topic by those that have been merged into it.
export query list(
  user: User,
  db: State,
  query: Query,
  only_unread: Bool = false,
  by_merged_titles: Bool = false,
) -> ServerPage<ListedTopic> {
  spec all_pages = matching(db, user, query, only_unread, by_merged_titles)
  claim succeeds and every row in result.rows { row.is_right(db, user) }
  claim succeeds and result.total == all_pages.size
  claim succeeds and result.rows.map(row => row.id) == query.page_of(all_pages).rows

  page = query.page_of(matching(db, user, query, only_unread, by_merged_titles))
  words = query.search_words()
  ServerPage {
    rows: page.rows.map(id => listed(db, user, id, words)),
    total: page.total,
    query: page.query,
  }
}

spec fn ListedTopic.is_right(self, db: State, user: User) -> Bool {
  db.topics.row(@id)?.title == @title and @progress.is_right(db, user, @id)
}

export query unread_total(user: User, db: State) -> Int {
  claim succeeds and if db.is_valid() { result == marks.count_unread(db, user) }

  marks.unread_total(db, user)
}

// The topics on all of the list's pages, in order.
fn matching(
  db: State,
  user: User,
  query: Query,
  only_unread: Bool,
  by_merged_titles: Bool,
) -> List<TopicId> {
  // Only a search leaves a topic out, or the Unread tab if you've read all of it.
  claim if query.search_words().is_empty() {
    result.all_distinct(id => id) and every id: TopicId {
      result.has(id) == (db.topics.has(id) and (not only_unread or has_unread(db, user, id)))
    }
  }

  words = query.search_words()
  if words.size > max_words { return [] }
  var found = found_by(db, words, by_merged_titles)
  if only_unread { found.retain(id => has_unread(db, user, id)) }
  order = query.order("-latest_time")
  found = in_order(db, found, order.field)
  if order.is_descending { found.reverse() }
  found
}

fn has_unread(db: State, user: User, topic: TopicId) -> Bool {
  claim result == any post: PostId { db.is_in(post, topic) and not marks.has_read(db, user, post) }

  not marks.unread_in(db, user, topic).is_empty()
}

// A title of 120 characters has room for no more words than this.
const max_words = 60

fn found_by(db: State, words: [Text], by_merged_titles: Bool) -> List<TopicId> {
  require words.size <= max_words  // Each word costs a pass over the titles.

  claim if words.is_empty() {
    result.all_distinct(id => id) and every id: TopicId { result.has(id) == db.topics.has(id) }
  }

  var found = db.topics.all().keys()
  if words.is_empty() { return found }
  found.retain(id => {
    has_words(db.topic(id).title, words)
      or (by_merged_titles and merged_title_with(db, id, words) is not none)
  })

  found
}

fn has_words(title: Str, words: [Text]) -> Bool {
  folded = text_search.fold(title)
  words.all(word => folded.contains(word))
}

// Of the topics that have been merged into this one, the title of the first that has the words.
// A hidden title is passed over, or a member could spell it out from what each search finds.
fn merged_title_with(db: State, topic: TopicId, words: [Text]) -> Text? {
  for id in db.merged_into(topic) {
    title = db.forwards.get(id)?.title else panic("it has been merged")
    if not db.is_hidden(id, title) and has_words(title, words) { return title }
  }

  none
}

// Topics that tie go by their latest posts, so that no topic is on two pages.
fn in_order(db: State, ids: [TopicId], field: Str) -> List<TopicId> {
  claim is_permutation(result, ids)

  keyed = ids.map(id => {
    title = if field == "title" { text_search.fold(db.topic(id).title) } else { "" }
    count = match field {
      "post_count" => db.post_count(id)
      "brevity" => -db.topic(id).title.char_count()
      else => 0
    }

    (title, count, db.latest_post(id), id)
  })

  keyed.sorted().map(key => key.3)
}

fn listed(db: State, user: User, id: TopicId, words: [Text]) -> ListedTopic {
  claim result.id == id and result.is_right(db, user)

  title = db.topic(id).title
  includes = if has_words(title, words) { none } else { merged_title_with(db, id, words) }
  latest_post = db.latest_post(id)
  latest = db.post(latest_post)
  ListedTopic {
    id,
    title,
    includes,
    starter: account.name_of(db, db.post(db.first_post(id)).author_id),
    progress: progress_in(db, user, id),
    latest_post,
    latest_author: account.name_of(db, latest.author_id),
    latest_time: latest.written,
  }
}
