// The list of topics, which a member can search, sort and page through. Which topics a search
// finds is in title_search.stet.
import fields
import text_search
import extra/data_table { Query, ServerPage }
import server/backend { User }
import ../share/ids { PostId, TopicId }
import ./account
import ./marks
import ./progress { Progress, progress_in }
import ./state { State }
import ./title_search

pub data ListedTopic {
  id: TopicId,
  title: Text,
  includes: Text?,  // the title of a merged topic, if that's why a search found this one
  starter: Text,
  progress: Progress,
  latest_post: PostId,
  latest_author: Text,
  latest_time: Moment,
}

pub ListedTopic is fields.Fields

// With `by_merged_titles`, a search also finds a topic by those that have been merged into it.
export query list(
  user: User,
  db: State,
  query: Query,
  only_unread: Bool = false,
  by_merged_titles: Bool = false,
) -> ServerPage<ListedTopic> {
  spec all_pages = ids_to_list(db, user, query, only_unread, by_merged_titles)
  claim succeeds and every row in result.rows {
    row.is_right(db, user) and row.says_why(db, query.search_words())
  }

  claim succeeds and result.total == all_pages.size
  claim succeeds and result.rows.map(row => row.id) == query.page_of(all_pages).rows

  // Whatever is typed, no row is a dead end, or gives away a title that has been hidden.
  claim succeeds
    and if db.is_valid() {
      every row in result.rows {
        not db.forwards.has(row.id) and row.includes_only_its_own(db)
      }
    }

  page = query.page_of(ids_to_list(db, user, query, only_unread, by_merged_titles))
  words = query.search_words()
  ServerPage {
    rows: page.rows.map(id => listed(db, user, id, words)),
    total: page.total,
    query: page.query,
  }
}

spec fn ListedTopic.is_right(self, db: State, user: User) -> Bool {
  db.topics.row(@id)?.title == @title and @progress.is_right(db, user, @id)
}

// Unless its own title matches, it names the first topic started of those that it's found through.
spec fn ListedTopic.says_why(self, db: State, words: [Text]) -> Bool {
  if title_search.is_match(@title, words) {
    @includes is none
  } else {
    title_search.is_first_match(db, @id, words, @includes)
  }
}

spec fn ListedTopic.includes_only_its_own(self, db: State) -> Bool {
  if @includes is some(title) {
    any merged: TopicId {
      db.forwards.row(merged)?.title == title
        and db.leads_to(merged) == @id
        and not db.hidden_titles.has((merged, title))
    }
  }
}

// The topics on all of the list's pages, in order.
fn ids_to_list(
  db: State,
  user: User,
  query: Query,
  only_unread: Bool,
  by_merged_titles: Bool,
) -> List<TopicId> {
  // Only a search leaves a topic out, or the Unread tab if you've read all of it.
  claim result.all_distinct(id => id) and every id: TopicId {
    result.has(id)
      == (query.search_words().size <= title_search.max_words
        and title_search.is_found(db, id, query.search_words(), by_merged_titles)
        and (not only_unread or has_unread(db, user, id)))
  }

  var found = title_search.topics_with_words(db, query.search_words(), by_merged_titles)
  if only_unread { found.retain(id => has_unread(db, user, id)) }
  order = query.order("-latest_time")
  found = in_order(db, found, order.field)
  if order.is_descending { found.reverse() }
  found
}

fn has_unread(db: State, user: User, topic: TopicId) -> Bool {
  claim result == any post: PostId { db.is_in(post, topic) and not marks.has_read(db, user, post) }

  not marks.unread_in(db, user, topic).is_empty()
}

// Topics that tie go by their latest posts, so that no topic is on two pages.
fn in_order(db: State, ids: [TopicId], field: Str) -> List<TopicId> {
  claim is_permutation(result, ids)

  keyed = ids.map(id => {
    title = if field == "title" { text_search.fold(db.topic(id).title) } else { "" }
    count = match field {
      "post_count" => db.post_count(id)
      "brevity" => -db.topic(id).title.char_count()
      else => 0
    }

    (title, count, db.latest_post(id), id)
  })

  keyed.sorted().map(key => key.3)
}

fn listed(db: State, user: User, id: TopicId, words: [Text]) -> ListedTopic {
  claim result.id == id and result.is_right(db, user) and result.says_why(db, words)

  title = db.topic(id).title
  includes = if title_search.title_has_words(title, words) {
    none
  } else {
    title_search.merged_title_with_words(db, id, words)
  }

  latest_post = db.latest_post(id)
  latest = db.post(latest_post)
  ListedTopic {
    id,
    title,
    includes,
    starter: account.name_of(db, db.post(db.first_post(id)).author_id),
    progress: progress_in(db, user, id),
    latest_post,
    latest_author: account.name_of(db, latest.author_id),
    latest_time: latest.written,
  }
}

// The count on the list's Unread tab.
export query unread_total(user: User, db: State) -> Int {
  claim succeeds and if db.is_valid() { result == marks.count_unread(db, user) }

  marks.unread_total(db, user)
}
