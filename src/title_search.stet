// Finding topics by the words in their titles, for the topic list and for Merge and Move. `words`
// have already been folded, so case and accents don't count.
import text_search
import ../share/ids { TopicId }
import ./state { State }

// A title of 120 characters has room for no more words than this, and each costs a pass over the
// titles.
pub const max_words = 60

// With `by_merged_titles`, a topic is also found by those that have been merged into it.
pub fn topics_with_words(db: State, words: [Text], by_merged_titles: Bool) -> List<TopicId> {
  claim result.all_distinct(id => id)
  claim every id: TopicId {
    result.has(id) == (words.size <= max_words and is_found(db, id, words, by_merged_titles))
  }

  if words.size > max_words { return [] }
  topics = db.topics.all().keys()
  if words.is_empty() {
    topics
  } else {
    topics.filter(id => topic_has_words(db, id, words, by_merged_titles))
  }
}

fn topic_has_words(db: State, id: TopicId, words: [Text], by_merged_titles: Bool) -> Bool {
  claim result == is_found(db, id, words, by_merged_titles)

  title_has_words(db.topic(id).title, words)
    or (by_merged_titles and merged_title_with_words(db, id, words) is not none)
}

pub fn title_has_words(title: Str, words: [Text]) -> Bool {
  claim result == is_match(title, words)

  folded = text_search.fold(title)
  words.all(word => folded.contains(word))
}

// Of the topics that have been merged into this one, the title of the first that has the words.
// A hidden title is passed over, or a member could spell it out from what each search finds.
pub fn merged_title_with_words(db: State, topic: TopicId, words: [Text]) -> Text? {
  claim is_first_match(db, topic, words, result)

  for id in db.merged_into(topic) {
    title = db.forwards.get(id)?.title else panic("it has been merged")
    if not db.is_hidden(id, title) and title_has_words(title, words) { return title }
  }

  none
}

// ## What the claims mean
// These never run, and call none of the code above.

pub spec fn is_match(title: Str, words: [Text]) -> Bool {
  every word in words { text_search.fold(title).contains(word) }
}

// `merged` leads to this topic, and its last title matches and isn't hidden.
spec fn is_found_through(db: State, topic: TopicId, words: [Text], merged: TopicId) -> Bool {
  db.forwards.row(merged) is some(forward)
    and forward.into == topic
    and not db.hidden_titles.has((merged, forward.title))
    and is_match(forward.title, words)
}

// `title` is that of the first topic started of those that this one is found through, if any.
pub spec fn is_first_match(db: State, topic: TopicId, words: [Text], title: Text?) -> Bool {
  if title is none {
    every merged: TopicId { not is_found_through(db, topic, words, merged) }
  } else {
    any first: TopicId {
      is_found_through(db, topic, words, first)
        and db.forwards.row(first)?.title == title
        and every other: TopicId {
          if is_found_through(db, topic, words, other) { first <= other }
        }
    }
  }
}

// A search with no words finds every topic.
pub spec fn is_found(db: State, id: TopicId, words: [Text], by_merged_titles: Bool) -> Bool {
  db.topics.row(id) is some(topic)
    and (is_match(topic.title, words)
      or (by_merged_titles and any merged: TopicId { is_found_through(db, id, words, merged) }))
}
