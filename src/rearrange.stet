// What splitting, merging and undoing do to the saved data. moderation.stet and undoing.stet decide
// whether they may.
import ../share/ids { PostId, TopicId }
import ./state { Forward, Post, State, Title, Topic }

pub fn move_posts(edit db: State, posts: [PostId], target: TopicId) {
  claim only_moved(old db, db, posts, target) and db.posts.size() == old db.posts.size()

  // Nothing else changes, so everyone has read just what they had.
  claim identical(db, State { ..old db, posts: db.posts })

  for id in posts { db.posts.put(id, Post { ..db.post(id), topic: target }) }
}

// The chosen posts have changed their topic and nothing else, and the others are as they were.
pub spec fn only_moved(before: State, after: State, posts: [PostId], target: TopicId) -> Bool {
  every id: PostId {
    after.posts.row(id)
      == if posts.has(id) { moved(before.posts.row(id), target) } else { before.posts.row(id) }
  }
}

spec fn moved(post: Post?, target: TopicId) -> Post? { Post { ..try post, topic: target } }

// Lifts the posts into a new topic, and returns that.
pub fn split(edit db: State, posts: [PostId], title: Title) -> TopicId {
  claim (old db).topics.row(result) is none and db.topics.row(result)?.title == title
  claim only_moved(old db, db, posts, result) and db.posts.size() == old db.posts.size()
  claim db.topics.differs_only_at(old db.topics, result)
  claim Int(result) == db.address_count() == (old db).address_count() + 1
  claim identical(db.marks, old db.marks)

  target = db.add_topic(title)
  move_posts(edit db, posts, target)
  target
}

// Weaves all of the source's posts into the target. A topic's posts are always listed oldest first,
// so there's nothing to sort.
pub fn merge(edit db: State, source: TopicId, target: TopicId) {
  require source != target and db.topics.has(source) and db.topics.has(target)

  claim only_merged(old db, db, source, target)
  claim if (old db).is_valid() { db.is_valid() }
  claim identical(db, State { ..old db, topics: db.topics, forwards: db.forwards, posts: db.posts })

  move_posts(edit db, db.posts_in(source), target)
  redirect(edit db, source, target)
  db.forwards.put(source, Forward { title: db.topic(source).title, into: target })
  db.topics.remove(source)
}

pub spec fn only_merged(before: State, after: State, source: TopicId, target: TopicId) -> Bool {
  posts_moved = every id: PostId {
    after.posts.row(id)
      == if before.is_in(id, source) {
        moved(before.posts.row(id), target)
      } else {
        before.posts.row(id)
      }
  }

  source_gone = every id: TopicId {
    after.topics.row(id) == if id == source { none } else { before.topics.row(id) }
  }

  // Whatever led to the source now leads to the target, including topics that were merged earlier.
  addresses_follow = every id: TopicId {
    after.leads_to(id) == if before.leads_to(id) == source { target } else { before.leads_to(id) }
  }

  posts_moved and source_gone and addresses_follow
}

// Puts a merged topic back in the list with these posts, and has `addresses` lead to it again.
pub fn unmerge(
  edit db: State,
  topic: TopicId,
  title: Title,
  posts: [PostId],
  addresses: [TopicId],
) {
  require posts.size > 0

  claim only_moved(old db, db, posts, topic) and db.posts.size() == old db.posts.size()
  claim identical(db, State { ..old db, topics: db.topics, forwards: db.forwards, posts: db.posts })
  claim if (old db).is_valid() and leaves_one_behind(old db, posts) { db.is_valid() }

  bring_back(edit db, topic, title, addresses)
  move_posts(edit db, posts, topic)
  prove db.is_in(posts[0], topic)
}

// The posts are all from one topic, which has another.
pub spec fn leaves_one_behind(db: State, posts: [PostId]) -> Bool {
  any other: PostId {
    db.posts.row(other) is some(staying)
      and not posts.has(other)
      and every id in posts { db.is_in(id, staying.topic) }
  }
}

fn bring_back(edit db: State, topic: TopicId, title: Title, addresses: [TopicId]) {
  require db.forwards.has(topic)

  claim db.topics.row(topic)?.title == title and db.topics.differs_only_at(old db.topics, topic)
  claim every id: TopicId {
    into(db, id)
      == if id == topic { none } else if addresses.has(id) { topic } else { into(old db, id) }
  }

  claim every id in addresses { (old db).forwards.has(id) }
  claim db.address_count() == (old db).address_count()
  claim identical(db, State { ..old db, topics: db.topics, forwards: db.forwards })

  db.forwards.remove(topic)
  db.topics.insert(topic, Topic { title })
  for address in addresses {
    // Its own merge can't be undone yet, since the topic that its posts went to has been away too.
    merged = db.forwards.get(address) else panic("an earlier merge has been undone first")
    db.forwards.put(address, Forward { ..merged, into: topic })
  }
}

// Has the topics that were merged into `source` lead to `target` instead.
fn redirect(edit db: State, source: TopicId, target: TopicId) {
  claim every id: TopicId {
    into(db, id) == if into(old db, id) == source { target } else { into(old db, id) }
  }

  claim identical(db, State { ..old db, forwards: db.forwards })
  claim db.forwards.size() == old db.forwards.size()

  earlier = db.merged_into(source)
  for done, topic in earlier {
    invariant db.forwards.size() == old db.forwards.size()
    invariant every id: TopicId {
      into(db, id) == if earlier[..done].has(id) { target } else { into(old db, id) }
    }

    _ = db.forwards.update(topic, forward => { forward.into = target })
  }
}

spec fn into(db: State, id: TopicId) -> TopicId? { db.forwards.row(id)?.into }
