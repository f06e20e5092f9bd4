// What splitting and merging do to the saved data. moderation.stet decides whether they may.
import ../share/ids { PostId, TopicId }
import ./state { Forward, Post, State, Title }

pub fn move_posts(edit db: State, posts: [PostId], target: TopicId) {
  // The chosen posts change their topic and nothing else, and the others stay as they are.
  claim every id: PostId {
    db.posts.row(id)
      == if posts.has(id) { moved((old db).posts.row(id), target) } else { (old db).posts.row(id) }
  }

  // Nothing else changes, so everyone has read just what they had.
  claim identical(db, State { ..old db, posts: db.posts })

  for id in posts { db.posts.put(id, Post { ..db.post(id), topic: target }) }
}

spec fn moved(post: Post?, target: TopicId) -> Post? { Post { ..try post, topic: target } }

// Lifts the posts into a new topic, and returns that.
pub fn split(edit db: State, posts: [PostId], title: Title) -> TopicId {
  claim (old db).topics.row(result) is none and db.topics.row(result)?.title == title
  claim every id: PostId {
    db.posts.row(id)
      == if posts.has(id) { moved((old db).posts.row(id), result) } else { (old db).posts.row(id) }
  }

  claim identical(db.marks, old db.marks)

  target = db.add_topic(title)
  move_posts(edit db, posts, target)
  target
}

// Weaves all of the source's posts into the target. A topic's posts are always listed oldest first,
// so there's nothing to sort.
pub fn merge(edit db: State, source: TopicId, target: TopicId) {
  require source != target and db.topics.has(source) and db.topics.has(target)

  claim every id: PostId {
    db.posts.row(id)
      == if (old db).posts.row(id)?.topic == source {
        moved((old db).posts.row(id), target)
      } else {
        (old db).posts.row(id)
      }
  }

  // Whatever led to the source now leads to the target, including topics that were merged earlier.
  claim every id: TopicId {
    db.leads_to(id) == if (old db).leads_to(id) == source { target } else { (old db).leads_to(id) }
  }

  claim identical(db.marks, old db.marks)

  move_posts(edit db, db.posts_in(source), target)
  redirect(edit db, source, target)
  db.forwards.put(source, Forward { title: db.topic(source).title, into: target })
  db.topics.remove(source)
}

// Has the topics that were merged into `source` lead to `target` instead.
fn redirect(edit db: State, source: TopicId, target: TopicId) {
  claim every id: TopicId {
    into(db, id) == if into(old db, id) == source { target } else { into(old db, id) }
  }

  claim identical(db, State { ..old db, forwards: db.forwards })

  earlier = db.forwards.all_with_key(it => it.into, source).keys()
  for done, topic in earlier {
    invariant every id: TopicId {
      into(db, id) == if earlier[..done].has(id) { target } else { into(old db, id) }
    }

    _ = db.forwards.update(topic, forward => { forward.into = target })
  }
}

spec fn into(db: State, id: TopicId) -> TopicId? { db.forwards.row(id)?.into }
