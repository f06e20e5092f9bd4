// What the claims in undoing.stet mean, in the words of NOTES.md. `id` is an entry's.
part of undoing

spec fn can_undo(db: State, id: Int) -> Bool {
  entry = db.moves.row(id) else return false
  manifest = db.manifests.row(id) else return false
  source_is_there = db.topics.has(entry.source)
  one_stays = any post: PostId { db.is_in(post, entry.target) and not goes_back(db, id, post) }
  has_received = any later: Int { still_brings_posts(db, later, entry.target) }
  not db.has_undo_of(id)
    and (every post in manifest.posts { db.is_in(post, entry.target) })
    and match entry.kind {
      :split => source_is_there and not has_received
      :move => source_is_there and one_stays
      :merge => one_stays
      :undo(_) => false
    }
}

spec fn still_brings_posts(db: State, id: Int, topic: TopicId) -> Bool {
  db.moves.row(id) is some(entry)
    and entry.kind is :move | :merge
    and entry.target == topic
    and not db.has_undo_of(id)
}

// Neither topic has had an entry since the preview.
spec fn is_current(db: State, plan: UndoPlan) -> Bool {
  db.moves.row(plan.entry) is some(entry)
    and plan.source_moves == db.entry_count(entry.source)
    and plan.target_moves == db.entry_count(entry.target)
}

// ## Posts

spec fn are_going_back(db: State, id: Int, posts: [PostId]) -> Bool {
  every post: PostId { posts.has(post) == goes_back(db, id, post) }
}

spec fn goes_back(db: State, id: Int, post: PostId) -> Bool {
  entry = db.moves.row(id) else return false
  manifest = db.manifests.row(id) else return false
  db.is_in(post, entry.target)
    and (entry.kind is :split or is_in_chain(db, manifest, entry.target, post))
}

// The post was moved, or it has been written since, is in the target and answers one of these.
spec fn is_in_chain(db: State, manifest: Manifest, target: TopicId, post: PostId) -> Bool {
  decreases max(Int(post) - Int(manifest.newest_post), 0)

  if manifest.posts.has(post) { return true }
  earlier = db.posts.row(post)?.answers else return false
  post > manifest.newest_post
    and db.is_in(post, target)
    and earlier < post
    and is_in_chain(db, manifest, target, earlier)
}

// ## Topics and addresses

spec fn has_title(db: State, id: Int, typed: Title?) -> Bool {
  db.moves.row(id) is some(entry)
    and (entry.kind is not :merge or returning_title(db, entry.source, typed) is not none)
}

spec fn returning_title(db: State, topic: TopicId, typed: Title?) -> Text? {
  if db.forwards.row(topic)?.title is some(last) and may_return_as(db, topic, last) { return last }
  if typed is some(title) and may_return_as(db, topic, title) { title } else { none }
}

spec fn may_return_as(db: State, topic: TopicId, title: Text) -> Bool {
  Title.of(title) is not none
    and titles.is_visible(title)
    and not db.hidden_titles.has((topic, title))
}

// A merged topic is back, or a split's new topic has gone, and the list is otherwise as it was.
spec fn only_relisted(before: State, after: State, id: Int, typed: Title?) -> Bool {
  before.moves.row(id) is some(entry) and every topic: TopicId {
    match entry.kind {
      :merge if topic == entry.source => after.topics.row(topic) is some(back)
        and back.title == returning_title(before, topic, typed)
      :split if topic == entry.target => not after.topics.has(topic)
      else => after.topics.row(topic) == before.topics.row(topic)
    }
  }
}

spec fn only_readdressed(before: State, after: State, id: Int) -> Bool {
  entry = before.moves.row(id) else return false
  manifest = before.manifests.row(id) else return false
  every address: TopicId {
    leads_back = match entry.kind {
      :merge => address == entry.source or manifest.addresses.has(address)
      :split => before.leads_to(address) == entry.target
      else => false
    }

    after.leads_to(address) == if leads_back { entry.source } else { before.leads_to(address) }
  }
}
