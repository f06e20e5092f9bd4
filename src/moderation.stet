// What moderators do to topics. Each export takes `Staff`, so the server refuses anyone else.
import calls { Edit, Seen }
import server/backend { Staff, Tx, User }
import ../share/ids { PostId, TopicId }
import ./access
import ./arrangement { Arrangement, arrangement_of }
import ./glimpse { Glimpse, first_glimpses }
import ./rearrange
import ./state { Entry, EntryKind, State, Topic }
import ./titles

pub type Title = state.Title

export query preview_split(_: Staff, db: State, posts: List<PostId>) -> List<Glimpse> {
  first_glimpses(db, posts.filter(id => db.posts.has(id)))
}

export mutation split(
  _: Staff,
  edit db: State,
  edit tx: Tx,
  source: TopicId,
  posts: List<PostId>,
  title: Title,
) -> TopicId {
  claim succeeds == (titles.is_visible(title) and can_lift(old db, source, posts))
  claim if succeeds {
    rearrange.only_moved(old db, db, posts, result)
      and not (old db).topics.has(result)
      and db.topics.row(result)?.title == title
      and db.topics.differs_only_at(old db.topics, result)
      and is_recorded(old db, db, :split, tx.user_id, source, result)
      and has_manifest(db, posts)
  }

  claim if succeeds { state.moved_posts_have_entry(old db, db, tx.user_id) }
  claim identical(db, State {
    ..old db,
    topics: db.topics,
    posts: db.posts,
    moves: db.moves,
    manifests: db.manifests,
  })

  claim if succeeds and (old db).is_valid() { db.is_valid() }

  titles.check_visible(title)
  chosen = posts_to_lift(db, source, posts)
  target = rearrange.split(edit db, chosen, title)
  prove db.is_in(posts[0], target) and any id: PostId { db.is_in(id, source) }  // Neither is empty.
  record(edit db, tx, :split, chosen, source, target)

  // The history's count has gone up at both ends.
  prove state.has_more_entries(old db, db, source)
  prove state.has_more_entries(old db, db, target)
  target
}

// Weaves the chosen posts into a topic that's already there, as for some that a split missed.
export mutation move(
  staff: Staff,
  edit db: State,
  edit tx: Tx,
  source: TopicId,
  posts: List<PostId>,
  target_id: TopicId,
) {
  claim succeeds
    == (can_lift(old db, source, posts)
      and (old db).leads_to(target_id) is some(into)
      and into != source)
  claim if succeeds and (old db).leads_to(target_id) is some(into) {
    rearrange.only_moved(old db, db, posts, into)
      and is_recorded(old db, db, :move, tx.user_id, source, into)
      and has_manifest(db, posts)
  }

  claim identical(db, State { ..old db, posts: db.posts, moves: db.moves, manifests: db.manifests })
  claim if succeeds and (old db).is_valid() { db.is_valid() }

  target = access.topic(db, User.of_staff(staff), target_id)
  chosen = posts_to_lift(db, source, posts)
  if source == target { fail calls.invalid("Those posts are already in that topic.") }
  rearrange.move_posts(edit db, chosen, target)
  record(edit db, tx, :move, chosen, source, target)
}

// The two topics as the moderator saw them.
pub data MergePlan { source: Arrangement, target: Arrangement }

fn plan_for(db: State, source: TopicId, target: TopicId) -> MergePlan {
  MergePlan { source: arrangement_of(db, source), target: arrangement_of(db, target) }
}

pub data MergePreview {
  plan: MergePlan,
  source_title: Text,
  target_title: Text,
  posts: List<Glimpse>,
  total: Int,
}

export query preview_merge(
  staff: Staff,
  db: State,
  source_id: TopicId,
  target_id: TopicId,
) -> MergePreview {
  source = access.topic(db, User.of_staff(staff), source_id)
  target = access.topic(db, User.of_staff(staff), target_id)
  if source == target { fail calls.invalid("These two are already one topic.") }
  posts = db.posts_in(source) + db.posts_in(target)
  MergePreview {
    plan: plan_for(db, source, target),
    source_title: db.topic(source).title,
    target_title: db.topic(target).title,
    posts: first_glimpses(db, posts),
    total: posts.size,
  }
}

// Replies that have come in since the moderator looked go along with the rest.
export mutation merge(staff: Staff, edit db: State, edit tx: Tx, seen: Seen<MergePlan>) {
  spec merged = seen.value.source.topic
  spec into = seen.value.target.topic
  claim if (old db).is_valid() {
    succeeds
      == (merged != into
        and arrangement.is_current(old db, seen.value.source)
        and arrangement.is_current(old db, seen.value.target))
  }

  claim if succeeds and (old db).is_valid() {
    rearrange.only_merged(old db, db, merged, into)
      and is_recorded(old db, db, :merge, tx.user_id, merged, into)
      and db.manifests.row(db.moves.size()) is some(manifest)
      and Int(manifest.newest_post) == db.posts.size()
      and (every id: PostId { manifest.posts.has(id) == (old db).is_in(id, merged) })
      and (every id: TopicId {
        manifest.addresses.has(id) == ((old db).forwards.row(id)?.into == merged)
      })
  }

  claim identical(db.marks, old db.marks)
  claim if succeeds and (old db).is_valid() { db.is_valid() }

  source = access.topic(db, User.of_staff(staff), seen.value.source.topic)
  target = access.topic(db, User.of_staff(staff), seen.value.target.topic)
  seen.check_unchanged(
    plan_for(db, source, target),
    message: "One of these topics has just been rearranged, so nothing was merged. Look again.",
  )
  if source == target { fail calls.invalid("A topic can't be merged with itself.") }

  record(edit db, tx, :merge, db.posts_in(source), source, target)
  rearrange.merge(edit db, source, target)
}

export mutation rename(_: Staff, edit db: State, id: TopicId, change: Edit<Title>) -> Title {
  claim if succeeds { result == change.stand_in().now }
  claim if succeeds {
    db.topics.row(id)?.title == result and db.topics.differs_only_at(old db.topics, id)
  }

  claim identical(db, State { ..old db, topics: db.topics })

  saved = db.topics.get(id)
    else fail calls.not_found("That topic has gone. It may just have been merged into another.")
  title = change.over(saved.title)
  titles.check_visible(title)
  db.topics.put(id, Topic { title })
  title
}

// Which of the two topics in an entry of the history.
pub type Side = source | target

// The browser names the entry and not the words, which it no longer has once they're hidden.
export mutation hide_title(_: Staff, edit db: State, entry: Int, side: Side) {
  spec chosen = title_in(old db, entry, side)
  claim succeeds == (chosen is some((topic, title)) and (old db).topics.row(topic)?.title != title)
  claim if succeeds and chosen is some(key) {
    db.hidden_titles.has(key) and db.hidden_titles.differs_only_at(old db.hidden_titles, key)
  }

  claim identical(db, State { ..old db, hidden_titles: db.hidden_titles })

  saved = db.moves.get(entry) else fail calls.not_found("There's no such entry in the history.")
  (topic, words) = match side {
    :source => (saved.source, saved.source_title)
    :target => (saved.target, saved.target_title)
  }

  if db.topics.get(topic)?.title == words {
    fail calls.invalid("That title is still in the topic list. Rename the topic first.")
  }

  if not db.is_hidden(topic, words) { db.hidden_titles.insert((topic, words), ()) }
}

spec fn title_in(db: State, id: Int, side: Side) -> (TopicId, Text)? {
  entry = try db.moves.row(id)
  if side is :source {
    (entry.source, entry.source_title)
  } else {
    (entry.target, entry.target_title)
  }
}

// Some posts were chosen, all of them are in the topic, and at least one would be left there.
spec fn can_lift(db: State, source: TopicId, posts: [PostId]) -> Bool {
  posts.size > 0
    and (every id in posts { db.is_in(id, source) })
    and (any id: PostId { db.is_in(id, source) and not posts.has(id) })
}

// The history has one more entry, which says who did what to which topics.
pub spec fn is_recorded(
  before: State,
  after: State,
  kind: EntryKind,
  moderator_id: Str,
  source: TopicId,
  target: TopicId,
) -> Bool {
  after.moves.size() == before.moves.size() + 1
    and after.moves.row(after.moves.size()) is some(entry)
    and (entry.kind, entry.source, entry.target) == (kind, source, target)
    and entry.moderator_id == moderator_id
}

// The latest entry lists just these posts, and takes no post that there is now for a later one.
spec fn has_manifest(db: State, posts: [PostId]) -> Bool {
  db.manifests.row(db.moves.size()) is some(manifest)
    and Int(manifest.newest_post) == db.posts.size()
    and every id: PostId { manifest.posts.has(id) == posts.has(id) }
}

// Returns the chosen posts, each once and in order. The moderator's screen may be out of date, and
// it would be a surprise to pull a post out of a topic that someone else has just put it in.
fn posts_to_lift(db: State, source: TopicId, posts: [PostId]) -> List<PostId> {
  claim succeeds == can_lift(db, source, posts)
  claim if succeeds {
    every id: PostId { result.has(id) == posts.has(id) }
  }

  if posts.is_empty() { fail calls.invalid("Select at least one post.") }
  in_topic = db.posts_in(source)
  (wanted, present) = (Set.of(posts), Set.of(in_topic))
  if not posts.all(id => present.has(id)) {
    fail calls.invalid(
      "Some of those posts are no longer in this topic, so nothing was moved. Check your selection."
    )
  }

  if in_topic.all(id => wanted.has(id)) {
    fail calls.invalid(
      "Leave at least one post behind. To move them all, merge or rename the topic."
    )
  }

  in_topic.filter(id => wanted.has(id))
}

// Adds an entry to the history. Both topics have to be in the list.
pub fn record(
  edit db: State,
  tx: Tx,
  kind: EntryKind,
  posts: [PostId],
  source: TopicId,
  target: TopicId,
) {
  claim identical(db, State { ..old db, moves: db.moves, manifests: db.manifests })
  claim is_recorded(old db, db, kind, tx.user_id, source, target) and has_manifest(db, posts)
  claim not (old db).moves.has(db.moves.size())
    and db.moves.differs_only_at(old db.moves, db.moves.size())
  claim state.has_more_entries(old db, db, source) and state.has_more_entries(old db, db, target)

  entry = Entry {
    kind,
    moderator_id: tx.user_id,
    time: tx.now,
    source,
    source_title: db.topic(source).title,
    target,
    target_title: db.topic(target).title,
    post_count: posts.size,
  }

  db.add_entry(entry, posts)
}
