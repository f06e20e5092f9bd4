// Undoing a split, a move or a merge. Each export takes `Staff`, so the server refuses anyone else.
part undo_specs

import calls { Seen }
import server/backend { Staff, Tx }
import ../share/ids { PostId, TopicId }
import ./glimpse { Glimpse, first_glimpses }
import ./moderation
import ./rearrange
import ./state { Entry, EntryKind, Manifest, State }
import ./titles

pub type Title = state.Title

// An entry, and how often each of its topics had been rearranged when the moderator looked.
pub data UndoPlan { entry: Int, source_moves: Int, target_moves: Int }

fn plan_for(db: State, id: Int, entry: Entry) -> UndoPlan {
  UndoPlan {
    entry: id,
    source_moves: db.entry_count(entry.source),
    target_moves: db.entry_count(entry.target),
  }
}

// Replies that have come in since the moderator looked go or stay like any other post. `title` is
// only used for a merged topic that can't have its last one back.
export mutation undo(_: Staff, edit db: State, edit tx: Tx, seen: Seen<UndoPlan>, title: Title?) {
  spec id = seen.value.entry
  claim succeeds
    == (can_undo(old db, id) and is_current(old db, seen.value) and has_title(old db, id, title))
  claim if succeeds and (old db).moves.row(id) is some(entry) {
    db.manifests.row(db.moves.size()) is some(went)
      and are_going_back(old db, id, went.posts)
      and rearrange.only_moved(old db, db, went.posts, entry.source)
      and moderation.is_recorded(old db, db, :undo(id), tx.user_id, entry.target, entry.source)
  }

  claim if succeeds and (old db).is_valid() { only_readdressed(old db, db, id) }
  claim if succeeds { only_relisted(old db, db, id, title) }
  claim identical(db.marks, old db.marks) and identical(db.hidden_titles, old db.hidden_titles)
  claim if succeeds and (old db).is_valid() { db.is_valid() }

  id = seen.value.entry
  Undoable { entry, posts, addresses } = undoable(db, id)
  seen.check_unchanged(
    plan_for(db, id, entry),
    message: "One of these topics has just been rearranged, so nothing was undone. Look again.",
  )

  // An entry is added while both of its topics are in the list.
  (from, to) = (entry.target, entry.source)
  match entry.kind {
    :split => {
      moderation.record(edit db, tx, :undo(id), posts, from, to)
      rearrange.merge(edit db, from, to)
    }
    :merge => {
      returning = last_title(db, to) else new_title(db, to, title)
      rearrange.unmerge(edit db, to, returning, posts, addresses)
      moderation.record(edit db, tx, :undo(id), posts, from, to)
    }
    else => {
      rearrange.move_posts(edit db, posts, to)
      moderation.record(edit db, tx, :undo(id), posts, from, to)
    }
  }
}

// The posts go from the entry's target back to its source.
pub data UndoPreview {
  plan: UndoPlan,
  kind: EntryKind,
  source_title: Text?,  // This is none if the moderator has to type one.
  target_title: Text,
  posts: List<Glimpse>,  // the first few of `total`
  numbers: List<Int>,    // what those will have in the source
  total: Int,
}

// A refusal is a result too, since an open page keeps a query's last result if it later fails.
pub type Outlook = ready(UndoPreview) | refused(reason: Text)

export query preview(_: Staff, db: State, id: Int) -> Outlook {
  claim succeeds and (result is :ready(_)) == can_undo(db, id)
  claim if succeeds and result is :ready(shown) {
    shown.plan.entry == id
      and is_current(db, shown.plan)
      and every it in shown.posts { goes_back(db, id, it.id) and it.is_placed_right(db) }
  }

  claim if succeeds
      and result is :ready(shown)
      and shown.kind is :merge
      and shown.source_title is some(title) {
    db.moves.row(id) is some(entry) and not db.is_hidden(entry.source, title)
  }

  Undoable { entry, posts, addresses: _ } = undoable(db, id) catch e { return :refused(e.message) }
  (first, in_source) = (first_glimpses(db, posts), db.posts_in(entry.source))
  source_title = if entry.kind is :merge {
    last_title(db, entry.source)
  } else {
    db.topic(entry.source).title
  }

  :ready(UndoPreview {
    plan: plan_for(db, id, entry),
    kind: entry.kind,
    source_title,
    target_title: db.topic(entry.target).title,
    numbers: List.filled_by(
      first.size,
      i => in_source.partition_point(it => it < first[i].id) + i + 1,
    ),
    posts: first,
    total: posts.size,
  })
}

// A merged topic's last title, unless that's hidden, or is an old one of which nothing shows.
fn last_title(db: State, topic: TopicId) -> Title? {
  title = (try db.forwards.get(topic)).title
  if db.is_hidden(topic, title) or not titles.is_visible(title) { none } else { Title.of(title) }
}

fn new_title(db: State, topic: TopicId, typed: Title?) -> Title {
  title = typed else fail calls.invalid(
    "This topic can't have its last title back. Enter a new one.",
    field: "title",
  )
  titles.check_visible(title)
  if db.is_hidden(topic, title) {
    fail calls.invalid("That title has been hidden. Enter another.", field: "title")
  }

  title
}

// `posts` are those that would go back, oldest first, and `addresses` would lead back too.
data Undoable { entry: Entry, posts: List<PostId>, addresses: List<TopicId> = [] }

// Fails with the reason, if the entry can't be undone as things are.
fn undoable(db: State, id: Int) -> Undoable {
  claim succeeds == can_undo(db, id)
  claim if succeeds {
    db.moves.row(id) == result.entry
      and result.posts.size > 0
      and are_going_back(db, id, result.posts)
  }

  claim if succeeds and result.entry.kind is not :split {
    rearrange.leaves_one_behind(db, result.posts)
  }

  claim if succeeds and result.entry.kind is :merge {
    db.manifests.row(id)?.addresses == result.addresses
  }

  entry = db.moves.get(id) else fail calls.not_found("There's no such entry in the history.")
  if entry.kind is :undo(_) { fail calls.invalid("An undo can't itself be undone.") }
  if db.is_undone(id) { fail calls.invalid("That entry has already been undone.") }
  manifest = db.manifests.get(id)
    else fail calls.invalid("That entry can't be undone, since its posts weren't recorded.")

  in_target = db.posts_in(entry.target)
  present = Set.of(in_target)
  if not manifest.posts.all(post => present.has(post)) {
    fail calls.invalid(
      "That entry can't be undone, since a post that it moved is now in another topic."
    )
  }

  // At least one post goes back, so a returning topic isn't empty.
  prove manifest.posts.size > 0
  spec first = manifest.posts[0]
  prove manifest.posts.has(first)
  prove in_target.has(first)

  if entry.kind is not :merge and not db.topics.has(entry.source) {
    fail calls.invalid(
      "That entry can't be undone, since the topic that its posts came from has been merged away."
    )
  }

  if entry.kind is :split {
    if has_received_posts(db, entry.target) {
      fail calls.invalid(
        "That split can't be undone, since its new topic has received a move or a merge. Undo that first."
      )
    }

    return Undoable { entry, posts: in_target }
  }

  going = with_later_answers(db, manifest, entry.target)
  if in_target.all(post => going.has(post)) {
    fail calls.invalid(
      "That entry can't be undone, since the topic that its posts went to would be left empty."
    )
  }

  posts = in_target.filter(post => going.has(post))
  prove going.has(first)
  prove posts.has(first)
  Undoable { entry, posts, addresses: manifest.addresses }
}

// Whether a move or a merge into this topic still stands.
fn has_received_posts(db: State, topic: TopicId) -> Bool {
  claim result == any id: Int { still_brings_posts(db, id, topic) }

  db.moves.all_with_key(it => it.topic, topic).keys().any(id => {
    db.moves.get(id) is some(entry)
      and entry.target == topic
      and entry.kind is :move | :merge
      and not db.is_undone(id)
  })
}

// The posts that were moved, and those written since that answer one that's going. An answer is
// newer than what it answers, so one pass from the oldest finds a whole chain.
fn with_later_answers(db: State, manifest: Manifest, target: TopicId) -> Set<PostId> {
  claim every post: PostId { result.has(post) == is_in_chain(db, manifest, target, post) }

  var going = Set.of(manifest.posts)
  in_target = db.posts_in(target)
  for done, post in in_target {
    invariant every other: PostId {
      going.has(other)
        == (manifest.posts.has(other)
          or (in_target[..done].has(other) and is_in_chain(db, manifest, target, other)))
    }

    if post > manifest.newest_post
        and db.post(post).answers is some(earlier)
        and earlier < post
        and going.has(earlier) {
      _ = going.add(post)
    }
  }

  going
}
