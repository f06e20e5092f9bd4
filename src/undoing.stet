// Undoing a split, a move or a merge. Each export takes `Staff`, so the server refuses anyone else.
import calls { Seen }
import server/backend { Staff, Tx }
import ../share/ids { PostId, TopicId }
import ./glimpse { Glimpse, first_glimpses }
import ./moderation
import ./rearrange
import ./state { Manifest, Move, MoveKind, State }
import ./titles

pub type Title = state.Title

// An entry, and how often each of its topics had been rearranged when the moderator looked.
pub data UndoPlan { entry: Int, source_moves: Int, target_moves: Int }

fn plan_for(db: State, id: Int, entry: Move) -> UndoPlan {
  UndoPlan {
    entry: id,
    source_moves: db.move_count(entry.source),
    target_moves: db.move_count(entry.target),
  }
}

// Replies that have come in since the moderator looked go or stay like any other post. `title` is
// only used for a merged topic that can't have its last one back.
export mutation undo(_: Staff, edit db: State, edit tx: Tx, seen: Seen<UndoPlan>, title: Title?) {
  id = seen.value.entry
  Undoable { entry, posts, addresses } = undoable(db, id)
  seen.check_unchanged(
    plan_for(db, id, entry),
    message: "One of these topics has just been rearranged, so nothing was undone. Look again.",
  )

  if entry.kind is :merge {
    returning = last_title(db, entry.source) else new_title(db, entry.source, title)
    rearrange.bring_back(edit db, entry.source, returning, addresses)
  }

  moderation.record(edit db, tx, :undo(id), posts, entry.target, entry.source)
  if entry.kind is :split {
    rearrange.merge(edit db, entry.target, entry.source)
  } else {
    rearrange.move_posts(edit db, posts, entry.source)
  }
}

// The posts go from the entry's target back to its source.
pub data UndoPreview {
  plan: UndoPlan,
  kind: MoveKind,
  source_title: Text?,  // This is none if the moderator has to type one.
  target_title: Text,
  posts: List<Glimpse>,  // the first few of `total`
  numbers: List<Int>,    // what those will have in the source
  total: Int,
}

// A refusal is a result too, since an open page keeps a query's last result if it later fails.
pub type Outlook = ready(UndoPreview) | refused(reason: Text)

export query preview(_: Staff, db: State, id: Int) -> Outlook {
  Undoable { entry, posts, addresses: _ } = undoable(db, id) catch e { return :refused(e.message) }
  (first, in_source) = (first_glimpses(db, posts), db.posts_in(entry.source))
  source_title = if entry.kind is :merge {
    last_title(db, entry.source)
  } else {
    db.topic(entry.source).title
  }

  :ready(UndoPreview {
    plan: plan_for(db, id, entry),
    kind: entry.kind,
    source_title,
    target_title: db.topic(entry.target).title,
    numbers: List.filled_by(
      first.size,
      i => in_source.partition_point(it => it < first[i].id) + i + 1,
    ),
    posts: first,
    total: posts.size,
  })
}

// A merged topic's last title, unless that's hidden, or is an old one of which nothing shows.
fn last_title(db: State, topic: TopicId) -> Title? {
  title = (try db.forwards.get(topic)).title
  if db.is_hidden(topic, title) or not titles.is_visible(title) { none } else { Title.of(title) }
}

fn new_title(db: State, topic: TopicId, typed: Title?) -> Title {
  title = typed else fail calls.invalid(
    "This topic can't have its last title back. Enter a new one.",
    field: "title",
  )
  titles.check_visible(title)
  if db.is_hidden(topic, title) {
    fail calls.invalid("That title has been hidden. Enter another.", field: "title")
  }

  title
}

// `posts` are those that would go back, oldest first, and `addresses` would lead back too.
data Undoable { entry: Move, posts: List<PostId>, addresses: List<TopicId> = [] }

// Fails with the reason, if the entry can't be undone as things are.
fn undoable(db: State, id: Int) -> Undoable {
  entry = db.moves.get(id) else fail calls.not_found("There's no such entry in the history.")
  if entry.kind is :undo(_) { fail calls.invalid("An undo can't itself be undone.") }
  if db.is_undone(id) { fail calls.invalid("That entry has already been undone.") }
  manifest = db.manifests.get(id)
    else fail calls.invalid("That entry can't be undone, since its posts weren't recorded.")

  in_target = db.posts_in(entry.target)
  present = Set.of(in_target)
  if not manifest.posts.all(post => present.has(post)) {
    fail calls.invalid(
      "That entry can't be undone, since a post that it moved is now in another topic."
    )
  }

  if entry.kind is not :merge and not db.topics.has(entry.source) {
    fail calls.invalid(
      "That entry can't be undone, since the topic that its posts came from has been merged away."
    )
  }

  if entry.kind is :split {
    if has_received_posts(db, entry.target) {
      fail calls.invalid(
        "That split can't be undone, since its new topic has received a move or a merge. Undo that first."
      )
    }

    return Undoable { entry, posts: in_target }
  }

  posts = with_later_answers(db, manifest, in_target)
  if in_target.size == posts.size {
    fail calls.invalid(
      "That entry can't be undone, since the topic that its posts went to would be left empty."
    )
  }

  Undoable { entry, posts, addresses: manifest.addresses }
}

// Whether a move or a merge into this topic still stands.
fn has_received_posts(db: State, topic: TopicId) -> Bool {
  db.moves.all_with_key(it => it.topic, topic).keys().any(id => {
    db.moves.get(id) is some(entry)
      and entry.target == topic
      and entry.kind is :move | :merge
      and not db.is_undone(id)
  })
}

// The posts that were moved, and those written since that answer one that's going. An answer is
// newer than what it answers, so one pass from the oldest finds a whole chain.
fn with_later_answers(db: State, manifest: Manifest, in_target: [PostId]) -> List<PostId> {
  var going = Set.of(manifest.posts)
  for id in in_target {
    if id > manifest.newest_post and db.post(id).answers is some(earlier) and going.has(earlier) {
      _ = going.add(id)
    }
  }

  in_target.filter(id => going.has(id))
}
