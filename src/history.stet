// Who rearranged what, and when. Every member may read this.
import calls
import server/backend { User }
import ../share/ids { TopicId }
import ./access
import ./account
import ./glimpse { Glimpse, first_glimpses }
import ./state { Entry, State }

pub type EntryKind = state.EntryKind

pub data NamedTopic { id: TopicId, title: Text, is_hidden: Bool }

pub data ShownEntry {
  key id: Int,
  kind: EntryKind,
  moderator: Text,
  time: Moment,
  source: NamedTopic,
  target: NamedTopic,
  post_count: Int,
  has_posts: Bool,  // This is false if they weren't recorded.
  is_undone: Bool,
}

// `next` is what to pass as `before` for the following page, if there is one.
pub data HistoryPage { moves: List<ShownEntry>, next: Text? }

const page_size = 50

export query of_board(_user: User, db: State, before: Text?) -> HistoryPage {
  claim if succeeds {
    every it in result.moves { it.is_right(db) }
  }

  page = db.moves.all().reversed().page(before else "", page_size, (id, entry) => (id, copy entry))
  HistoryPage { moves: page.items.map(((id, entry)) => shown(db, id, entry)), next: page.next }
}

// Gives the latest entries that name a topic, newest first.
export query of_topic(user: User, db: State, id: TopicId) -> List<ShownEntry> {
  claim if succeeds {
    every it in result { it.is_right(db) }
  }

  entries = db.moves.all_with_key(it => it.topic, access.topic(db, user, id))
  entries.reversed().limit(page_size).map(row => shown(db, row.key(), row.value()))
}

// `posts` are the first few that it moved, each with where it is now.
pub data OpenedEntry { move: ShownEntry, posts: List<Glimpse> }

export query open(_user: User, db: State, id: Int) -> OpenedEntry {
  claim succeeds == db.moves.has(id)
  claim if succeeds {
    result.move.id == id
      and result.move.is_right(db)
      and every it in result.posts { it.is_placed_right(db) }
  }

  claim if succeeds {
    moved = db.manifests.row(id)?.posts else []
    result.posts.map(it => it.id) == moved.sorted()[..min(moved.size, 100)]
  }

  entry = db.moves.get(id) else fail calls.not_found("There's no such entry in the history.")
  posts = db.manifests.get(id)?.posts else []
  OpenedEntry { move: shown(db, id, entry), posts: first_glimpses(db, posts) }
}

// It says what was saved in the entry, apart from any title that has been hidden.
spec fn ShownEntry.is_right(self, db: State) -> Bool {
  db.moves.row(@id) is some(entry)
    and (@kind, @time, @post_count, @source.id, @target.id)
      == (entry.kind, entry.time, entry.post_count, entry.source, entry.target)
    and (@has_posts, @is_undone) == (db.manifests.has(@id), db.has_undo_of(@id))
    and db.may_send(entry.source, entry.source_title, @source.title)
    and db.may_send(entry.target, entry.target_title, @target.title)
}

fn shown(db: State, id: Int, entry: Entry) -> ShownEntry {
  claim result.id == id and if db.moves.row(id) == entry { result.is_right(db) }

  ShownEntry {
    id,
    kind: entry.kind,
    moderator: account.name_of(db, entry.moderator_id),
    time: entry.time,
    source: named(db, entry.source, entry.source_title),
    target: named(db, entry.target, entry.target_title),
    post_count: entry.post_count,
    has_posts: db.manifests.has(id),
    is_undone: db.is_undone(id),
  }
}

fn named(db: State, id: TopicId, title: Text) -> NamedTopic {
  NamedTopic { id, title: db.past_title(id, title), is_hidden: db.is_hidden(id, title) }
}
