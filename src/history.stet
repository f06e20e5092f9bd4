// Who rearranged what, and when. Every member may read this.
import calls
import server/backend { User }
import ../share/ids { TopicId }
import ./access
import ./account
import ./glimpse { Glimpse, first_glimpses }
import ./state { Move, State }

pub type MoveKind = state.MoveKind

pub data NamedTopic { id: TopicId, title: Text, is_hidden: Bool }

pub data ShownMove {
  key id: Int,
  kind: MoveKind,
  moderator: Text,
  time: Moment,
  source: NamedTopic,
  target: NamedTopic,
  post_count: Int,
  has_posts: Bool,  // This is false if they weren't recorded.
  is_undone: Bool,
}

// `next` is what to pass as `before` for the following page, if there is one.
pub data MovePage { moves: List<ShownMove>, next: Text? }

const page_size = 50

export query of_board(_user: User, db: State, before: Text?) -> MovePage {
  claim if succeeds {
    every it in result.moves { it.is_right(db) }
  }

  page = db.moves.all().reversed().page(before else "", page_size, (id, move) => (id, copy move))
  MovePage { moves: page.items.map(((id, move)) => shown(db, id, move)), next: page.next }
}

// Gives the latest moves into or out of a topic, newest first.
export query of_topic(user: User, db: State, id: TopicId) -> List<ShownMove> {
  claim if succeeds {
    every it in result { it.is_right(db) }
  }

  moves = db.moves.all_with_key(it => it.topic, access.topic(db, user, id))
  moves.reversed().limit(page_size).map(row => shown(db, row.key(), row.value()))
}

// `posts` are the first few that it moved, each with where it is now.
pub data OpenedMove { move: ShownMove, posts: List<Glimpse> }

export query open(_user: User, db: State, id: Int) -> OpenedMove {
  claim succeeds == db.moves.has(id)
  claim if succeeds {
    result.move.id == id
      and result.move.is_right(db)
      and every it in result.posts { it.is_placed_right(db) }
  }

  claim if succeeds {
    moved = db.manifests.row(id)?.posts else []
    result.posts.map(it => it.id) == moved.sorted()[..min(moved.size, 100)]
  }

  saved = db.moves.get(id) else fail calls.not_found("There's no such entry in the history.")
  posts = db.manifests.get(id)?.posts else []
  OpenedMove { move: shown(db, id, saved), posts: first_glimpses(db, posts) }
}

// It says what was saved in the entry, apart from any title that has been hidden.
spec fn ShownMove.is_right(self, db: State) -> Bool {
  db.moves.row(@id) is some(saved)
    and (@kind, @time, @post_count, @source.id, @target.id)
      == (saved.kind, saved.time, saved.post_count, saved.source, saved.target)
    and (@has_posts, @is_undone) == (db.manifests.has(@id), db.has_undo_of(@id))
    and db.may_send(saved.source, saved.source_title, @source.title)
    and db.may_send(saved.target, saved.target_title, @target.title)
}

fn shown(db: State, id: Int, move: Move) -> ShownMove {
  claim result.id == id and if db.moves.row(id) == move { result.is_right(db) }

  ShownMove {
    id,
    kind: move.kind,
    moderator: account.name_of(db, move.moderator_id),
    time: move.time,
    source: named(db, move.source, move.source_title),
    target: named(db, move.target, move.target_title),
    post_count: move.post_count,
    has_posts: db.manifests.has(id),
    is_undone: db.is_undone(id),
  }
}

fn named(db: State, id: TopicId, title: Text) -> NamedTopic {
  NamedTopic { id, title: db.past_title(id, title), is_hidden: db.is_hidden(id, title) }
}
