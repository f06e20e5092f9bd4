// Proves that undoing the latest rearrangement, with nothing done in between, puts everything back.
// Nothing calls this code. Each function makes a rearrangement and then undoes it.
import calls { Seen }
import server/backend { Staff, Tx }
import ../share/ids { PostId, TopicId }
import ./moderation { MergePlan }
import ./state { State, Title }
import ./undoing { UndoPlan }

// A post's number goes by which posts are in its topic, so each has its number back too.
spec fn is_restored(before: State, after: State) -> Bool {
  (every post: PostId { after.posts.row(post) == before.posts.row(post) })
    and (every address: TopicId {
      if before.leads_to(address) is some(topic) { after.leads_to(address) == topic }
    })
    and identical(after.marks, before.marks)
}

pub fn split_and_undo(
  staff: Staff,
  edit db: State,
  edit tx: Tx,
  source: TopicId,
  posts: List<PostId>,
  title: Title,
  undo: Seen<UndoPlan>,
) {
  require undo.value.entry == db.moves.size() + 1

  claim if succeeds and (old db).is_valid() { is_restored(old db, db) }

  _ = moderation.split(staff, edit db, edit tx, source, posts, title)
  undoing.undo(staff, edit db, edit tx, undo, none)
}

pub fn move_and_undo(
  staff: Staff,
  edit db: State,
  edit tx: Tx,
  source: TopicId,
  posts: List<PostId>,
  target: TopicId,
  undo: Seen<UndoPlan>,
) {
  require undo.value.entry == db.moves.size() + 1

  claim if succeeds and (old db).is_valid() { is_restored(old db, db) }

  moderation.move(staff, edit db, edit tx, source, posts, target)
  undoing.undo(staff, edit db, edit tx, undo, none)
}

pub fn merge_and_undo(
  staff: Staff,
  edit db: State,
  edit tx: Tx,
  merge: Seen<MergePlan>,
  undo: Seen<UndoPlan>,
  title: Title?,
) {
  require undo.value.entry == db.moves.size() + 1

  claim if succeeds and (old db).is_valid() { is_restored(old db, db) }

  moderation.merge(staff, edit db, edit tx, merge)
  undoing.undo(staff, edit db, edit tx, undo, title)
}
