// Proves that a topic's page and the unread counts give away nobody else's marks. Nothing calls
// this code. Each function makes a reply, changes another member's marks, and makes the reply
// again. access.tests covers the other routes.
import server/backend { User }
import server/private_rows { Private }
import ../share/ids { PostId, TopicId }
import ./marks
import ./progress
import ./state { State }
import ./topic_list
import ./topic_page

// Any row of marks, to be added, replaced or removed.
pub data OtherMarks { member_id: Text, block: Int, row: Private<u64>? }

fn change_others_marks(edit db: State, user: User, other: OtherMarks) {
  if other.member_id == user.id { return }
  key = (other.member_id, other.block)
  if other.row is some(row) { db.marks.put(key, row) } else { db.marks.remove(key) }
}

type Outcome<T, E> = replied(T) | refused(E)

fn outcome<T, E>(call: fn() -> T fails E) -> Outcome<T, E> {
  :replied(call() catch refusal { return :refused(refusal) })
}

pub fn hidden_from_topic_page(
  edit db: State,
  user: User,
  other: OtherMarks,
  id: TopicId,
  page: Int,
  post: PostId?,
) -> ProofOnly<Bool> fails nothing {
  claim result

  topic = db.leads_to(id) else id
  unread_before = marks.unread_in(db, user, topic)
  before = outcome(() => topic_page.show(user, db, id, page, post))
  change_others_marks(edit db, user, other)
  unread_after = marks.unread_in(db, user, topic)
  proof same_members_sorted(unread_before, unread_after, (a, b) => a < b)
  after = outcome(() => topic_page.show(user, db, id, page, post))
  proof_only(identical(before, after))
}

// The counts, the jump and the strip in a row of the topic list.
pub fn hidden_from_progress(
  edit db: State,
  user: User,
  other: OtherMarks,
  topic: TopicId,
) -> ProofOnly<Bool> fails nothing {
  claim result

  unread_before = marks.unread_in(db, user, topic)
  before = progress.progress_in(db, user, topic)
  change_others_marks(edit db, user, other)
  unread_after = marks.unread_in(db, user, topic)
  proof same_members_sorted(unread_before, unread_after, (a, b) => a < b)
  after = progress.progress_in(db, user, topic)
  proof_only(identical(before, after))
}

pub fn hidden_from_total(edit db: State, user: User, other: OtherMarks) -> ProofOnly<Bool>
    fails nothing {
  claim result

  before = outcome(() => topic_list.unread_total(user, db))
  change_others_marks(edit db, user, other)
  after = outcome(() => topic_list.unread_total(user, db))
  proof_only(if (old db).is_valid() and db.is_valid() { identical(before, after) })
}
