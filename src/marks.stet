// Which posts each member has read.
//
// A mark goes by the post's id, and says nothing of its topic or its number. Unread counts aren't
// saved either, but are worked out from the posts that a topic has now. So a rearrangement has no
// marks or counts to bring up to date, and can't get them wrong.
//
// Each mark is one bit, so a member who has read 100,000 posts takes under 1,600 rows.
part proofs/marks

import server/backend { User }
import server/private_rows { Private }
import ../share/ids { PostId, TopicId }
import ./access
import ./state { State }

const posts_per_block = 64

type Slot = Int where 0 <= it < posts_per_block

fn block_of(post: PostId) -> Int { Int(post).floor_div(posts_per_block) }
fn slot_of(post: PostId) -> Slot { Int(post).floor_mod(posts_per_block) }

fn has_bit(bits: u64, slot: Slot) -> Bool { ((bits >> slot) & 1) == 1 }

fn with_bit(bits: u64, slot: Slot, is_on: Bool) -> u64 {
  claim has_bit(result, slot) == is_on
  claim every other: Slot {
    other == slot or has_bit(result, other) == has_bit(bits, other)
  }

  if is_on { bits | (u64(1) << slot) } else { bits & ~(u64(1) << slot) }
}

// A block with these bits marks no id but those from 1 to `post_count`.
pub spec fn only_marks_up_to(block: Int, bits: u64, post_count: Int) -> Bool {
  every slot: Slot {
    if has_bit(bits, slot) { 1 <= block * posts_per_block + slot <= post_count }
  }
}

pub fn bits_fit(block: Int, bits: u64, post_count: Size) -> Bool {
  claim result == only_marks_up_to(block, bits, post_count)

  // If any mark is past the last post, the highest is.
  prove if bits != 0 {
    has_bit(bits, bits.bit_width() - 1) and (bits >> (bits.bit_width() - 1)) == 1
  }

  last = PostId(post_count)
  if block < 0 or block > block_of(last) { return bits == 0 }
  if block == 0 and has_bit(bits, 0) { return false }
  block < block_of(last) or (bits >> slot_of(last)) <= 1
}

fn read_bits(db: State, user: User, block: Int) -> u64 {
  claim result == saved_bits(db, user, block)

  stored = db.marks.get((user.id, block)) else return 0
  access.own(user, stored) else 0
}

// These two say what's saved, for the counts and sums in claims, which can't call the code.
spec fn saved_bits(db: State, user: User, block: Int) -> u64 {
  stored = db.marks.row((user.id, block)) else return 0
  stored.read(private_rows.read_as(user.id)) else 0
}

spec fn is_marked(db: State, user: User, post: PostId) -> Bool {
  has_bit(saved_bits(db, user, block_of(post)), slot_of(post))
}

pub fn has_read(db: State, user: User, post: PostId) -> Bool {
  claim result == is_marked(db, user, post)

  has_bit(read_bits(db, user, block_of(post)), slot_of(post))
}

pub fn set(edit db: State, user: User, post: PostId, is_read: Bool) {
  claim has_read(db, user, post) == is_read

  // Marking a post leaves every other post as it was.
  claim every other: PostId {
    other == post or has_read(db, user, other) == has_read(old db, user, other)
  }

  claim identical(db, State { ..old db, marks: db.marks })
  claim if (old db).marks_are_on_posts() and 1 <= Int(post) <= db.posts.size() {
    db.marks_are_on_posts()
  }

  block = block_of(post)
  bits = with_bit(read_bits(db, user, block), slot_of(post), is_read)
  db.marks.put((user.id, block), Private(user.id, bits))
}

pub fn set_all(edit db: State, user: User, posts: [PostId], is_read: Bool) {
  claim every post: PostId {
    has_read(db, user, post) == if posts.has(post) { is_read } else { has_read(old db, user, post) }
  }

  claim identical(db, State { ..old db, marks: db.marks })
  spec starts_valid = (old db).marks_are_on_posts()
    and every post in posts { 1 <= Int(post) <= old db.posts.size() }
  claim if starts_valid { db.marks_are_on_posts() }

  for done, next in posts {
    invariant if starts_valid { db.marks_are_on_posts() }
    invariant every post: PostId {
      has_read(db, user, post)
        == if posts[..done].has(post) { is_read } else { has_read(old db, user, post) }
    }

    set(edit db, user, next, is_read)
  }
}

// Every unread count, and every jump to a first unread post, comes from this list.
pub fn unread_in(db: State, user: User, topic: TopicId) -> List<PostId> {
  // It has just the posts that are in the topic now and that the user hasn't read.
  claim every post: PostId {
    result.has(post) == (db.posts.row(post)?.topic == topic and not has_read(db, user, post))
  }

  // Each is there once, and the oldest comes first.
  claim every i in 1..result.size { result[i - 1] < result[i] }

  db.posts_in(topic).filter(post => not has_read(db, user, post))
}

// The unread posts on the whole board. No post is ever deleted, and only one that exists can be
// marked, so this needn't look at any of them.
pub fn unread_total(db: State, user: User) -> Int {
  claim if db.is_valid() { result == count_unread(db, user) }

  blocks = db.marks.all().under(user.id).keys()
  proof if db.is_valid() {
    blocks_add_up(db, user, blocks)
    blocks_cover_marks(db, user, blocks)
  }

  db.posts.size() - blocks.sum(((_, block)) => read_bits(db, user, block).count_ones())
}

pub spec fn count_unread(db: State, user: User) -> Int {
  db.posts.contents().keys().count(post => not is_marked(db, user, post))
}
