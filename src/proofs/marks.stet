// Why counting the bits in a member's blocks counts the posts that they've read.
part of marks

proof fn counts_slots_from(bits: u64, first: Slot) {
  decreases posts_per_block - first
  claim (bits >> first).count_ones() == slots_in(bits, first).size

  range_list_join(first, first + 1, posts_per_block)
  if first + 1 < posts_per_block { counts_slots_from(bits, first + 1) }
}

spec fn slots_in(bits: u64, first: Slot) -> List<Int> {
  range_list(first, posts_per_block)
    .filter(slot => 0 <= slot < posts_per_block and has_bit(bits, slot))
}

// A block's bits and its read posts pair off, since every bit that's set stands for a real post.
proof fn block_adds_up(db: State, user: User, block: Int) {
  require db.is_valid()

  spec posts = db.posts.contents().keys()
  spec bits = saved_bits(db, user, block)
  claim bits.count_ones()
    == posts.count(post => is_marked(db, user, post) and block_of(post) == block)

  marked = posts.filter(post => is_marked(db, user, post) and block_of(post) == block)
  slots = slots_in(bits, 0)
  start = block * posts_per_block
  counts_slots_from(bits, 0)
  prove marked.all_distinct(post => post)
  prove every post in marked { slots.has(Int(post) - start) } by {
    prove range_list(0, posts_per_block)[slot_of(post)] == slot_of(post)
  }

  pigeonhole(marked, post => Int(post) - start, slots)

  // There are as many posts as ids from 1 to their count, so each of those ids is a post's.
  pigeonhole_in_range(posts, post => Int(post), 1, posts.size + 1)
  prove only_marks_up_to(block, bits, posts.size)
  offsets = marked.map(post => Int(post) - start)
  prove every post in marked { offsets.has(Int(post) - start) }
  prove every slot in slots { offsets.has(slot) } by {
    prove 1 <= start + slot <= posts.size
    id = PostId(start + slot)
    prove posts.has(id) and block_of(id) == block and slot_of(id) == slot
  }

  pigeonhole(slots, slot => slot, offsets)
}

proof fn blocks_add_up(db: State, user: User, blocks: [(Text, Int)]) {
  require db.is_valid() and blocks.all_distinct(key => key.1)

  spec posts = db.posts.contents().keys()
  claim blocks.sum(key => saved_bits(db, user, key.1).count_ones())
    == posts.count(post => is_marked(db, user, post) and covers(blocks, post))

  last = blocks.last() else return
  earlier = blocks[..blocks.size - 1]
  blocks_add_up(db, user, earlier)
  block_adds_up(db, user, last.1)
}

proof fn blocks_cover_marks(db: State, user: User, blocks: [(Text, Int)]) {
  require every block: Int {
    if db.marks.row((user.id, block)) is not none { blocks.has((user.id, block)) }
  }

  spec posts = db.posts.contents().keys()
  claim posts.size
    == count_unread(db, user)
      + posts.count(post => is_marked(db, user, post) and covers(blocks, post))
}

spec fn covers(blocks: [(Text, Int)], post: PostId) -> Bool {
  any key in blocks { key.1 == block_of(post) }
}
