// How the saved rows agree with one another. `is_valid` says it of the whole board, for claims to
// rest on. The functions below it test only the rows that changed, for `State.invariants`.
part of state

pub spec fn State.is_valid(self) -> Bool {
  @posts_are_in_topics()
    and @no_topic_is_empty()
    and @forwards_are_real()
    and @ids_are_counted()
    and @marks_are_on_posts()
}

pub proof fn a_new_board_is_valid() { claim State {}.is_valid() }

spec fn State.posts_are_in_topics(self) -> Bool {
  every id: PostId {
    if @posts.row(id) is some(post) { @topics.has(post.topic) }
  }
}

spec fn State.no_topic_is_empty(self) -> Bool {
  every id: TopicId {
    if @topics.has(id) {
      any post: PostId { @is_in(post, id) }
    }
  }
}

spec fn State.forwards_are_real(self) -> Bool {
  every id: TopicId {
    if @forwards.row(id) is some(forward) { @topics.has(forward.into) }
  }
}

// So the next id is a new one, and is higher than any that has been given out.
spec fn State.ids_are_counted(self) -> Bool {
  (every id: PostId {
    if @posts.has(id) { 1 <= Int(id) <= @posts.size() }
  })
    and every id: TopicId {
      if @topics.has(id) or @forwards.has(id) { is_counted_once(self, id) }
    }
}

// Otherwise a post could be read before it was written, and the board's unread total would be
// short.
pub spec fn State.marks_are_on_posts(self) -> Bool {
  every key: (Text, Int) {
    if @marks.row(key) is some(stored) {
      stored.read(private_rows.read_as(key.0)) is some(bits)
        and only_marks_up_to(key.1, bits, @posts.size())
    }
  }
}

// ## What's tested at each change

// A reference can be broken at either end, so each of these has two halves.

fn posts_have_topics(before: State, after: State) -> Bool {
  after.posts.all_new_values(before.posts, post => post.topic, id => after.topics.has(id))
    and after.topics.all_changes(
      before.topics,
      (id, _, topic) => topic is not none or after.post_count(id) == 0,
    )
}

fn topics_have_posts(before: State, after: State) -> Bool {
  // Counting a topic again for each post that left it would double the time of a long undo.
  var touched = Set<TopicId>()
  _ = after.posts.all_old_rows(before.posts, post => {
    _ = touched.add(post.topic)
    true
  })

  after.topics.all_changes(
    before.topics,
    (id, old_topic, _) => old_topic is not none or after.post_count(id) > 0,
  ) and touched.all(id => not after.topics.has(id) or after.post_count(id) > 0)
}

fn forwards_have_topics(before: State, after: State) -> Bool {
  after.forwards.all_new_values(before.forwards, it => it.into, id => after.topics.has(id))
    and after.topics.all_changes(before.topics, (id, _, topic) => {
      topic is not none or after.forwards.count_by(it => it.into, id) == 0
    })
}

fn marks_have_posts(before: State, after: State) -> Bool {
  after.marks.all_changes(before.marks, (key, _, row) => {
    stored = row else return true
    bits = stored.read(private_rows.read_as(key.0)) else return false
    bits_fit(key.1, bits, after.posts.size())
  })
}

fn ids_count_up(before: State, after: State) -> Bool {
  after.posts.size() >= before.posts.size()
    and after.posts.all_changes(before.posts, (id, _, _) => 1 <= Int(id) <= after.posts.size())
    and after.address_count() >= before.address_count()
    and after.topics.all_changes(before.topics, (id, _, _) => is_counted_once(after, id))
    and after.forwards.all_changes(before.forwards, (id, _, _) => is_counted_once(after, id))
}

fn is_counted_once(db: State, id: TopicId) -> Bool {
  1 <= Int(id) <= db.address_count() and not (db.topics.has(id) and db.forwards.has(id))
}

// A proof can't follow the counts in `topics_have_posts`, so a start also tests each topic by this.
fn State.all_topics_have_posts(self) -> Bool {
  claim result == @no_topic_is_empty()

  for id in @topics.all().keys() {
    if @posts_in(id).is_empty() { return false }
  }

  true
}
