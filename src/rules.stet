// The rules that every change has to follow, whichever mutation, job or sign-up made it. If one is
// broken, nothing is saved. state.tests breaks each of them on purpose.
part of state

fn check_names(before: State, after: State, edit tx: saved_state.Tx) {
  only_own = after.names.all_changes(before.names, (member_id, _, _) => member_id == tx.user_id)
  tx.guard_rule(
    "only staff can set someone else's name",
    only_own or tx.role >= Role.moderator.rank(),
  )
}

fn check_writing(before: State, after: State, edit tx: saved_state.Tx) {
  in_own_name =
    after.posts.all_new_values(before.posts, post => post.author_id, id => id == tx.user_id)
  tx.guard_rule("nobody writes in someone else's name", in_own_name)

  posts_last = after.posts.all_changes(before.posts, (_, old_post, new_post) => {
    was = old_post else return true
    new_post is some(post) and post.author_id == was.author_id and post.written == was.written
  })

  tx.guard_rule("a post keeps its link, its author and its date", posts_last)

  only_own_words = after.posts.all_changes(before.posts, (_, old_post, new_post) => {
    was = old_post else return true
    body = new_post?.body
    body == was.body
      or (was.body is not none and was.author_id == tx.user_id)
      or (body is none and tx.role >= Role.moderator.rank())
  })

  tx.guard_rule(
    "only its author changes a post's words, though a moderator can remove them",
    only_own_words,
  )
}

fn check_marks(before: State, after: State, edit tx: saved_state.Tx) {
  only_own = after.marks.all_changes(before.marks, (key, _, _) => key.0 == tx.user_id)
  tx.guard_rule("only you can change what you've read", only_own)
}

fn check_moves(before: State, after: State, edit tx: saved_state.Tx) {
  none_moved = after.posts.all_changes(before.posts, (_, old_post, new_post) => {
    old_post is none or new_post?.topic == old_post?.topic
  })

  marks_untouched = after.marks.all_changes(before.marks, (_, _, _) => false)
  tx.guard_rule(
    "moving a post never changes whether anyone has read it",
    none_moved or marks_untouched,
  )

  topics_untouched = after.topics.all_old_rows(before.topics, _ => false)
    and after.forwards.all_changes(before.forwards, (_, _, _) => false)
  is_moderator = tx.role >= Role.moderator.rank()
  tx.guard_rule(
    "only a moderator rearranges topics",
    is_moderator or (none_moved and topics_untouched),
  )

  history_is_fixed = after.moves.all_old_rows(before.moves, _ => false)
  tx.guard_rule("the history is never rewritten", history_is_fixed)
}

fn check_merges(before: State, after: State, edit tx: saved_state.Tx) {
  still_lead_somewhere = after.topics.all_changes(
    before.topics,
    (id, _, _) => after.leads_to(id) is not none,
  ) and after.forwards.all_changes(before.forwards, (_, _, forward) => forward is not none)
  tx.guard_rule("a topic's address never stops working", still_lead_somewhere)

  leads_to_its_posts = after.posts.all_changes(before.posts, (_, old_post, new_post) => {
    was = old_post else return true
    after.topics.has(was.topic)
      or new_post?.topic == was.topic
      or new_post?.topic == after.leads_to(was.topic)
  })

  tx.guard_rule("a topic that's merged away leads to where its posts went", leads_to_its_posts)
}

fn check_topics(before: State, after: State, edit checks: saved_state.Checks) {
  has_topic =
    after.posts.all_new_values(before.posts, post => post.topic, id => after.topics.has(id))
  checks.guard_rule("every post is in a topic", has_topic)

  has_posts = after.topics.all_changes(before.topics, (id, _, topic) => {
    (topic is not none) == (after.post_count(id) > 0)
  })

  checks.guard_rule("a topic begins with a post, and goes only once it has none", has_posts)

  none_emptied = after.posts.all_old_rows(before.posts, post => {
    not after.topics.has(post.topic) or after.post_count(post.topic) > 0
  })

  checks.guard_rule("no topic is left empty", none_emptied)
}

fn check_forwards(before: State, after: State, edit checks: saved_state.Checks) {
  end_at_topics = after.forwards.all_new_values(
    before.forwards,
    forward => forward.into,
    id => after.topics.has(id),
  )
    and after.topics.all_changes(before.topics, (id, _, topic) => {
      topic is not none or after.forwards.count_by(it => it.into, id) == 0
    })

  checks.guard_rule("a merged topic leads to one that exists", end_at_topics)
}
