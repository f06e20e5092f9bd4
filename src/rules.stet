// The rules that every change has to follow, whichever mutation, job or sign-up made it. If one is
// broken, nothing is saved. state.tests breaks each of them on purpose.
//
// Each subject has a function below, followed by its helpers in the order that it uses them. A
// `guard_rule` is checked as each change is made. A `keeps_rule` is checked too, and the
// `proved require` after it proves that no change can break it.
part of state

pub State is saved_state.Stored {
  keeps_members = true
  keeps_jobs = true
  staff_role = Role.moderator.rank()  // The lowest rank for an export that takes `Staff`.

  fn rules(before: State, after: State, edit tx: saved_state.Tx) {
    // A new table won't compile until it's listed here, as a reminder to give it a rule.
    State {
      names: _,
      senders: _,
      topics: _,
      forwards: _,
      posts: _,
      moves: _,
      manifests: _,
      hidden_titles: _,
      marks: _,
    } = after

    // These are only checked.
    people_rules(before, after, edit tx)

    // These are also proved.
    post_rules(before, after, edit tx)
    reading_rules(before, after, edit tx)
    rearranging_rules(before, after, edit tx)
    title_rules(before, after, edit tx)
    address_rules(before, after, edit tx)

    // No change makes a valid board invalid, even without the guards in `invariants` to stop it.
    // Only the tests that break a rule on purpose skip this.
    if not tx.skips_proof {
      proved require if before.is_valid() { after.is_valid() }
    }
  }

  // These are also tested on all of the saved rows when a new build starts.
  fn invariants(before: State, after: State, edit checks: saved_state.Checks) {
    checks.guard_rule("every post is in a topic", posts_have_topics(before, after))
    checks.guard_rule("no topic is empty", topics_have_posts(before, after))
    checks.guard_rule(
      "no saved topic is empty",
      before.topics.size() > 0 or after.all_topics_have_posts(),
    )
    checks.guard_rule("a merged topic leads to a real one", forwards_have_topics(before, after))
    checks.guard_rule("ids count up from 1, and none is used twice", ids_count_up(before, after))
    checks.guard_rule("only a post that exists is marked", marks_have_posts(before, after))

    // The proof of the last line is too long a search unless it's given the parts one at a time.
    spec has_passed = before.is_valid() and checks.have_passed()
    prove if has_passed { after.posts_are_in_topics() }
    prove if has_passed { after.no_topic_is_empty() }
    prove if has_passed { after.forwards_are_real() }
    prove if has_passed { after.ids_are_counted() }
    prove if has_passed { after.marks_are_on_posts() }

    // So a server only ever starts on a valid board.
    proved require if before.is_valid() and checks.have_passed() { after.is_valid() }
  }
}

fn is_by_moderator(tx: saved_state.Tx) -> Bool { tx.role >= Role.moderator.rank() }

// ## Names and invitations (checked, and not proved)

fn people_rules(before: State, after: State, edit tx: saved_state.Tx) {
  own_name = after.names.all_changes(before.names, (member_id, _, _) => member_id == tx.user_id)
  tx.guard_rule("only staff can set someone else's name", own_name or is_by_moderator(tx))

  is_unique = after.names.all_new_values(
    before.names,
    name => name,
    name => after.members_named(name).size == 1,
  )
  tx.guard_rule("nobody takes a name that's in use", is_unique)

  names_read_true = after.names.all_new_values(before.names, name => name, name => is_legible(name))
  tx.guard_rule("nobody takes a name that hidden characters disguise", names_read_true)

  is_sender = after.senders.all_new_values(before.senders, id => id, id => id == tx.user_id)
  tx.guard_rule("nobody invites in someone else's name", is_sender)
}

// ## Posts (proved)

fn post_rules(before: State, after: State, edit tx: saved_state.Tx) {
  writer_is_author = tx.keeps_rule(
    "nobody writes in someone else's name",
    after.posts.all_new_values(before.posts, post => post.author_id, id => id == tx.user_id),
  )
  proved require writer_is_author

  no_post_is_lost =
    tx.keeps_rule("a post keeps its link, its author and its date", posts_last(before, after))
  proved require no_post_is_lost

  only_authors_reword = tx.keeps_rule(
    "only its author changes a post's words, though a moderator can remove them",
    words_are_respected(before, after, tx.user_id, is_by_moderator(tx)),
  )
  proved require only_authors_reword
}

fn posts_last(before: State, after: State) -> Bool {
  after.posts.all_changes(before.posts, (_, old_post, new_post) => {
    was = old_post else return true
    new_post is some(post) and post.author_id == was.author_id and post.written == was.written
  })
}

fn words_are_respected(before: State, after: State, user_id: Str, is_moderator: Bool) -> Bool {
  after.posts.all_changes(before.posts, (_, old_post, new_post) => {
    was = old_post else return true
    body = new_post?.body
    body == was.body
      or (was.body is not none and was.author_id == user_id)
      or (body is none and is_moderator)
  })
}

// ## Read marks (proved)

fn reading_rules(before: State, after: State, edit tx: saved_state.Tx) {
  only_own_marks_change = tx.keeps_rule(
    "only you can change what you've read",
    after.marks.all_changes(before.marks, (key, _, _) => key.0 == tx.user_id),
  )
  proved require only_own_marks_change

  moving_changes_no_marks = tx.keeps_rule(
    "moving a post never changes whether anyone has read it",
    after.marks.all_changes(before.marks, (_, _, _) => false) or posts_stay_put(before, after),
  )
  proved require moving_changes_no_marks
}

fn posts_stay_put(before: State, after: State) -> Bool {
  after.posts.all_changes(before.posts, (_, old_post, new_post) => {
    old_post is none or new_post?.topic == old_post?.topic
  })
}

// ## Rearranging, and its history (proved)

fn rearranging_rules(before: State, after: State, edit tx: saved_state.Tx) {
  only_moderators_rearrange = tx.keeps_rule(
    "only a moderator rearranges topics",
    is_by_moderator(tx) or (posts_stay_put(before, after) and topics_stay_put(before, after)),
  )
  proved require only_moderators_rearrange

  history_only_grows = tx.keeps_rule(
    "the history is never rewritten",
    after.moves.all_old_rows(before.moves, _ => false)
      and after.manifests.all_old_rows(before.manifests, _ => false),
  )
  proved require history_only_grows

  manifests_come_with_entries = tx.keeps_rule(
    "a manifest comes with its entry, and has only addresses that led to the source",
    manifests_fit_entries(before, after),
  )
  proved require manifests_come_with_entries

  no_post_moves_unrecorded = tx.keeps_rule(
    "a post only moves with an entry in the history",
    moved_posts_have_entry(before, after, tx.user_id),
  )
  proved require no_post_moves_unrecorded
}

// A topic may have been added, but none has been renamed or merged.
fn topics_stay_put(before: State, after: State) -> Bool {
  after.topics.all_old_rows(before.topics, _ => false)
    and after.forwards.all_changes(before.forwards, (_, _, _) => false)
}

fn manifests_fit_entries(before: State, after: State) -> Bool {
  after.manifests.all_changes(before.manifests, (id, _, row) => {
    not before.moves.has(id)
      and after.moves.get(id) is some(entry)
      and row is some(manifest)
      and manifest.addresses.all(address => before.forwards.get(address)?.into == entry.source)
  })
}

// A stale "Read up to here" or merge is told by a topic's count of entries (arrangement.stet), so
// this also tests that the count has gone up at both ends.
pub fn moved_posts_have_entry(before: State, after: State, user_id: Str) -> Bool {
  next = before.moves.size() + 1
  entry = after.moves.get(next) else return posts_stay_put(before, after)
  if before.moves.has(next) { return posts_stay_put(before, after) }
  entry.moderator_id == user_id
    and has_more_entries(before, after, entry.source)
    and has_more_entries(before, after, entry.target)
    and after.posts.all_changes(before.posts, (_, old_post, new_post) => {
      source = old_post?.topic else return true
      new_post?.topic == source or (source == entry.source and new_post?.topic == entry.target)
    })
}

// The store's counts stop here, far beyond what would fit in memory.
pub const max_count = 1 << 50

pub fn has_more_entries(before: State, after: State, topic: TopicId) -> Bool {
  after.entry_count(topic) >= min(before.entry_count(topic) + 1, max_count)
}

// ## Titles (proved)

fn title_rules(before: State, after: State, edit tx: saved_state.Tx) {
  new_titles_show = tx.keeps_rule(
    "no topic is given a title of which nothing shows",
    after.topics.all_new_values(before.topics, it => it.title, it => titles.is_visible(it)),
  )
  proved require new_titles_show

  hidden_titles_stay_hidden = tx.keeps_rule(
    "a hidden title stays hidden",
    after.hidden_titles.all_old_rows(before.hidden_titles, _ => false),
  )
  proved require hidden_titles_stay_hidden

  hides_nothing = after.hidden_titles.all_changes(before.hidden_titles, (_, _, _) => false)
  hiding_changes_nothing_else = tx.keeps_rule(
    "only a moderator hides a title, and that changes nothing else",
    hides_nothing or (is_by_moderator(tx) and board_stays_put(before, after)),
  )
  proved require hiding_changes_nothing_else

  no_hidden_title_returns = tx.keeps_rule(
    "an undo never brings back a hidden title",
    returning_titles_are_unhidden(before, after),
  )
  proved require no_hidden_title_returns
}

// No name, topic, address, post, entry or mark has been added, changed or removed.
fn board_stays_put(before: State, after: State) -> Bool {
  after.names.all_changes(before.names, (_, _, _) => false)
    and after.topics.all_changes(before.topics, (_, _, _) => false)
    and after.forwards.all_changes(before.forwards, (_, _, _) => false)
    and after.posts.all_changes(before.posts, (_, _, _) => false)
    and after.moves.all_changes(before.moves, (_, _, _) => false)
    and after.manifests.all_changes(before.manifests, (_, _, _) => false)
    and after.marks.all_changes(before.marks, (_, _, _) => false)
}

// A topic returns when it loses its `Forward` and is back in the list.
fn returning_titles_are_unhidden(before: State, after: State) -> Bool {
  after.forwards.all_changes(before.forwards, (id, _, forward) => {
    topic = after.topics.get(id) else return true
    forward is not none or not before.is_hidden(id, topic.title)
  })
}

// ## Topics' addresses (proved)

fn address_rules(before: State, after: State, edit tx: saved_state.Tx) {
  no_address_is_lost =
    tx.keeps_rule("a topic's address never stops working", addresses_last(before, after))
  proved require no_address_is_lost

  addresses_follow_posts = tx.keeps_rule(
    "a topic that's merged away leads to where its posts went",
    forwards_follow_posts(before, after),
  )
  proved require addresses_follow_posts

  // This one's proof rests on the board being valid, which a `keeps_rule` can't say.
  addresses_follow_merges = forwards_follow_merges(before, after)
  tx.guard_rule(
    "a merged topic's address only changes by following a later merge, or undoing one",
    addresses_follow_merges,
  )
  if not tx.skips_proof {
    proved require if before.is_valid() { addresses_follow_merges }
  }
}

fn addresses_last(before: State, after: State) -> Bool {
  returning = undone_merge(before, after)?.topic
  after.topics.all_changes(before.topics, (id, _, _) => after.leads_to(id) is not none)
    and after.forwards.all_changes(
      before.forwards,
      (id, _, forward) => forward is not none or id == returning,
    )
}

fn forwards_follow_posts(before: State, after: State) -> Bool {
  after.posts.all_changes(before.posts, (_, old_post, new_post) => {
    source = old_post?.topic else return true
    target = new_post?.topic
    target == source or after.topics.has(source) or target == after.leads_to(source)
  })
}

fn forwards_follow_merges(before: State, after: State) -> Bool {
  undone = undone_merge(before, after)
  after.forwards.all_changes(before.forwards, (id, old_forward, new_forward) => {
    was = old_forward else return before.topics.has(id)
    match undone {
      some(merge) if id == merge.topic => new_forward is none
      some(merge) if merge.addresses.has(id) => new_forward?.into == merge.topic
      else => new_forward?.into == after.leads_to(was.into)
    }
  })
}

// A topic that's back in the list, and the other addresses that led to it just before its merge.
data UndoneMerge { topic: TopicId, addresses: List<TopicId> }

// This is none unless the change adds an entry that undoes a merge, for the first time, and puts
// that merge's source back in the list.
fn undone_merge(before: State, after: State) -> UndoneMerge? {
  next = before.moves.size() + 1
  undo = try after.moves.get(next)
  :undo(id) = undo.kind else return none
  merge = try before.moves.get(id)
  is_its_undo = merge.kind is :merge
    and (undo.source, undo.target) == (merge.target, merge.source)
    and not (before.moves.has(next) or before.is_undone(id))
    and after.topics.has(merge.source)
  if not is_its_undo { return none }
  UndoneMerge { topic: merge.source, addresses: (try before.manifests.get(id)).addresses }
}
