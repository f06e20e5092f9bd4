// These tests break each rule in rules.stet on purpose. The mutations never do, so nothing else
// would notice if a rule were weakened or removed.

const beans = TopicId(1)
const slugs = TopicId(2)
const peas = TopicId(3)  // This has been merged into Beans.

fn post_by(author_id: Str, topic: TopicId) -> Post {
  Post { topic, author_id, written: Moment.epoch(), body: "Hello" }
}

// Ann wrote posts 1 and 2, about beans, and Bo wrote post 3, which was split off into Slugs.
fn sample_state() -> State {
  var db = State {}
  _ = (db.add_topic("Beans"), db.add_topic("Slugs"))
  db.forwards.put(peas, Forward { title: "Peas", into: beans })
  for post in [post_by("ann", beans), post_by("ann", beans), post_by("bo", slugs)] {
    _ = db.add_post(post)
  }

  record(edit db, beans, slugs)
  db.hidden_titles.put((slugs, "To"), ())
  db
}

fn record(
  edit db: State,
  source: TopicId,
  target: TopicId,
  moderator_id: Str = "mo",
  kind: EntryKind = :move,
) {
  entry = Entry {
    kind,
    moderator_id,
    time: Moment.epoch(),
    source,
    source_title: "From",
    target,
    target_title: "To",
    post_count: 1,
  }

  db.add_entry(entry, [PostId(2)])
}

fn change_post(edit db: State, id: Int, change: fn(edit Post)) {
  var post = db.post(PostId(id))
  change(edit post)
  db.posts.put(PostId(id), post)
}

// Returns the name of the first rule that stops `user_id` from making this edit to the sample.
fn broken_rule(user_id: Str, role: Int = 0, make_edit: fn(edit State)) -> Text? {
  broken_from(sample_state(), user_id, role, make_edit)
}

fn broken_from(before: State, user_id: Str, role: Int, make_edit: fn(edit State)) -> Text? {
  var after = copy before, tx = saved_state.fake_tx(user_id, Moment.epoch(), role)
  make_edit(edit after)
  saved_state.run_rules(before, after, edit tx)
  tx.broken_rule.map(rule => "{rule}")
}

fn is_allowed(user_id: Str, role: Int = 0, make_edit: fn(edit State)) -> Bool {
  broken_rule(user_id, role, make_edit) is none
}

test "only staff can set someone else's name" {
  expect is_allowed("ann", current => current.names.put("ann", "Ann"))
  expect not is_allowed("bo", current => current.names.put("ann", "Ann"))
  expect is_allowed("bo", Role.moderator.rank(), current => current.names.put("ann", "Ann"))
}

test "nobody takes a name that's in use" {
  expect broken_rule("mo", moderator, db => {
    db.names.put("ann", "Ann")
    db.names.put("bo", "ANN")
  }) == "nobody takes a name that's in use"
}

test "nobody takes a name that hidden characters disguise" {
  expect broken_rule("bo", 0, db => db.names.put("bo", "\u{200f}n\u{200f}n\u{200f}a"))
    == "nobody takes a name that hidden characters disguise"
}

test "nobody invites in someone else's name" {
  expect is_allowed("mo", moderator, db => db.senders.put("kit", "mo"))
  expect broken_rule("mo", moderator, db => db.senders.put("kit", "eve"))
    == "nobody invites in someone else's name"
}

test "no topic is given a title of which nothing shows" {
  expect broken_rule("mo", moderator, db => db.topics.put(beans, Topic { title: "\u{3164}" }))
    == "no topic is given a title of which nothing shows"
}

test "nobody writes in someone else's name" {
  expect is_allowed("ann", db => { _ = db.add_post(post_by("ann", slugs)) })
  expect not is_allowed("bo", db => { _ = db.add_post(post_by("ann", slugs)) })
}

test "a post keeps its link, its author and its date" {
  admin = Role.admin.rank()
  expect broken_rule("ann", admin, db => db.posts.remove(PostId(2)))
    == "a post keeps its link, its author and its date"
  expect not is_allowed("bo", admin, db => change_post(edit db, 2, post => {
    post.author_id = "bo"
  }))

  expect not is_allowed("ann", admin, db => change_post(edit db, 2, post => { post.written += 1h }))
}

test "only its author changes a post's words, though a moderator can remove them" {
  expect is_allowed("ann", db => set_body(edit db, each(some("Changed"), none)))
  expect not is_allowed("bo", db => set_body(edit db, each(some("Changed"), none)))
  expect is_allowed("mo", moderator, db => set_body(edit db, none))
  expect not is_allowed("mo", moderator, db => set_body(edit db, "Changed"))
}

fn set_body(edit db: State, body: Body?) {
  change_post(edit db, 1, post => { post.body = body })
}

test "only you can change what you've read" {
  expect is_allowed("ann", db => db.marks.put(("ann", 0), Private("ann", u64(2))))
  expect not is_allowed(
    "bo",
    Role.admin.rank(),
    db => db.marks.put(("ann", 0), Private("ann", u64(2))),
  )
}

test "every post is in a topic" {
  expect not is_allowed("ann", db => { _ = db.add_post(post_by("ann", TopicId(9))) })
}

test "a topic begins with a post" {
  expect is_allowed("ann", db => {
    topic = db.add_topic("Kale")
    _ = db.add_post(post_by("ann", topic))
  })

  expect not is_allowed("ann", db => { _ = db.add_topic("Kale") })
}

const moderator = Role.moderator.rank()

fn move_unrecorded(edit db: State, id: Int, target: TopicId) {
  change_post(edit db, id, post => { post.topic = target })
}

fn move_post(edit db: State, id: Int, target: TopicId, moderator_id: Str = "mo") {
  record(edit db, db.post(PostId(id)).topic, target, moderator_id)
  move_unrecorded(edit db, id, target)
}

test "moving a post never changes whether anyone has read it" {
  expect not is_allowed("mo", moderator, db => {
    move_post(edit db, 2, slugs)
    db.marks.put(("mo", 0), Private("mo", u64(4)))
  })
}

test "only a moderator rearranges topics" {
  expect is_allowed("mo", moderator, db => move_post(edit db, 2, slugs))
  expect not is_allowed("ann", db => move_post(edit db, 2, slugs, "ann"))
  expect is_allowed("mo", moderator, db => db.topics.put(beans, Topic { title: "Peas" }))
  expect not is_allowed("ann", db => db.topics.put(beans, Topic { title: "Peas" }))
}

test "the history is never rewritten" {
  expect not is_allowed("mo", Role.admin.rank(), db => db.moves.remove(1))
  expect broken_rule("mo", Role.admin.rank(), db => {
    _ = db.moves.update(1, entry => { entry.source_title = hidden_title })
  }) == "the history is never rewritten"

  expect broken_rule("mo", Role.admin.rank(), db => {
    if each(true, false) { db.manifests.remove(1) } else { db.manifests.put(1, manifest([peas])) }
  }) == "the history is never rewritten"
}

fn manifest(addresses: [TopicId]) -> Manifest {
  Manifest { posts: [PostId(2)], newest_post: PostId(3), addresses }
}

test "a manifest comes with its entry, and has only addresses that led to the source" {
  rule = "a manifest comes with its entry, and has only addresses that led to the source"
  expect broken_rule("mo", moderator, db => db.manifests.put(2, manifest([]))) == rule
  for source in [beans, slugs] {
    expect broken_rule("mo", moderator, db => {
      record(edit db, source, if source == beans { slugs } else { beans })
      db.manifests.put(2, manifest([peas]))
    }) == if source == beans { none } else { some(rule) }
  }

  // An entry that was saved without one can't be given one later.
  var earlier = sample_state()
  earlier.manifests.remove(1)
  expect not manifests_fit_entries(earlier, sample_state())
}

test "a hidden title stays hidden" {
  expect broken_rule("mo", Role.admin.rank(), db => db.hidden_titles.remove((slugs, "To")))
    == "a hidden title stays hidden"
}

test "only a moderator hides a title, and that changes nothing else" {
  rule = "only a moderator hides a title, and that changes nothing else"
  expect is_allowed("mo", moderator, db => db.hidden_titles.put((beans, "From"), ()))
  expect broken_rule("ann", db => db.hidden_titles.put((beans, "From"), ())) == rule
  expect broken_rule("mo", moderator, db => {
    db.hidden_titles.put((beans, "From"), ())
    match each(0..6) {
      0 => db.names.put("mo", "Mo")
      1 => db.topics.put(beans, Topic { title: "Peas" })
      2 => point(edit db, peas, beans)
      3 => set_body(edit db, none)
      4 => record(edit db, beans, slugs)
      else => db.marks.put(("mo", 0), Private("mo", u64(2)))
    }
  }) == rule
}

test "a post only moves with an entry in the history" {
  rule = "a post only moves with an entry in the history"
  expect broken_rule("mo", moderator, db => move_unrecorded(edit db, 2, slugs)) == rule
  expect broken_rule("mo", moderator, db => move_post(edit db, 2, slugs, "ann")) == rule
  expect broken_rule("mo", moderator, db => {
    (source, target) = each((slugs, beans), (beans, peas), (peas, slugs))
    record(edit db, source, target)
    move_unrecorded(edit db, 2, slugs)
  }) == rule
}

test "no topic is left empty" {
  expect broken_rule("mo", moderator, db => move_post(edit db, 3, beans)) == "no topic is empty"
}

// Moves Bo's post to Beans and removes Slugs, which then leads to `into`.
fn merge_slugs(edit db: State, into: TopicId?) {
  move_post(edit db, 3, beans)
  db.topics.remove(slugs)
  if into is some(target) {
    db.forwards.put(slugs, Forward { title: "Slugs", into: target })
  }
}

test "a topic that's merged away leads to where its posts went" {
  expect is_allowed("mo", moderator, db => merge_slugs(edit db, beans))
  expect broken_rule("mo", moderator, db => merge_slugs(edit db, none))
    == "a topic's address never stops working"
  expect not is_allowed("mo", moderator, db => {
    kale = db.add_topic("Kale")
    _ = db.add_post(post_by("mo", kale))
    merge_slugs(edit db, kale)
  })
}

test "a topic's address never stops working" {
  expect broken_rule("mo", moderator, db => db.forwards.remove(peas))
    == "a topic's address never stops working"
}

test "a merged topic's address only changes by following a later merge, or undoing one" {
  rule = "a merged topic's address only changes by following a later merge, or undoing one"
  expect broken_rule("mo", moderator, db => point(edit db, each(peas, TopicId(4)), slugs)) == rule
  expect is_allowed("mo", moderator, db => {
    for id in [1, 2] { move_post(edit db, id, slugs) }
    db.topics.remove(beans)
    for address in [beans, peas] { point(edit db, address, slugs) }
  })
}

fn point(edit db: State, address: TopicId, into: TopicId) {
  db.forwards.put(address, Forward { title: "Merged", into })
}

const cress = TopicId(4)
const leeks = TopicId(5)
const chard = TopicId(6)

// Entry 2 merged Beans, to which Peas led, into Slugs. Cress leads to Slugs too, and Leeks to
// Chard.
fn merged_state() -> State {
  var db = sample_state()
  point(edit db, cress, slugs)
  point(edit db, leeks, chard)
  _ = db.add_post(post_by("bo", db.add_topic("Chard")))
  record(edit db, beans, slugs, kind: :merge)
  for id in [1, 2] { move_unrecorded(edit db, id, slugs) }
  db.topics.remove(beans)
  for address in [beans, peas] { point(edit db, address, slugs) }
  db.hidden_titles.put((beans, "Rude"), ())
  db
}

fn unmerge(edit db: State, kind: EntryKind = :undo(2), title: Title = "Beans") {
  record(edit db, slugs, beans, kind: kind)
  for id in [1, 2] { move_unrecorded(edit db, id, beans) }
  db.forwards.remove(beans)
  db.topics.put(beans, Topic { title })
  point(edit db, peas, beans)
}

test "undoing a merge changes just the addresses that led to its source, and only back to that" {
  expect broken_from(merged_state(), "mo", moderator, db => unmerge(edit db)) is none
  expect broken_from(merged_state(), "mo", moderator, db => {
    unmerge(edit db)
    (address, into) = each((cress, beans), (leeks, beans), (leeks, slugs), (peas, chard))
    point(edit db, address, into)
  }) == "a merged topic's address only changes by following a later merge, or undoing one"
}

test "a merged topic only comes back by the first undo of its own merge" {
  rule = "a topic's address never stops working"
  expect broken_from(merged_state(), "mo", moderator, db => {
    unmerge(edit db, each(EntryKind.move, :split, :merge, :undo(1), :undo(3)))
  }) == rule

  expect broken_from(merged_state(), "mo", moderator, db => {
    unmerge(edit db)
    db.forwards.remove(each(peas, cress))
  }) == rule

  var again = merged_state()
  record(edit again, slugs, beans, kind: :undo(2))
  expect broken_from(again, "mo", moderator, db => unmerge(edit db)) == rule
}

test "an undo's entry alone lets no address change" {
  expect broken_from(merged_state(), "mo", moderator, db => {
    record(edit db, slugs, beans, kind: :undo(2))
    point(edit db, peas, each(beans, chard))
  }) == "a merged topic's address only changes by following a later merge, or undoing one"
}

test "an undo never brings back a hidden title" {
  expect broken_from(merged_state(), "mo", moderator, db => unmerge(edit db, title: "Rude"))
    == "an undo never brings back a hidden title"
}

test "a merged topic leads to a real one" {
  expect not is_allowed("mo", moderator, db => point(edit db, peas, TopicId(9)))

  // An earlier rule stops that change, but a start has only this one to go by.
  var saved = sample_state()
  expect forwards_have_topics(State {}, saved)
  point(edit saved, peas, TopicId(9))
  expect not forwards_have_topics(State {}, saved)

  // This merges Beans away, but forgets that Peas leads there.
  expect broken_rule("mo", moderator, db => {
    for id in [1, 2] { move_post(edit db, id, slugs) }
    db.topics.remove(beans)
    db.forwards.put(beans, Forward { title: "Beans", into: slugs })
  }) == "a merged topic leads to a real one"
}

test "a topic goes only once it has no posts" {
  expect not is_allowed("mo", moderator, db => {
    db.topics.remove(slugs)
    db.forwards.put(slugs, Forward { title: "Slugs", into: beans })
  })
}

test "ids count up from 1, and none is used twice" {
  rule = "ids count up from 1, and none is used twice"
  expect broken_rule("ann", db => db.posts.put(PostId(5), post_by("ann", beans))) == rule
  expect broken_rule("mo", moderator, db => {
    topic = each(TopicId(0), TopicId(5), peas)
    db.topics.put(topic, Topic { title: "Kale" })
    _ = db.add_post(post_by("mo", topic))
  }) == rule
}

test "only a post that exists is marked" {
  expect is_allowed("ann", db => db.marks.put(("ann", 0), Private("ann", u64(0b1110))))
  (block, owner, bits) =
    each((0, "ann", 0b1), (0, "ann", 0b10000), (1, "ann", 0b10), (-1, "ann", 0b10), (0, "bo", 0b10))
  expect broken_rule("ann", db => db.marks.put(("ann", block), Private(owner, u64(bits))))
    == "only a post that exists is marked"
}
