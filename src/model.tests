// Compares the server with a plain model of SPEC.md and NOTES.md, through long runs of random
// steps.
//
// The model works the other way round from the server. Each topic holds its own posts, each post
// carries its date and its readers, and a merge sorts by date. The steps are drawn with no regard
// for whether they're allowed, and the model says which ones the server has to refuse.
import calls { CallError, Edit, Seen }
import random
import extra/data_table { Query }
import server/scenarios { TestClient, kill, start }
import ../share/ids { PostId, TopicId }
import ./account { joined, signed_in }
import ./arrangement { Arrangement }
import ./glimpse { Glimpse }
import ./helpers { undo_entry, write_topic }
import ./history { EntryKind, ShownEntry }
import ./links
import ./main { play }
import ./moderation { MergePlan, Side }
import ./posts { PostText }
import ./reading
import ./search
import ./topic_list
import ./topic_page
import ./undoing { UndoPlan }

data ModelPost {
  id: PostId,
  date: Int,
  author: Int,
  body: Text?,
  readers: Set<Int>,
  answers: PostId? = none,
  is_edited: Bool = false,
}

// `addresses` has its own id, and then those of the topics that were merged into it. `rearranged`
// is the date when posts last moved in or out.
data ModelTopic {
  addresses: List<TopicId>,
  title: Text,
  posts: List<ModelPost>,
  rearranged: Int = 0,
}

fn ModelTopic.id(self) -> TopicId { @addresses[0] }

fn ModelTopic.weave(edit self, arriving: [ModelPost], date: Int) {
  @posts.extend(arriving)
  @posts.sort_by(post => post.date)
  @rearranged = date
}

// A title as some topic had it.
data Naming { topic: TopicId, title: Text }

fn ModelTopic.naming(self) -> Naming { Naming { topic: @id(), title: @title } }

data ModelEntry {
  kind: EntryKind,
  source: Naming,
  target: Naming,
  post_count: Int,
  is_undone: Bool = false,
}

fn ModelEntry.names(self, topic: TopicId) -> Bool {
  topic == @source.topic or topic == @target.topic
}

// What an entry moved, and the addresses that its source had until then.
data Memory { date: Int, posts: List<PostId>, addresses: List<TopicId> }

// The reasons in NOTES.md for refusing an undo, each with some of the server's words for it.
table Obstacle | words: Str {
  is_an_undo   | "can't itself be undone"
  undone       | "already been undone"
  post_left    | "now in another topic"
  source_gone  | "has been merged away"
  has_received | "has received a move or a merge"
  would_empty  | "left empty"
}

// A topic as someone's screen showed it.
data Look { topic: TopicId, date: Int, arrangement: Arrangement }

const moderator = 0  // of `people`
const page_size = 40
const no_such_post = PostId(9999)
const no_such_topic = TopicId(9999)

type Step =
  | start
  | reply
  | update
  | remove
  | mark
  | mark_through
  | split
  | move
  | merge
  | rename
  | hide
  | undo

type Model {
  people: List<TestClient>,
  dice: random.Rng,
  topics: List<ModelTopic> = [],
  looks: List<Look> = [],
  entries: List<ModelEntry> = [],
  memories: List<Memory> = [],           // one for each entry
  previews: List<(Int, UndoPlan)> = [],  // each with its date
  obstacles: Set<Obstacle> = Set(),      // those met so far
  hidden: List<Naming> = [],
  date: Int = 0,
  outcomes: Set<(Step, Bool)> = Set(),  // each kind of step so far, and whether it was allowed
}

// ## Steps
// Each acts on the first topic, and on the second if it needs two. It returns whether it was
// allowed.

fn Model.step(edit self, step: Step) {
  @date += 1
  who = @dice.below(@people.size)
  rearranger = if @one_in(4) { who } else { moderator }
  is_allowed = match step {
    :start => @start_topic(who)
    :reply => @reply(who)
    :update => @update(who)
    :remove => @remove(who)
    :mark => @mark(who)
    :mark_through => @mark_through(who)
    :split => @split_off(rearranger, @some_posts())
    :move => @move(rearranger)
    :merge => @merge(rearranger)
    :rename => @rename(rearranger)
    :hide => @hide(rearranger)
    :undo => @undo(rearranger, @an_entry())
  }

  _ = @outcomes.add((step, is_allowed))
}

fn Model.random_step(edit self) {
  @dice.shuffle(edit @topics)
  step = if @topics.size < 2 { Step.start } else { Step.all[@dice.below(Step.all.size)] }
  @step(step)
}

fn Model.one_in(edit self, n: Int) -> Bool { @dice.below(n) == 0 }

// Makes a call, and expects it to be refused unless it's allowed. A 500 isn't a refusal.
fn attempt<T>(is_allowed: Bool, call: fn() -> T fails CallError) -> T? {
  answer = call() catch e {
    expect not is_allowed and e.kind is :invalid | :forbidden | :not_found
    return none
  }

  expect is_allowed
  some(answer)
}

fn Model.words(self) -> Text { "on day {@date}" }

// There are so few that topics share them, and are given the same one again.
fn Model.a_title(edit self) -> Text { "Topic {@dice.below(3)}" }

fn Model.new_post(self, id: PostId, author: Int, answers: PostId? = none) -> ModelPost {
  ModelPost { id, date: @date, author, body: @words(), readers: Set.of([author]), answers }
}

fn Model.start_topic(edit self, who: Int) -> Bool {
  title = @a_title()
  topic = write_topic(@people[who], title, [@words()])
  id = @people[who].send(Server.topic_page.show(topic)).post_ids[0]
  @topics.push(ModelTopic { addresses: [topic], title, posts: [@new_post(id, who)] })
  true
}

fn Model.an_address(edit self, topic: Int) -> TopicId {
  if @one_in(10) { return no_such_topic }
  @topics[topic].addresses[@dice.below(@topics[topic].addresses.size)]
}

fn Model.any_post(edit self) -> PostId {
  if @one_in(10) { return no_such_post }
  ids = @topics.flat_map(topic => topic.posts.map(post => post.id))
  ids[@dice.below(ids.size)]
}

fn Model.reply(edit self, who: Int) -> Bool {
  address = @an_address(0)
  answers = if @one_in(3) { some(@any_post()) } else { none }
  is_allowed = address != no_such_topic and answers != no_such_post
  id = attempt(is_allowed, () => @people[who].send(Server.posts.reply(address, answers, @words())))
    else return false
  @topics[0].posts.push(@new_post(id, who, answers))
  true
}

// The words of a post, or sometimes ones that it no longer has.
fn Model.words_seen(edit self, post: ModelPost) -> Text {
  if @one_in(5) { "stale" } else { post.body else "stale" }
}

fn Model.update(edit self, who: Int) -> Bool {
  at = @dice.below(@topics[0].posts.size)
  post = copy @topics[0].posts[at]
  seen = @words_seen(post)
  attempt(who == post.author and seen == post.body, () => {
    _ = @people[who].send(Server.posts.update(post.id, Edit.of(seen, @words())))
  }) else return false

  @topics[0].posts[at] = ModelPost { ..post, body: @words(), is_edited: true }
  true
}

fn Model.remove(edit self, who: Int) -> Bool {
  at = @dice.below(@topics[0].posts.size)
  post = copy @topics[0].posts[at]
  seen = PostText { id: post.id, body: @words_seen(post) }
  is_allowed = (who == post.author or who == moderator) and seen.body == post.body
  attempt(is_allowed, () => @people[who].send(Server.posts.remove(Seen.of(seen)))) else return false
  @topics[0].posts[at] = ModelPost { ..post, body: none, is_edited: false }
  true
}

// About half of the topic's posts, in any order, and sometimes a repeat or a stray one.
fn Model.some_posts(edit self) -> List<PostId> {
  var chosen = List<PostId>()
  for post in @topics[0].posts {
    if @dice.below(2) == 0 { chosen.push(post.id) }
  }

  if @one_in(4) { chosen.push(@any_post()) }
  if @one_in(5) { chosen.push(no_such_post) }
  @dice.shuffle(edit chosen)
  chosen
}

fn Model.mark(edit self, who: Int) -> Bool {
  (chosen, is_read) = (@some_posts(), not @one_in(3))
  attempt(
    not chosen.has(no_such_post),
    () => @people[who].send(Server.reading.mark(chosen, is_read)),
  ) else return false
  for edit topic in @topics {
    for edit post in topic.posts {
      if not chosen.has(post.id) { continue }
      if is_read { _ = post.readers.add(who) } else { _ = post.readers.swap_remove(who) }
    }
  }

  true
}

// A fresh look at a topic, or sometimes an earlier one, perhaps of a topic that was merged into it.
fn Model.look_at(edit self, topic: Int) -> Look {
  earlier = @looks.filter(look => @topics[topic].addresses.has(look.topic))
  if not earlier.is_empty() and @one_in(2) { return earlier[@dice.below(earlier.size)] }
  id = @topics[topic].id()
  shown = @people[moderator].send(Server.topic_page.show(id))
  look = Look { topic: id, date: @date, arrangement: shown.arrangement }
  @looks.push(look)
  look
}

fn Look.is_current(self, topic: ModelTopic) -> Bool {
  @topic == topic.id() and topic.rearranged < @date
}

fn Model.mark_through(edit self, who: Int) -> Bool {
  (look, last) = (@look_at(0), @dice.below(@topics[0].posts.size))
  marking = Server.reading.mark_through(Seen.of(look.arrangement), @topics[0].posts[last].id)
  marked = attempt(look.is_current(@topics[0]), () => @people[who].send(marking)) else return false
  expect marked == unread(@topics[0].posts[..last + 1], who)
  for i in 0..=last { _ = @topics[0].posts[i].readers.add(who) }
  true
}

fn unread(among: [ModelPost], who: Int) -> List<PostId> {
  among.filter(post => not post.readers.has(who)).map(post => post.id)
}

fn Model.may_lift(self, who: Int, chosen: [PostId]) -> Bool {
  present = @topics[0].posts.map(post => post.id)
  who == moderator and chosen.all(id => present.has(id)) and 0 < Set.of(chosen).size < present.size
}

fn Model.lift(edit self, chosen: [PostId]) -> List<ModelPost> {
  lifted = @topics[0].posts.filter(post => chosen.has(post.id))
  @topics[0].posts.retain(post => not chosen.has(post.id))
  @topics[0].rearranged = @date
  lifted
}

fn Model.record(edit self, kind: EntryKind, to: Int, moved: [ModelPost]) {
  (source, target) = (@topics[0].naming(), @topics[to].naming())
  @entries.push(ModelEntry { kind, source, target, post_count: moved.size })
  @memories.push(Memory {
    date: @date,
    posts: moved.map(post => post.id),
    addresses: @topics[0].addresses,
  })
}

fn Model.split_off(edit self, who: Int, chosen: [PostId]) -> Bool {
  title = @a_title()
  splitting = Server.moderation.split(@topics[0].id(), chosen, title)
  topic = attempt(@may_lift(who, chosen), () => @people[who].send(splitting)) else return false
  lifted = @lift(chosen)
  @topics.push(ModelTopic { addresses: [topic], title, posts: lifted })
  @record(:split, @topics.size - 1, lifted)
  true
}

fn Model.move(edit self, who: Int) -> Bool {
  (chosen, target) = (@some_posts(), if @one_in(8) { 0 } else { 1 })
  address = @an_address(target)
  moving = Server.moderation.move(@topics[0].id(), chosen, address)
  is_allowed = @may_lift(who, chosen) and target != 0 and address != no_such_topic
  attempt(is_allowed, () => @people[who].send(moving)) else return false
  lifted = @lift(chosen)
  @topics[target].weave(lifted, @date)
  @record(:move, target, lifted)
  true
}

fn Model.merge(edit self, who: Int) -> Bool {
  target = if @one_in(8) { 0 } else { 1 }
  (from, into) = (@look_at(0), @look_at(target))
  plan = Seen.of(MergePlan { source: from.arrangement, target: into.arrangement })
  is_allowed =
    who == moderator and target != 0 and from.is_current(@topics[0]) and into.is_current(@topics[1])
  attempt(is_allowed, () => @people[who].send(Server.moderation.merge(plan))) else return false
  @record(:merge, target, copy @topics[0].posts)
  source = @topics.remove(0)
  @topics[0].addresses.extend(source.addresses)
  @topics[0].weave(source.posts, @date)
  true
}

fn Model.rename(edit self, who: Int) -> Bool {
  title = @a_title()
  renaming = Server.moderation.rename(@topics[0].id(), Edit.of(@topics[0].title, title))
  _ = attempt(who == moderator, () => @people[who].send(renaming)) else return false
  @topics[0].title = title
  true
}

// Picks any entry, or the one that doesn't exist yet.
fn Model.hide(edit self, who: Int) -> Bool {
  (at, side) = (@dice.below(@entries.size + 1), Side.all[@dice.below(2)])
  chosen = @entries.get(at)
    .map(entry => if side is :source { copy entry.source } else { copy entry.target })
  is_allowed =
    who == moderator and chosen is not none and @topics.all(topic => topic.naming() != chosen)
  attempt(is_allowed, () => @people[who].send(Server.moderation.hide_title(at + 1, side)))
    else return false
  @hidden.push(chosen else panic("that was allowed"))
  true
}

// Usually a recent entry, and sometimes the one that doesn't exist yet. This counts from 0.
fn Model.an_entry(edit self) -> Int {
  @entries.size
    - @dice.below(if @one_in(3) { @entries.size + 1 } else { min(@entries.size + 1, 6) })
}

fn Model.place_of(self, id: TopicId) -> Int? { @topics.find_where(topic => topic.id() == id) }

fn Model.posts_of(self, id: TopicId) -> List<ModelPost> {
  @topics.first_where(topic => topic.id() == id)?.posts else []
}

// This follows each post's chain of answers backward, where the server works forward.
fn goes_back(post: ModelPost, beside: [ModelPost], memory: Memory) -> Bool {
  if memory.posts.has(post.id) { return true }
  answered = beside.first_where(other => other.id == post.answers) else return false
  post.date > memory.date and goes_back(answered, beside, memory)
}

fn Model.going_back(self, at: Int) -> List<PostId> {
  there = @posts_of(@entries[at].target.topic)
  there
    .filter(post => @entries[at].kind is :split or goes_back(post, there, @memories[at]))
    .map(post => post.id)
}

fn Model.obstacle(self, at: Int) -> Obstacle? {
  entry = @entries[at]
  there = @posts_of(entry.target.topic).map(post => post.id)
  has_received = @entries[at + 1..].any(later => {
    later.kind is :move | :merge
      and later.target.topic == entry.target.topic
      and not later.is_undone
  })

  match entry.kind {
    :undo(_) => :is_an_undo
    _ if entry.is_undone => :undone
    _ if not @memories[at].posts.all(id => there.has(id)) => :post_left
    :split | :move if @place_of(entry.source.topic) is none => :source_gone
    :split if has_received => :has_received
    :move | :merge if @going_back(at) == there => :would_empty
    else => none
  }
}

fn Model.needs_title(self, at: Int) -> Bool {
  @entries[at].kind is :merge and @hidden.has(@entries[at].source)
}

// Checks the preview, and returns a plan that's up to date even if that was refused.
fn Model.preview_undo(edit self, at: Int) -> UndoPlan {
  (entry, going) = (copy @entries[at], @going_back(at))
  plan = UndoPlan {
    entry: at + 1,
    source_moves: @entries.count(it => it.names(entry.source.topic)),
    target_moves: @entries.count(it => it.names(entry.target.topic)),
  }

  outlook = @people[moderator].send(Server.undoing.preview(at + 1))
  if @obstacle(at) is some(obstacle) {
    expect outlook is :refused(reason) and reason.contains(obstacle.words)
    _ = @obstacles.add(obstacle)
  } else {
    :ready(preview) = outlook else panic("nothing is in the way")
    woven = (@posts_of(entry.source.topic).map(post => post.id) + going).sorted()
    expect preview.plan == plan and preview.total == going.size
    expect preview.posts.map(post => post.id) == going[..min(going.size, 100)]
    expect preview.numbers.map(number => woven[number - 1]) == going[..min(going.size, 100)]
    expect (preview.source_title is none) == @needs_title(at)
  }

  plan
}

fn Model.undo(edit self, who: Int, at: Int) -> Bool {
  if at == @entries.size {
    nothing = Seen.of(UndoPlan { entry: at + 1, source_moves: 0, target_moves: 0 })
    return attempt(false, () => @people[who].send(Server.undoing.undo(nothing, none))) is not none
  }

  fresh = @preview_undo(at)
  @previews.push((@date, fresh))
  previews = @previews.filter(it => it.1.entry == at + 1)
  (seen_on, plan) = previews[@dice.below(previews.size)]
  title = if @one_in(3) { none } else { some(@a_title()) }
  entry = copy @entries[at]
  since = @entries[@memories.count(memory => memory.date < seen_on)..]
  is_stale = since.any(later => later.names(entry.source.topic) or later.names(entry.target.topic))
  has_title = title is some(typed) and not @hidden.has(Naming { ..entry.source, title: typed })
  is_allowed = who == moderator
    and @obstacle(at) is none
    and not is_stale
    and (has_title or not @needs_title(at))
  attempt(is_allowed, () => @people[who].send(Server.undoing.undo(Seen.of(plan), title)))
    else return false
  @take_back(at, if @needs_title(at) { title } else { none })
  true
}

fn Model.take_back(edit self, at: Int, title: Text?) {
  (entry, going) = (copy @entries[at], @going_back(at))
  if entry.kind is :merge {
    addresses = copy @memories[at].addresses
    for edit topic in @topics {
      topic.addresses.retain(address => not addresses.has(address))
    }

    @topics.push(ModelTopic { addresses, title: title else entry.source.title, posts: [] })
  }

  @topics.swap(0, @place_of(entry.target.topic) else panic("its posts are there"))
  source = @place_of(entry.source.topic) else panic("it's in the list")
  lifted = @lift(going)
  @topics[source].weave(lifted, @date)
  @record(:undo(at + 1), source, lifted)
  @entries[at].is_undone = true
  if entry.kind is :split {
    gone = @topics.remove(0)
    @topics[source - 1].addresses.extend(gone.addresses)
  }
}

// ## What each person should then see

fn Model.check_everything(edit self) {
  for who in 0..@people.size {
    @check_list(who)
    for words in ["topic", "0", "1 topic", "2", "0 1"] { @check_finding(who, words) }
    for topic in @topics { @check_topic(who, topic) }
  }

  // These are the same for everyone.
  who = @dice.below(@people.size)
  for topic in @topics { @check_links(who, topic) }
  @check_search(who)
  @check_history(who)
}

fn Model.check_list(self, who: Int) {
  latest_first = @topics.sorted_by(topic => -topic.posts[topic.posts.size - 1].date)
  for only_unread in [false, true] {
    rows = @people[who].send(Server.topic_list.list(Query { page_size: 100 }, only_unread)).rows
    wanted = latest_first.filter(topic => not only_unread or unread(topic.posts, who).size > 0)
    expect rows.map(row => row.id) == wanted.map(topic => topic.id())
    for i, topic in wanted {
      expect rows[i].title == topic.title
      expect rows[i].progress.post_count == topic.posts.size
      expect rows[i].progress.unread_count == unread(topic.posts, who).size
      expect rows[i].progress.first_unread == unread(topic.posts, who).first()
    }
  }

  total = @topics.sum(topic => unread(topic.posts, who).size)
  expect @people[who].send(Server.topic_list.unread_total()) == total
}

// The titles that a topic's other addresses had when they last left the list, in the order that
// they were started, apart from hidden ones. These come from the history, unlike the server's.
fn Model.merged_titles(self, topic: ModelTopic) -> List<Text> {
  topic.addresses[1..].sorted().filter_map(address => {
    leaving = @entries.last_where(entry => entry.source.topic == address) else panic("it has left")
    if @hidden.has(leaving.source) { none } else { some(copy leaving.source.title) }
  })
}

fn fits(title: Str, words: Str) -> Bool {
  words.words().list().all(word => title.lower_ascii().contains(word))
}

// Each row's topic and the title that it says it includes, in the list and in Merge and Move.
fn Model.check_finding(self, who: Int, words: Str) {
  latest_first = @topics.sorted_by(topic => -topic.posts[topic.posts.size - 1].date)
  for (only_unread, by_merged_titles) in [(false, true), (true, true), (false, false)] {
    var wanted = List<(TopicId, Text?)>()
    for topic in latest_first {
      if only_unread and unread(topic.posts, who).is_empty() { continue }
      if fits(topic.title, words) {
        wanted.push((topic.id(), none))
      } else if by_merged_titles
          and @merged_titles(topic).first_where(it => fits(it, words)) is some(title) {
        wanted.push((topic.id(), title))
      }
    }

    query = Query { search: words, page_size: 100 }
    found = @people[who].send(Server.topic_list.list(query, only_unread, by_merged_titles))
    expect found.rows.map(row => (row.id, row.includes)) == wanted and found.total == wanted.size
  }
}

fn Model.check_topic(self, who: Int, topic: ModelTopic) {
  page_count = topic.posts.size.ceil_div(page_size)
  pages =
    List.filled_by(page_count, i => @people[who].send(Server.topic_page.show(topic.id(), i + 1)))
  expect pages.all(page => page.page_count == page_count)
  shown = pages.flat_map(page => page.posts)
  expect shown.map(post => post.id) == topic.posts.map(post => post.id)
  for i, post in topic.posts {
    expect shown[i].number == i + 1 and shown[i].is_read == post.readers.has(who)
    expect shown[i].body == post.body and shown[i].is_edited == post.is_edited
    expect shown[i].answers?.id == post.answers
    if shown[i].answers is some(quoted) { @check_glimpse(quoted) }
  }
}

fn Model.check_glimpse(self, shown: Glimpse) {
  topic = @topics.first_where(it => it.id() == shown.topic)
  expect topic?.posts.get(shown.number - 1)?.id == shown.id
}

fn Model.check_links(self, who: Int, topic: ModelTopic) {
  for address in topic.addresses[1..] {
    page = @people[who].send(Server.topic_page.show(address))
    merge = @entries.last_where(entry => entry.source.topic == address)
    expect page.is_unsplit == (merge?.kind != EntryKind.merge)
    expect page.id == topic.id() and page.merged_title == merge.map(it => @masked(it.source).title)
  }

  for i, post in topic.posts {
    expect @people[who].send(Server.links.topic_of(post.id)) == topic.id()
    if i == page_size - 1 or i == page_size {
      page = @people[who].send(Server.topic_page.show(topic.id(), 1, post.id))
      expect page.page_number == i / page_size + 1
    }
  }
}

fn Model.check_search(self, who: Int) {
  hits = @people[who].send(Server.search.find("day", none)).hits
  found = @topics.flat_map(topic => topic.posts.filter(post => post.body is not none))
  newest = found.sorted_by(post => -post.date)[..min(found.size, 30)]
  expect hits.map(hit => (hit.post.id, hit.is_read))
    == newest.map(post => (post.id, post.readers.has(who)))
  for hit in hits { @check_glimpse(hit.post) }
}

fn Model.masked(self, naming: Naming) -> Naming {
  if @hidden.has(naming) { Naming { ..naming, title: "(title hidden)" } } else { naming }
}

fn as_entry(shown: ShownEntry) -> ModelEntry {
  ModelEntry {
    kind: shown.kind,
    source: Naming { topic: shown.source.id, title: shown.source.title },
    target: Naming { topic: shown.target.id, title: shown.target.title },
    post_count: shown.post_count,
    is_undone: shown.is_undone,
  }
}

fn Model.check_history(self, who: Int) {
  newest_first = @entries.reversed().map(entry => {
    ModelEntry { ..entry, source: @masked(entry.source), target: @masked(entry.target) }
  })

  shown = @people[who].send(Server.history.of_board(none)).moves
  expect shown.map(as_entry) == newest_first[..min(newest_first.size, 50)]
  for topic in @topics {
    own = newest_first.filter(entry => entry.names(topic.id()))
    expect @people[who].send(Server.history.of_topic(topic.id())).map(as_entry)
      == own[..min(own.size, 50)]
  }

  for at in max(@entries.size - 10, 0)..@entries.size {
    (opened, moved) = (@people[who].send(Server.history.open(at + 1)).posts, @memories[at].posts)
    expect opened.map(post => post.id) == moved[..min(moved.size, 100)]
    for post in opened { @check_glimpse(post) }
  }
}

test "the server agrees with the model, whatever is written, read and moved" with scenarios {
  set_time_limit(5m)
  play(() => {
    people: List<TestClient> = [signed_in("admin"), joined("ann"), joined("bo")]
    var model = Model { people, dice: random.new(each(1, 2, 3, 4)) }

    // The first topic has three pages, so that splits and merges move posts between pages too.
    model.step(:start)
    while model.topics[0].posts.size <= 2 * page_size { model.step(:reply) }
    model.check_everything()

    for round in 0..12 {
      for _ in 0..40 { model.random_step() }
      if round == 6 {
        kill()
        start([])
      }

      model.check_everything()
    }

    // Every kind of step was allowed at some point, and all but a new topic were also refused.
    expect Step.all.filter(step => not model.outcomes.has((step, true))) == []
    expect Step.all.filter(step => not model.outcomes.has((step, false))) == [Step.start]
  })
}

// These are drawn far more often than above, so that undos get in each other's way.
const tangling_steps: List<Step> = [
  :reply, :reply, :reply, :mark, :hide, :split, :split, :move, :move, :move, :merge, :merge, :merge,
  :merge, :undo, :undo, :undo, :undo,
]

// Makes a few topics, and then takes `count` of those steps.
fn Model.tangle(edit self, count: Int) {
  for _ in 0..count {
    @dice.shuffle(edit @topics)
    @step(
      if @topics.size < 3 { Step.start } else { tangling_steps[@dice.below(tangling_steps.size)] }
    )
  }
}

// Splits off all but the posts that the latest entry brought, which chance alone seldom does.
fn Model.crowd_out(edit self) {
  at = @entries.size - 1
  @topics.swap(0, @place_of(@entries.get(at)?.target.topic else return) else return)
  others = @topics[0].posts.map(post => post.id).filter(id => not @memories[at].posts.has(id))
  @date += 1
  _ = @split_off(moderator, others)
}

test "the server agrees with the model through a tangle of undos" with scenarios {
  set_time_limit(5m)
  play(() => {
    people: List<TestClient> = [signed_in("admin"), joined("ann")]
    var model = Model { people, dice: random.new(each(1, 2, 3)) }
    for round in 0..160 {
      model.tangle(5)
      if round % 8 == 0 { model.crowd_out() }
      for at in max(model.entries.size - 15, 0)..model.entries.size { _ = model.preview_undo(at) }
      if round % 10 == 9 { model.check_everything() }
    }

    expect Obstacle.all.filter(obstacle => not model.obstacles.has(obstacle)) == []
    for kind in [EntryKind.split, :move, :merge] {
      expect model.entries.any(entry => entry.kind == kind and entry.is_undone)
    }
  })
}

// For each address, the topic that it leads to, that topic's posts in order, and the unread count.
fn layout(reader: TestClient, addresses: [TopicId]) -> List<(TopicId, List<PostId>, Int)> {
  addresses.map(address => {
    page = reader.send(Server.topic_page.show(address))
    (page.id, page.post_ids, page.progress.unread_count)
  })
}

// This compares the server with itself, so it doesn't rest on the model's idea of an undo.
test "undoing the latest rearrangement puts everything back, whatever came before" with scenarios {
  set_time_limit(5m)
  play(() => {
    (admin, ann) = (signed_in("admin"), joined("ann"))
    var model = Model { people: [copy admin, copy ann], dice: random.new(each(1, 2)) }
    for _ in 0..40 {
      model.tangle(8)
      while model.topics.size < 2 { model.step(:start) }
      (addresses, at) = (model.topics.flat_map(topic => topic.addresses), model.entries.size)
      before = layout(ann, addresses)
      model.step([Step.split, :move, :merge][model.dice.below(3)])
      if model.entries.size == at { continue }

      undo_entry(admin, at + 1, "Typed")
      expect layout(ann, addresses) == before
      model.date += 1
      model.take_back(at, if model.needs_title(at) { some("Typed") } else { none })
    }

    model.check_everything()
  })
}
