// What the server saves. Rows are held in memory, and each change is synced to a log on disk before
// the reply is sent.
part rules
part valid

import server/members
import server/private_rows { Private }
import server/saved_state
import server/store
import ../share/ids { PostId, TopicId }
import ./marks { bits_fit, only_marks_up_to }
import ./names { is_legible, name_key }
import ./roles { Role }
import ./titles

// A form shows the message that follows each `where`.
pub type UserName = Text
  where not it.is_blank() and it.char_count() <= 100, "Enter a name of up to 100 characters."

pub type Title = Text
  where not it.is_blank() and it.char_count() <= 120, "Enter a title of up to 120 characters."

pub type Body = Text
  where not it.is_blank() and it.char_count() <= 10_000,
    "Write something, in up to 10,000 characters."

pub data NameIndexes { name: store.Index<Text> }

pub NameIndexes is store.Indexes<Text, UserName> {
  fn add_keys(edit self, _id: Text, name: UserName) { @name.add(name_key(name)) }
}

pub data SenderIndexes { sender: store.Index<Text> }

pub SenderIndexes is store.Indexes<Text, Text> {
  fn add_keys(edit self, _invitee: Text, sender: Text) { @sender.add(sender) }
}

pub data Topic { title: Title }

// What's left of a topic that has been merged away. `into` is updated by each later merge or undo,
// so there's never a chain to follow.
pub data Forward { title: Text, into: TopicId }

pub data ForwardIndexes { into: store.Index<TopicId> }

pub ForwardIndexes is store.Indexes<TopicId, Forward> {
  fn add_keys(edit self, _id: TopicId, forward: Forward) { @into.add(forward.into) }
}

pub data Post {
  topic: TopicId,
  author_id: Text,
  written: Moment,
  body: Body?,  // This is none once the post has been removed.
  is_edited: Bool = false,
  answers: PostId? = none,
}

pub data PostIndexes { topic: store.Index<TopicId> }

pub PostIndexes is store.Indexes<PostId, Post> {
  fn add_keys(edit self, _id: PostId, post: Post) { @topic.add(post.topic) }
}

// An *entry* is one split, move, merge or undo in the history. The code says `entry` for the row,
// and `id` for its number.
//
// Some names are older than that word, and can't change, since they're saved or are sent to pages
// that may still be open. The table `moves` and the fields `move`, `moves`, `move_count`,
// `source_moves` and `target_moves` are about entries of every kind. And where a field or an
// export's parameter is called `entry`, it's an id.

// An undo names the entry that it undid, and has that one's topics the other way round.
pub type EntryKind = split | move | merge | undo(entry: Int)

// One rearrangement, with the titles that the topics had at the time.
pub data Entry {
  kind: EntryKind,
  moderator_id: Text,
  time: Moment,
  source: TopicId,
  source_title: Text,
  target: TopicId,
  target_title: Text,
  post_count: Int,
}

pub data EntryIndexes { topic: store.Index<TopicId>, undone: store.Index<Int> }

pub EntryIndexes is store.Indexes<Int, Entry> {
  fn add_keys(edit self, _id: Int, entry: Entry) {
    @topic.add(entry.source)
    @topic.add(entry.target)
    if entry.kind is :undo(id) { @undone.add(id) }
  }
}

// Just what an entry in the history moved, which is what it takes to undo it. This is kept apart
// from the entry, so that listing the history doesn't read thousands of ids.
pub data Manifest {
  posts: List<PostId>,       // oldest first
  newest_post: PostId,       // on the whole board, so any with a higher id has been written since
  addresses: List<TopicId>,  // for a merge, the merged topics that led to its source until then
} where posts.size > 0

pub type State {
  // By user id. Show these to others, and not email addresses.
  pub names: store.Table<Text, UserName, store.InMemory, NameIndexes> = store.Table(),

  // By an invitee's id, the id of whoever last sent their invitation or set its role, until they
  // accept (invitations.stet). Invitations that were saved before this table have no row.
  pub senders: store.Table<Text, Text, store.InMemory, SenderIndexes> = store.Table(),

  pub topics: store.Table<TopicId, Topic> = store.Table(),
  pub forwards: store.Table<TopicId, Forward, store.InMemory, ForwardIndexes> = store.Table(),
  pub posts: store.Table<PostId, Post, store.InMemory, PostIndexes> = store.Table(),

  // The history, by ids that count from 1.
  pub moves: store.Table<Int, Entry, store.InMemory, EntryIndexes> = store.Table(),

  // By an entry's id. Those that were saved before there was an Undo have none.
  pub manifests: store.Table<Int, Manifest> = store.Table(),

  // The past titles that moderators have hidden. `moves` and `forwards` still have their words.
  pub hidden_titles: store.Table<(TopicId, Text), ()> = store.Table(),

  // By user id and block of posts, with a bit for each post that they've read (marks.stet).
  pub marks: store.Table<(Text, Int), Private<u64>> = store.Table(),
}

pub State is store.Tables

pub const database = saved_state.Database<State>.new()

// Users sign in with an email address that they've shown is theirs. Their session is in a cookie.
pub const store_options: saved_state.Options = saved_state.Options {
  members: members.Options {
    token_transport: :cookie,
    names: :confirmed_emails,
    // So that an admin who leaves can be removed by another. Any admin can then demote or disable
    // the rest.
    top_role: Role.admin.rank(),
  },
}

// ## Looking things up

// The ids of those whose names read like this one.
pub fn State.members_named(self, name: Str) -> List<Text> {
  @names.all_with_key(it => it.name, name_key(name)).keys()
}

// The topic that an id stands for now, which is the combined topic if it has been merged away.
pub fn State.leads_to(self, id: TopicId) -> TopicId? {
  if @topics.has(id) { id } else { @forwards.get(id)?.into }
}

const hidden_title = "(title hidden)"

// What to send for a title that this topic once had, from an entry in the history or a `Forward`.
pub fn State.past_title(self, topic: TopicId, title: Text) -> Text {
  claim @may_send(topic, title, result)

  if @is_hidden(topic, title) { hidden_title } else { title }
}

pub fn State.is_hidden(self, topic: TopicId, title: Text) -> Bool {
  @hidden_titles.has((topic, title))
}

// Whether `shown` is what may be sent for a title that this topic once had.
pub spec fn State.may_send(self, topic: TopicId, title: Text, shown: Text) -> Bool {
  if @hidden_titles.has((topic, title)) { shown == hidden_title } else { shown == title }
}

// These two are for ids that are known to exist. For one from a browser, use access.stet.
pub fn State.topic(self, id: TopicId) -> Topic { @topics.get(id) else panic("no such topic") }
pub fn State.post(self, id: PostId) -> Post { @posts.get(id) else panic("no such post") }

pub spec fn State.is_in(self, post: PostId, topic: TopicId) -> Bool {
  @posts.row(post)?.topic == topic
}

// A topic's posts, oldest first. A post's number is its place in this list.
pub fn State.posts_in(self, topic: TopicId) -> List<PostId> {
  claim every id: PostId { result.has(id) == (@posts.row(id)?.topic == topic) }
  claim every i in 1..result.size { result[i - 1] < result[i] }

  @posts.all_with_key(it => it.topic, topic).keys()
}

pub fn State.post_count(self, topic: TopicId) -> Int { @posts.count_by(it => it.topic, topic) }

// How many entries in the history name this topic, at either end.
pub fn State.entry_count(self, topic: TopicId) -> Int { @moves.count_by(it => it.topic, topic) }

pub fn State.is_undone(self, id: Int) -> Bool {
  claim result == @has_undo_of(id)

  not @moves.all_with_key(it => it.undone, id).keys().is_empty()
}

pub spec fn State.has_undo_of(self, id: Int) -> Bool {
  any later: Int { @moves.row(later)?.kind == EntryKind.undo(id) }
}

// Whether the latest entry that names this topic is an undo.
pub fn State.was_last_undone(self, topic: TopicId) -> Bool {
  latest = @moves.all_with_key(it => it.topic, topic).reversed().limit(1).keys()
  @moves.get(latest.first() else return false)?.kind is some(:undo(_))
}

pub fn State.first_post(self, topic: TopicId) -> PostId {
  oldest = @posts.all_with_key(it => it.topic, topic).limit(1).keys()
  oldest.first() else panic("no topic is empty")
}

pub fn State.latest_post(self, topic: TopicId) -> PostId {
  newest = @posts.all_with_key(it => it.topic, topic).reversed().limit(1).keys()
  newest.first() else panic("no topic is empty")
}

// The merged topics whose addresses lead to this one, in the order that they were started.
pub fn State.merged_into(self, topic: TopicId) -> List<TopicId> {
  claim every id: TopicId { result.has(id) == (@forwards.row(id)?.into == topic) }
  claim every i in 1..result.size { result[i - 1] < result[i] }

  @forwards.all_with_key(it => it.into, topic).keys()
}

// How many topics there have ever been.
pub fn State.address_count(self) -> Int { @topics.size() + @forwards.size() }

// ## Adding things

pub fn State.add_topic(edit self, title: Title) -> TopicId {
  id = TopicId(@address_count() + 1)
  @topics.insert(id, Topic { title })
  id
}

pub fn State.add_post(edit self, take post: Post) -> PostId {
  id = PostId(@posts.size() + 1)
  @posts.insert(id, post)
  id
}

// For a merge, call this while the source is still there.
pub fn State.add_entry(edit self, take entry: Entry, take posts: List<PostId>) {
  id = @moves.size() + 1
  addresses = if entry.kind is :merge { @merged_into(entry.source) } else { [] }
  @manifests.insert(id, Manifest { posts, newest_post: PostId(@posts.size()), addresses })
  @moves.insert(id, entry)
}
