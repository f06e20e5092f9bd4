// Compares the server with a plain model of the brief, through long runs of random steps.
//
// The model works the other way round from the server. Each topic holds its own posts, each post
// carries its date and its readers, and a merge sorts by date.
import calls { Seen }
import random
import extra/data_table { Query }
import server/scenarios { TestClient }
import ../share/ids { PostId, TopicId }
import ./account { joined, signed_in }
import ./helpers { merge_into, reply, write_topic }
import ./links
import ./main { play }
import ./moderation
import ./reading
import ./topic_list
import ./topic_page

data ModelPost { id: PostId, date: Int, readers: Set<Int> }

// `addresses` has its own id, and then those of the topics that were merged into it.
data ModelTopic { addresses: List<TopicId>, posts: List<ModelPost> }

fn ModelTopic.id(self) -> TopicId { @addresses[0] }

fn ModelTopic.weave(edit self, posts: [ModelPost]) {
  @posts.extend(posts)
  @posts.sort_by(post => post.date)
}

// The first person is the moderator.
type Model {
  people: List<TestClient>,
  dice: random.Rng,
  topics: List<ModelTopic> = [],
  date: Int = 0,
}

// Each step acts on the first topic, and on the second if it needs two.
fn Model.step(edit self) {
  @date += 1
  @dice.shuffle(edit @topics)
  who = @dice.below(@people.size)
  match if @topics.size < 2 { 0 } else { @dice.below(12) } {
    0 => @start_topic(who)
    1..=4 => @add_reply(who)
    5 | 6 => @mark(who, is_read: true)
    7 => @mark(who, is_read: false)
    8 => @mark_through(who)
    9 => @split()
    10 => @move()
    else => @merge()
  }
}

fn Model.start_topic(edit self, who: Int) {
  topic = write_topic(@people[who], "Topic", ["{@date}"])
  id = @people[who].send(Server.topic_page.show(topic)).post_ids[0]
  post = ModelPost { id, date: @date, readers: Set.of([who]) }
  @topics.push(ModelTopic { addresses: [topic], posts: [post] })
}

fn Model.add_reply(edit self, who: Int) {
  address = @topics[0].addresses[@dice.below(@topics[0].addresses.size)]
  id = reply(@people[who], address, "{@date}")
  @topics[0].posts.push(ModelPost { id, date: @date, readers: Set.of([who]) })
}

fn Model.some_posts(edit self) -> List<PostId> {
  var chosen = List<PostId>()
  for post in @topics[0].posts {
    if @dice.below(2) == 0 { chosen.push(post.id) }
  }

  @dice.shuffle(edit chosen)
  chosen
}

fn Model.mark(edit self, who: Int, is_read: Bool) {
  chosen = @some_posts()
  @people[who].send(Server.reading.mark(chosen, is_read))
  for edit post in @topics[0].posts {
    if not chosen.has(post.id) { continue }
    if is_read { _ = post.readers.add(who) } else { _ = post.readers.swap_remove(who) }
  }
}

fn Model.mark_through(edit self, who: Int) {
  last = @dice.below(@topics[0].posts.size)
  seen = Seen.of(@people[who].send(Server.topic_page.show(@topics[0].id())).arrangement)
  _ = @people[who].send(Server.reading.mark_through(seen, @topics[0].posts[last].id))
  for i in 0..=last { _ = @topics[0].posts[i].readers.add(who) }
}

// Takes some posts out of the first topic, unless the dice chose none of them or all.
fn Model.lift(edit self) -> List<ModelPost>? {
  chosen = @some_posts()
  if chosen.is_empty() or chosen.size == @topics[0].posts.size { return none }
  lifted = @topics[0].posts.filter(post => chosen.has(post.id))
  @topics[0].posts.retain(post => not chosen.has(post.id))
  lifted
}

fn Model.split(edit self) {
  posts = @lift() else return
  topic = @people[0].send(Server.moderation.split(@topics[0].id(), posts.map(it => it.id), "Split"))
  @topics.push(ModelTopic { addresses: [topic], posts })
}

fn Model.move(edit self) {
  posts = @lift() else return
  @people[0].send(Server.moderation.move(@topics[0].id(), posts.map(it => it.id), @topics[1].id()))
  @topics[1].weave(posts)
}

fn Model.merge(edit self) {
  source = @topics.remove(0)
  merge_into(@people[0], source.id(), @topics[0].id())
  @topics[0].addresses.extend(source.addresses)
  @topics[0].weave(source.posts)
}

fn Model.check_list(self, who: Int) {
  rows = @people[who].send(Server.topic_list.list(Query { page_size: 100 })).rows
  latest_first = @topics.sorted_by(topic => -topic.posts[topic.posts.size - 1].date)
  expect rows.map(row => row.id) == latest_first.map(topic => topic.id())
  var total = 0
  for i, topic in latest_first {
    unread = topic.posts.filter(post => not post.readers.has(who))
    expect rows[i].progress.unread_count == unread.size
    expect rows[i].progress.first_unread == unread.first()?.id
    total += unread.size
  }

  expect @people[who].send(Server.topic_list.unread_total()) == total
}

fn Model.check_topic(self, who: Int, topic: ModelTopic) {
  shown = @people[who].send(Server.topic_page.show(topic.id())).posts
  expect shown.map(post => post.id) == topic.posts.map(post => post.id)
  for i, post in topic.posts {
    expect shown[i].number == i + 1 and shown[i].body == "{post.date}"
    expect shown[i].is_read == post.readers.has(who)
    expect @people[who].send(Server.links.topic_of(post.id)) == topic.id()
  }
}

test "the server agrees with the model, whatever is written, read and moved" with scenarios {
  set_time_limit(5m)
  play(() => {
    people: List<TestClient> = [signed_in("admin"), joined("ann"), joined("bo")]
    var model = Model { people, dice: random.new(each(1, 2, 3, 4)) }
    for _ in 0..12 {
      for _ in 0..15 { model.step() }
      for who in 0..model.people.size {
        model.check_list(who)
        for topic in model.topics { model.check_topic(who, topic) }
      }
    }
  })
}
