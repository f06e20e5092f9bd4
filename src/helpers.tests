// What the scenes share.
import calls { Edit, Seen }
import test_tabs { BrowserTab, css }
import extra/data_table { Query }
import server/scenarios { TestClient, wait }
import ../share/ids { PostId, TopicId }
import ./moderation { MergePlan }
import ./people { invited }
import ./posts { PostText }
import ./reading
import ./topic_list
import ./topic_page
import ./topics
import ./undoing { UndoPlan }

// ## Calls

pub fn moderator(name: Str) -> TestClient { invited(name, :moderator).0 }

// Starts a topic with a post for each of `bodies`.
pub fn write_topic(author: TestClient, title: Str, bodies: [Str]) -> TopicId {
  topic = author.send(Server.topics.start(title, bodies[0]))
  for body in bodies[1..] { _ = reply(author, topic, body) }
  topic
}

// Starts a topic whose posts say "p1", "p2" and so on.
pub fn write_long_topic(author: TestClient, title: Str, post_count: Int) -> TopicId {
  topic = write_topic(author, title, ["p1"])
  for number in 2..=post_count { _ = reply(author, topic, "p{number}") }
  topic
}

pub fn reply(author: TestClient, topic: TopicId, body: Str) -> PostId {
  author.send(Server.posts.reply(topic, none, body))
}

pub fn answer(author: TestClient, topic: TopicId, earlier: Int, body: Str) {
  _ = author.send(Server.posts.reply(topic, PostId(earlier), body))
}

// `body` is what the post says now.
pub fn remove_post(client: TestClient, id: Int, body: Str) {
  client.send(Server.posts.remove(Seen.of(PostText { id: PostId(id), body })))
}

pub fn post_ids(ids: [Int]) -> List<PostId> { ids.map(id => PostId(id)) }

pub fn mark_read(reader: TestClient, ids: [Int]) {
  reader.send(Server.reading.mark(post_ids(ids), true))
}

pub fn split_off(client: TestClient, source: TopicId, ids: [Int], title: Str) -> TopicId {
  client.send(Server.moderation.split(source, post_ids(ids), title))
}

// The two topics as this client sees them now.
pub fn merge_plan(client: TestClient, source: TopicId, target: TopicId) -> Seen<MergePlan> {
  Seen.of(MergePlan {
    source: client.send(Server.topic_page.show(source)).arrangement,
    target: client.send(Server.topic_page.show(target)).arrangement,
  })
}

pub fn merge_into(client: TestClient, source: TopicId, target: TopicId) {
  client.send(Server.moderation.merge(merge_plan(client, source, target)))
}

pub fn move_to(client: TestClient, source: TopicId, ids: [Int], target: TopicId) {
  client.send(Server.moderation.move(source, post_ids(ids), target))
}

pub fn rename_topic(client: TestClient, topic: TopicId, from: Str, to: Str) {
  _ = client.send(Server.moderation.rename(topic, Edit.of(from, to)))
}

// What this client's preview would confirm. Entries' ids count from 1, oldest first.
pub fn undo_plan(client: TestClient, id: Int) -> Seen<UndoPlan> {
  match client.send(Server.undoing.preview(id)) {
    :ready(preview) => Seen.of(preview.plan)
    :refused(reason) => fail calls.invalid(reason)
  }
}

pub fn undo_entry(client: TestClient, id: Int, title: Text? = none) {
  client.send(Server.undoing.undo(undo_plan(client, id), title))
}

// Each topic's title and unread count, as in "Beans 2", in the order of the titles.
pub fn unread_counts(reader: TestClient) -> List<Text> {
  listed = reader.send(Server.topic_list.list(Query { sort: "title" }))
  listed.rows.map(row => "{row.title} {row.progress.unread_count}")
}

// What the posts on a topic's first page say, according to the server.
pub fn bodies_in(reader: TestClient, topic: TopicId) -> List<Text> {
  reader.send(Server.topic_page.show(topic)).posts.map(post => post.body else "(removed)")
}

// ## The page

// The labels of a moderator's dialogs, with one post selected.
pub table Tool | button: Str | field: Str          | confirm: Str {
  split        | "Split…"    | "New topic's title" | "Split off 1 post"
  move         | "Move…"     | "Move to"           | "Move 1 post"
  merge        | "Merge…"    | "Merge into"        | "Merge topics"
}

// The tools whose field picks another topic.
pub const pickers: List<Tool> = [:move, :merge]

pub fn open_editor(tab: BrowserTab, number: Int) {
  tab.click("More for #{number}")
  tab.click("Edit")
}

pub fn begin_edit(tab: BrowserTab, number: Int, words: Str = "half edited") {
  open_editor(tab, number)
  tab.type("Your post", words)
}

// The posts on the screen, each as "#1 its words".
pub fn numbered_posts(tab: BrowserTab) -> List<Text> {
  (numbers, bodies) = (tab.texts(css(".post-number")), tab.texts(css(".post .body")))
  List.filled_by(numbers.size, i => "{numbers[i]} {bodies[i]}")
}

// The post that a link has led to, as "#1 its words".
pub fn linked_post(tab: BrowserTab) -> Text {
  tab.texts(css(".linked .post-number, .linked .body")).join(" ")
}

pub fn unread_numbers(tab: BrowserTab) -> List<Text> { tab.texts(css(".unread .post-number")) }

// Searches, and gives each row's title, followed by any line that says why it was found.
pub fn find_topics(tab: BrowserTab, words: Str) -> List<Text> {
  tab.type("Find a topic", words)
  wait(1s)
  tab.texts(css(".topic-title, .includes"))
}
