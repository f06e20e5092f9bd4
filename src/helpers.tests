// What the scenes share.
import test_tabs { BrowserTab, css }
import server/scenarios { TestClient }
import ../share/ids { PostId, TopicId }
import ./posts
import ./topic_page
import ./topics

// Starts a topic with a post for each of `bodies`.
pub fn write_topic(author: TestClient, title: Str, bodies: [Str]) -> TopicId {
  topic = author.send(Server.topics.start(title, bodies[0]))
  for body in bodies[1..] { _ = reply(author, topic, body) }
  topic
}

// Starts a topic whose posts say "p1", "p2" and so on.
pub fn write_long_topic(author: TestClient, title: Str, post_count: Int) -> TopicId {
  topic = write_topic(author, title, ["p1"])
  for number in 2..=post_count { _ = reply(author, topic, "p{number}") }
  topic
}

pub fn reply(author: TestClient, topic: TopicId, body: Str) -> PostId {
  author.send(Server.posts.reply(topic, body))
}

// What the posts on a topic's first page say, according to the server.
pub fn bodies_in(reader: TestClient, topic: TopicId) -> List<Text> {
  reader.send(Server.topic_page.show(topic)).posts.map(post => post.body)
}

// The posts on the screen, each as "#1 its words".
pub fn numbered_posts(tab: BrowserTab) -> List<Text> {
  (numbers, bodies) = (tab.texts(css(".post-number")), tab.texts(css(".post .body")))
  List.filled_by(numbers.size, i => "{numbers[i]} {bodies[i]}")
}

// The post that a link has led to, as "#1 its words".
pub fn linked_post(tab: BrowserTab) -> Text {
  tab.texts(css(".linked .post-number, .linked .body")).join(" ")
}
