// Starting a topic.
import server/backend { Tx, User }
import ../share/ids { TopicId }
import ./posts
import ./state { Body, Post, State, Title }

export mutation start(
  user: User,
  edit db: State,
  edit tx: Tx,
  title: Title,
  body: Body,
) -> TopicId {
  topic = db.add_topic(title)
  _ = posts.add(edit db, user, Post { topic, author_id: user.id, written: tx.now, body })
  topic
}
