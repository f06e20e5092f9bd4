// Starting a topic.
import server/backend { Tx, User }
import ../share/ids { PostId, TopicId }
import ./posts
import ./state { Body, Post, State, Title }
import ./titles

export mutation start(
  user: User,
  edit db: State,
  edit tx: Tx,
  title: Title,
  body: Body,
) -> TopicId {
  claim succeeds == titles.is_visible(title)
  claim if succeeds {
    not (old db).topics.has(result) and db.topics.row(result)?.title == title
  }

  claim if succeeds {
    any id: PostId {
      posts.only_added(old db, db, user, id)
        and db.is_in(id, result)
        and db.posts.row(id)?.body == body
    }
  }

  titles.check_visible(title)
  topic = db.add_topic(title)
  _ = posts.add(edit db, user, Post { topic, author_id: user.id, written: tx.now, body })
  topic
}
