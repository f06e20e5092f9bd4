// How much of a topic a member has read, as both the list and the topic's own page show it.
import server/backend { User }
import ../share/ids { PostId, TopicId }
import ../share/stretches { Stretch, stretches_of }
import ./marks
import ./state { State }

pub data Progress {
  post_count: Int,
  unread_count: Int,
  first_unread: PostId?,
  unread: List<Stretch>,
}

pub fn progress_in(db: State, user: User, topic: TopicId) -> Progress {
  claim result.unread_count == marks.unread_in(db, user, topic).size

  // The jump never skips an unread post, and is never missing while there is one.
  claim every post: PostId {
    if db.posts.row(post)?.topic == topic and not marks.has_read(db, user, post) {
      result.first_unread is some(first) and first <= post
    }
  }

  // It never leads to a post that has been read, or to another topic.
  claim if result.first_unread is some(first) {
    db.posts.row(first)?.topic == topic and not marks.has_read(db, user, first)
  }

  (posts, unread) = (db.posts_in(topic), marks.unread_in(db, user, topic))
  Progress {
    post_count: posts.size,
    unread_count: unread.size,
    first_unread: unread.first(),
    unread: stretches_of(Set.of(unread), posts),
  }
}
