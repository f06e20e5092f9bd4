// How much of a topic a member has read, as both the list and the topic's own page show it.
import server/backend { User }
import ../share/ids { PostId, TopicId }
import ../share/stretches { Stretch, stretches_of }
import ./marks
import ./numbering
import ./state { State }

pub data Progress {
  post_count: Int,
  unread_count: Int,
  first_unread: PostId?,
  unread: List<Stretch>,
}

pub fn progress_in(db: State, user: User, topic: TopicId) -> Progress {
  claim result.is_right(db, user, topic)

  (posts, unread) = (db.posts_in(topic), marks.unread_in(db, user, topic))
  proof numbering.has_no_gaps(db, topic, posts)
  Progress {
    post_count: posts.size,
    unread_count: unread.size,
    first_unread: unread.first(),
    unread: stretches_of(Set.of(unread), posts),
  }
}

pub spec fn Progress.is_right(self, db: State, user: User, topic: TopicId) -> Bool {
  // The jump never skips an unread post, and is never missing while there is one.
  skips_none = every post: PostId {
    if db.is_in(post, topic) and not marks.has_read(db, user, post) {
      @first_unread is some(first) and first <= post
    }
  }

  // It never leads to a post that has been read, or to another topic.
  leads_to_unread = if @first_unread is some(first) {
    db.is_in(first, topic) and not marks.has_read(db, user, first)
  }

  // The strip covers the numbers of the unread posts, and of no others.
  strip_matches = every post: PostId {
    if db.is_in(post, topic) {
      number = numbering.number_in(db, topic, post)
      marks.has_read(db, user, post) != any it in @unread { it.first <= number <= it.last }
    }
  }

  skips_none
    and strip_matches
    and leads_to_unread
    and @post_count == db.posts_in(topic).size
    and @unread_count == marks.unread_in(db, user, topic).size
}
