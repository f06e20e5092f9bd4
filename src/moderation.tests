import server/scenarios { anonymous }
import ./account { joined, signed_in }
import ./helpers { bodies_in, mark_read, moderator, split_off, unread_counts, write_topic }
import ./links
import ./main { play }

with scenarios

test "a split lifts out the chosen posts, and what everyone has read goes with them" {
  play(() => {
    (ann, bo, mo) = (joined("ann"), joined("bo"), moderator("mo"))
    beans = write_topic(ann, "Beans", ["b1", "s1", "b2", "s2", "s3"])
    mark_read(bo, [1, 3, 4])
    slugs = split_off(mo, beans, [5, 2, 4, 2], "Slugs")
    expect bodies_in(bo, beans) == ["b1", "b2"] and bodies_in(bo, slugs) == ["s1", "s2", "s3"]
    expect unread_counts(ann) == ["Beans 0", "Slugs 0"]
    expect unread_counts(bo) == ["Beans 0", "Slugs 2"]
    expect unread_counts(mo) == ["Beans 2", "Slugs 3"]
    expect bo.send(Server.links.topic_of(PostId(4))) == slugs
  })
}

test "a split needs a post to take, and a post to leave" {
  play(() => {
    mo = moderator("mo")
    beans = write_topic(mo, "Beans", ["b1", "b2"])
    expect split_off(mo, beans, [], "Slugs") fails e and e.message == "Select at least one post."
    expect split_off(mo, beans, [1, 2], "Slugs") fails e
      and e.message.contains("Leave at least one")
    expect unread_counts(mo) == ["Beans 0"]
  })
}

test "a split is refused whole if another moderator has just taken one of its posts" {
  play(() => {
    (mo, admin) = (moderator("mo"), signed_in("admin"))
    beans = write_topic(mo, "Beans", ["b1", "b2", "b3", "b4"])
    _ = split_off(admin, beans, [3], "Slugs")
    expect split_off(mo, beans, [2, 3], "Snails") fails e
      and e.message.contains("no longer in this topic")
    expect bodies_in(mo, beans) == ["b1", "b2", "b4"]
  })
}

test "neither a member nor a visitor can split a topic, even their own" {
  play(() => {
    ann = joined("ann")
    beans = write_topic(ann, "Beans", ["b1", "b2"])
    expect split_off(ann, beans, [2], "Slugs") fails e and e.kind is :forbidden
    expect split_off(anonymous(), beans, [2], "Slugs") fails e and e.kind is :signed_out
  })
}
