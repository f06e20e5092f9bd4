import extra/data_table { Query }
import server/scenarios { anonymous, kill, start }
import ../share/stretches
import ./account { joined }
import ./helpers { mark_read, post_ids, reply, unread_counts, write_long_topic, write_topic }
import ./main { play }
import ./topic_list

with scenarios

test "a post starts out unread for everyone but its author" {
  play(() => {
    (ann, bo) = (joined("ann"), joined("bo"))
    _ = reply(bo, write_topic(ann, "Beans", ["b1", "b2"]), "b3")
    expect unread_counts(ann) == ["Beans 1"] and unread_counts(bo) == ["Beans 2"]
    expect unread_counts(joined("cy")) == ["Beans 3"]
  })
}

test "scattered marks are kept exactly, across the edges of blocks and through a restart" {
  play(() => {
    (ann, bo) = (joined("ann"), joined("bo"))
    _ = write_long_topic(ann, "Beans", 70)
    mark_read(bo, [1, 2, 3, 32, 63, 64, 64, 65, 70])
    bo.send(Server.reading.mark(post_ids([2, 65, 66]), false))
    kill()
    start([])

    progress = copy bo.send(Server.topic_list.list(Query {})).rows[0].progress
    expect stretches.describe(progress.unread) == "#2, #4–31, #33–62, #65–69"
    expect progress.unread_count == 64 and progress.first_unread == PostId(2)
    expect bo.send(Server.topic_list.unread_total()) == 64
    expect unread_counts(ann) == ["Beans 0"]
  })
}

test "a post can't be marked before it's written, and then none of the others are" {
  play(() => {
    (ann, bo) = (joined("ann"), joined("bo"))
    _ = write_topic(ann, "Beans", ["b1"])
    expect mark_read(bo, [1, each(2, 0, -1)]) fails e and e.message == "There's no such post."
    expect unread_counts(bo) == ["Beans 1"]
    expect mark_read(anonymous(), [1]) fails e and e.kind is :signed_out
  })
}
