// Rearrangements while other people are acting, and while the server is failing.
import tasks
import server/scenarios
import ./account { joined, signed_in }
import ./helpers {
  bodies_in, mark_read, merge_into, merge_plan, moderator, move_to, post_ids, undo_plan,
  unread_counts, write_topic,
}
import ./history
import ./main { play }
import ./moderation
import ./posts
import ./reading
import ./topic_page
import ./undoing

with scenarios

test "two moderators merge in opposite directions while members reply and mark" {
  set_time_limit(5m)
  play(() => {
    (admin, mo, ann, bo) = (signed_in("admin"), moderator("mo"), joined("ann"), joined("bo"))
    (beans, peas) = (write_topic(ann, "Pods", ["b1"]), write_topic(ann, "Pods", ["p1"]))
    (one_way, other_way) = (merge_plan(mo, peas, beans), merge_plan(admin, beans, peas))
    statuses = simulate(only: [], () => tasks.map_index(4, i => {
      reply = match i {
        0 => mo.post_call(Server.moderation.merge(one_way))
        1 => admin.post_call(Server.moderation.merge(other_way))
        2 => ann.post_call(Server.posts.reply(peas, none, "p2"))
        else => bo.post_call(Server.reading.mark(post_ids([2]), true))
      }

      reply.status()
    }))

    expect statuses[..2].sorted() == [200, 400] and statuses[2..] == [200, 200]
    for topic in [beans, peas] { expect bodies_in(bo, topic) == ["b1", "p1", "p2"] }
    expect unread_counts(bo) == ["Pods 2"] and unread_counts(ann) == ["Pods 0"]
  })
}

test "two splits at once can't empty a topic between them" {
  set_time_limit(5m)
  play(() => {
    moderators = [signed_in("admin"), moderator("mo")]
    beans = write_topic(joined("ann"), "Beans", ["b1", "b2"])
    statuses = simulate(only: [], () => tasks.map_index(2, i => {
      moderators[i].post_call(Server.moderation.split(beans, post_ids([i + 1]), "Slugs")).status()
    }))

    expect statuses.sorted() == [200, 400]
    expect unread_counts(moderators[0]) == ["Beans 1", "Slugs 1"]
  })
}

test "two moderators hide a title while its topic is merged away" {
  set_time_limit(5m)
  play(() => {
    (admin, mo, bo) = (signed_in("admin"), moderator("mo"), joined("bo"))
    (beans, rude) = (write_topic(bo, "Beans", ["b1"]), write_topic(bo, "Rude", ["r1", "r2"]))
    move_to(mo, rude, [3], beans)
    plan = merge_plan(mo, rude, beans)
    statuses = simulate(only: [], () => tasks.map_index(3, i => {
      reply = match i {
        0 => mo.post_call(Server.moderation.merge(plan))
        1 => mo.post_call(Server.moderation.hide_title(1, :source))
        else => admin.post_call(Server.moderation.hide_title(1, :source))
      }

      reply.status()
    }))

    // A hiding that comes before the merge is refused, since the title is still in the list.
    expect statuses[0] == 200 and statuses.all(status => status is 200 | 400)
    title = if statuses[1..].has(200) { "(title hidden)" } else { "Rude" }
    expect bo.send(Server.history.of_topic(beans)).map(it => it.source.title) == [title, title]
    expect bo.send(Server.topic_page.show(rude)).merged_title == title
  })
}

test "a split is made whole and once, even if the server crashes or its disk fails" {
  set_time_limit(5m)
  play(() => {
    (admin, bo) = (signed_in("admin"), joined("bo"))
    beans = write_topic(admin, "Beans", ["b1", "s1", "s2", "s3"])
    mark_read(bo, [3])
    same_call = admin.with_header("idempotency-key", "the-split")
    splitting = Server.moderation.split(beans, post_ids([2, 3, 4]), "Slugs")
    _ = simulate(() => same_call.post_call(splitting))
    slugs = same_call.send(splitting)
    expect bodies_in(bo, slugs) == ["s1", "s2", "s3"]
    expect unread_counts(bo) == ["Beans 1", "Slugs 2"]
  })
}

test "two moderators undo one merge while a member answers one of its posts" {
  set_time_limit(5m)
  play(() => {
    (admin, mo, ann) = (signed_in("admin"), moderator("mo"), joined("ann"))
    (peas, beans) = (write_topic(ann, "Peas", ["p1"]), write_topic(ann, "Beans", ["p2"]))
    merge_into(mo, peas, beans)
    undoing = Server.undoing.undo(undo_plan(mo, 1), none)
    statuses = simulate(only: [], () => tasks.map_index(3, i => {
      reply = match i {
        0 => mo.post_call(undoing)
        1 => admin.post_call(undoing)
        else => ann.post_call(Server.posts.reply(peas, post_ids([1])[0], "p3"))
      }

      reply.status()
    }))

    // The answer either goes back with its post, or finds Peas already there.
    expect statuses[..2].sorted() == [200, 400] and statuses[2] == 200
    expect bodies_in(ann, peas) == ["p1", "p3"] and bodies_in(ann, beans) == ["p2"]
    expect ann.send(Server.history.of_board(none)).moves.size == 2
  })
}

test "an undo is made whole and once, even if the server crashes or its disk fails" {
  set_time_limit(5m)
  play(() => {
    (admin, bo) = (signed_in("admin"), joined("bo"))
    topics = ["Mangetout", "Peas", "Beans"].map(title => write_topic(admin, title, [title]))
    mark_read(bo, [1])
    for i in 0..2 { merge_into(admin, topics[i], topics[i + 1]) }
    same_call = admin.with_header("idempotency-key", "the-undo")
    undoing = Server.undoing.undo(undo_plan(admin, 2), none)
    _ = simulate(() => same_call.post_call(undoing))
    same_call.send(undoing)
    expect bodies_in(bo, topics[0]) == ["Mangetout", "Peas"]
    expect unread_counts(bo) == ["Beans 1", "Peas 1"]
    expect bo.send(Server.history.of_board(none)).moves.size == 3
  })
}
