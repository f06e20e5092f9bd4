import test_tabs { BrowserTab, css, role }
import extra/data_table { Query }
import server/scenarios { anonymous, becomes_true, kill, start }
import ../share/stretches
import ./account { joined }
import ./helpers {
  linked_post, mark_read, merge_into, moderator, move_to, post_ids, reply, split_off, unread_counts,
  unread_numbers, write_long_topic, write_topic,
}
import ./main { play }
import ./topic_list
import ./topic_page

with scenarios

test "a post starts out unread for everyone but its author" {
  play(() => {
    (ann, bo) = (joined("ann"), joined("bo"))
    _ = reply(bo, write_topic(ann, "Beans", ["b1", "b2"]), "b3")
    expect unread_counts(ann) == ["Beans 1"] and unread_counts(bo) == ["Beans 2"]
    expect unread_counts(joined("cy")) == ["Beans 3"]
  })
}

test "scattered marks are kept exactly, across the edges of blocks and through a restart" {
  play(() => {
    (ann, bo) = (joined("ann"), joined("bo"))
    _ = write_long_topic(ann, "Beans", 70)
    mark_read(bo, [1, 2, 3, 32, 63, 64, 64, 65, 70])
    bo.send(Server.reading.mark(post_ids([2, 65, 66]), false))
    kill()
    start([])

    progress = copy bo.send(Server.topic_list.list(Query {})).rows[0].progress
    expect stretches.describe(progress.unread) == "#2, #4–31, #33–62, #65–69"
    expect progress.unread_count == 64 and progress.first_unread == PostId(2)
    expect bo.send(Server.topic_list.unread_total()) == 64
    expect unread_counts(ann) == ["Beans 0"]
  })
}

test "a post can't be marked before it's written, and then none of the others are" {
  play(() => {
    (ann, bo) = (joined("ann"), joined("bo"))
    _ = write_topic(ann, "Beans", ["b1"])
    expect mark_read(bo, [1, each(2, 0, -1)]) fails e and e.message == "There's no such post."
    expect unread_counts(bo) == ["Beans 1"]
    expect mark_read(anonymous(), [1]) fails e and e.kind is :signed_out
  })
}

test "Mark all read leaves out a reply that came after the screen was drawn" {
  play(() => {
    (ann, bo) = (joined("ann"), joined("bo"))
    _ = write_topic(ann, "Slugs", ["s1"])
    beans = write_topic(ann, "Beans", ["b1", "b2"])
    shown = bo.send(Server.topic_page.show(beans))
    _ = reply(ann, beans, "b3")
    marked = bo.send(Server.reading.mark_through(Seen.of(shown.arrangement), shown.post_ids[1]))
    expect marked == post_ids([2, 3]) and unread_counts(bo) == ["Beans 1", "Slugs 1"]
  })
}

test "a screen from before a rearrangement can mark the posts that it shows, and no others" {
  play(() => {
    (mo, bo) = (moderator("mo"), joined("bo"))
    (peas, beans) = (write_topic(mo, "Peas", ["p1"]), write_topic(mo, "Beans", ["b1", "s1"]))
    shown = bo.send(Server.topic_page.show(beans))
    merge_into(mo, peas, beans)
    expect bo.send(Server.reading.mark_through(Seen.of(shown.arrangement), PostId(3))) fails e
      and e.message.contains("nothing was marked")

    _ = split_off(mo, beans, [3], "Slugs")
    bo.send(Server.reading.mark(shown.post_ids, true))
    expect unread_counts(bo) == ["Beans 1", "Slugs 0"]
  })
}

// ## Through the page

test "the list shows each member their own counts, and jumps to their first unread post"
    with test_tabs {
  play(() => {
    (ann, bo) = (joined("ann"), joined("bo"))
    slugs = write_topic(ann, "Slugs", ["s1"])
    _ = write_topic(ann, "Beans", ["b1", "b2", "b3", "b4", "b5"])
    mark_read(bo, [1, 2, 4])
    expect ann.open_tab("/").texts(css(".unread-count")) == ["All read", "All read"]

    tab = bo.open_tab("/")
    expect tab.texts(css(".unread-count")) == ["3 unread", "All read"]
    expect tab.texts(css(".post-count")) == ["5", "1"]
    tab.click("Unread (3)")
    expect tab.texts(css(".topic-title")) == ["Beans"]
    _ = reply(ann, slugs, "s2")
    expect becomes_true(5s, () => tab.texts(css(".unread-count")) == ["1 unread", "3 unread"])
    expect tab.is_visible("Unread (4)")

    scenarios.wait(1s)
    tab.click("3 unread in Beans")
    expect linked_post(tab) == "#2 b2"
  })
}

test "a member marks posts one by one, and the tally and the strip follow" with test_tabs {
  play(() => {
    beans = write_topic(joined("ann"), "Beans", ["b1", "b2", "b3", "b4"])
    tab = joined("bo").open_tab("/t/{beans}")
    for number in [1, 2, 4] { tab.click("Mark #{number} read") }
    tab.click("Mark #2 unread")
    expect unread_numbers(tab) == ["#2", "#3"] and tab.is_visible("2 unread of 4")

    (strip, stretch) = (css(".read-map"), css(".read-map rect"))
    expect tab.attribute(strip, "aria-label") == "Unread: #2–3"
    expect tab.attribute(strip, "viewBox") == "0 0 4 1"
    expect tab.attribute(stretch, "x") == "1" and tab.attribute(stretch, "width") == "2"
  })
}

test "a member marks scattered stretches, with Shift or without it" with test_tabs {
  play(() => {
    beans = write_long_topic(joined("ann"), "Beans", 9)
    tab = joined("bo").open_tab("/t/{beans}")
    tab.click("Select #2")
    tab.key_down("shift")
    tab.click("Select #4")
    tab.key_up("shift")
    tab.click("Select #9")
    expect tab.is_visible("4 selected #2–4, #9") and tab.is_checked("Select #3")
    tab.click(role(:button, "Mark read"))
    expect unread_numbers(tab) == ["#1", "#5", "#6", "#7", "#8"] and not tab.is_checked("Select #2")

    for number in [8, 6] { tab.click("Select #{number}") }
    tab.click("Select all between")
    tab.click(role(:button, "Mark read"))
    tab.click("Select #3")
    tab.click(role(:button, "Mark unread"))
    expect unread_numbers(tab) == ["#1", "#3", "#5"]
  })
}

test "a selection lasts from one page to the next" with test_tabs {
  play(() => {
    beans = write_long_topic(joined("ann"), "Beans", 42)
    tab = joined("bo").open_tab("/t/{beans}")
    tab.click("Select #39")
    tab.click("Next page")
    tab.click("Select #41")
    tab.click("Select all between")
    expect tab.is_visible("3 selected #39–41")
  })
}

test "a member catches up, and Undo brings back just what was unread" with test_tabs {
  play(() => {
    (beans, bo) = (write_long_topic(joined("ann"), "Beans", 6), joined("bo"))
    mark_read(bo, [5])
    tab = bo.open_tab("/t/{beans}")
    tab.click("Read up to here, #3")
    expect unread_numbers(tab) == ["#4", "#6"]
    tab.click("Mark all read")
    expect tab.is_visible("You've read everything here")
      and tab.is_visible("Marked 2 posts as read.")
    tab.click("Undo")
    expect unread_numbers(tab) == ["#4", "#6"]
  })
}

test "Undo is on offer for ten seconds, and the marks stay once it has gone" with test_tabs {
  play(() => {
    (beans, bo) = (write_long_topic(joined("ann"), "Beans", 3), joined("bo"))
    tab = bo.open_tab("/t/{beans}")
    tab.click("Mark all read")
    scenarios.wait(8s)
    expect tab.is_visible("Undo")
    scenarios.wait(4s)
    expect not tab.is_visible("Undo") and tab.is_visible("You've read everything here")
    expect unread_counts(bo) == ["Beans 0"]
  })
}

test "an Undo that couldn't reach the server can be tried again" with test_tabs {
  play(() => {
    (beans, bo) = (write_long_topic(joined("ann"), "Beans", 3), joined("bo"))
    mark_read(bo, [2])
    tab = bo.open_tab("/t/{beans}")
    tab.click("Mark all read")
    tab.set_network(:offline)
    tab.click("Undo")
    scenarios.wait(2m)
    tab.set_network(:ok)
    tab.click("Undo")
    expect unread_numbers(tab) == ["#1", "#3"] and not tab.is_visible("Undo")
  })
}

test "Undo either works or is still offered, whatever the network does" with test_tabs {
  play(() => {
    (beans, bo) = (write_long_topic(joined("ann"), "Beans", 3), joined("bo"))
    mark_read(bo, [2])
    tab = bo.open_tab("/t/{beans}")
    tab.click(each("Mark all read", "Read up to here, #3"))
    tab.set_network(each(:lost_request(1), :lost_reply(1), :lost_request(99), :lost_reply(99)))
    tab.click("Undo")
    scenarios.wait(5m)
    tab.set_network(:ok)
    if tab.is_visible("Undo") { tab.click("Undo") }
    expect unread_counts(bo) == ["Beans 2"] and not tab.is_visible("Undo")
  })
}

test "Mark all read covers the pages that aren't showing" with test_tabs {
  play(() => {
    (beans, bo) = (write_long_topic(joined("ann"), "Beans", 42), joined("bo"))
    bo.open_tab("/t/{beans}").click("Mark all read")
    expect unread_counts(bo) == ["Beans 0"]
  })
}

test "Read up to here is stopped once if posts were woven in while the member read" with test_tabs {
  play(() => {
    mo = moderator("mo")
    (peas, beans) = (write_topic(mo, "Peas", ["p1"]), write_topic(mo, "Beans", ["b1", "b2"]))
    tab = joined("bo").open_tab("/t/{beans}")
    merge_into(mo, peas, beans)
    scenarios.wait(2s)
    tab.click("Read up to here, #3")
    expect unread_numbers(tab) == ["#1", "#2", "#3"]
      and tab.has_text(css("body"), "has changed since")
    tab.click("Read up to here, #3")
    expect unread_numbers(tab).is_empty()
  })
}

test "Read up to here is stopped even if the merge itself brought that button" with test_tabs {
  play(() => {
    (mo, bo) = (moderator("mo"), joined("bo"))
    (peas, beans) = (write_topic(mo, "Peas", ["p1"]), write_topic(mo, "Beans", ["b1"]))
    tab = bo.open_tab("/t/{beans}")
    merge_into(mo, peas, beans)
    scenarios.wait(2s)
    tab.click("Read up to here, #2")
    expect unread_counts(bo) == ["Beans 2"]
  })
}

type Weaving = merge_in | merge_away | move_in
type Meanwhile = nothing | saves_a_mark | follows_a_link | presses_too_soon

test "no first press marks a post that was woven in unseen, and the second always works"
    with test_tabs {
  set_time_limit(2m)
  play(() => {
    (mo, bo) = (moderator("mo"), joined("bo"))
    (peas, beans) = (write_topic(mo, "Peas", ["p1", "p2"]), write_topic(mo, "Beans", ["b1", "b2"]))
    (weaving, meanwhile) = (each(Weaving.all), each(Meanwhile.all))
    button = css(each("#post-4 [aria-label^='Read up to here']", ".reading-bar button"))
    tab = bo.open_tab("/t/{beans}")
    if meanwhile is :saves_a_mark | :presses_too_soon { tab.set_network(:late_request(3s)) }
    if meanwhile is :saves_a_mark { tab.click("Mark #2 read") }
    if meanwhile is :presses_too_soon { tab.click(button) }
    match weaving {
      :merge_in => merge_into(mo, peas, beans)
      :merge_away => merge_into(mo, beans, peas)
      :move_in => move_to(mo, peas, [1], beans)
    }

    tab.set_network(:ok)
    scenarios.wait(10s)
    if meanwhile is :follows_a_link { tab.click(css("#post-4 .post-number")) }
    if meanwhile is not :presses_too_soon { tab.click(button) }
    expect bo.send(Server.topic_page.show(beans)).progress.first_unread == PostId(1)

    scenarios.wait(2s)
    tab.click(button)
    expect bo.send(Server.topic_page.show(beans)).progress.unread_count == 0
  })
}

test "a rearrangement stops no press in a topic that's first opened after it" with test_tabs {
  play(() => {
    (mo, bo) = (moderator("mo"), joined("bo"))
    beans = write_topic(mo, "Beans", ["b1", "s1"])
    tab = bo.open_tab("/t/{beans}")
    _ = split_off(mo, beans, [2], "Slugs")
    scenarios.wait(2s)
    tab.click("Rearranged 1 time")
    tab.click("Slugs")
    tab.click("Mark all read")
    expect unread_counts(bo) == ["Beans 1", "Slugs 0"]
  })
}

test "the jump scrolls to the first unread post, even on another page" with test_tabs {
  play(() => {
    ann = joined("ann")
    _ = write_long_topic(ann, "Beans", 60)
    ann.send(Server.reading.mark(post_ids([30, 50]), false))
    tab = ann.open_tab("/")
    tab.click("2 unread in Beans")
    expect becomes_true(5s, () => is_in_view(tab, "#post-30"))
    tab.click("Mark #30 read")
    tab.click("First unread")
    expect becomes_true(5s, () => is_in_view(tab, "#post-50"))
  })
}

// Whether it starts in the top half of the window, and isn't under the bar that stays there.
fn is_in_view(tab: BrowserTab, selector: Str) -> Bool {
  (bar, post) = (tab.bounding_box(css(".reading-bar")), tab.bounding_box(css(selector)))
  0.0 <= bar.y and bar.y + bar.height <= post.y < 400.0
}
