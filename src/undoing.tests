import test_tabs { BrowserTab, css }
import server/scenarios { TestClient, anonymous, kill, start, wait }
import ./account { joined, signed_in }
import ./helpers {
  answer, bodies_in, find_topics, linked_post, mark_read, merge_into, moderator, move_to,
  numbered_posts, post_ids, rename_topic, reply, split_off, undo_entry, undo_plan, unread_counts,
  unread_numbers, write_long_topic, write_topic,
}
import ./history
import ./journals { afresh }
import ./main { play, play_on }
import ./moderation
import ./reading
import ./topic_page

with scenarios, test_tabs

// The preview and the undo itself are both refused, in the same words, and no entry is added.
fn expect_refusal(mo: TestClient, id: Int, reason: Str) {
  listed = mo.send(Server.history.of_board(none)).moves
  shown = mo.send(Server.history.open(id)).move
  (source_moves, target_moves) = (
    listed.count(it => shown.source.id == it.source.id or shown.source.id == it.target.id),
    listed.count(it => shown.target.id == it.source.id or shown.target.id == it.target.id),
  )
  undoing = Server.undoing.undo(Seen.of(UndoPlan { entry: id, source_moves, target_moves }), none)
  expect undo_plan(mo, id) fails e and e.message.contains(reason)
  expect mo.send(undoing) fails e and e.kind is :invalid and e.message.contains(reason)
  expect mo.send(Server.history.of_board(none)).moves == listed
}

fn leads_to(reader: TestClient, address: TopicId) -> TopicId {
  reader.send(Server.topic_page.show(address)).id
}

test "undoing a split takes back its later replies too, and its address leads to the source" {
  play(() => {
    (ann, mo) = (joined("ann"), moderator("mo"))
    beans = write_topic(ann, "Beans", ["p1", "p2", "p3", "p4"])
    slugs = split_off(mo, beans, [2, 3], "Slugs")
    _ = reply(ann, slugs, "p5")
    undo_entry(mo, 1)
    expect bodies_in(ann, beans) == ["p1", "p2", "p3", "p4", "p5"]
    expect unread_counts(ann) == ["Beans 0"]

    tab = ann.open_tab("/t/{slugs}")
    expect tab.texts(css("h1")) == ["Beans"]
    expect tab.is_visible(
      "“Slugs” has been merged into this topic, since its split was undone. Replies to it land here."
    )
    tab.type("Your reply", "p6")
    tab.click("Post reply")
    expect numbered_posts(tab).last() == "#6 p6" and bodies_in(ann, beans).size == 6
    expect_refusal(mo, 1, "already been undone")
    expect_refusal(mo, 2, "can't itself be undone")

    tab.visit("/history")
    expect tab.texts(css(".entry-sentence, .badge")) == [
      "mo undid entry 1, returning 3 posts from Slugs to Beans",
      "mo split 2 posts from Beans into Slugs",
      "Undone",
    ]
  })
}

test "a later rearrangement stops an undo only while it's in the way" {
  play(() => {
    (ann, mo) = (joined("ann"), moderator("mo"))
    (beans, peas) =
      (write_topic(ann, "Beans", ["p1", "p2", "p3"]), write_topic(ann, "Peas", ["p4"]))
    move_to(mo, beans, [2, 3], peas)
    slugs = split_off(mo, peas, [3], "Slugs")
    expect_refusal(mo, 1, "now in another topic")
    undo_entry(mo, 2)
    pods = split_off(mo, peas, [4], "Pods")
    expect_refusal(mo, 1, "left empty")
    _ = reply(ann, peas, "p5")
    undo_entry(mo, 1)
    expect bodies_in(ann, beans) == ["p1", "p2", "p3"] and bodies_in(ann, peas) == ["p5"]

    move_to(mo, beans, [1], pods)
    expect_refusal(mo, 4, "has received a move or a merge")
    undo_entry(mo, 6)
    undo_entry(mo, 4)
    expect bodies_in(ann, peas) == ["p4", "p5"]
    expect leads_to(ann, slugs) == peas and leads_to(ann, pods) == peas
  })
}

test "an answer goes back only if it was written since, and its whole chain is going" {
  play(() => {
    (ann, mo) = (joined("ann"), moderator("mo"))
    beans = write_topic(ann, "Beans", ["b1", "moved"])
    (peas, kale) = (write_topic(ann, "Peas", ["p1"]), write_topic(ann, "Kale", ["k1"]))
    answer(ann, peas, 2, "earlier")
    move_to(mo, beans, [2], peas)
    answer(ann, peas, 2, "first link")
    answer(ann, peas, 5, "answers the earlier")
    answer(ann, kale, 6, "elsewhere")
    answer(ann, peas, 8, "past a gap")
    answer(ann, kale, 6, "moved in")
    answer(ann, peas, 10, "last link")
    answer(ann, peas, 1, "answers the source")
    move_to(mo, kale, [10], peas)
    undo_entry(mo, 1)
    expect bodies_in(ann, beans) == ["b1", "moved", "first link", "moved in", "last link"]
    expect bodies_in(ann, peas)
      == ["p1", "earlier", "answers the earlier", "past a gap", "answers the source"]
    expect bodies_in(ann, kale) == ["k1", "elsewhere"]
  })
}

test "an undo is refused if its answers would take the last of the destination's posts" {
  play(() => {
    mo = moderator("mo")
    (beans, peas) = (write_topic(mo, "Beans", ["p1", "p2"]), write_topic(mo, "Peas", ["p3"]))
    move_to(mo, beans, [2], peas)
    answer(mo, peas, 2, "p4")
    _ = split_off(mo, peas, [3], "Pods")
    expect_refusal(mo, 1, "left empty")
  })
}

test "addresses follow when a split of a split is undone, and then the first one" {
  play(() => {
    mo = moderator("mo")
    beans = write_topic(mo, "Beans", ["p1", "p2"])
    slugs = split_off(mo, beans, [2], "Slugs")
    _ = (reply(mo, slugs, "p3"), reply(mo, slugs, "p4"))
    (snails, _) = (split_off(mo, slugs, [3], "Snails"), split_off(mo, slugs, [4], "Frogs"))
    undo_entry(mo, 2)
    undo_entry(mo, 1)
    expect bodies_in(mo, snails) == ["p1", "p2", "p3"]
    expect_refusal(mo, 3, "has been merged away")
  })
}

test "merges are undone from the outside in, and each takes back its own addresses" {
  play(() => {
    (ann, mo) = (joined("ann"), moderator("mo"))
    (mangetout, peas) = (write_topic(ann, "Mangetout", ["p1"]), write_topic(ann, "Peas", ["p2"]))
    (beans, kale) = (write_topic(ann, "Beans", ["p3"]), write_topic(ann, "Kale", ["p4"]))
    for (source, target) in [(mangetout, peas), (peas, beans), (kale, beans)] {
      merge_into(mo, source, target)
    }

    expect_refusal(mo, 1, "now in another topic")
    undo_entry(mo, 2)
    expect bodies_in(ann, peas) == ["p1", "p2"] and bodies_in(ann, beans) == ["p3", "p4"]
    expect [mangetout, peas, kale].map(id => leads_to(ann, id)) == [peas, peas, beans]

    kill()
    start([])
    undo_entry(mo, 1)
    expect bodies_in(ann, mangetout) == ["p1"] and bodies_in(ann, peas) == ["p2"]
    expect unread_counts(mo) == ["Beans 2", "Mangetout 1", "Peas 1"]
  })
}

test "a split or a move can't be undone while its source is merged away, but can once that's back" {
  play(() => {
    mo = moderator("mo")
    (beans, peas) = (write_topic(mo, "Beans", ["p1", "p2"]), write_topic(mo, "Peas", ["p3"]))
    if each(true, false) {
      move_to(mo, beans, [2], peas)
    } else {
      _ = split_off(mo, beans, [2], "Slugs")
    }

    merge_into(mo, beans, write_topic(mo, "Kale", ["p4"]))
    expect_refusal(mo, 1, "has been merged away")
    undo_entry(mo, 2)
    undo_entry(mo, 1)
    expect bodies_in(mo, beans) == ["p1", "p2"]
  })
}

test "a merge stops the undoing of its destination's split, and can't leave that topic empty" {
  play(() => {
    mo = moderator("mo")
    beans = write_topic(mo, "Beans", ["p1", "p2"])
    slugs = split_off(mo, beans, [2], "Slugs")
    merge_into(mo, write_topic(mo, "Peas", ["p3"]), slugs)
    expect_refusal(mo, 1, "has received a move or a merge")
    move_to(mo, slugs, [2], beans)
    expect_refusal(mo, 2, "left empty")
  })
}

test "a topic returns with its last title, unless that's hidden, and never with a hidden one" {
  play(() => {
    mo = moderator("mo")
    (beans, peas) = (write_topic(mo, "Beans", ["p1"]), write_topic(mo, "Rude", ["p2"]))
    merge_into(mo, peas, beans)
    undo_entry(mo, 1, "Not needed")
    expect unread_counts(mo) == ["Beans 0", "Rude 0"]

    rename_topic(mo, peas, "Rude", "Vile")
    merge_into(mo, peas, beans)
    mo.send(Server.moderation.hide_title(2, :target))
    mo.send(Server.moderation.hide_title(3, :source))
    expect undo_entry(mo, 3) fails e and e.message.contains("Enter a new one")
    for title in ["Rude", "Vile"] {
      expect undo_entry(mo, 3, title) fails e and e.message.contains("has been hidden")
    }

    undo_entry(mo, 3, "Peas")
    expect unread_counts(mo) == ["Beans 0", "Peas 0"]
    expect mo.send(Server.history.of_topic(peas)).map(it => (it.source.title, it.target.title)) == [
      ("Beans", "Peas"), ("(title hidden)", "Beans"), ("Beans", "(title hidden)"),
      ("(title hidden)", "Beans"),
    ]
  })
}

test "a merge from an earlier release can't be undone, but its address follows a later undo" {
  play_on(journals.unrecorded_merge, () => {
    (mo, mangetout, peas, beans) = (moderator("mo"), TopicId(1), TopicId(2), TopicId(3))
    expect_refusal(mo, 1, "weren't recorded")
    merge_into(mo, peas, beans)
    undo_entry(mo, 2)
    expect bodies_in(mo, peas) == ["p1", "p2"] and leads_to(mo, mangetout) == peas
    expect_refusal(mo, 1, "weren't recorded")
  })
}

test "a topic whose old title doesn't show needs a new one to return" {
  play_on(journals.blank_title, () => {
    mo = moderator("mo")
    merge_into(mo, TopicId(1), TopicId(2))
    expect undo_entry(mo, 2) fails e and e.message.contains("Enter a new one")
    undo_entry(mo, 2, "Peas")
    expect unread_counts(mo) == ["Peas 2", "Slugs 1"]
  })
}

test "an earlier release's marks and hidden title are kept, and its merge can be undone" {
  play_on(journals.hidden_merge, () => {
    bo = signed_in("bo")
    expect unread_counts(bo) == ["Beans 2"]
    expect bo.open_tab("/history").texts(css(".entry-sentence"))
      == ["mo merged the 2 posts of (title hidden) into Beans"]
    undo_entry(afresh(signed_in("mo")), 1, "Pods")
    expect unread_counts(bo) == ["Beans 1", "Pods 1"]
  })
}

// ## Through the page

fn open_preview(mo: TestClient, id: Int) -> BrowserTab {
  tab = mo.open_tab("/history")
  tab.click("Undo entry {id}")
  tab
}

test "a moderator previews a merge's undo, and its later answers go back with it" {
  play(() => {
    (ann, bo, mo) = (joined("ann"), joined("bo"), moderator("mo"))
    (beans, peas) = (write_topic(ann, "Beans", ["p1"]), write_topic(ann, "Peas", ["p2"]))
    _ = (reply(ann, beans, "p3"), reply(ann, peas, "p4"), reply(ann, beans, "p5"))
    mark_read(bo, [1, 4])
    merge_into(mo, peas, beans)
    mark_read(bo, [2])
    bo.send(Server.reading.mark(post_ids([4]), false))
    for (earlier, body) in [(4, "p6"), (6, "p7"), (3, "p8")] { answer(ann, beans, earlier, body) }
    _ = reply(ann, peas, "p9")

    tab = open_preview(mo, 1)
    expect tab.is_visible("4 posts will go from “Beans” back to “Peas”.")
    expect tab.texts(css(".preview .excerpt")) == ["p2", "p4", "p6", "p7"]
    expect tab.texts(css(".renumbering")) == ["#1 was #2", "#2 was #4", "#3 was #6", "#4 was #7"]
    expect tab.count(css("dialog input")) == 0
    tab.click("Send posts back")
    expect tab.is_visible("Entry 1 has been undone.") and tab.count(css("dialog[open]")) == 0
    expect not tab.is_visible("Undo entry 1") and not tab.is_visible("Undo entry 2")

    reader = bo.open_tab("/t/{peas}")
    expect reader.texts(css("h1")) == ["Peas"] and reader.count(css("main .alert")) == 0
    expect numbered_posts(reader) == ["#1 p2", "#2 p4", "#3 p6", "#4 p7"]
    expect reader.is_visible("Rearranged 2 times")
    reader.visit("/t/{beans}")
    expect numbered_posts(reader) == ["#1 p1", "#2 p3", "#3 p5", "#4 p8", "#5 p9"]
    expect reader.is_visible("Rearranged 2 times")
    expect unread_counts(bo) == ["Beans 4", "Peas 3"]
    reader.visit("/")
    reader.click("3 unread in Peas")
    expect linked_post(reader) == "#2 p4"
    reader.visit("/p/6")
    expect reader.texts(css("h1")) == ["Peas"] and linked_post(reader) == "#3 p6"

    reader.visit("/history")
    expect reader.texts(css(".entry-sentence, .badge")) == [
      "mo undid entry 1, returning 4 posts from Beans to Peas",
      "mo merged the 2 posts of Peas into Beans",
      "Undone",
    ]
    reader.click("entry 1")
    expect reader.texts(css(".glimpse :is(a, p)")) == ["#1 in Peas", "p2", "#2 in Peas", "p4"]
  })
}

test "a preview has the numbers that posts will have in the source, or says why they can't go" {
  play(() => {
    mo = moderator("mo")
    beans = write_topic(mo, "Beans", ["b1", "s1", "b2", "b3", "s2"])
    slugs = split_off(mo, beans, [2, 5], "Slugs")
    move_to(mo, beans, [3], slugs)
    tab = open_preview(mo, 1)
    expect tab.has_text(css("dialog"), "has received a move or a merge")
    tab.click("Close")
    tab.click("Undo entry 2")
    expect tab.texts(css(".renumbering")) == ["#2 was #2"]
    tab.click("Send posts back")

    tab.click("Entry 1")
    tab.click("Undo entry 1")
    expect tab.texts(css(".renumbering")) == ["#2 was #1", "#5 was #2"]
    expect tab.has_text(css("dialog"), "new topic will leave the list")
    tab.click("Cancel")
    expect bodies_in(mo, slugs) == ["s1", "s2"]
  })
}

test "an undo goes by the topics' present titles, and the split's entry keeps the old ones" {
  play(() => {
    (beans, mo) = (write_topic(joined("ann"), "Beans", ["p1", "p2"]), moderator("mo"))
    slugs = split_off(mo, beans, [2], "Slugs")
    rename_topic(mo, beans, "Beans", "Pods")
    rename_topic(mo, slugs, "Slugs", "Snails")
    tab = open_preview(mo, 1)
    expect tab.is_visible("1 post will go from “Snails” back to “Pods”.")
    tab.click("Send posts back")
    expect tab.texts(css(".entry-sentence")) == [
      "mo undid entry 1, returning 1 post from Snails to Pods",
      "mo split 1 post from Beans into Slugs",
    ]

    tab.click("Topics")
    expect find_topics(tab, "snails") == ["Pods", "Includes “Snails”"]
    expect find_topics(tab, "slugs") == []
  })
}

test "a title that's hidden while the preview is open has to be replaced" {
  play(() => {
    (admin, bo, mo) = (signed_in("admin"), joined("bo"), moderator("mo"))
    (beans, peas) =
      (write_topic(bo, "Beans", ["p1"]), write_topic(bo, "Call bo on 555 0100", ["p2"]))
    merge_into(mo, peas, beans)
    (tab, is_hasty) = (open_preview(mo, 1), each(true, false))
    if is_hasty {
      tab.set_network(:late_request(3s))
      tab.click("Send posts back")
    }

    admin.send(Server.moderation.hide_title(1, :source))
    heard = tab.received_text().size
    tab.set_network(:ok)
    wait(10s)
    if not is_hasty { tab.click("Send posts back") }
    expect unread_counts(bo) == ["Beans 0"]

    tab.type("New title for the returning topic", "\u{3164}")
    tab.click("Send posts back")
    expect tab.texts(css(".field-error")) == ["Enter a title of up to 120 characters."]
    tab.type("New title for the returning topic", "Peas")
    tab.click("Send posts back")
    expect tab.texts(css(".entry-sentence")) == [
      "mo undid entry 1, returning 1 post from Beans to Peas",
      "mo merged the 1 post of (title hidden) into Beans",
    ]
    expect not tab.received_text()[heard..].contains("555 0100")

    for reader in [bo, admin] {
      other = reader.open_tab("/t/{peas}")
      expect other.texts(css("h1")) == ["Peas"]
      for address in ["/", "/history", "/history/1", "/history/2", "/t/{beans}"] {
        other.visit(address)
      }

      expect not other.received_text().contains("555 0100")
    }
  })
}

test "an undo is stopped once if either topic is rearranged, but not by a reply or another topic" {
  play(() => {
    (admin, mo) = (signed_in("admin"), moderator("mo"))
    beans = write_topic(mo, "Beans", ["b1", "b2", "moved"])
    (peas, kale) = (write_topic(mo, "Peas", ["p1", "p2"]), write_topic(mo, "Kale", ["k1", "k2"]))
    move_to(mo, beans, [3], peas)
    (tab, plan) = (open_preview(mo, 1), undo_plan(mo, 1))
    (topic, post) = each((beans, 2), (peas, 5), (kale, 7))
    _ = split_off(admin, topic, [post], "Slugs")
    answer(admin, peas, 3, "late")
    wait(2s)
    tab.click("Send posts back")
    if topic != kale {
      expect tab.has_text(css("body"), "has changed since")
      expect mo.send(Server.undoing.undo(plan, none)) fails e
        and e.message.contains("just been rearranged")
      expect not bodies_in(mo, beans).has("moved")
      tab.click("Send posts back")
    }

    expect bodies_in(mo, beans).reversed()[..2] == ["late", "moved"]
  })
}

test "an open preview says so when someone else has made the undo" {
  play(() => {
    mo = moderator("mo")
    merge_into(mo, write_topic(mo, "Peas", ["p1"]), write_topic(mo, "Beans", ["p2"]))
    tab = open_preview(mo, 1)
    undo_entry(signed_in("admin"), 1)
    wait(2s)
    expect tab.has_text(css("dialog"), "already been undone")
      and not tab.is_visible("Send posts back")
  })
}

test "a long preview with the longest title can be read and confirmed on a phone" {
  set_time_limit(2m)
  play(() => {
    (mo, word) = (moderator("mo"), "w".repeat(120))
    peas = write_long_topic(mo, word, 103)
    merge_into(mo, peas, write_topic(mo, "Beans", ["b1"]))
    tab = mo.open_tab("/history")
    tab.resize(390, 700)
    expect not tab.overflows_horizontally(css("main"))
    tab.click("Undo entry 1")
    expect tab.has_text(css(".outcome"), "103 posts will go")
      and tab.has_text(css(".preview"), "and 3 more")
    expect not tab.overflows_horizontally(css("dialog[open]"))
    button = tab.bounding_box(css("dialog button.primary"))
    expect button.y + button.height < 700.0
    tab.click("Send posts back")
    expect leads_to(mo, peas) == peas
  })
}

test "a member is offered no Undo, and neither they nor a visitor can make one" {
  play(() => {
    (bo, mo) = (joined("bo"), moderator("mo"))
    merge_into(mo, write_topic(bo, "Peas", ["p1"]), write_topic(bo, "Beans", ["p2"]))
    for address in ["/history", "/history/1"] {
      expect bo.open_tab(address).count(css("main button")) == 0
    }

    undoing = Server.undoing.undo(undo_plan(mo, 1), none)
    expect bo.send(undoing) fails e and e.kind is :forbidden
    expect bo.send(Server.undoing.preview(1)) fails e and e.kind is :forbidden
    expect anonymous().send(undoing) fails e and e.kind is :signed_out
    expect unread_counts(bo) == ["Beans 0"]
  })
}

test "two moderators confirm at once, while members are reading and writing" {
  set_time_limit(2m)
  play(() => {
    (admin, ann, bo, mo) = (signed_in("admin"), joined("ann"), joined("bo"), moderator("mo"))
    (peas, beans) = (write_topic(ann, "Peas", ["p1"]), write_topic(ann, "Beans", ["p2", "p3"]))
    merge_into(mo, peas, beans)
    first = open_preview(mo, 1)
    _ = split_off(admin, beans, [3], "Slugs")
    wait(2s)
    first.click("Send posts back")
    expect first.has_text(css("body"), "has changed since") and leads_to(bo, peas) == beans
    first.click("Cancel")

    (reader, writer) = (bo.open_tab("/t/{beans}"), ann.open_tab("/t/{peas}"))
    writer.type("Your reply", "Half written")
    first.click("Undo entry 1")
    tabs = [first, open_preview(admin, 1)]
    answer(ann, beans, 1, "p4")
    for tab in tabs {
      tab.set_network(:late_request(3s))
      tab.click("Send posts back")
    }

    wait(20s)
    expect tabs.count(tab => tab.screen().contains("already been undone")) == 1
    expect bo.send(Server.history.of_board(none)).moves.size == 3
    expect bodies_in(bo, peas) == ["p1", "p4"]

    reader.click("Mark all read")
    expect unread_counts(bo) == ["Beans 1", "Peas 2", "Slugs 1"]
    reader.click("Mark all read")
    expect unread_counts(bo) == ["Beans 0", "Peas 2", "Slugs 1"]
    expect writer.value("Your reply") == "Half written"
    writer.click("Post reply")
    expect bodies_in(bo, peas) == ["p1", "p4", "Half written"]
  })
}

test "a catch-up that races an undo never goes on to mark the other topic" {
  play(() => {
    (bo, mo) = (joined("bo"), moderator("mo"))
    (beans, peas) = (write_topic(mo, "Beans", ["b1"]), write_topic(mo, "Peas", ["p1"]))
    _ = reply(mo, beans, "b2")
    merge_into(mo, peas, beans)
    (tab, is_leaving) = (bo.open_tab("/t/{peas}"), each(false, true))
    tab.set_network(each(:ok, :late_request(3s)))
    undo_entry(mo, 1)
    tab.click("Mark all read")
    tab.set_network(:ok)
    wait(10s)
    expect unread_counts(bo) == ["Beans 2", "Peas 1"]

    if is_leaving {
      tab.click("Topics")
      tab.click("Beans")
      tab.click("Mark all read")
      expect unread_counts(bo) == ["Beans 2", "Peas 1"]
      tab.click("Mark all read")
      expect unread_counts(bo) == ["Beans 0", "Peas 1"]
    } else {
      tab.click("Mark all read")
      expect unread_counts(bo) == ["Beans 2", "Peas 0"]
    }
  })
}
