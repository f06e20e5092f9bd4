import random
import test_tabs { css }
import server/scenarios { anonymous, kill, start, wait }
import ./account { joined, signed_in }
import ./helpers {
  answer, bodies_in, linked_post, mark_read, merge_into, merge_plan, moderator, move_to,
  numbered_posts, pickers, remove_post, rename_topic, reply, split_off, unread_counts,
  unread_numbers, write_long_topic, write_topic,
}
import ./links
import ./main { play }
import ./topic_page

with scenarios

test "a split lifts out the chosen posts, and what everyone has read goes with them" {
  play(() => {
    (ann, bo, mo) = (joined("ann"), joined("bo"), moderator("mo"))
    beans = write_topic(ann, "Beans", ["b1", "s1", "b2", "s2", "s3"])
    mark_read(bo, [1, 3, 4])
    slugs = split_off(mo, beans, [5, 2, 4, 2], "Slugs")
    expect bodies_in(bo, beans) == ["b1", "b2"] and bodies_in(bo, slugs) == ["s1", "s2", "s3"]
    expect unread_counts(ann) == ["Beans 0", "Slugs 0"]
    expect unread_counts(bo) == ["Beans 0", "Slugs 2"]
    expect unread_counts(mo) == ["Beans 2", "Slugs 3"]
    expect bo.send(Server.links.topic_of(PostId(4))) == slugs
  })
}

test "a split needs a post to take, and a post to leave" {
  play(() => {
    mo = moderator("mo")
    beans = write_topic(mo, "Beans", ["b1", "b2"])
    expect split_off(mo, beans, [], "Slugs") fails e and e.message == "Select at least one post."
    expect split_off(mo, beans, [1, 2], "Slugs") fails e
      and e.message.contains("Leave at least one")
    expect unread_counts(mo) == ["Beans 0"]
  })
}

test "a split is refused whole if another moderator has just taken one of its posts" {
  play(() => {
    (mo, admin) = (moderator("mo"), signed_in("admin"))
    beans = write_topic(mo, "Beans", ["b1", "b2", "b3", "b4"])
    _ = split_off(admin, beans, [3], "Slugs")
    expect split_off(mo, beans, [2, 3], "Snails") fails e
      and e.message.contains("no longer in this topic")
    expect bodies_in(mo, beans) == ["b1", "b2", "b4"]
  })
}

test "neither a member nor a visitor can split a topic, even their own" {
  play(() => {
    ann = joined("ann")
    beans = write_topic(ann, "Beans", ["b1", "b2"])
    expect split_off(ann, beans, [2], "Slugs") fails e and e.kind is :forbidden
    expect split_off(anonymous(), beans, [2], "Slugs") fails e and e.kind is :signed_out
  })
}

test "a merge weaves two topics together by date, whichever way it goes" {
  play(() => {
    (ann, bo, mo) = (joined("ann"), joined("bo"), moderator("mo"))
    (beans, peas) = (write_topic(ann, "Pods", ["b1"]), write_topic(ann, "Pods", ["p1", "p2"]))
    _ = (reply(ann, beans, "b2"), reply(ann, peas, "p3"))
    mark_read(bo, [1, 3])
    (source, target) = each((beans, peas), (peas, beans))
    merge_into(mo, source, target)
    expect bodies_in(bo, target) == ["b1", "p1", "p2", "b2", "p3"]
    expect unread_counts(bo) == ["Pods 3"] and unread_counts(ann) == ["Pods 0"]
    shown = bo.send(Server.topic_page.show(source))
    expect shown.id == target
      and shown.posts.map(it => it.is_read) == [true, false, true, false, false]
  })
}

test "a reply lands in the combined topic after several merges and a restart" {
  play(() => {
    (ann, mo) = (joined("ann"), moderator("mo"))
    topics = ["a", "b", "c"].map(name => write_topic(ann, name, [name]))
    merge_into(mo, topics[0], topics[1])
    merge_into(mo, topics[1], topics[2])
    kill()
    start([])
    expect not topics.has(write_topic(ann, "d", ["d"]))
    _ = reply(ann, topics[0], "late")
    expect bodies_in(ann, topics[2]) == ["a", "b", "c", "late"]
  })
}

test "a merge takes along a new reply, but is refused after another rearrangement" {
  play(() => {
    (mo, admin) = (moderator("mo"), signed_in("admin"))
    (beans, peas) = (write_topic(mo, "Beans", ["b1", "b2"]), write_topic(mo, "Peas", ["p1", "p2"]))
    stale = merge_plan(mo, peas, beans)
    (topic, post) = each((beans, 2), (peas, 4))
    _ = split_off(admin, topic, [post], "Slugs")
    expect mo.send(Server.moderation.merge(stale)) fails e
      and e.message.contains("just been rearranged")

    plan = merge_plan(mo, peas, beans)
    _ = reply(admin, peas, "p3")
    mo.send(Server.moderation.merge(plan))
    expect bodies_in(mo, beans).last() == "p3"
    expect mo.send(Server.moderation.merge(plan)) fails e
      and e.message.contains("just been rearranged")
  })
}

test "a topic can't be merged with itself, or by a member" {
  play(() => {
    (ann, mo) = (joined("ann"), moderator("mo"))
    (beans, peas) = (write_topic(ann, "Beans", ["b1"]), write_topic(ann, "Peas", ["p1"]))
    expect merge_into(mo, beans, beans) fails e and e.message.contains("with itself")
    expect merge_into(ann, peas, beans) fails e and e.kind is :forbidden
  })
}

test "a move is refused to a member, to the same topic, to no topic, and of every post" {
  play(() => {
    (ann, mo) = (joined("ann"), moderator("mo"))
    (beans, peas) = (write_topic(ann, "Beans", ["b1", "b2"]), write_topic(ann, "Peas", ["p1"]))
    expect move_to(ann, beans, [2], peas) fails e and e.kind is :forbidden
    expect move_to(mo, beans, [2], beans) fails e and e.message.contains("already in")
    expect move_to(mo, beans, [2], TopicId(9)) fails e and e.kind is :not_found
    expect move_to(mo, beans, [1, 2], peas) fails e and e.message.contains("Leave at least")
  })
}

test "a rename is refused to a member, over someone else's, and for a topic that has gone" {
  play(() => {
    (ann, mo) = (joined("ann"), moderator("mo"))
    (beans, peas) = (write_topic(ann, "Beans", ["b1"]), write_topic(ann, "Peas", ["p1"]))
    expect rename_topic(ann, peas, "Peas", "Pods") fails e and e.kind is :forbidden
    rename_topic(mo, peas, "Peas", "Mangetout")
    expect rename_topic(mo, peas, "Peas", "Pods") fails e and e.code == "changed_elsewhere"
    merge_into(mo, peas, beans)
    expect rename_topic(mo, peas, "Peas", "Pods") fails e
      and e.message.contains("That topic has gone")
  })
}

// ## Through the page

test "a moderator splits a topic, and it's renumbered under a member who is reading it"
    with test_tabs {
  play(() => {
    bo = joined("bo")
    beans = write_topic(joined("ann"), "Beans", ["b1", "s1", "b2", "s2"])
    mark_read(bo, [1, 2])
    (reader, tab) = (bo.open_tab("/p/4"), moderator("mo").open_tab("/t/{beans}"))
    for number in [3, 4] { reader.click("Select #{number}") }
    expect not reader.is_visible("Split…")

    for number in [4, 2] { tab.click("Select #{number}") }
    tab.click("Split…")
    expect tab.texts(css(".renumbering")) == ["#1 was #2", "#2 was #4"]
    expect tab.texts(css(".preview .excerpt")) == ["s1", "s2"]
    tab.type("New topic's title", "Slugs")
    tab.click("Split off 2 posts")
    expect numbered_posts(tab) == ["#1 s1", "#2 s2"]

    wait(2s)
    expect numbered_posts(reader) == ["#1 b1", "#2 b2"] and unread_numbers(reader) == ["#2"]
    expect reader.is_visible("1 selected #2")
    reader.click("#2 in Slugs")
    expect linked_post(reader) == "#2 s2" and unread_numbers(reader) == ["#2"]
  })
}

test "a moderator is told if a post was taken while they were typing the title" with test_tabs {
  play(() => {
    admin = signed_in("admin")
    beans = write_topic(admin, "Beans", ["b1", "s1", "s2"])
    tab = moderator("mo").open_tab("/t/{beans}")
    for number in [2, 3] { tab.click("Select #{number}") }
    tab.click("Split…")
    tab.type("New topic's title", "Slugs")
    _ = split_off(admin, beans, [3], "Snails")
    wait(2s)
    tab.click("Split off 2 posts")
    expect tab.has_text(css("dialog"), "no longer in this topic, so nothing was moved")
    expect bodies_in(admin, beans) == ["b1", "s1"]
  })
}

test "a moderator previews a merge, makes it, and renames the result" with test_tabs {
  play(() => {
    ann = joined("ann")
    (beans, peas) = (write_topic(ann, "Beans", ["b1"]), write_topic(ann, "Peas", ["p1"]))
    _ = reply(ann, beans, "b2")
    member = ann.open_tab("/t/{peas}")
    expect not member.is_visible("Merge…") and not member.is_visible("Rename…")

    tab = moderator("mo").open_tab("/t/{peas}")
    tab.click("Merge…")
    tab.type("Merge into", "ea")
    expect tab.texts(css("[role=option]")) == ["Beans (2 posts)"]
    tab.click(css("[role=option]"))
    expect tab.texts(css(".renumbering")) == ["#1 was #1", "#2 was #1", "#3 was #2"]
    expect tab.texts(css(".arriving .excerpt")) == ["p1"]
    expect tab.has_text(css("dialog"), "will have 3 posts, and be called “Beans”")
    tab.click("Merge topics")
    expect tab.address() == "/t/{beans}" and numbered_posts(tab) == ["#1 b1", "#2 p1", "#3 b2"]

    tab.click("Rename…")
    tab.type("Title", "Pods")
    tab.click("Save")
    expect tab.texts(css("h1")) == ["Pods"]
  })
}

test "Merge is stopped once if a topic was rearranged while its preview was open" with test_tabs {
  play(() => {
    admin = signed_in("admin")
    (beans, peas) = (write_topic(admin, "Beans", ["b1", "s1"]), write_topic(admin, "Peas", ["p1"]))
    tab = moderator("mo").open_tab("/t/{peas}")
    tab.click("Merge…")
    tab.type("Merge into", "Beans")
    tab.click(css("[role=option]"))
    _ = split_off(admin, beans, [2], "Slugs")
    wait(2s)
    tab.click("Merge topics")
    expect tab.has_text(css("body"), "has changed since") and bodies_in(admin, beans) == ["b1"]
    tab.click("Merge topics")
    expect bodies_in(admin, beans) == ["b1", "p1"]
  })
}

test "a moderator moves a stray post to the topic where it belongs" with test_tabs {
  play(() => {
    ann = joined("ann")
    beans = write_topic(ann, "Beans", ["b1", "stray"])
    _ = write_topic(ann, "Slugs", ["s1"])
    tab = moderator("mo").open_tab("/t/{beans}")
    tab.click("Select #2")
    tab.click("Move…")
    tab.type("Move to", "slug")
    expect tab.is_disabled("Move 1 post")
    tab.click(css("[role=option]"))
    tab.click("Move 1 post")
    expect numbered_posts(tab) == ["#1 stray", "#2 s1"] and bodies_in(ann, beans) == ["b1"]
  })
}

test "an old topic can be merged into, however many newer ones share its words" with test_tabs {
  play(() => {
    mo = moderator("mo")
    _ = write_topic(mo, "Beans", ["b1"])
    for number in 1..=26 { _ = write_topic(mo, "Beans, question {number}", ["q"]) }
    tab = mo.open_tab("/t/27")
    tab.click("Merge…")
    tab.type("Merge into", "Beans")
    expect tab.texts(css("[role=option]")).has("Beans (1 post)")
  })
}

test "typing a topic's whole title puts it first in either picker" with test_tabs {
  set_time_limit(2m)
  play(() => {
    mo = moderator("mo")
    var titles = List.filled_by(30, i => "Beans{"!".repeat(i)}"), dice = random.new(1)
    dice.shuffle(edit titles)
    for title in titles { _ = write_topic(mo, title, ["b1"]) }
    tab = mo.open_tab("/t/{write_topic(mo, "Peas", ["p1", "p2"])}")
    tab.click("Select #1")
    tool = each(pickers)
    tab.click(tool.button)
    for title in titles {
      tab.type(tool.field, title)
      expect tab.texts(css("[role=option]")).first() == "{title} (1 post)"
    }
  })
}

test "a long merge or split previews its first 100 posts, and takes them all" with test_tabs {
  set_time_limit(2m)
  play(() => {
    ann = joined("ann")
    beans = write_long_topic(ann, "Beans", 103)
    _ = write_long_topic(ann, "Peas", 2)
    tab = moderator("mo").open_tab("/t/{beans}")
    tab.click("Merge…")
    tab.type("Merge into", "Peas")
    tab.click(css("[role=option]"))
    expect tab.count(css(".renumbering")) == 100 and tab.is_visible("and 5 more")
    expect tab.has_text(css("dialog"), "The combined topic will have 105 posts")
    tab.click("Cancel")

    tab.click("Select #2")
    for _ in 0..2 { tab.click("Next page") }
    tab.click("Select #103")
    tab.click("Select all between")
    tab.click("Split…")
    expect tab.texts(css(".renumbering")) == List.filled_by(100, i => "#{i + 1} was #{i + 2}")
    expect tab.is_visible("and 2 more")
    tab.type("New topic's title", "Slugs")
    tab.click("Split off 102 posts")
    expect tab.texts(css("h1")) == ["Slugs"] and tab.is_visible("102 posts")
  })
}

test "a removed post is previewed, split off, counted and quoted as a placeholder" with test_tabs {
  play(() => {
    (ann, bo, mo) = (joined("ann"), joined("bo"), moderator("mo"))
    beans = write_topic(ann, "Beans", ["b1", "rude"])
    answer(ann, beans, 2, "b3")
    remove_post(mo, 2, "rude")
    tab = mo.open_tab("/t/{beans}")
    tab.click("Select #2")
    tab.click("Split…")
    expect tab.texts(css(".preview .excerpt")) == ["This post has been removed."]
    tab.type("New topic's title", "Slugs")
    tab.click("Split off 1 post")
    tab.visit("/history/1")
    expect tab.texts(css(".glimpse p")) == ["This post has been removed."]

    expect unread_counts(bo) == ["Beans 2", "Slugs 1"]
    expect bo.open_tab("/t/{beans}").texts(css(".quote"))
      == ["ann, #1 in Slugs: This post has been removed."]
  })
}

test "a move follows its destination through a merge, unless that's into the source"
    with test_tabs {
  play(() => {
    ann = joined("ann")
    beans = write_topic(ann, "Beans", ["b1", "b2"])
    (peas, kale) = (write_topic(ann, "Peas", ["p1"]), write_topic(ann, "Kale", ["k1"]))
    tab = moderator("mo").open_tab("/t/{beans}")
    tab.click("Select #2")
    tab.click("Move…")
    tab.type("Move to", "Peas")
    tab.click(css("[role=option]"))
    combined = each(kale, beans)
    merge_into(signed_in("admin"), peas, combined)
    wait(2s)
    tab.click("Move 1 post")

    entries = ann.open_tab("/history").texts(css(".entry-sentence"))
    if combined == kale {
      expect tab.texts(css("h1")) == ["Kale"] and linked_post(tab) == "#1 b2"
      expect entries
        == ["mo moved 1 post from Beans into Kale", "Admin merged the 1 post of Peas into Kale"]
    } else {
      expect tab.has_text(css("body"), "Those posts are already in that topic.")
      expect entries == ["Admin merged the 1 post of Peas into Beans"]
    }
  })
}
