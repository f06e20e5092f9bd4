import test_tabs { BrowserTab, css, open_tab }
import server/scenarios { TestClient, anonymous, kill, start }
import ./account { join_by_form, joined, signed_in }
import ./helpers {
  find_topics, linked_post, mark_read, merge_into, moderator, pickers, rename_topic, reply,
  split_off, undo_entry, write_long_topic, write_topic,
}
import ./journals
import ./main { play, play_on }
import ./moderation
import ./topics

with scenarios

fn titles(tab: BrowserTab) -> List<Text> { tab.texts(css(".topic-title")) }

test "a newcomer joins an empty board and starts its first topic" with test_tabs {
  play(() => {
    tab = open_tab("/")
    join_by_form(tab, "ann")
    expect tab.is_visible("There are no topics yet. Start the first one!")
    tab.click("New topic")
    tab.type("Title", " ")
    tab.type("First post", "When do you sow them?")
    tab.click("Start topic")
    expect tab.is_visible("Enter a title of up to 120 characters.")
    tab.type("Title", "Beans")
    tab.click("Start topic")
    tab.click("Topics")
    expect titles(tab) == ["Beans"] and tab.is_visible("Started by ann")
  })
}

test "the list has the latest topic first, and can be sorted and searched" with test_tabs {
  play(() => {
    ann = joined("ann")
    for title in ["Slugs", "broad beans", "Runner Beans"] {
      _ = ann.send(Server.topics.start(title, "Hi"))
    }

    tab = ann.open_tab("/")
    expect titles(tab) == ["Runner Beans", "broad beans", "Slugs"]
    tab.click("Topic")
    expect titles(tab) == ["broad beans", "Runner Beans", "Slugs"]
    tab.type("Find a topic", "BEAN")
    scenarios.wait(1s)
    expect titles(tab) == ["broad beans", "Runner Beans"]
  })
}

test "the list sorts by length, and says when nothing is unread" with test_tabs {
  play(() => {
    ann = joined("ann")
    for length in [2, 3, 1] { _ = write_long_topic(ann, "Of {length}", length) }
    tab = ann.open_tab("/?sort=-post_count")
    expect titles(tab) == ["Of 3", "Of 2", "Of 1"]
    tab.click("Unread (0)")
    expect tab.is_visible("You're all caught up.")
  })
}

test "a row says who started its topic, and who wrote last and when" with test_tabs {
  play(() => {
    (beans, bo) = (write_topic(joined("ann"), "Beans", ["b1"]), joined("bo"))
    scenarios.wait(3h)
    _ = reply(bo, beans, "b2")
    scenarios.wait(121m)
    tab = bo.open_tab("/")
    expect tab.is_visible("Started by ann") and tab.texts(css(".latest time")) == ["2 hours ago"]
    tab.click(css(".latest"))
    expect linked_post(tab) == "#2 b2"
    expect tab.has_text(css("#post-1"), "9:00") and tab.has_text(css("#post-2"), "12:00")
  })
}

test "the second page starts where the first one ends" {
  play(() => {
    ann = joined("ann")
    for title in ["A", "B", "C"] { _ = ann.send(Server.topics.start(title, "Hi")) }
    second = ann.send(Server.topic_list.list(Query { page: 2, page_size: 2 }))
    expect second.total == 3 and second.rows.map(row => row.title) == ["A"]
  })
}

test "a visitor can't see the list or start a topic" {
  play(() => {
    expect anonymous().send(Server.topic_list.list(Query {})) fails e and e.kind is :signed_out
    expect anonymous().send(Server.topics.start("Beans", "Hi")) fails e and e.kind is :signed_out
  })
}

// ## Finding a merged topic by its old title

test "a merged topic's title finds the combined topic's usual row, on both tabs" with test_tabs {
  play(() => {
    (ann, bo, mo) = (joined("ann"), joined("bo"), moderator("mo"))
    (beans, peas) = (write_topic(ann, "Beans", ["p1"]), write_topic(ann, "Peas", ["p2"]))
    _ = reply(ann, beans, "p3")
    mark_read(bo, [1])
    merge_into(mo, peas, beans)
    tab = bo.open_tab("/")
    expect find_topics(tab, "beans") == ["Beans"] and find_topics(tab, "") == ["Beans"]
    expect find_topics(tab, "PEA") == ["Beans", "Includes “Peas”"]
    expect tab.texts(css(".post-count")) == ["3"]
    tab.click("Unread (2)")
    expect find_topics(tab, "pea") == ["Beans", "Includes “Peas”"]
    tab.click("2 unread in Beans")
    expect linked_post(tab) == "#2 p2"

    tab.click("Mark all read")
    tab.visit("/")
    expect find_topics(tab, "pea") == ["Beans", "Includes “Peas”"]
    tab.click("Unread (0)")
    expect find_topics(tab, "pea") == []
  })
}

test "an old title follows its address through merges, a restart and an undo" with test_tabs {
  play(() => {
    (ann, bo, mo) = (joined("ann"), joined("bo"), moderator("mo"))
    (mangetout, peas) = (write_topic(ann, "Mangetout", ["p1"]), write_topic(ann, "Peas", ["p2"]))
    beans = write_topic(ann, "Beans", ["p3"])
    merge_into(mo, mangetout, peas)
    merge_into(mo, peas, beans)
    expect find_topics(bo.open_tab("/"), "mangetout") == ["Beans", "Includes “Mangetout”"]
    kill()
    start([])
    tab = bo.open_tab("/")
    expect find_topics(tab, "mangetout") == ["Beans", "Includes “Mangetout”"]

    undo_entry(mo, 2)
    expect find_topics(tab, "peas") == ["Peas"]
    expect find_topics(tab, "mangetout") == ["Peas", "Includes “Mangetout”"]
  })
}

test "the words must be in one title, and a row names the first topic started" with test_tabs {
  play(() => {
    (ann, mo) = (joined("ann"), moderator("mo"))
    (early, late) = (write_topic(ann, "Early peas", ["p1"]), write_topic(ann, "Late peas", ["p2"]))
    beans = write_topic(ann, "Beans", ["p3"])
    _ = write_topic(ann, "Pea soup", ["p4"])
    for source in [late, early] { merge_into(mo, source, beans) }
    tab = joined("bo").open_tab("/")
    expect find_topics(tab, "pea") == ["Pea soup", "Beans", "Includes “Early peas”"]
    tab.click("Topic")
    expect find_topics(tab, "pea") == ["Beans", "Includes “Early peas”", "Pea soup"]
    expect find_topics(tab, "peas late") == ["Beans", "Includes “Late peas”"]
    expect find_topics(tab, "early late") == [] and find_topics(tab, "beans peas") == []
    expect find_topics(tab, "LÂTE") == ["Beans", "Includes “Late peas”"]
  })
}

test "a split's new topic counts as merged once the split is undone" with test_tabs {
  play(() => {
    mo = moderator("mo")
    _ = split_off(mo, write_topic(joined("ann"), "Beans", ["p1", "p2"]), [2], "Slugs")
    tab = joined("bo").open_tab("/")
    expect find_topics(tab, "slugs") == ["Slugs"] and find_topics(tab, "beans") == ["Beans"]
    undo_entry(mo, 1)
    expect find_topics(tab, "slugs") == ["Beans", "Includes “Slugs”"]
  })
}

test "only a merged topic's last title counts, and not in Merge or Move" with test_tabs {
  play(() => {
    (ann, mo) = (joined("ann"), moderator("mo"))
    (beans, peas) = (write_topic(ann, "Beans", ["p1"]), write_topic(ann, "Peas", ["p2"]))
    kale = write_topic(ann, "Kale", ["p3", "p4"])
    rename_topic(mo, peas, "Peas", "Pods")
    merge_into(mo, peas, beans)
    tab = joined("bo").open_tab("/")
    expect find_topics(tab, "peas") == []
      and find_topics(tab, "pods") == ["Beans", "Includes “Pods”"]

    picker = mo.open_tab("/t/{kale}")
    picker.click("Select #1")
    tool = each(pickers)
    picker.click(tool.button)
    picker.type(tool.field, "beans")
    expect picker.texts(css("[role=option]")) == ["Beans (2 posts)"]
    picker.type(tool.field, "pods")
    expect picker.texts(css("[role=option]")) == []

    rename_topic(mo, beans, "Beans", "Beans and pods")
    expect find_topics(tab, "pods") == ["Beans and pods"]
  })
}

test "topics that are found by merged titles are paged, and fit on a phone" with test_tabs {
  set_time_limit(2m)
  play(() => {
    (ann, mo) = (joined("ann"), moderator("mo"))
    beds = List.filled_by(30, i => write_topic(ann, "Bed {i + 1}", ["Dug"]))
    for bed in beds + beds { merge_into(mo, write_topic(ann, "Weeds", ["Hoed"]), bed) }
    rows = List.filled_by(30, i => 30 - i).flat_map(n => ["Bed {n}", "Includes “Weeds”"])
    tab = joined("bo").open_tab("/")
    expect find_topics(tab, "weeds") == rows[..50]
    tab.click("Next page")
    expect tab.texts(css(".topic-title, .includes")) == rows[50..]

    thistle = "thistle{"x".repeat(113)}"
    merge_into(mo, write_topic(ann, thistle, ["Ouch"]), beds[0])
    tab.resize(390, 800)
    expect find_topics(tab, "thistle") == ["Bed 1", "Includes “{thistle}”"]
    for part in ["html", "main", "table", ":has(> table)"] {
      expect not tab.overflows_horizontally(css(part))
    }
  })
}

test "a merge that an earlier release saved counts too" with test_tabs {
  play_on(journals.unrecorded_merge, () => {
    expect find_topics(joined("bo").open_tab("/"), "mangetout") == ["Peas", "Includes “Mangetout”"]
  })
}

test "a hidden title finds nothing, and another topic's with the same words does" with test_tabs {
  play(() => {
    mo = moderator("mo")
    beans = write_topic(mo, "Beans", ["p1"])
    for title in ["Call bo on 555 0100", "Call for seeds", "Call for seeds"] {
      merge_into(mo, write_topic(mo, title, ["Hi"]), beans)
    }

    expect find_topics(mo.open_tab("/"), "call") == ["Beans", "Includes “Call bo on 555 0100”"]
    for id in [1, 2] { mo.send(Server.moderation.hide_title(id, :source)) }
    tab = each(joined("bo"), signed_in("admin")).open_tab("/")
    expect find_topics(tab, "555") == [] and find_topics(tab, "hidden") == []
    expect find_topics(tab, "call") == ["Beans", "Includes “Call for seeds”"]
    expect not tab.received_text().contains("0100")
    mo.send(Server.moderation.hide_title(3, :source))
    scenarios.wait(5s)
    expect titles(tab) == []
  })
}

test "a hidden title that's taken again finds its topic only until that's merged" with test_tabs {
  play(() => {
    mo = moderator("mo")
    beans = write_topic(mo, "Beans", ["p1", "p2"])
    rude = split_off(mo, beans, [2], "Rude")
    rename_topic(mo, rude, "Rude", "Peas")
    mo.send(Server.moderation.hide_title(1, :target))
    rename_topic(mo, rude, "Peas", "Rude")
    expect find_topics(mo.open_tab("/"), "rude") == ["Rude"]
    if each(false, true) { undo_entry(mo, 1) } else { merge_into(mo, rude, beans) }
    expect find_topics(mo.open_tab("/"), "rude") == []
  })
}
