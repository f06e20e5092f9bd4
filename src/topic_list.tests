import test_tabs { BrowserTab, css, open_tab }
import server/scenarios { anonymous }
import ./account { join_by_form, joined }
import ./helpers { linked_post, reply, write_long_topic, write_topic }
import ./main { play }
import ./topics

with scenarios

fn titles(tab: BrowserTab) -> List<Text> { tab.texts(css(".topic-title")) }

test "a newcomer joins an empty board and starts its first topic" with test_tabs {
  play(() => {
    tab = open_tab("/")
    join_by_form(tab, "ann")
    expect tab.is_visible("There are no topics yet. Start the first one!")
    tab.click("New topic")
    tab.type("Title", " ")
    tab.type("First post", "When do you sow them?")
    tab.click("Start topic")
    expect tab.is_visible("Enter a title of up to 120 characters.")
    tab.type("Title", "Beans")
    tab.click("Start topic")
    tab.click("Topics")
    expect titles(tab) == ["Beans"] and tab.is_visible("Started by ann")
  })
}

test "the list has the latest topic first, and can be sorted and searched" with test_tabs {
  play(() => {
    ann = joined("ann")
    for title in ["Slugs", "broad beans", "Runner Beans"] {
      _ = ann.send(Server.topics.start(title, "Hi"))
    }

    tab = ann.open_tab("/")
    expect titles(tab) == ["Runner Beans", "broad beans", "Slugs"]
    tab.click("Topic")
    expect titles(tab) == ["broad beans", "Runner Beans", "Slugs"]
    tab.type("Find a topic", "BEAN")
    scenarios.wait(1s)
    expect titles(tab) == ["broad beans", "Runner Beans"]
  })
}

test "the list sorts by length, and says when nothing is unread" with test_tabs {
  play(() => {
    ann = joined("ann")
    for length in [2, 3, 1] { _ = write_long_topic(ann, "Of {length}", length) }
    tab = ann.open_tab("/?sort=-post_count")
    expect titles(tab) == ["Of 3", "Of 2", "Of 1"]
    tab.click("Unread (0)")
    expect tab.is_visible("You're all caught up.")
  })
}

test "a row says who started its topic, and who wrote last and when" with test_tabs {
  play(() => {
    (beans, bo) = (write_topic(joined("ann"), "Beans", ["b1"]), joined("bo"))
    scenarios.wait(3h)
    _ = reply(bo, beans, "b2")
    scenarios.wait(121m)
    tab = bo.open_tab("/")
    expect tab.is_visible("Started by ann") and tab.texts(css(".latest time")) == ["2 hours ago"]
    tab.click(css(".latest"))
    expect linked_post(tab) == "#2 b2"
    expect tab.has_text(css("#post-1"), "9:00") and tab.has_text(css("#post-2"), "12:00")
  })
}

test "the second page starts where the first one ends" {
  play(() => {
    ann = joined("ann")
    for title in ["A", "B", "C"] { _ = ann.send(Server.topics.start(title, "Hi")) }
    second = ann.send(Server.topic_list.list(Query { page: 2, page_size: 2 }))
    expect second.total == 3 and second.rows.map(row => row.title) == ["A"]
  })
}

test "a visitor can't see the list or start a topic" {
  play(() => {
    expect anonymous().send(Server.topic_list.list(Query {})) fails e and e.kind is :signed_out
    expect anonymous().send(Server.topics.start("Beans", "Hi")) fails e and e.kind is :signed_out
  })
}
