import test_tabs { css }
import server/scenarios
import ./account { joined }
import ./helpers {
  linked_post, mark_read, moderator, remove_post, split_off, write_long_topic, write_topic,
}
import ./main { play }

with scenarios, test_tabs

test "a search finds posts where they are now, and not those that were removed" {
  play(() => {
    (mo, bo) = (moderator("mo"), joined("bo"))
    beans = write_topic(mo, "Beans", ["beer", "Beer traps", "a trap of beer", "beer trap, rudely"])
    _ = split_off(mo, beans, [3], "Slugs")
    remove_post(mo, 4, "beer trap, rudely")
    mark_read(bo, [2])

    tab = bo.open_tab("/search?words=kale")
    expect tab.is_visible("No posts were found.")
    tab.type("Words to find", "TRAP beer")
    tab.click("Find posts")
    expect tab.texts(css(".glimpse a, .list .badge"))
      == ["#1 in Slugs", "Moderator", "Unread", "#2 in Beans", "Moderator"]
    tab.click("#1 in Slugs")
    expect linked_post(tab) == "#1 a trap of beer"
  })
}

test "a search of older posts starts where the first one stopped" {
  play(() => {
    ann = joined("ann")
    _ = write_long_topic(ann, "Beans", 32)
    tab = ann.open_tab("/search?words=p")
    expect tab.texts(css(".glimpse p")).last() == "p3"
    tab.click("Search older posts")
    expect tab.texts(css(".glimpse p")) == ["p2", "p1"] and not tab.is_visible("Search older posts")
  })
}

test "searching again for the same words finds a post that has been written since" {
  play(() => {
    ann = joined("ann")
    tab = ann.open_tab("/search?words=kale")
    _ = write_topic(ann, "Greens", ["kale"])
    tab.click("Find posts")
    expect tab.texts(css(".glimpse a")) == ["#1 in Greens"]
  })
}

type Since = a_split | a_removal | a_failed_search

test "Find posts always gives what a new tab would" {
  play(() => {
    mo = moderator("mo")
    beans = write_topic(mo, "Beans", ["b1", "kale"])
    (tab, since) = (mo.open_tab("/search"), each(Since.all))
    if since is :a_failed_search { tab.set_network(:offline) }
    tab.type("Words to find", "kale")
    tab.click("Find posts")
    scenarios.wait(1m)
    match since {
      :a_split => _ = split_off(mo, beans, [2], "Greens")
      :a_removal => remove_post(mo, 2, "kale")
      :a_failed_search => tab.set_network(:ok)
    }

    tab.click("Find posts")
    expect tab.texts(css(".glimpse")) == mo.open_tab("/search?words=kale").texts(css(".glimpse"))
  })
}

test "a wide space or a no-break space separates the words of either search" {
  play(() => {
    ann = joined("ann")
    _ = write_topic(ann, "東京の豆", ["東京の豆"])
    words: Text = "東京{each("\u{3000}", "\u{a0}")}豆"
    tab = ann.open_tab("/search")
    tab.type("Words to find", words)
    tab.click("Find posts")
    expect tab.texts(css(".glimpse p")) == ["東京の豆"]

    tab.click("Topics")
    tab.type("Find a topic", words)
    scenarios.wait(1s)
    expect tab.texts(css(".topic-title")) == ["東京の豆"]
  })
}
