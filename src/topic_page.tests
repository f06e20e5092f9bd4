import test_tabs { css, open_tab }
import server/scenarios
import ./account { joined, sign_in_by_form }
import ./helpers {
  answer, linked_post, moderator, numbered_posts, reply, split_off, write_long_topic, write_topic,
}
import ./main { play }

with scenarios, test_tabs

test "a topic shows its own posts, numbered from 1, with their authors" {
  play(() => {
    (ann, bo) = (joined("ann"), joined("bo"))
    slugs = write_topic(ann, "Slugs", ["s1"])
    beans = write_topic(ann, "Beans", ["b1"])
    _ = (reply(ann, slugs, "s2"), reply(bo, beans, "b2"))
    tab = ann.open_tab("/")
    expect tab.texts(css(".latest-author")) == ["bo", "ann"]
    tab.click("Beans")
    expect numbered_posts(tab) == ["#1 b1", "#2 b2"]
    expect tab.texts(css(".post .author")) == ["ann", "bo"]
    expect tab.attribute("#2", "href") == "/p/4"
  })
}

test "a long topic is in pages, and a post's link opens the right one" {
  play(() => {
    ann = joined("ann")
    tab = ann.open_tab("/t/{write_long_topic(ann, "Beans", 42)}")
    expect numbered_posts(tab).size == 40 and tab.is_visible("42 posts")
    tab.click("Next page")
    expect numbered_posts(tab) == ["#41 p41", "#42 p42"]
    tab.click("Earlier posts")
    expect numbered_posts(tab).last() == "#40 p40"
    for number in [40, 41] {
      tab.visit("/p/{number}")
      expect linked_post(tab) == "#{number} p{number}"
    }

    tab.visit("/t/1?page=99")
    expect numbered_posts(tab) == ["#41 p41", "#42 p42"]
    tab.visit("/t/1?page=-1")
    expect numbered_posts(tab)[0] == "#1 p1"
  })
}

test "a copied link leads someone else to the post, once they've signed in" {
  play(() => {
    (ann, _) = (joined("ann"), joined("bo"))
    _ = write_topic(ann, "Slugs", ["s1"])
    tab = ann.open_tab("/t/{write_topic(ann, "Beans", ["b1", "b2"])}")
    tab.click("More for #2")
    tab.click("Copy link")
    expect tab.copied() is some(link) and link.ends_with("/p/3")

    visitor = open_tab("/p/3", browser: "phone")
    expect not visitor.is_visible("b2")
    sign_in_by_form(visitor, "bo", "a-password")
    expect linked_post(visitor) == "#2 b2"
  })
}

test "a link to nothing says so" {
  play(() => {
    tab = joined("ann").open_tab("/p/7")
    expect tab.is_visible("There's no such post.")
    tab.visit("/t/7")
    expect tab.is_visible("There's no such topic.")
  })
}

test "long words don't push any screen wider than a phone" {
  play(() => {
    (mo, word) = (moderator("mo"), "w".repeat(120))
    _ = split_off(mo, write_topic(mo, word, [word, word]), [2], word)
    answer(mo, TopicId(1), 2, word)
    tab = mo.open_tab("/")
    tab.resize(390, 800)
    for address in ["/", "/t/1?post=2", "/history", "/search?words=w"] {
      tab.visit(address)
      expect not tab.overflows_horizontally(css("html"))
    }
  })
}

test "a half-written reply stays while its author looks back at another page" {
  play(() => {
    ann = joined("ann")
    tab = ann.open_tab("/t/{write_long_topic(ann, "Beans", 41)}?page=2")
    tab.type("Your reply", "p42")
    tab.click("Earlier posts")
    tab.click("Post reply")
    expect linked_post(tab) == "#42 p42"
  })
}

test "random presses by a moderator never break the page" {
  set_time_limit(5m)
  play(() => {
    (ann, mo) = (joined("ann"), moderator("mo"))
    _ = (write_long_topic(ann, "Beans", 6), write_long_topic(ann, "Peas", 3))
    tab = mo.open_tab("/t/1")
    simulate(only: [], () => tab.run_random_steps(40))
  })
}
