import test_tabs { css }
import server/scenarios
import ./account { joined }
import ./helpers { merge_into, moderator, post_ids, split_off, write_topic }
import ./main { play }
import ./moderation

test "a member sees the board's history, and each topic's own" with scenarios, test_tabs {
  play(() => {
    (mo, tab) = (moderator("mo"), joined("bo").open_tab("/history"))
    expect tab.is_visible("Nothing has been rearranged yet.")
    beans = write_topic(mo, "Beans", ["b1", "s1", "s2", "s3"])
    slugs = split_off(mo, beans, [2, 3, 3], "Slugs")
    mo.send(Server.moderation.move(beans, post_ids([4]), slugs))
    merge_into(mo, write_topic(mo, "Peas", ["p1", "p2", "p3"]), beans)

    newest_first: List<Text> = [
      "mo merged the 3 posts of Peas into Beans",
      "mo moved 1 post from Beans into Slugs",
      "mo split 2 posts from Beans into Slugs",
    ]

    tab.reload()
    expect tab.texts(css(".move")) == newest_first
    tab.visit("/t/{slugs}")
    tab.click("Rearranged 2 times")
    expect tab.texts(css(".move")) == newest_first[1..]
  })
}
