import test_tabs { BrowserTab, css }
import server/scenarios { anonymous, kill, start, wait }
import ./account { joined, signed_in }
import ./helpers {
  bodies_in, linked_post, mark_read, merge_into, merge_plan, moderator, move_to, rename_topic,
  reply, split_off, unread_counts, write_long_topic, write_topic,
}
import ./journals
import ./main { play, play_on }
import ./moderation

with scenarios, test_tabs

test "a member sees the board's history, and each topic's own" {
  play(() => {
    (mo, tab) = (moderator("mo"), joined("bo").open_tab("/history"))
    expect tab.is_visible("Nothing has been rearranged yet.")
    beans = write_topic(mo, "Beans", ["b1", "s1", "s2", "s3"])
    slugs = split_off(mo, beans, [2, 3, 3], "Slugs")
    move_to(mo, beans, [4], slugs)
    merge_into(mo, write_topic(mo, "Peas", ["p1", "p2", "p3"]), beans)

    newest_first: List<Text> = [
      "mo merged the 3 posts of Peas into Beans",
      "mo moved 1 post from Beans into Slugs",
      "mo split 2 posts from Beans into Slugs",
    ]

    tab.reload()
    expect tab.texts(css(".entry-sentence")) == newest_first
    tab.visit("/t/{slugs}")
    tab.click("Rearranged 2 times")
    expect tab.texts(css(".entry-sentence")) == newest_first[1..]
  })
}

test "History has 50 entries to a page, and a topic lists its latest 50" {
  set_time_limit(2m)
  play(() => {
    (beans, mo) = (write_long_topic(joined("ann"), "Beans", 52), moderator("mo"))
    for post in 2..=52 { _ = split_off(mo, beans, [post], "Part {post}") }
    (links, latest) = (css(".entry-details a"), List.filled_by(50, i => "Entry {51 - i}"))
    tab = joined("bo").open_tab("/history")
    expect tab.texts(links) == latest and not tab.is_visible("Newest")
    tab.click("Older")
    expect tab.texts(links) == ["Entry 1"] and not tab.is_visible("Older")
    tab.click("Newest")
    expect tab.texts(links) == latest

    tab.visit("/t/{beans}")
    tab.click("Rearranged 51 times")
    expect tab.texts(links) == latest
  })
}

test "a member opens an entry, and sees where its posts are now" {
  play(() => {
    mo = moderator("mo")
    beans = write_topic(mo, "Beans", ["b1", "s1", "b2", "s2"])
    slugs = split_off(mo, beans, [4, 2], "Slugs")
    move_to(mo, slugs, [4], beans)
    _ = reply(mo, slugs, "s3")
    tab = joined("bo").open_tab("/history")
    tab.click("Entry 1")
    expect tab.texts(css(".entry-sentence")) == ["mo split 2 posts from Beans into Slugs"]
    expect tab.texts(css(".glimpse :is(a, p)")) == ["#1 in Slugs", "s1", "#3 in Beans", "s2"]
    tab.click("#3 in Beans")
    expect linked_post(tab) == "#3 s2"

    tab.visit("/history/3")
    expect tab.is_visible("There's no such entry in the history.")
    expect anonymous().send(Server.history.open(1)) fails e and e.kind is :signed_out
  })
}

test "an entry shows its first 100 posts" {
  play(() => {
    mo = moderator("mo")
    peas = write_long_topic(mo, "Peas", 102)
    merge_into(mo, peas, write_topic(mo, "Beans", ["b1"]))
    tab = mo.open_tab("/history/1")
    expect tab.texts(css(".glimpse p")) == List.filled_by(100, i => "p{i + 1}")
    expect tab.is_visible("and 2 more")
  })
}

test "an entry from an earlier release says that its posts weren't recorded" {
  play_on(journals.unrecorded_merge, () => {
    tab = moderator("mo").open_tab("/history")
    expect tab.texts(css(".entry-sentence")) == ["Admin merged the 1 post of Mangetout into Peas"]
    expect tab.has_text(css(".entry-details"), "Its posts weren't recorded.")
    expect not tab.is_visible("Undo entry 1")
    tab.click("Entry 1")
    expect tab.count(css(".glimpse")) == 0 and tab.has_text(css("main"), "can't be undone")
  })
}

fn hide_by_menu(tab: BrowserTab, id: Int, item: Str, answer: Str = "Hide it") {
  tab.click("Hide a title in entry {id}")
  tab.click(item)
  tab.click(answer)
}

test "a title that's hidden after a merge is never sent again, and its address still works" {
  play(() => {
    (admin, ann, bo, mo) = (signed_in("admin"), joined("ann"), joined("bo"), moderator("mo"))
    beans = write_topic(ann, "Beans", ["b1"])
    abusive = write_topic(ann, "Call bo on 555 0100", ["c1", "c2", "s1"])
    mark_read(bo, [3])
    slugs = split_off(mo, abusive, [4], "Slugs")
    merge_into(mo, abusive, beans)
    hide_by_menu(mo.open_tab("/history"), 2, "Hide “Call bo on 555 0100” (source)")
    if each(false, true) {
      kill()
      start([])
    }

    merged = "mo merged the 2 posts of (title hidden) into Beans"
    split = "mo split 1 post from (title hidden) into Slugs"
    for reader in [copy bo, admin] {
      tab = reader.open_tab("/history")
      expect tab.texts(css(".entry-sentence")) == [merged, split]
      tab.click(css("li:first-child .entry-sentence a", text: "(title hidden)"))
      expect tab.address() == "/t/{abusive}" and tab.texts(css("h1")) == ["Beans"]
      expect tab.is_visible(
        "“(title hidden)” has been merged into this topic. Replies to it land here."
      )
      tab.click("Rearranged 1 time")
      expect tab.texts(css(".entry-sentence")) == [merged]
      for address in ["/t/{slugs}", "/", "/search?words=1"] { tab.visit(address) }
      expect tab.received_text().contains("Slugs") and not tab.received_text().contains("555 0100")
    }

    expect bo.open_tab("/t/{abusive}").has_text(css(".reading-bar"), "2 unread of 3")
    _ = reply(bo, abusive, "b2")
    expect bodies_in(bo, beans) == ["b1", "c1", "c2", "b2"]
  })
}

test "a title is hidden only once it's renamed, and only as that topic's" {
  play(() => {
    mo = moderator("mo")
    merge_into(mo, write_topic(mo, "Rude", ["other"]), write_topic(mo, "Beans", ["b1"]))
    rude = write_topic(mo, "Rude", ["r1", "r2", "r3"])
    slugs = split_off(mo, rude, [5], "Slugs")
    tab = mo.open_tab("/history")
    hide_by_menu(tab, 2, "Hide “Rude” (source)")
    expect tab.has_text(css("body"), "Rename the topic first")

    rename_topic(mo, rude, "Rude", "Peas")
    move_to(mo, rude, [4], slugs)
    wait(2s)
    hide_by_menu(tab, 2, "Hide “Rude” (source)", answer: "Cancel")
    expect tab.texts(css(".entry-sentence"))[1] == "mo split 1 post from Rude into Slugs"

    // This tab goes offline, so it still offers the title once it has been hidden.
    stale = signed_in("admin").open_tab("/history")
    stale.click("Hide a title in entry 2")
    stale.click("Hide “Rude” (source)")
    stale.set_network(:offline)
    hide_by_menu(tab, 2, "Hide “Rude” (source)")
    newest_first: List<Text> = [
      "mo moved 1 post from Peas into Slugs",
      "mo split 1 post from (title hidden) into Slugs",
      "mo merged the 1 post of Rude into Beans",
    ]

    expect tab.texts(css(".entry-sentence")) == newest_first
    stale.set_network(:ok)
    stale.click("Hide it")
    wait(5s)
    expect stale.texts(css(".entry-sentence")) == newest_first
  })
}

test "hiding isn't a rearrangement, and a member can't do it" {
  play(() => {
    (bo, mo) = (joined("bo"), moderator("mo"))
    (beans, peas) = (write_topic(mo, "Beans", ["b1"]), write_topic(mo, "Peas", ["p1"]))
    merge_into(mo, write_topic(mo, "Rude", ["r1"]), beans)
    (tab, plan) = (bo.open_tab("/t/{beans}"), merge_plan(mo, peas, beans))
    hide_by_menu(mo.open_tab("/history"), 1, "Hide “Rude” (source)")
    wait(2s)
    tab.click("Mark all read")
    expect unread_counts(bo) == ["Beans 0", "Peas 1"] and tab.is_visible("Rearranged 1 time")
    mo.send(Server.moderation.merge(plan))

    tab.visit("/history")
    expect tab.count(css(".entry-sentence")) == 2 and tab.count(css("main button")) == 0
    hiding = Server.moderation.hide_title(2, :source)
    expect bo.send(hiding) fails e and e.kind is :forbidden
    expect anonymous().send(hiding) fails e and e.kind is :signed_out
  })
}

test "the longest title fits on a phone while it's being hidden" {
  play(() => {
    (mo, word) = (moderator("mo"), "w".repeat(120))
    merge_into(mo, write_topic(mo, word, ["w1"]), write_topic(mo, "Beans", ["b1"]))
    tab = mo.open_tab("/history")
    tab.resize(390, 800)
    tab.click("Hide a title in entry 1")
    expect not tab.overflows_horizontally(css("[role=menu]"))
    tab.click("Hide “{word}” (source)")
    expect not tab.overflows_horizontally(css("dialog[open]"))
  })
}

test "a hidden title stays so if its topic takes it again, and is then rearranged" {
  play(() => {
    mo = moderator("mo")
    beans = write_topic(mo, "Beans", ["b1", "r1"])
    rude = split_off(mo, beans, [2], "Rude")
    rename_topic(mo, rude, "Rude", "Peas")
    tab = mo.open_tab("/history")
    hide_by_menu(tab, 1, "Hide “Rude” (destination)")
    rename_topic(mo, rude, "Peas", "Rude")
    expect unread_counts(mo) == ["Beans 0", "Rude 0"]

    merge_into(mo, rude, beans)
    tab.visit("/t/{rude}")
    tab.click("Rearranged 2 times")
    expect tab.count(css(".entry-sentence a", text: "(title hidden)")) == 2
    expect not tab.screen().contains("Rude")
  })
}
