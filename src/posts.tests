import test_tabs { css }
import server/scenarios { becomes_true, kill, start, wait }
import ./account { joined, signed_in }
import ./helpers {
  Tool, begin_edit, bodies_in, linked_post, mark_read, merge_into, moderator, numbered_posts,
  open_editor, remove_post, split_off, unread_counts, write_topic,
}
import ./main { play }
import ./moderation
import ./topic_page

with scenarios

test "a reply shows at once to its author and to others, but a blank is refused" with test_tabs {
  play(() => {
    ann = joined("ann")
    beans = write_topic(ann, "Beans", ["b1"])
    (reader, writer) = (ann.open_tab("/t/{beans}"), joined("bo").open_tab("/t/{beans}"))
    writer.type("Your reply", " ")
    writer.click("Post reply")
    expect writer.is_visible("Write something, in up to 10,000 characters.")
    writer.type("Your reply", "b2")
    writer.click("Post reply")
    expect linked_post(writer) == "#2 b2" and writer.value("Your reply") == ""
    expect becomes_true(5s, () => numbered_posts(reader) == ["#1 b1", "#2 b2"])
  })
}

test "a reply is posted once, whatever the network does" with test_tabs {
  play(() => {
    ann = joined("ann")
    beans = write_topic(ann, "Beans", ["b1"])
    tab = ann.open_tab("/t/{beans}")
    tab.type("Your reply", "b2")
    tab.set_network(each(:lost_request(1), :lost_reply(1), :repeat(5s)))
    tab.click("Post reply")
    wait(45s)
    expect bodies_in(ann, beans) == ["b1", "b2"]
  })
}

test "a reply is posted once, even if it's sent again after the server is killed" {
  play(() => {
    ann = joined("ann")
    beans = write_topic(ann, "Beans", ["b1"])
    same_call = ann.with_header("idempotency-key", "k1")
    _ = helpers.reply(same_call, beans, "b2")
    kill()
    start([])
    _ = helpers.reply(same_call, beans, "b2")
    expect bodies_in(ann, beans) == ["b1", "b2"]
  })
}

test "a reply that's half written when its topic is merged away is kept, and lands there"
    with test_tabs {
  play(() => {
    mo = moderator("mo")
    (beans, peas) = (write_topic(mo, "Beans", ["b1"]), write_topic(mo, "Peas", ["p1"]))
    tab = joined("bo").open_tab("/t/{peas}")
    tab.type("Your reply", "p2")
    merge_into(mo, peas, beans)
    wait(2s)
    expect tab.is_visible("“Peas” has been merged into this topic. Replies to it land here.")
    tab.click("Post reply")
    expect numbered_posts(tab) == ["#1 b1", "#2 p1", "#3 p2"]
  })
}

test "a half-written reply is still there after a press on a post's number" with test_tabs {
  play(() => {
    ann = joined("ann")
    tab = ann.open_tab("/t/{write_topic(ann, "Beans", ["b1"])}")
    tab.type("Your reply", "b2")
    tab.click("#1")
    expect tab.value("Your reply") == "b2"
  })
}

type Detour = post_number | first_unread | topic_list | reload
type Merger = nobody | someone_else | the_writer

test "no way round the board loses a half-written reply, even if its topic is merged away"
    with test_tabs {
  set_time_limit(2m)
  play(() => {
    (admin, mo) = (signed_in("admin"), moderator("mo"))
    (beans, peas) = (write_topic(admin, "Beans", ["b1"]), write_topic(admin, "Peas", ["p1"]))
    tab = mo.open_tab("/t/{peas}")
    tab.type("Your reply", "p2")
    detour = each(Detour.all)
    match each(Merger.all) {
      :nobody => {}
      :someone_else => merge_into(admin, peas, beans)
      :the_writer => {
        tab.click(Tool.merge.button)
        tab.type(Tool.merge.field, "Beans")
        tab.click(css("[role=option]"))
        tab.click(Tool.merge.confirm)
      }
    }

    wait(2s)
    match detour {
      :post_number => tab.click("#1")
      :first_unread => tab.click("First unread")
      :reload => tab.reload()
      :topic_list => {
        tab.click("Topics")
        tab.click(css(".latest[href='/p/2']"))
      }
    }

    if tab.value("Your reply") == "" { tab.click("Go back to it") }
    tab.click("Post reply")
    expect bodies_in(mo, peas).filter(body => body != "b1") == ["p1", "p2"]
    expect tab.value("Your reply") == ""
    tab.visit("/t/{beans}")
    expect not tab.is_visible("Go back to it")
  })
}

test "a reply that a merge overtakes on the network lands in the combined topic" with test_tabs {
  play(() => {
    mo = moderator("mo")
    (beans, peas) = (write_topic(mo, "Beans", ["b1"]), write_topic(mo, "Peas", ["p1"]))
    tab = joined("bo").open_tab("/t/{peas}")
    tab.type("Your reply", "p2")
    tab.set_network(:late_request(3s))
    tab.click("Post reply")
    merge_into(mo, peas, beans)
    expect bodies_in(mo, beans) == ["b1", "p1"]
    wait(20s)
    expect linked_post(tab) == "#3 p2" and bodies_in(mo, beans) == ["b1", "p1", "p2"]
  })
}

test "an author edits a post and removes it, and it keeps its number, link and marks"
    with test_tabs {
  play(() => {
    (ann, bo) = (joined("ann"), joined("bo"))
    tab = ann.open_tab("/t/{write_topic(ann, "Beans", ["b1", "b2"])}")
    mark_read(bo, [1])
    begin_edit(tab, 1, "better")
    tab.click("Save")
    expect numbered_posts(tab) == ["#1 better", "#2 b2"] and tab.has_text(css("#post-1"), "edited")

    tab.click("More for #1")
    tab.click("Remove")
    tab.click("Remove it")
    expect linked_post(bo.open_tab("/p/1")) == "#1 This post has been removed."
    expect unread_counts(bo) == ["Beans 1"]
    expect ann.send(Server.posts.update(PostId(1), Edit.of("better", "back"))) fails e
      and e.message == "That post has been removed."
  })
}

test "an edit and a renaming are sent to others just as they were typed" with test_tabs {
  play(() => {
    (ann, words) = (joined("ann"), "Sow in May.\n\nSlugs & snails  <beware>")
    beans = write_topic(ann, "Beans", ["b1"])
    author = ann.open_tab("/t/{beans}")
    begin_edit(author, 1, words)
    author.click("Save")

    tab = moderator("mo").open_tab("/t/{beans}")
    tab.click("Rename…")
    tab.type("Title", "Peas & beans")
    tab.click("Save")
    page = joined("bo").send(Server.topic_page.show(beans))
    expect page.posts[0].body == words and page.title == "Peas & beans"
  })
}

// Each is something that code might tidy, escape, fold or normalize.
const awkward_pieces: List<Text> = [
  " ", "  ", "\n", "\r\n", "\t", "&", "&amp;", "<b>", "\"", "'", "\\", "%20", "É", "e\u{301}", "ﬁ",
  "\u{a0}", "\u{200d}", "\u{0}", "🌱",
]

test "no words are changed by an edit or a renaming, wherever in them something awkward is" {
  play(() => {
    (mo, bo) = (moderator("mo"), joined("bo"))
    for piece in awkward_pieces {
      typed: Text = "{piece}Sow{piece}{piece}May{piece}"
      topic = write_topic(mo, "Beans", ["b1"])
      post = mo.send(Server.topic_page.show(topic)).post_ids[0]
      expect mo.send(Server.posts.update(post, Edit.of("b1", typed))) == typed
      expect mo.send(Server.moderation.rename(topic, Edit.of("Beans", typed))) == typed
      page = bo.send(Server.topic_page.show(topic))
      expect page.posts[0].body == typed and page.title == typed
    }
  })
}

test "a half-made edit outlasts a link or another page, but not Cancel" with test_tabs {
  play(() => {
    ann = joined("ann")
    tab = ann.open_tab("/t/{helpers.write_long_topic(ann, "Beans", 41)}")
    begin_edit(tab, 1, "better")
    tab.click(each("#2", "Next page"))
    expect tab.screen().contains("better")

    tab.back()
    open_editor(tab, 1)
    expect tab.value("Your post") == "better"
    tab.click("Cancel")
    expect not tab.screen().contains("better")
  })
}

test "each person is offered just what the server allows them" {
  play(() => {
    (ann, bo, mo) = (joined("ann"), joined("bo"), moderator("mo"))
    for (person, may_edit, may_remove) in [
      (copy ann, true, true),
      (bo, false, false),
      (mo, false, true),
    ] {
      topic = write_topic(ann, "Beans", ["b1"])
      post = copy person.send(Server.topic_page.show(topic)).posts[0]
      expect (post.may_edit, post.may_remove) == (may_edit, may_remove)
      expect may_edit != (person.send(Server.posts.update(post.id, Edit.of("b1", "b1"))) fails _)
      expect may_remove != (remove_post(person, Int(post.id), "b1") fails _)
    }
  })
}

test "a post isn't removed if its author has mended it since the moderator looked" {
  play(() => {
    ann = joined("ann")
    _ = write_topic(ann, "Beans", ["rude"])
    _ = ann.send(Server.posts.update(PostId(1), Edit.of("rude", "polite")))
    expect remove_post(moderator("mo"), 1, "rude") fails e and e.code == "changed_elsewhere"
  })
}

test "an answer keeps pointing at its post, even one that's split away as it's written"
    with test_tabs {
  play(() => {
    mo = moderator("mo")
    beans = write_topic(mo, "Beans", ["b1", "b2", "s1"])
    tab = joined("bo").open_tab("/t/{beans}")
    tab.click("Reply to #3")
    tab.type("Your reply", "Agreed")
    slugs = split_off(mo, beans, [3], "Slugs")
    wait(2s)
    tab.click("Post reply")
    expect linked_post(tab) == "#3 Agreed" and tab.texts(css(".quote")) == ["mo, #1 in Slugs: s1"]

    merge_into(mo, slugs, beans)
    wait(2s)
    tab.click("mo, #3: s1")
    expect linked_post(tab) == "#3 s1"
    expect mo.send(Server.posts.reply(beans, PostId(99), "Eh?")) fails e and e.kind is :not_found
  })
}

test "a post's addresses become links, and its HTML is shown as text" with test_tabs {
  play(() => {
    (ann, body) = (joined("ann"), "<b>See</b> https://app.example/p/1.")
    tab = ann.open_tab("/t/{write_topic(ann, "Beans", [body])}")
    expect numbered_posts(tab) == ["#1 {body}"]
    expect tab.attribute(css(".body a"), "href") == "https://app.example/p/1"
  })
}

test "a post whose marks of direction could disguise a link is still saved as typed"
    with test_tabs {
  play(() => {
    (ann, typed) = (joined("ann"), "Pay at \u{202e}http://evil.example/#/elpmaxe.knab//:sptth")
    tab = ann.open_tab("/t/{write_topic(ann, "Beans", ["b1"])}")
    tab.type("Your reply", typed)
    tab.click("Post reply")
    open_editor(tab, 2)
    expect tab.value("Your post") == typed
  })
}
