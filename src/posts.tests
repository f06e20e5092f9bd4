import test_tabs
import server/scenarios { becomes_true, kill, start, wait }
import ./account { joined }
import ./helpers { bodies_in, linked_post, numbered_posts, write_topic }
import ./main { play }

with scenarios

test "a reply shows at once to its author and to others, but a blank is refused" with test_tabs {
  play(() => {
    ann = joined("ann")
    beans = write_topic(ann, "Beans", ["b1"])
    (reader, writer) = (ann.open_tab("/t/{beans}"), joined("bo").open_tab("/t/{beans}"))
    writer.type("Your reply", " ")
    writer.click("Post reply")
    expect writer.is_visible("Write something, in up to 10,000 characters.")
    writer.type("Your reply", "b2")
    writer.click("Post reply")
    expect linked_post(writer) == "#2 b2" and writer.value("Your reply") == ""
    expect becomes_true(5s, () => numbered_posts(reader) == ["#1 b1", "#2 b2"])
  })
}

test "a reply is posted once, whatever the network does" with test_tabs {
  play(() => {
    ann = joined("ann")
    beans = write_topic(ann, "Beans", ["b1"])
    tab = ann.open_tab("/t/{beans}")
    tab.type("Your reply", "b2")
    tab.set_network(each(:lost_request(1), :lost_reply(1), :repeat(5s)))
    tab.click("Post reply")
    wait(45s)
    expect bodies_in(ann, beans) == ["b1", "b2"]
  })
}

test "a reply is posted once, even if it's sent again after the server is killed" {
  play(() => {
    ann = joined("ann")
    beans = write_topic(ann, "Beans", ["b1"])
    same_call = ann.with_header("idempotency-key", "k1")
    _ = helpers.reply(same_call, beans, "b2")
    kill()
    start([])
    _ = helpers.reply(same_call, beans, "b2")
    expect bodies_in(ann, beans) == ["b1", "b2"]
  })
}
