// Choosing a topic in Move and Merge, while the matches are slow to come.
import test_tabs { BrowserTab, css }
import server/scenarios { TestClient, wait }
import ../share/ids { TopicId }
import ./helpers { Tool, bodies_in, moderator, pickers, write_topic }
import ./main { play }

with scenarios, test_tabs

// Opens the tool on Beans, with its second post selected. Slugs has the latest post.
fn open_tool(mo: TestClient, tool: Tool) -> (BrowserTab, TopicId) {
  (beans, kale) = (write_topic(mo, "Beans", ["b1", "b2"]), write_topic(mo, "Kale", ["k1"]))
  _ = write_topic(mo, "Slugs", ["s1"])
  tab = mo.open_tab("/t/{beans}")
  tab.click("Select #2")
  tab.click(tool.button)
  (tab, kale)
}

fn has_chosen(tab: BrowserTab, tool: Tool) -> Bool {
  tab.is_visible(tool.confirm) and tab.is_enabled(tool.confirm)
}

test "Enter chooses nothing until the matches have come, and then the first of them" {
  play(() => {
    (mo, tool) = (moderator("mo"), each(pickers))
    (tab, kale) = open_tool(mo, tool)
    tab.set_network(:late_reply(250ms), only: "Kale")
    tab.paste(tool.field, "Kale")
    tab.press("enter")
    wait(1s)
    expect tab.value(tool.field) == "Kale" and not has_chosen(tab, tool)
    expect tab.count(css(".preview")) == 0

    tab.press("enter")
    tab.click(tool.confirm)
    expect bodies_in(mo, kale) == if tool is :move { ["b2", "k1"] } else { ["b1", "b2", "k1"] }
  })
}

test "Enter only ever chooses a match for what's in the field, whatever was listed before" {
  set_time_limit(3m)
  play(() => {
    tool = each(pickers)
    (tab, _) = open_tool(moderator("mo"), tool)
    searches: [(Str, Str?)] = [("ale", "Kale"), ("lug", "Slugs"), ("Weeds", none)]
    for earlier in ["l", "Slugs", "Kale", "zzz"] {
      for (typed, title) in searches {
        for keys in [["enter", "enter"], ["down", "enter"]] {
          tab.type(tool.field, earlier)
          tab.press("ctrl+a")
          tab.set_network(:late_reply(2s), only: "topic_list/list")
          tab.paste(tool.field, typed)
          for key in keys { tab.press(key) }
          wait(3s)
          expect tab.value(tool.field) == typed and not has_chosen(tab, tool)

          // If the arrow chose a topic that has now left the list, none is highlighted.
          if keys.has("down") { tab.press("down") }
          tab.press("enter")
          expect tab.value(tool.field) == (title else typed)
          expect has_chosen(tab, tool) == (title is not none)
        }
      }
    }
  })
}

test "a topic that's still listed can be clicked before the matches have come" {
  play(() => {
    (tab, _) = open_tool(moderator("mo"), :move)
    tab.set_network(:late_reply(2s), only: "topic_list/list")
    tab.paste("Move to", "Ka")
    tab.click(css("[role=option]", showing: "Kale"))
    expect tab.value("Move to") == "Kale" and has_chosen(tab, :move)
  })
}
