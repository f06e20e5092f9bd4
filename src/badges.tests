import test_tabs { BrowserTab, css }
import server/scenarios { wait }
import ./account { joined, joined_as, signed_in }
import ./helpers { moderator, reply, write_topic }
import ./main { play }
import ./people { id_of }

with scenarios, test_tabs

// The badge on each post or search result, from the top, with "" for one that has none.
fn badges_shown(tab: BrowserTab) -> List<Text> {
  rows = ":is(.posts, main > .list) > li"
  List.filled_by(tab.count(css(rows)), i => {
    tab.texts(css("{rows}:nth-child({i + 1}) .role-badge")).join(" ")
  })
}

test "the admin's and a moderator's posts have badges, and those of look-alikes have none" {
  play(() => {
    notice = write_topic(signed_in("admin"), "Notice", ["hello"])
    for author in [
      moderator("mo"),
      joined_as("al", "\u{410}dmin"),
      joined_as("cy", "Cy Moderator"),
    ] {
      _ = reply(author, notice, "hello")
    }

    tab = joined("bo").open_tab("/t/{notice}")
    expect tab.texts(css(".post .author")) == ["Admin", "mo", "\u{410}dmin", "Cy Moderator"]
    expect badges_shown(tab) == ["Admin", "Moderator", "", ""]
    tab.visit("/search?words=hello")
    expect badges_shown(tab) == ["", "", "Moderator", "Admin"]
  })
}

test "old posts show the role that their author has now" {
  play(() => {
    (admin, ann, mo) = (signed_in("admin"), joined("ann"), moderator("mo"))
    notice = write_topic(ann, "Notice", ["hello"])
    _ = reply(mo, notice, "hello")
    tab = joined("bo").open_tab("/t/{notice}")
    expect badges_shown(tab) == ["", "Moderator"]

    admin.send(Server.people.set_role(id_of(admin, "ann"), :moderator))
    admin.send(Server.people.set_role(id_of(admin, "mo"), :member))
    wait(3s)
    expect badges_shown(tab) == ["Moderator", ""]
  })
}
