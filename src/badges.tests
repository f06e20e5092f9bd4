import random
import test_tabs { BrowserTab, css }
import server/scenarios { wait }
import ./account { joined, joined_as, signed_in }
import ./helpers { moderator, reply, write_long_topic, write_topic }
import ./main { play }
import ./people { id_of }
import ./roles { Role }

with scenarios, test_tabs

// The badge on each post or search result, from the top, with "" for one that has none.
fn badges_shown(tab: BrowserTab) -> List<Text> {
  rows = ":is(.posts, main > .list) > li"
  List.filled_by(tab.count(css(rows)), i => {
    tab.texts(css("{rows}:nth-child({i + 1}) .role-badge")).join(" ")
  })
}

test "the admin's and a moderator's posts have badges, and those of look-alikes have none" {
  play(() => {
    notice = write_topic(signed_in("admin"), "Notice", ["hello"])
    for author in [
      moderator("mo"),
      joined_as("al", "\u{410}dmin"),
      joined_as("cy", "Cy Moderator"),
    ] {
      _ = reply(author, notice, "hello")
    }

    tab = joined("bo").open_tab("/t/{notice}")
    expect tab.texts(css(".post .author")) == ["Admin", "mo", "\u{410}dmin", "Cy Moderator"]
    expect badges_shown(tab) == ["Admin", "Moderator", "", ""]
    tab.visit("/search?words=hello")
    expect badges_shown(tab) == ["", "", "Moderator", "Admin"]
  })
}

test "old posts show the role that their author has now" {
  play(() => {
    (admin, ann, mo) = (signed_in("admin"), joined("ann"), moderator("mo"))
    notice = write_topic(ann, "Notice", ["hello"])
    _ = reply(mo, notice, "hello")
    tab = joined("bo").open_tab("/t/{notice}")
    expect badges_shown(tab) == ["", "Moderator"]

    admin.send(Server.people.set_role(id_of(admin, "ann"), :moderator))
    admin.send(Server.people.set_role(id_of(admin, "mo"), :member))
    wait(3s)
    expect badges_shown(tab) == ["Moderator", ""]
  })
}

const posing_names: List<Text> = [
  "\u{410}dmin",
  "Moderator",
  "🛡\u{fe0f} Admin",
  `<span class="badge role-badge">Admin</span>`,
]

table label_due(role: Role) -> Str {
  :member    => ""
  :moderator => "Moderator"
  :admin     => "Admin"
}

test "a badge goes by its author's present role, whatever they're called or write" {
  set_time_limit(2m)
  play(() => {
    admin = signed_in("admin")
    authors = List.filled_by(posing_names.size, i => joined_as("p{i}", posing_names[i]))
    notice = write_topic(admin, "Notice", ["hello"])
    tab = joined("bo").open_tab("/")
    var dice = random.new(each(1, 2, 3)), writers = List<Int>()
    var roles = List.filled(authors.size, Role.member)
    for _ in 0..8 {
      (writer, changed) = (dice.below(authors.size), dice.below(authors.size))
      _ = reply(authors[writer], notice, "hello {posing_names[changed]}")
      writers.push(writer)
      roles[changed] = Role.all[dice.below(Role.all.size)]
      admin.send(Server.people.set_role(id_of(admin, "p{changed}"), roles[changed]))

      due = [Text("Admin")] + writers.map(it => Text(label_due(roles[it])))
      tab.visit("/t/{notice}")
      expect badges_shown(tab) == due
      tab.visit("/search?words=hello")
      expect badges_shown(tab) == due.reversed()
    }
  })
}

test "a badge stays with its post as the pages are turned" {
  play(() => {
    notice = write_long_topic(joined("ann"), "Notice", 40)
    _ = reply(moderator("mo"), notice, "hello")
    tab = joined("bo").open_tab("/t/{notice}")
    tab.click("Next page")
    expect badges_shown(tab) == ["Moderator"]
    tab.click("Earlier posts")
    expect badges_shown(tab) == List.filled(40, Text(""))
  })
}

test "on a phone, the longest name leaves its badge in view" {
  play(() => {
    (admin, cy) = (signed_in("admin"), joined_as("cy", each("W".repeat(100), "Cy W ".repeat(20))))
    admin.send(Server.people.set_role(id_of(admin, "cy"), :moderator))
    notice = write_topic(cy, "Notice", ["hello"])
    tab = joined("bo").open_tab("/")
    tab.resize(390, 800)
    for address in ["/t/{notice}", "/search?words=hello"] {
      tab.visit(address)
      expect badges_shown(tab) == ["Moderator"]
      badge = tab.bounding_box(css(".role-badge"))
      expect 0.0 <= badge.x and badge.x + badge.width <= 390.0 and badge.y + badge.height <= 700.0
      for part in [".role-badge", "html"] { expect not tab.overflows_horizontally(css(part)) }
    }
  })
}
