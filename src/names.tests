import server/scenarios { TestClient, anonymous, checkpoint }
import ../share/ids { TopicId }
import ./account { joined, mailed_code, signed_in }
import ./helpers { afresh, reply }
import ./main { play, play_on }
import ./people
import ./topic_page

with scenarios

const in_use = "Someone here already has that name. Try adding an initial."
const hidden = "That name has hidden characters. Try typing it afresh."

type Way = join | invite

// Returns why `login` can't have this name, or none if they now have it.
fn refusal(way: Way, login: Str, name: Str) -> Text? {
  email: Text = "{login}@example.com"
  if way is :invite {
    signed_in("admin").send(Server.people.invite(name, email, :member)) catch e { return e.message }
    return none
  }

  since = checkpoint()
  _ = anonymous().post_call(Server.account.join(name, email, "a-password", none))
  joining = Server.account.join(name, email, "a-password", mailed_code(login, since))
  anonymous().send(joining) catch e { return e.message }
  none
}

test "a name isn't made new by a character that's drawn empty, or by marks of direction" {
  play(() => {
    (_, way) = (joined("ann"), each(Way.all))
    for i, name in ["ann\u{fffc}", "ann\u{1d159}", "ann\u{16fe4}", "ann\u{13441}", "An\u{fffc}n"] {
      expect refusal(way, "padded{i}", name) == in_use
    }

    expect refusal(way, "blank", "\u{fffc}") == hidden
    for i, mark in ["\u{200f}", "\u{200e}", "\u{61c}"] {
      expect refusal(way, "backwards{i}", "{mark}n{mark}n{mark}a") == hidden
    }

    for i, name in ["nna", "Zoë", "שרה", "李明", "علی\u{200c}رضا"] {
      expect refusal(way, "honest{i}", name) is none
    }
  })
}

// The last release that accepted such names saved this. It has Beans, with one post by ann.
const old_journal: [u8] = embed "../test/data/disguised_names.journal"

test "members who already have such names keep them, and go on using the board" {
  play_on([("data/state.1", old_journal)], () => {
    beans = TopicId(1)
    for login in ["ann", "padded", "backwards"] { _ = reply(afresh(signed_in(login)), beans, "Hi") }
    expect signed_in("ann").send(Server.topic_page.show(beans)).posts.map(post => post.author)
      == ["ann", "ann", "ann\u{fffc}", "\u{200f}n\u{200f}n\u{200f}a"]
    expect refusal(:join, "kit", "Kit") is none and refusal(:join, "cy", "ann") == in_use
    expect signed_in("kit").send(Server.account.my_name()) == "Kit"
  })
}
