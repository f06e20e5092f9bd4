// Which names count as the same, and which are refused for their hidden characters.
import unicode
import server/scenarios { kill, start }
import ../share/ids { TopicId }
import ../share/joining { anyone_may_join }
import ./account { code_to_join, joined, post_join, signed_in }
import ./helpers { reply }
import ./journals { afresh }
import ./main { play, play_on }
import ./people
import ./titles
import ./topic_page

with scenarios

const in_use = "Someone here already has that name. Try adding an initial."
const hidden = "That name has hidden characters. Try typing it afresh."

type Way = join | invite

// Returns why `login` can't have this name, or none if they now have it.
fn refusal(way: Way, login: Str, name: Str) -> Text? {
  answer = match way {
    :join => post_join(login, name, code_to_join(login, name))
    :invite =>
      signed_in("admin").post_call(Server.people.invite(name, "{login}@example.com", :member))
  }

  if answer.status() == 200 { return none }
  expect answer.status() == 400
  answer.text_at("message")
}

test "nobody joins or is invited under another member's name" {
  play(() => {
    _ = joined("ann")
    expect refusal(:invite, "cy", "ANN") == in_use
    if not anyone_may_join { return }

    // A refusal doesn't use up their code.
    code = code_to_join("bo", "bo")
    expect post_join("bo", " Ann", code).contains(in_use)
    expect post_join("bo", "bo", code).status() == 200
  })
}

test "an admin whom the settings add gets a name of their own" {
  play(() => {
    kill()
    start(["ADMIN_EMAIL=second@example.com"])
    expect signed_in("second").send(Server.account.my_name()) == "Admin 2"
  })
}

test "an invisible character or a second space doesn't make a name a new one" {
  play(() => {
    expect refusal(:invite, "ann", "Ann Lee") is none
    expect refusal(:invite, "cy", each("Admin\u{200b}", "Ann  Lee")) == in_use
  })
}

test "no disguise gets past the check of names, and plain names in any script do" {
  play(() => {
    // The first four are wide letters, bold ones, a name that's drawn backwards, and no name.
    var disguises: List<Text> = ["Ａｄｍｉｎ", "𝐀dmin", "\u{202e}nimdA", "\u{200e}"]
    for unseen in "\u{1}\u{ad}\u{34f}\u{200a}\u{200d}\u{2060}\u{2800}\u{3164}\u{fe0f}".chars {
      for at in [0, 2, 5] { disguises.push("{"Admin"[..at]}{unseen}{"Admin"[at..]}") }
    }

    expect disguises.filter(name => refusal(:invite, "cy", name) is none) == []
    for name in ["Ádmin", "李明", "می\u{200c}نا", "👩\u{200d}🌾"] {
      expect refusal(:invite, "cy", name) is none
    }
  })
}

test "a name isn't made new by a character that's drawn empty, or by marks of direction" {
  play(() => {
    (_, way) = (joined("ann"), each(Way.all))
    for i, name in ["ann\u{fffc}", "ann\u{1d159}", "ann\u{16fe4}", "ann\u{13441}", "An\u{fffc}n"] {
      expect refusal(way, "padded{i}", name) == in_use
    }

    expect refusal(way, "blank", "\u{fffc}") == hidden
    for i, mark in ["\u{200f}", "\u{200e}", "\u{61c}"] {
      expect refusal(way, "backwards{i}", "{mark}n{mark}n{mark}a") == hidden
    }

    for i, name in ["nna", "Zoë", "שרה", "李明", "علی\u{200c}رضا"] {
      expect refusal(way, "honest{i}", name) is none
    }
  })
}

test "members who already have such names keep them, and go on using the board" {
  play_on(journals.disguised_names, () => {
    beans = TopicId(1)
    for login in ["ann", "padded", "backwards"] { _ = reply(afresh(signed_in(login)), beans, "Hi") }
    expect signed_in("ann").send(Server.topic_page.show(beans)).posts.map(post => post.author)
      == ["ann", "ann", "ann\u{fffc}", "\u{200f}n\u{200f}n\u{200f}a"]
    expect refusal(:join, "kit", "Kit") is none and refusal(:join, "cy", "ann") == in_use
    expect signed_in("kit").send(Server.account.my_name()) == "Kit"
  })
}

// ## Every invisible character

fn letters_in(first: Int, last: Int) -> List<Char> {
  List.filled_by(last - first + 1, i => first + i).filter_map(code => Char.of(code))
}

fn code_of(letter: Char) -> Text { Int(letter).hex(4) }

test "whatever is invisible in a title is invisible anywhere in a name" {
  unseen = letters_in(0, 0x10ffff).filter(letter => not titles.is_visible("{letter}"))
  expect unseen.size > 4000
  for name in ["ann", "Zoe\u{308}", "שרה", "李明"] {
    parts: List<Text> = name.chars.list().map(letter => "{letter}")
    showing = unseen.filter(it => name_key("{it}{parts.join("{it}")}{it}") != name_key(name))
    expect showing.map(code_of) == []
  }

  expect unseen.filter(letter => is_legible("{letter}")).map(code_of) == []
}

test "no name has one of Unicode's controls of direction" {
  ranges = unicode.property_ranges("Bidi_Control") else panic("no such property")

  // The last is the one other format character that Unicode has as a right-to-left letter.
  controls = ranges.chunks(2).list().flat_map(range => letters_in(range[0], range[1])) + ['\u{70f}']
  expect controls.size == 13
  for name in ["@nna", "n@na", "nna@", "שר@ה"] {
    expect controls.filter(it => is_legible(name.replace("@", "{it}"))).map(code_of) == []
  }
}

// By UnicodeData.txt, these are left-to-right letters, separators, or neutral. So they all break a
// right-to-left run, and the letters or the digits on either side are drawn in the other order.
const run_breakers = "\u{115f}\u{1160}\u{2800}\u{3164}\u{ffa0}\u{13430}\u{13441}\u{1d159}\t\n\u{b}\u{1c}\u{1f}\u{85}\u{2029}\u{200a}\u{2028}\u{fff9}\u{fffc}"

test "no invisible character changes the order of a right-to-left name" {
  for name in ["ה@ר@ש", "ي@ل@ع", "שרה 1@2", "𞤀@𞤁"] {
    accepted = run_breakers.chars.list().filter(it => is_legible(name.replace("@", "{it}")))
    expect accepted.map(code_of) == []
  }

  for name in ["שרה לוי", "علی\u{200c}رضا", "ه\u{200d} 2", "שרה ❤\u{fe0f}", "Kit\u{3164}"] {
    expect is_legible(name)
  }
}
