import random
import test_tabs { css }
import server/scenarios { TestClient }
import ../share/ids { TopicId }
import ./helpers {
  Tool, bodies_in, merge_into, moderator, rename_topic, unread_counts, write_topic,
}
import ./history
import ./journals
import ./main { play, play_on }
import ./moderation { Title }
import ./topic_page
import ./topics

with scenarios

type Way = start | split | rename

// Tries to give some topic this title. `beans` has to be called Beans, and have two posts.
fn give_title(mo: TestClient, beans: TopicId, way: Way, title: Str) -> TopicId {
  match way {
    :start => mo.send(Server.topics.start(title, "t1"))
    :split => {
      second = mo.send(Server.topic_page.show(beans)).post_ids[1]
      mo.send(Server.moderation.split(beans, [second], title))
    }
    :rename => {
      rename_topic(mo, beans, "Beans", title)
      beans
    }
  }
}

const refusal = "Enter a title of up to 120 characters."

test "a title of which nothing shows is refused, and nothing changes" {
  play(() => {
    mo = moderator("mo")
    beans = write_topic(mo, "Beans", ["b1", "b2"])
    for title in ["\u{3164}", "\u{2800}", "\u{ad}", "\u{fe0f}", "\u{200e} "] {
      for way in Way.all {
        expect give_title(mo, beans, way, title) fails e
          and e.kind is :invalid
          and e.message == refusal
      }
    }

    expect unread_counts(mo) == ["Beans 0"] and bodies_in(mo, beans) == ["b1", "b2"]
    expect mo.send(Server.history.of_board(none)).moves.is_empty()
  })
}

test "a title that shows is saved as it was typed" {
  play(() => {
    mo = moderator("mo")
    beans = write_topic(mo, "Beans", ["b1", "b2"])
    title = each("🌱", "???", "👩\u{200d}🌾", "豆")
    topic = give_title(mo, beans, each(Way.all), title)
    expect mo.send(Server.topic_page.show(topic)).title == title
  })
}

// Spaces, controls, joiners, marks of direction, fillers, selectors, tags and empty glyphs.
const unseen_letters = " \t\n\u{1}\u{7f}\u{85}\u{a0}\u{ad}\u{34f}\u{61c}\u{115f}\u{1160}\u{17b4}\u{180e}\u{2003}\u{200b}\u{200d}\u{200f}\u{2028}\u{202e}\u{2060}\u{2800}\u{3000}\u{3164}\u{fe0f}\u{feff}\u{ffa0}\u{fff9}\u{fffc}\u{1d159}\u{e0041}\u{e0100}"

// The last three are the end of a verse in Arabic, a private logo and an emoji that's yet to come.
const seen_letters = "a.豆ж🌱\u{2801}\u{6dd}\u{f8ff}\u{1faf9}"

test "any mix of unseen characters is refused, and is saved as typed if one that shows is added" {
  set_time_limit(2m)
  play(() => {
    (mo, unseen) = (moderator("mo"), unseen_letters.chars.list())
    seen = seen_letters.chars.list()
    var dice = random.new(1)
    for i, letter in unseen {
      (other, shown) = (unseen[dice.below(unseen.size)], seen[i % seen.size])
      for way in Way.all {
        beans = write_topic(mo, "Beans", ["b1", "b2"])
        for title in ["{letter}", "{other}{letter}{other}"] {
          // The type refuses plain spaces, before any call.
          if Title.of(title) is none { continue }
          expect give_title(mo, beans, way, title) fails e and e.kind is :invalid
        }

        typed: Text = "{letter}{shown}{other}"
        topic = give_title(mo, beans, way, typed)
        expect mo.send(Server.topic_page.show(topic)).title == typed
      }
    }
  })
}

test "each form refuses an invisible title in the same words as a blank one" with test_tabs {
  play(() => {
    mo = moderator("mo")
    tab = mo.open_tab("/t/{write_topic(mo, "Beans", ["b1", "b2"])}")
    (way, typed) = (each(Way.all), each(" ", "\u{3164}"))
    (field, button) = match way {
      :start => {
        tab.visit("/new")
        tab.type("First post", "t1")
        ("Title", "Start topic")
      }
      :split => {
        tab.click("Select #2")
        tab.click(Tool.split.button)
        (Tool.split.field, Tool.split.confirm)
      }
      :rename => {
        tab.click("Rename…")
        ("Title", "Save")
      }
    }

    tab.type(field, typed)
    tab.click(button)
    if way is :rename and typed != " " {
      // A draft of one text has no field for the server to name, so this is at the dialog's foot.
      expect tab.texts(css("dialog .form-error")) == ["Title: {refusal}"]
    } else {
      expect tab.texts(css(".field-error")) == [refusal]
      expect tab.attribute(field, "aria-invalid") == "true"
    }
  })
}

test "a board that has an invisible title starts, and that topic can be renamed or merged"
    with test_tabs {
  play_on(journals.blank_title, () => {
    mo = moderator("mo")
    tab = mo.open_tab("/history")
    expect tab.texts(css(".entry-sentence")) == ["Admin split 1 post from \u{3164} into Slugs"]
    (unseen, slugs) = (TopicId(1), TopicId(2))
    if each(true, false) {
      tab.visit("/t/{unseen}")
      tab.click("Rename…")
      tab.type("Title", "Peas")
      tab.click("Save")
      expect unread_counts(mo) == ["Peas 2", "Slugs 1"]
    } else {
      merge_into(mo, unseen, slugs)
      expect unread_counts(mo) == ["Slugs 3"]
    }
  })
}
