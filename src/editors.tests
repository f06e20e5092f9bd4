// An edit that's being typed while its post is rearranged.
import random
import test_tabs { BrowserTab, css }
import server/scenarios { TestClient, wait }
import ../share/ids { PostId, TopicId }
import ./account { joined }
import ./helpers {
  Tool, answer, begin_edit, bodies_in, merge_into, moderator, move_to, numbered_posts, open_editor,
  remove_post, split_off, undo_entry, write_long_topic, write_topic,
}
import ./history
import ./links
import ./main { play }
import ./topic_page

with scenarios, test_tabs

const resume = "Continue editing"

// Beans has `count` posts by ann, and then bo starts Peas with "mine".
data Board { ann: TestClient, bo: TestClient, mo: TestClient, beans: TopicId, peas: TopicId }

fn new_board(count: Int) -> Board {
  (ann, bo) = (joined("ann"), joined("bo"))
  (beans, peas) = (write_long_topic(ann, "Beans", count), write_topic(bo, "Peas", ["mine"]))
  Board { ann, bo, mo: moderator("mo"), beans, peas }
}

// Such as "#46 in Beans: half edited".
fn editor_shown(tab: BrowserTab) -> Text {
  number = tab.texts(css(".post:has(textarea) .post-number")).join(", ")
  "{number} in {tab.texts(css("h1"))[0]}: {tab.value("Your post")}"
}

// It's in the window, below the header.
fn is_in_sight(tab: BrowserTab, target: Str, height: Int) -> Bool {
  box = tab.bounding_box(target)
  52.0 <= box.y and box.y + box.height <= F64(height)
}

fn saved_words(board: Board) -> Text? {
  page = board.ann.send(Server.topic_page.show(board.beans, page: 2))
  page.posts.last()?.body
}

test "one click leads back to an edit whose post a merge has put on another page" {
  set_time_limit(2m)
  play(() => {
    (board, (width, height)) = (new_board(45), each((1280, 800), (390, 700)))
    tab = board.bo.open_tab("/t/{board.peas}")
    tab.resize(width, height)
    begin_edit(tab, 1)
    merge_into(board.mo, board.peas, board.beans)
    wait(1m)
    expect tab.is_visible(resume) and is_in_sight(tab, resume, height)

    tab.click(resume)
    expect editor_shown(tab) == "#46 in Beans: half edited"
      and is_in_sight(tab, "Your post", height)
    expect saved_words(board) == "mine" and not tab.is_visible(resume)
    tab.click("Save")
    expect saved_words(board) == "half edited" and not tab.is_visible("Go back to it")
  })
}

type Change = undo | split_it_off | split_the_first_ten

test "one click leads back to an edit after an undo or a split" {
  set_time_limit(2m)
  play(() => {
    board = new_board(45)
    merge_into(board.mo, board.peas, board.beans)
    tab = board.bo.open_tab("/t/{board.beans}?page=2")
    begin_edit(tab, 46)
    place = match each(Change.all) {
      :undo => {
        undo_entry(board.mo, 1)
        "#1 in Peas"
      }
      :split_it_off => {
        _ = split_off(board.mo, board.beans, [46], "Slugs")
        "#1 in Slugs"
      }
      :split_the_first_ten => {
        _ = split_off(board.mo, board.beans, List.filled_by(10, i => i + 1), "Slugs")
        "#36 in Beans"
      }
    }

    wait(1m)
    if tab.is_visible(resume) { tab.click(resume) }
    expect editor_shown(tab) == "{place}: half edited"
  })
}

// The editor is in sight with these words, or else a notice is, which opens it with one click.
fn expect_within_reach(tab: BrowserTab, words: Str, height: Int) {
  if tab.is_visible(resume) {
    expect is_in_sight(tab, resume, height)
    tab.click(resume)
  }

  expect tab.count(css(".post textarea")) == 1 and not tab.is_visible(resume)
  expect tab.value("Your post") == words and is_in_sight(tab, "Your post", height)
  expect tab.is_focused("Your post") and not tab.screen().contains("You had typed")
}

// Makes some split, move, merge or undo that involves the topic where `post` is now.
fn rearrange_round(mo: TestClient, post: PostId, edit dice: random.Rng) {
  here = mo.send(Server.topic_page.show(mo.send(Server.links.topic_of(post))))
  there =
    mo.send(Server.topic_page.show(mo.send(Server.links.topic_of(PostId(1 + dice.below(45))))))
  (source, target) = if dice.below(2) == 0 { (here, there) } else { (there, here) }
  some_posts = source.post_ids.filter(_ => dice.below(3) == 0).map(id => Int(id))
  _ = match dice.below(4) {
    0 => { _ = split_off(mo, source.id, some_posts, "Slugs") }
    1 => move_to(mo, source.id, some_posts, target.id)
    2 => merge_into(mo, source.id, target.id)
    else => undo_entry(mo, mo.send(Server.history.of_topic(here.id)).first()?.id else 0)
  } catch _ {
    rearrange_round(mo, post, edit dice)
  }
}

test "no run of rearrangements loses or hides an edit that's being typed" {
  set_time_limit(5m)
  play(() => {
    (board, (width, height)) = (new_board(45), each((1280, 800), (390, 700)))
    tab = board.bo.open_tab("/t/{board.peas}")
    tab.resize(width, height)
    begin_edit(tab, 1)
    var dice = random.new(width), notice_count = 0
    for round in 0..16 {
      words: Text = "edit {round}"
      tab.type("Your post", words)
      for _ in 0..=dice.below(2) {
        rearrange_round(board.mo, PostId(46), edit dice)
        wait(3s)
      }

      if tab.is_visible(resume) { notice_count += 1 }
      expect_within_reach(tab, words, height)
    }

    expect 3 <= notice_count <= 13
    expect board.ann.send(Server.topic_page.show(board.peas, post: PostId(46))).posts
      .all(post => { post.id != PostId(46) or post.body == "mine" })
  })
}

test "an edit stays in sight when a merge puts posts above it on the same page" {
  play(() => {
    board = new_board(30)
    tab = board.bo.open_tab("/t/{board.peas}")
    begin_edit(tab, 1)
    merge_into(board.mo, board.peas, board.beans)
    wait(3s)
    expect not tab.is_visible(resume)
    expect_within_reach(tab, "half edited", 800)
  })
}

test "a moderator's own rearrangement doesn't hide the edit that they're typing" {
  set_time_limit(2m)
  play(() => {
    mo = moderator("mo")
    _ = write_topic(mo, "Beans", ["b1"])
    tab = mo.open_tab("/t/{write_topic(mo, "Peas", ["mine", "p2"])}")
    begin_edit(tab, 1)
    tab.click(each("Select #1", "Select #2"))
    tool = each(Tool.all)
    tab.click(tool.button)
    tab.type(tool.field, "Beans")
    if tool is not :split { tab.press("enter") }
    tab.click(tool.confirm)
    wait(1m)
    expect_within_reach(tab, "half edited", 800)
  })
}

test "the notice lasts through other screens and a reload, and finds the post after further moves" {
  set_time_limit(2m)
  play(() => {
    board = new_board(2)
    merge_into(board.mo, board.peas, board.beans)
    tab = board.bo.open_tab("/t/{board.beans}")
    begin_edit(tab, 3)
    undo_entry(board.mo, 1)
    wait(3s)
    tab.click("History")
    tab.reload()
    merge_into(board.mo, board.peas, write_topic(board.ann, "Kale", ["k1"]))
    wait(1h)
    tab.click(resume)
    expect editor_shown(tab) == "#1 in Kale: half edited"
    tab.click("Cancel")
    tab.reload()
    expect numbered_posts(tab) == ["#1 mine", "#2 k1"] and not tab.is_visible(resume)
    expect not tab.screen().contains("half edited") and not tab.is_visible("Go back to it")
  })
}

test "going back to one edit leaves a notice for another that's open" {
  set_time_limit(2m)
  play(() => {
    board = new_board(3)
    tab = board.ann.open_tab("/t/{board.beans}")
    begin_edit(tab, 2, "second")
    _ = split_off(board.mo, board.beans, [2], "Slugs")
    wait(3s)
    begin_edit(tab, 1, "first")
    tab.click(resume)
    expect editor_shown(tab) == "#1 in Slugs: second"
    tab.click(resume)
    expect editor_shown(tab) == "#1 in Beans: first"
  })
}

type Ending = dismissed | saved_late | removed

test "the notice goes once it's dismissed, or there's nothing to go back to" {
  set_time_limit(2m)
  play(() => {
    (board, ending) = (new_board(2), each(Ending.all))
    merge_into(board.mo, board.peas, board.beans)
    tab = board.bo.open_tab("/t/{board.beans}")
    begin_edit(tab, 3)
    if ending is :saved_late {
      tab.set_network(:late_request(10s))
      tab.click("Save")
    }

    undo_entry(board.mo, 1)
    wait(3s)
    match ending {
      :dismissed => {
        tab.click("Not now")
        tab.visit("/t/{board.peas}")
        open_editor(tab, 1)
        expect tab.value("Your post") == "half edited"
      }
      :saved_late => {
        wait(30s)
        expect bodies_in(board.ann, board.peas) == ["half edited"]
      }
      :removed => {
        remove_post(board.mo, 3, "mine")
        tab.click(resume)
        expect numbered_posts(tab) == ["#1 This post has been removed."]
        tab.click("Go back to it")
        expect tab.screen().contains("half edited")
      }
    }

    expect not tab.is_visible(resume)
  })
}

test "leaving an editor by a link or another page brings no notice, even after a rearrangement" {
  set_time_limit(2m)
  play(() => {
    board = new_board(45)
    answer(board.ann, board.beans, 46, "Agreed")
    tab = board.ann.open_tab("/t/{board.beans}?page=2")
    begin_edit(tab, 41)
    tab.set_network(:late_reply(1s), only: "/_calls/")
    tab.click(each("Earlier posts", "#42", "Topics", css("a.quote")))
    wait(3s)
    merge_into(board.mo, board.peas, board.beans)
    wait(3s)
    expect not tab.is_visible(resume) and tab.count(css(".post textarea")) == 0
  })
}

test "any link to the post opens an interrupted edit, even on a device that's full" {
  play(() => {
    board = new_board(1)
    merge_into(board.mo, board.peas, board.beans)
    answer(board.ann, board.beans, 2, "Agreed")
    tab = board.bo.open_tab("/t/{board.beans}")
    tab.set_storage_full(each(false, true))
    begin_edit(tab, 2)
    _ = split_off(board.mo, board.beans, [2], "Slugs")
    wait(3s)
    expect tab.is_visible(resume)
    tab.click(css("a.quote"))
    expect editor_shown(tab) == "#1 in Slugs: half edited" and not tab.is_visible(resume)
  })
}

test "an edit isn't hidden when a reply brings back a page that a split had emptied" {
  set_time_limit(2m)
  play(() => {
    board = new_board(40)
    merge_into(board.mo, board.peas, board.beans)
    tab = board.bo.open_tab("/t/{board.beans}?page=2")
    begin_edit(tab, 41)
    _ = split_off(board.mo, board.beans, [1], "Slugs")
    wait(3s)
    answer(board.ann, board.beans, 2, "Agreed")
    wait(3s)
    tab.click(resume)
    expect editor_shown(tab) == "#40 in Beans: half edited"
  })
}
