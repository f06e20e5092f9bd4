// An edit that's being typed while its post is rearranged.
import test_tabs { BrowserTab, css }
import server/scenarios { TestClient, wait }
import ../share/ids { TopicId }
import ./account { joined }
import ./helpers { merge_into, moderator, split_off, undo_entry, write_long_topic, write_topic }
import ./main { play }
import ./topic_page

with scenarios, test_tabs

const resume = "Continue editing"

// Beans has `count` posts by ann, and then bo starts Peas with "mine".
data Board { ann: TestClient, bo: TestClient, mo: TestClient, beans: TopicId, peas: TopicId }

fn new_board(count: Int) -> Board {
  (ann, bo) = (joined("ann"), joined("bo"))
  (beans, peas) = (write_long_topic(ann, "Beans", count), write_topic(bo, "Peas", ["mine"]))
  Board { ann, bo, mo: moderator("mo"), beans, peas }
}

fn begin_edit(tab: BrowserTab, number: Int, words: Str = "half edited") {
  tab.click("More for #{number}")
  tab.click("Edit")
  tab.type("Your post", words)
}

// Such as "#46 in Beans: half edited".
fn open_editor(tab: BrowserTab) -> Text {
  number = tab.texts(css(".post:has(textarea) .post-number")).join(", ")
  "{number} in {tab.texts(css("h1"))[0]}: {tab.value("Your post")}"
}

// It's in the window, below the reading bar.
fn is_in_sight(tab: BrowserTab, target: Str, height: Int) -> Bool {
  box = tab.bounding_box(target)
  100.0 <= box.y and box.y + box.height <= F64(height)
}

fn saved_words(board: Board) -> Text? {
  page = board.ann.send(Server.topic_page.show(board.beans, page: 2))
  page.posts.last()?.body
}

test "one click leads back to an edit whose post a merge has put on another page" {
  set_time_limit(2m)
  play(() => {
    (board, (width, height)) = (new_board(45), each((1280, 800), (390, 700)))
    tab = board.bo.open_tab("/t/{board.peas}")
    tab.resize(width, height)
    begin_edit(tab, 1)
    merge_into(board.mo, board.peas, board.beans)
    wait(1m)
    expect tab.is_visible(resume) and is_in_sight(tab, resume, height)

    tab.click(resume)
    expect open_editor(tab) == "#46 in Beans: half edited" and is_in_sight(tab, "Your post", height)
    expect saved_words(board) == "mine" and not tab.is_visible(resume)
    tab.click("Save")
    expect saved_words(board) == "half edited" and not tab.is_visible("Go back to it")
  })
}

type Change = undo | split_it_off | split_the_first_ten

test "one click leads back to an edit after an undo or a split" {
  set_time_limit(2m)
  play(() => {
    board = new_board(45)
    merge_into(board.mo, board.peas, board.beans)
    tab = board.bo.open_tab("/t/{board.beans}?page=2")
    begin_edit(tab, 46)
    place = match each(Change.all) {
      :undo => {
        undo_entry(board.mo, 1)
        "#1 in Peas"
      }
      :split_it_off => {
        _ = split_off(board.mo, board.beans, [46], "Slugs")
        "#1 in Slugs"
      }
      :split_the_first_ten => {
        _ = split_off(board.mo, board.beans, List.filled_by(10, i => i + 1), "Slugs")
        "#36 in Beans"
      }
    }

    wait(1m)
    tab.click(resume)
    expect open_editor(tab) == "{place}: half edited"
  })
}
