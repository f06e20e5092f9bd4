// A moderator's menu for hiding either of the titles in an entry of the history.
import icons { Icon }
import widgets/dialog
import widgets/menus
import ../../src/history { ShownMove }
import ../../src/moderation { Side }

pub view HideTitleMenu(move: ShownMove) {
  fn hide(side: Side, title: Text) {
    if await dialog.confirm(
      "Hide the title “{title}”?",
      detail: "Wherever it's this topic's past title, everyone will see “(title hidden)”. This can't be undone.",
      accept: "Hide it",
      is_destructive: true,
    ) {
      await Server.moderation.hide_title(move.id, side)
    }
  }

  // The two titles can have the same words, so each item also says which topic it means.
  <menus.Menu class="ghost small icon end" aria-label="Hide a title in entry {move.id}">
    view label() { <Icon name={icons.eye_off}/> }
    if not move.source.is_hidden {
      <menus.MenuItem on.click={await hide(:source, move.source.title)}>
        "Hide “{move.source.title}” (source)"
      </menus.MenuItem>
    }
    if not move.target.is_hidden {
      <menus.MenuItem on.click={await hide(:target, move.target.title)}>
        "Hide “{move.target.title}” (destination)"
      </menus.MenuItem>
    }
  </menus.Menu>
}
