// A moderator's menu for hiding either of the titles in an entry of the history.
import icons { Icon }
import widgets/dialog
import widgets/menus
import ../../src/history { ShownEntry }
import ../../src/moderation { Side }

pub view HideTitleMenu(entry: ShownEntry) {
  fn hide(side: Side, title: Text) {
    if await dialog.confirm(
      "Hide the title “{title}”?",
      detail: "Wherever it's this topic's past title, everyone will see “(title hidden)”. This can't be undone.",
      accept: "Hide it",
      is_destructive: true,
    ) {
      await Server.moderation.hide_title(entry.id, side)
    }
  }

  // The two titles can have the same words, so each item also says which topic it means.
  <menus.Menu class="ghost small icon end" aria-label="Hide a title in entry {entry.id}">
    view label() { <Icon name={icons.eye_off}/> }
    if not entry.source.is_hidden {
      <menus.MenuItem on.click={await hide(:source, entry.source.title)}>
        "Hide “{entry.source.title}” (source)"
      </menus.MenuItem>
    }
    if not entry.target.is_hidden {
      <menus.MenuItem on.click={await hide(:target, entry.target.title)}>
        "Hide “{entry.target.title}” (destination)"
      </menus.MenuItem>
    }
  </menus.Menu>
}
