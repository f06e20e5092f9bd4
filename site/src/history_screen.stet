// The history, which has an entry for each split, move, merge and undo.
import icons { Icon }
import locale
import ../../src/account
import ../../src/history { NamedTopic, ShownEntry }
import ./hide_title_menu { HideTitleMenu }
import ./layout { Shell }
import ./undo_dialog { UndoDialog }

view HistoryScreen(before: Text? = none) at "/history" in Shell {
  live page = await Server.history.of_board(before)
  live is_moderator = await Server.account.is_moderator()

  <title>"History · Skein"</title>
  <main class="flow column">
    <hgroup>
      <h1>"History"</h1>
      <p>"Every split, move, merge and undo. None of them changes what you've read."</p>
    </hgroup>
    if @page.moves.is_empty() {
      <p class="empty">"Nothing has been rearranged yet."</p>
    } else {
      <EntryList entries={@page.moves} may_moderate={@is_moderator}/>
    }
    <nav class="row" aria-label="Pages">
      if before is not none { <a href="/history">"Newest"</a> }
      if @page.next is some(next) { <a href="/history?before={next}" class="end">"Older"</a> }
    </nav>
  </main>
}

pub view EntryList(entries: [ShownEntry], may_moderate: Bool = false) {
  var undoing: Int? = none

  <ul class="list">
    for entry in entries {
      <li>
        match entry.kind {
          :split => <Icon name={icons.split}/>
          :move => <Icon name={icons.corner_up_right}/>
          :merge => <Icon name={icons.merge}/>
          :undo(_) => <Icon name={icons.undo_2}/>
        }
        <div>
          <Sentence entry={entry}/>
          <small class="entry-details">
            if entry.is_undone { <span class="badge warning">"Undone"</span> " " }
            <a href="/history/{entry.id}">"Entry {entry.id}"</a>
            " · {locale.date_time(entry.time)}"
            if not entry.has_posts { " · Its posts weren't recorded." }
          </small>
        </div>
        if may_moderate and entry.has_posts and not entry.is_undone and entry.kind is not :undo(_) {
          <button
            class="small end"
            aria-label="Undo entry {entry.id}"
            on.click={@undoing = entry.id}
          >
            "Undo…"
          </button>
        }
        if may_moderate and not (entry.source.is_hidden and entry.target.is_hidden) {
          <HideTitleMenu entry={entry}/>
        }
      </li>
    }
  </ul>
  if @undoing is some(id) { <UndoDialog id={id} on.close={@undoing = none}/> }
}

view Sentence(entry: ShownEntry) {
  live posts = entry.post_count.with_noun("post", "posts")

  <p class="entry-sentence">
    match entry.kind {
      :split => "{entry.moderator} split {@posts} from "
      :move => "{entry.moderator} moved {@posts} from "
      :merge => "{entry.moderator} merged the {@posts} of "
      :undo(id) => {
        "{entry.moderator} undid "
        <a href="/history/{id}">"entry {id}"</a>
        ", returning {@posts} from "
      }
    }
    <TopicLink topic={entry.source}/>
    if entry.kind is :undo(_) { " to " } else { " into " }
    <TopicLink topic={entry.target}/>
  </p>
}

view TopicLink(topic: NamedTopic) { <a href="/t/{topic.id}">{topic.title}</a> }
