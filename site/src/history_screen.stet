// The history of splits, moves and merges.
import icons { Icon }
import locale
import ../../src/account
import ../../src/history { NamedTopic, ShownMove }
import ./hide_title_menu { HideTitleMenu }
import ./layout { Shell }
import ./undo_dialog { UndoDialog }

view HistoryScreen(before: Text? = none) at "/history" in Shell {
  live page = await Server.history.of_board(before)
  live is_moderator = await Server.account.is_moderator()

  <title>"History · Skein"</title>
  <main class="flow column">
    <hgroup>
      <h1>"History"</h1>
      <p>"Every split, move, merge and undo. None of them changes what you've read."</p>
    </hgroup>
    if @page.moves.is_empty() {
      <p class="empty">"Nothing has been rearranged yet."</p>
    } else {
      <MoveList moves={@page.moves} may_moderate={@is_moderator}/>
    }
    <nav class="row" aria-label="Pages">
      if before is not none { <a href="/history">"Newest"</a> }
      if @page.next is some(next) { <a href="/history?before={next}" class="end">"Older"</a> }
    </nav>
  </main>
}

pub view MoveList(moves: [ShownMove], may_moderate: Bool = false) {
  var undoing: Int? = none

  <ul class="list">
    for move in moves {
      <li>
        match move.kind {
          :split => <Icon name={icons.split}/>
          :move => <Icon name={icons.corner_up_right}/>
          :merge => <Icon name={icons.merge}/>
          :undo(_) => <Icon name={icons.undo_2}/>
        }
        <div>
          <Sentence move={move}/>
          <small class="entry-details">
            if move.is_undone { <span class="badge warning">"Undone"</span> " " }
            <a href="/history/{move.id}">"Entry {move.id}"</a>
            " · {locale.date_time(move.time)}"
            if not move.has_posts { " · Its posts weren't recorded." }
          </small>
        </div>
        if may_moderate and move.has_posts and not move.is_undone and move.kind is not :undo(_) {
          <button class="small end" aria-label="Undo entry {move.id}" on.click={@undoing = move.id}>
            "Undo…"
          </button>
        }
        if may_moderate and not (move.source.is_hidden and move.target.is_hidden) {
          <HideTitleMenu move={move}/>
        }
      </li>
    }
  </ul>
  if @undoing is some(entry) { <UndoDialog entry={entry} on.close={@undoing = none}/> }
}

view Sentence(move: ShownMove) {
  live posts = move.post_count.with_noun("post", "posts")

  <p class="move">
    match move.kind {
      :split => "{move.moderator} split {@posts} from "
      :move => "{move.moderator} moved {@posts} from "
      :merge => "{move.moderator} merged the {@posts} of "
      :undo(entry) => {
        "{move.moderator} undid "
        <a href="/history/{entry}">"entry {entry}"</a>
        ", returning {@posts} from "
      }
    }
    <TopicLink topic={move.source}/>
    if move.kind is :undo(_) { " to " } else { " into " }
    <TopicLink topic={move.target}/>
  </p>
}

view TopicLink(topic: NamedTopic) { <a href="/t/{topic.id}">{topic.title}</a> }
