// One entry in the history, with the posts that it moved.
import ../../src/account
import ../../src/history
import ./glimpse_row { GlimpseRow }
import ./history_screen { EntryList }
import ./layout { Shell }

view EntryScreen(id: Int) at "/history/{id}" in Shell {
  live opened = await Server.history.open(id)
  live is_moderator = await Server.account.is_moderator()
  live entry = @opened.move
  live left_out = @entry.post_count - @opened.posts.size

  <title>"Entry {id} · Skein"</title>
  <main class="flow column">
    <h1>"Entry {id}"</h1>
    <EntryList entries={[@entry]} may_moderate={@is_moderator}/>
    if @entry.has_posts {
      <h2>"Where its posts are now"</h2>
      <ul class="list">
        for post in @opened.posts { <GlimpseRow post={post}/> }
        if @left_out > 0 { <li class="muted">"and {@left_out.with_commas()} more"</li> }
      </ul>
    } else {
      <p class="empty">
        "This entry is from before the history recorded which posts were moved, so it can't be undone."
      </p>
    }
  </main>
}
