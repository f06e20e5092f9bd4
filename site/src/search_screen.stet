// Searching every post.
import locale
import router
import ../../share/ids { PostId }
import ../../src/search { Hit, Hits, SearchText }
import ./layout { Shell }

view SearchScreen(words: SearchText = "", before: PostId? = none) at "/search" in Shell {
  var found: Hits? = none
  var presses = 0  // so that the same words can be searched for again

  // A live query would search again each time that anyone saved anything.
  task find {
    restart on words, before, @presses

    @found = none
    if not words.is_blank() { @found = await Server.search.find(words, before) }
  }

  fn look_for(text: SearchText) {
    @presses += 1
    router.push("/search?words={text}")
  }

  <title>"Search · Skein"</title>
  <main class="flow column">
    <hgroup>
      <h1>"Search"</h1>
      <p>"Find a post, whichever topic it has ended up in."</p>
    </hgroup>
    <form class="row" role="search" on.submit={look_for(form)}>
      <div>
        <input
          type="search"
          name="text"
          aria-label="Words to find"
          value={words}
          required
          autofocus
        />
      </div>
      <button class="primary">"Find posts"</button>
    </form>
    if @found is some(found) {
      if found.hits.is_empty() {
        <p class="empty">
          if found.next is none { "No posts were found." } else { "No posts were found so far." }
        </p>
      }
      <ul class="list">
        for hit in found.hits key hit.post.id { <HitRow hit={hit}/> }
      </ul>
      if found.next is some(next) {
        <a href="/search?words={words}&before={next}">"Search older posts"</a>
      }
    }
  </main>
}

view HitRow(hit: Hit) {
  live post = hit.post

  <li>
    <div class="hit">
      <a href="/p/{@post.id}">"#{@post.number} in {@post.topic_title}"</a>
      <p>{@post.excerpt}</p>
      <small>"{@post.author} · {locale.date_time(@post.written)}"</small>
    </div>
    if not hit.is_read { <span class="badge primary">"Unread"</span> }
  </li>
}
