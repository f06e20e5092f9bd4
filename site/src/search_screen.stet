// Searching every post.
import router
import ../../share/ids { PostId }
import ../../src/badges
import ../../src/search { Hit, Hits, SearchText }
import ./glimpse_row { GlimpseRow }
import ./layout { Shell }

view SearchScreen(words: SearchText = "", before: PostId? = none) at "/search" in Shell {
  var found: Hits? = none
  var presses = 0  // so that the same words can be searched for again

  // A live query would search again each time that anyone saved anything.
  task find {
    restart on words, before, @presses

    @found = none
    if not words.is_blank() { @found = await Server.search.find(words, before) }
  }

  fn look_for(text: SearchText) {
    @presses += 1
    router.push("/search?words={text}")
  }

  <title>"Search · Skein"</title>
  <main class="flow column">
    <hgroup>
      <h1>"Search"</h1>
      <p>"Find a post, whichever topic it has ended up in."</p>
    </hgroup>
    <form class="row" role="search" on.submit={look_for(form)}>
      <div>
        <input
          type="search"
          name="text"
          aria-label="Words to find"
          value={words}
          required
          autofocus
        />
      </div>
      <button class="primary">"Find posts"</button>
    </form>
    if @found is some(found) {
      if found.hits.is_empty() {
        <p class="empty">
          if found.next is none { "No posts were found." } else { "No posts were found so far." }
        </p>
      }
      <HitList hits={found.hits}/>
      if found.next is some(next) {
        <a href="/search?words={words}&before={next}">"Search older posts"</a>
      }
    }
  </main>
}

view HitList(hits: [Hit]) {
  live badges = Server.badges.of_posts(hits.map(hit => hit.post.id))

  <ul class="list">
    for hit in hits key hit.post.id {
      <GlimpseRow post={hit.post} badge={@badges?.get(hit.post.id)} is_unread={not hit.is_read}/>
    }
  </ul>
}
