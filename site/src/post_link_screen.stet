// A post's lasting link, which forwards to wherever the post is now.
import router
import ../../share/ids { PostId }
import ../../src/links
import ./layout { Shell }

view PostLinkScreen(id: PostId) at "/p/{id}" in Shell {
  live topic = await Server.links.topic_of(id)

  task forward { router.replace("/t/{@topic}?post={id}#post-{id}") }

  <main class="flow"><a href="/t/{@topic}?post={id}#post-{id}">"Go to the post"</a></main>
}
