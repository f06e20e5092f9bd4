// A post's lasting link, which forwards to wherever the post is now.
import router
import ../../share/ids { PostId }
import ../../src/links
import ./layout { Shell }
import ./topic_screen { post_address }

view PostLinkScreen(id: PostId) at "/p/{id}" in Shell {
  live topic = await Server.links.topic_of(id)

  task forward { router.replace(post_address(@topic, id)) }

  <main class="flow"><a href={post_address(@topic, id)}>"Go to the post"</a></main>
}
