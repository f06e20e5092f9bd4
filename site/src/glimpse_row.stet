// A post in a list, as a search or an entry has it, with a link to where it is now.
import locale
import ../../src/badges { Badge }
import ../../src/glimpse { Glimpse }
import ./role_badge { RoleBadge }

pub view GlimpseRow(post: Glimpse, badge: Badge? = none, is_unread: Bool = false) {
  <li>
    <div class="glimpse">
      <a href="/p/{post.id}">"#{post.number} in {post.topic_title}"</a>
      <p>{post.excerpt}</p>
      <small>
        <bdi>{post.author}</bdi> " " <RoleBadge badge={badge}/>
        " · {locale.date_time(post.written)}"
      </small>
    </div>
    if is_unread { <span class="badge primary">"Unread"</span> }
  </li>
}
