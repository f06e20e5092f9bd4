// A list of posts as they'll be after a rearrangement.
import locale
import ../../share/ids { TopicId }
import ../../src/glimpse { Glimpse }

// `posts` are the first few of `total`. Those that come from `arriving` stand out. They'll be
// numbered from 1, unless `numbers` says otherwise.
pub view PostPreview(
  posts: [Glimpse],
  total: Int,
  arriving: TopicId? = none,
  numbers: [Int]? = none,
) {
  <ol class="preview" tabindex="0" aria-label="Preview">
    for i, post in posts {
      <li class.arriving={arriving == post.topic}>
        <span class="renumbering">
          <strong>"#{numbers?.get(i) else (i + 1)}"</strong>
          <small class="muted">" was #{post.number}"</small>
        </span>
        <div>
          <small class="muted">"{post.author} · {locale.date_time(post.written)}"</small>
          <p class="excerpt one-line">{post.excerpt}</p>
        </div>
      </li>
    }
    if total > posts.size {
      <li class="muted">"and {(total - posts.size).with_commas()} more"</li>
    }
  </ol>
}
