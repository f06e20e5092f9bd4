// A strip that stands for a whole topic, from its first post to its last, with the unread stretches
// in color.
import ../../share/stretches { describe }
import ../../src/progress { Progress }

pub view ReadMap(progress: Progress) {
  live label: Text = if progress.unread.is_empty() {
    "All read"
  } else {
    "Unread: {describe(progress.unread)}"
  }

  <svg
    class="read-map"
    viewBox="0 0 {progress.post_count} 1"
    preserveAspectRatio="none"
    role="img"
    aria-label={@label}
    data-tip={@label}
  >
    for stretch in progress.unread {
      <rect x="{stretch.first - 1}" width="{stretch.last - stretch.first + 1}" height="1"/>
    }
  </svg>
}
