// The posts that someone has selected in a topic. They're kept by id, so a selection stays with its
// posts across pages and through renumbering.
import extra/data_table/selection
import ../../share/ids { PostId }
import ../../share/stretches { Stretch, stretches_of }

pub helper picking(post_ids: [PostId]) {
  var picks = selection.empty<PostId>()
  live rows: List<(Text, PostId)> = post_ids.map(id => (row_id(id), id))

  // These are in order, and leave out any that have been moved to another topic.
  pub live posts: List<PostId> = post_ids.filter(id => @picks.picked.has(row_id(id)))
  pub live stretches: List<Stretch> = stretches_of(Set.of(@posts), post_ids)

  // With `extend`, the posts back to the one that was clicked last change too.
  pub fn click(post: PostId, extend: Bool) {
    position = post_ids.find(post) else return
    @picks.click(@rows, position, extend)
  }

  // A phone has no Shift key, so this is the other way to select a stretch.
  pub fn fill_gaps() {
    start = @stretches.first()?.first else return
    end = @stretches.last()?.last else return
    @picks.set(@rows[start - 1..end], true)
  }

  pub fn clear() { @picks = selection.empty<PostId>() }
}

fn row_id(post: PostId) -> Text { "{post}" }
