// Runs of neighboring posts, such as those that someone hasn't read or has selected.
import ./ids { PostId }

// The posts that are numbered from `first` to `last` in a topic, with both included.
pub data Stretch { key first: Int, last: Int } where first <= last

pub fn Stretch.has(self, number: Int) -> Bool { @first <= number <= @last }

// Returns where the `chosen` posts are among a topic's `posts`.
pub fn stretches_of(chosen: Set<PostId>, posts: [PostId]) -> List<Stretch> {
  // The stretches cover the chosen posts and no others.
  claim every i in 0..posts.size {
    chosen.has(posts[i]) == any stretch in result { stretch.has(i + 1) }
  }

  var stretches = List<Stretch>()
  for i, post in posts {
    if not chosen.has(post) { continue }
    number = i + 1
    if stretches.last()?.last == number - 1 {
      stretches[stretches.size - 1].last = number
    } else {
      stretches.push(Stretch { first: number, last: number })
    }
  }

  stretches
}

const max_described = 8

// Gives text such as "#2–4, #7", which ends in "…" if there are too many to list.
pub fn describe(stretches: [Stretch]) -> Text {
  listed = stretches[..min(stretches.size, max_described)].map(it => it.label()).join(", ")
  if stretches.size > max_described { "{listed}, …" } else { listed }
}

fn Stretch.label(self) -> Text {
  if @first == @last { "#{@first}" } else { "#{@first}–{@last}" }
}

test "stretches go by the posts' numbers, and not their ids" {
  posts = [3, 8, 9, 20, 21, 30].map(id => PostId(id))
  chosen = Set.of([3, 8, 9, 30, 99].map(id => PostId(id)))
  expect describe(stretches_of(chosen, posts)) == "#1–3, #6"
  expect stretches_of(Set<PostId>(), posts).is_empty() and stretches_of(chosen, []).is_empty()
}

test "a long list of stretches is cut short" {
  stretches = List.filled_by(9, i => Stretch { first: 2 * i + 1, last: 2 * i + 1 })
  expect describe(stretches) == "#1, #3, #5, #7, #9, #11, #13, #15, …"
}
