// Which posts are by an admin or a moderator. Anyone can take a name that looks like theirs, so
// this is how a member tells them apart.
import server/backend { Request, User }
import server/members { Members }
import ../share/ids { PostId }
import ./access
import ./roles
import ./roles { Role }
import ./state { database, State }

pub type Badge = moderator | admin

// A member's post is left out. A query that takes `db` can't read the accounts, which is why a
// topic's page doesn't come with its badges.
export query of_posts(request: Request, user: User, posts: List<PostId>) -> Map<PostId, Badge> {
  accounts = database.members()
  database.read(request, db => badges_of(db, accounts, user, posts))
}

fn badges_of(db: State, accounts: Members, user: User, posts: [PostId]) -> Map<PostId, Badge> {
  claim succeeds == every id in posts { db.posts.has(id) }
  claim if succeeds {
    every id: PostId {
      result.get(id) == if posts.has(id) { badge_due(db, accounts, id) } else { none }
    }
  }

  var badges = Map<PostId, Badge>()
  wanted = Set.of(posts)
  for id in wanted {
    invariant every post: PostId {
      badges.get(post)
        == if posts.has(post) and not _rest.has(post) {
          badge_due(db, accounts, post)
        } else {
          none
        }
    }

    author = accounts.get(access.post(db, user, id, :read).author_id) else continue
    match roles.with_rank(author.role) {
      :member => {}
      :moderator => badges[id] = :moderator
      :admin => badges[id] = :admin
    }
  }

  badges
}

spec fn badge_due(db: State, accounts: Members, id: PostId) -> Badge? {
  rank = (try accounts.get((try db.posts.row(id)).author_id)).role
  if rank >= Role.admin.rank() { return :admin }
  if rank >= Role.moderator.rank() { :moderator } else { none }
}
