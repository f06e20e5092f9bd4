import calls { Edit, Seen }
import server/access_test { Customer }
import server/scenarios { Reply, TestClient, anonymous, checkpoint }
import server/two_worlds
import ../share/ids { PostId, TopicId }
import ./account { joined, mailed_code, signed_in }
import ./helpers {
  merge_into, move_to, post_ids, remove_post, rename_topic, reply, split_off, undo_entry, undo_plan,
  write_topic,
}
import ./history
import ./main { play }
import ./people { invited }
import ./posts { PostText }
import ./reading
import ./moderation { Side }
import ./reset
import ./undoing { UndoPlan }

// This fails if a user can see or change what's another's, or use what's only for staff. It finds
// each export by itself. The board is meant to be shared, so its routes are listed here.
test "each route keeps users apart" with scenarios {
  set_time_limit(5m)
  access_test.run(play, set_up_users, [
    :shared("/_calls/account/join"),
    :shared("/_calls/reset/*"),
    :shared("/_calls/badges/of_posts"),
    :shared("/_calls/history/*"),
    :shared("/_calls/links/topic_of"),
    :shared("/_calls/posts/reply"),
    :shared("/_calls/reading/*"),
    :shared("/_calls/search/find"),
    :shared("/_calls/topic_list/*"),
    :shared("/_calls/topic_page/show"),
  ])
}

// The test above lets a `:shared` route send anything. This one plays a scene twice, changing only
// a secret, and fails if any route then sends an outsider something different.
test "only staff can tell what a member's email address is" with scenarios {
  set_time_limit(5m)
  two_worlds.run(play, worlds => {
    (admin, (bo, _)) = (signed_in("admin"), invited("bo"))
    _ = worlds.secretly_either(
      owner: admin,
      outsiders: [bo, anonymous()],
      () => admin.post_call(Server.people.invite("Ann", "ann@example.com", :member)),
      () => admin.post_call(Server.people.invite("Ann", "amy@example.com", :member)),
    )

    beans = write_topic(bo, "Beans", ["b1", "b2"])
    expect rename_and_remove(anonymous(), beans, 1) == (401, 401)
    expect rename_and_remove(bo, beans, 1) == (403, 200)
    expect [bo, anonymous()].map(hide_first_title) == [403, 401]
  })
}

test "nobody else can tell what a member has read, not even an admin" with scenarios {
  set_time_limit(5m)
  two_worlds.run(play, worlds => {
    (admin, ann, bo) = (signed_in("admin"), joined("ann"), joined("bo"))
    beans = write_topic(bo, "Beans", ["b1", "b2", "b3", "b4"])
    _ = worlds.secretly(
      owner: ann,
      outsiders: [admin, bo, anonymous()],
      () => ann.post_call(Server.reading.mark(post_ids([1, 3, 4]), true)),
    )

    // These remove posts that Ann has read in one world only.
    expect rename_and_remove(anonymous(), beans, 1) == (401, 401)
    expect rename_and_remove(bo, beans, 1) == (403, 200)
    expect rename_and_remove(admin, beans, 3) == (200, 200)
    merge_into(admin, write_topic(bo, "Peas", ["p1"]), beans)
    expect [admin, bo, anonymous()].map(hide_first_title) == [200, 403, 401]
    expect try_undo([anonymous(), copy bo, copy admin], undo_plan(admin, 1)) == [401, 403, 200]
    for i, outsider in [admin, bo, anonymous()] { reset_password(outsider, "cy{i}") }
  })
}

test "a member can't tell that a post's author has been disabled" with scenarios {
  set_time_limit(5m)

  // Every account here has the same password, so an outsider would just sign in as that author.
  two_worlds.run(play, except: ["POST /_calls/account/sign_in"], worlds => {
    (admin, bo, (mo, mo_id)) = (signed_in("admin"), joined("bo"), invited("mo", :moderator))
    beans = write_topic(bo, "Beans", ["b1"])
    _ = reply(mo, beans, "b2")
    _ = worlds.secretly(
      owner: admin,
      outsiders: [bo, anonymous()],
      () => admin.post_call(Server.people.set_disabled(mo_id, true)),
    )

    expect rename_and_remove(anonymous(), beans, 1) == (401, 401)
    expect rename_and_remove(bo, beans, 1) == (403, 200)
    expect [bo, anonymous()].map(hide_first_title) == [403, 401]
  })
}

test "nobody can tell what a hidden title was, not even an admin" with scenarios {
  set_time_limit(5m)
  two_worlds.run(play, worlds => {
    (admin, bo, mo) = (signed_in("admin"), joined("bo"), invited("mo", :moderator).0)
    beans = write_topic(bo, "Beans", ["b1", "b2"])
    _ = worlds.secretly_either(
      owner: mo,
      outsiders: [admin, bo, anonymous()],
      () => split_merge_and_hide(mo, "Rude", beans),
      () => split_merge_and_hide(mo, "Vile", beans),
    )

    expect rename_and_remove(anonymous(), beans, 1) == (401, 401)
    expect rename_and_remove(bo, beans, 1) == (403, 200)
    expect rename_and_remove(admin, beans, 2) == (200, 200)
    expect [admin, bo, anonymous()].map(hide_first_title) == [200, 403, 401]
    expect try_undo([anonymous(), copy bo, copy admin], undo_plan(admin, 3)) == [401, 403, 200]
    for i, outsider in [admin, bo, anonymous()] { reset_password(outsider, "cy{i}") }
  })
}

// The title ends up at both ends of entries, and at a merged topic's address.
fn split_merge_and_hide(mo: TestClient, title: Str, into: TopicId) -> Reply {
  topic = write_topic(mo, title, ["r1", "r2"])
  merge_into(mo, write_topic(mo, "Peas", ["p1"]), topic)
  _ = split_off(mo, topic, [4], "Slugs")
  merge_into(mo, topic, into)
  mo.send(Server.moderation.hide_title(3, :source))

  // two_worlds needs an owner who can tell the worlds apart, so Mo leaves a private mark in one.
  mo.post_call(Server.reading.mark(post_ids([1]), title == "Rude"))
}

fn hide_first_title(client: TestClient) -> Int {
  client.post_call(Server.moderation.hide_title(1, :source)).status()
}

fn try_undo(clients: [TestClient], plan: Seen<UndoPlan>) -> List<Int> {
  clients.map(client => client.post_call(Server.undoing.undo(plan, "Typed")).status())
}

// two_worlds can't make up these calls by itself, since their arguments have to agree.
fn rename_and_remove(client: TestClient, topic: TopicId, post: Int) -> (Int, Int) {
  renaming = Server.moderation.rename(topic, Edit.of("Beans", "Pods"))
  removing = Server.posts.remove(Seen.of(PostText { id: PostId(post), body: "b{post}" }))
  (client.post_call(renaming).status(), client.post_call(removing).status())
}

// This is for a new account, since it signs the account's owner out.
fn reset_password(client: TestClient, name: Str) {
  (_, since) = (joined(name), checkpoint())
  client.send(Server.reset.send_link("{name}@example.com"))
  client.send(Server.reset.set_password(mailed_code(name, since), "another-password"))
}

// List what a lower role may use after `except`, so that a route that's added later is refused too.
const only_for_admins = """
  /_calls/people/* except /_calls/people/list /_calls/people/invite /_calls/people/withdraw
  /_calls/people/set_disabled
  """

const only_for_members = """
  /_calls/* except /_calls/account/join /_calls/account/sign_in /_calls/reset/* /_calls/session
  /_calls/sign_out
  """

// This is called for each of two users, on one server. If the test can't make an export work, it
// prints a line to add here, and a release waits for that.
fn set_up_users(name: Str) -> Customer {
  (user, signed_out, admin) = (joined(name), joined("old-{name}"), signed_in("admin"))
  expect signed_out.post("/_calls/sign_out", "").status() == 204
  ((clerk, _), (leaver, leaver_id)) =
    (invited("clerk-{name}", :moderator), invited("left-{name}", :moderator))
  use_the_board(user, clerk, name)
  Customer {
    people: [user],
    staff: [copy admin, copy clerk],  // They may see every user's data.
    staff_only: ["/_calls/moderation/*", "/_calls/people/*", "/_calls/undoing/*"],
    refused: [(signed_out, only_for_members), (clerk, only_for_admins)],
    leavers: [(leaver, admin.new_call(Server.people.set_disabled(leaver_id, true)))],
  }
}

// The test can't make up these calls by itself, since their arguments have to agree.
fn use_the_board(user: TestClient, moderator: TestClient, name: Str) {
  (source, target) = (write_topic(user, name, [name]), write_topic(user, "More {name}", [name]))
  post = Int(reply(user, source, name))
  move_to(moderator, source, [post], target)
  remove_post(user, post, name)
  _ = moderator.send(Server.moderation.preview_merge(source, target))
  merge_into(moderator, write_topic(user, "Spare {name}", [name]), target)
  rename_topic(moderator, target, "More {name}", "Most {name}")
  merging = moderator.send(Server.history.of_topic(target))[0].id
  for side in Side.all { moderator.send(Server.moderation.hide_title(merging, side)) }
  undo_entry(moderator, merging, "Back {name}")
}
