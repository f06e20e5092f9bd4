// The server's routes.
import server/backend
import server/http
import ./account
import ./account_mail
import ./badges
import ./history
import ./links
import ./moderation
import ./people
import ./posts
import ./reading
import ./reset
import ./search
import ./state { database }
import ./topic_list
import ./topic_page
import ./topics
import ./undoing

// To keep one user from filling the server, add `calls_per_tenant` (`stet doc OVERLOAD`).
pub fn config() -> http.Config {
  http.Config {
    logged_params: ["id"],  // The log shows each mutation's id, so it mustn't be a secret.
  }
}

// A file's add_routes serves its queries and mutations.
pub fn add(edit router: backend.Router) {
  account.add_routes(edit router)
  badges.add_routes(edit router)
  history.add_routes(edit router)
  links.add_routes(edit router)
  moderation.add_routes(edit router)
  people.add_routes(edit router)
  posts.add_routes(edit router)
  reading.add_routes(edit router)
  reset.add_routes(edit router)
  search.add_routes(edit router)
  topic_list.add_routes(edit router)
  topic_page.add_routes(edit router)
  topics.add_routes(edit router)
  undoing.add_routes(edit router)
  backend.add_sign_out(edit router, database)
  router.background(() => account_mail.send_codes(database))
  router.background(() => account_mail.send_links(database))
}

// Says who sent each request.
pub fn identify(request: backend.Credentials) -> backend.Identity {
  backend.identify(request, database.members())
}
