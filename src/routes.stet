// The server's routes.
import server/backend
import server/http
import server/verbs { Verbs }
import ./account
import ./account_mail
import ./closing
import ./examination
import ./history
import ./merging
import ./mineral_tests
import ./minerals
import ./owner_mail
import ./people
import ./permissions
import ./photos
import ./plans
import ./prospects
import ./reset
import ./sample_table
import ./specimens
import ./state { database }
import ./suggestions
import ./summaries
import ./trials
import ./turns

// To keep one user from filling the server, add `calls_per_tenant` (`stet doc OVERLOAD`).
pub fn config() -> http.Config {
  http.Config {
    logged_params: ["id"],  // The log shows each mutation's id, so it mustn't be a secret.
  }
}

// A file's add_routes serves its queries and mutations.
pub fn add(edit router: backend.Router) {
  account.add_routes(edit router)
  closing.add_routes(edit router)
  examination.add_routes(edit router)
  history.add_routes(edit router)
  merging.add_routes(edit router)
  mineral_tests.add_routes(edit router)
  minerals.add_routes(edit router)
  people.add_routes(edit router)
  permissions.add_routes(edit router)
  photos.add_routes(edit router)
  plans.add_routes(edit router)
  prospects.add_routes(edit router)
  reset.add_routes(edit router)
  sample_table.add_routes(edit router)
  specimens.add_routes(edit router)
  suggestions.add_routes(edit router)
  summaries.add_routes(edit router)
  trials.add_routes(edit router)
  turns.add_routes(edit router)
  router.stream("GET /photos/:id", photos.send)
  backend.add_sign_out(edit router, database)
  router.background(() => account_mail.send_codes(database))
  router.background(() => account_mail.send_links(database))
  router.background(() => owner_mail.send_queued())
}

// Says who sent each request.
pub fn identify(request: backend.Credentials) -> backend.Identity {
  backend.identify(request, database.members())
}
