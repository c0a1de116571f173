// The server's routes.
import server/backend
import server/http
import ./account
import ./account_mail
import ./asking
import ./consent
import ./copies
import ./desk
import ./employees
import ./lapses
import ./letterhead
import ./navigation
import ./notices
import ./people
import ./reminders
import ./reset
import ./state { database }

pub fn config() -> http.Config {
  http.Config {
    logged_params: ["id"],  // The log shows each mutation's id, so it mustn't be a secret.
  }
}

// A file's add_routes serves its queries and mutations.
pub fn add(edit router: backend.Router) {
  account.add_routes(edit router)
  asking.add_routes(edit router)
  consent.add_routes(edit router)
  copies.add_routes(edit router)
  desk.add_routes(edit router)
  employees.add_routes(edit router)
  letterhead.add_routes(edit router)
  navigation.add_routes(edit router)
  people.add_routes(edit router)
  reminders.add_routes(edit router)
  reset.add_routes(edit router)
  backend.add_sign_out(edit router, database)
  router.background(() => account_mail.send_codes(database))
  router.background(() => account_mail.send_links(database))
  router.background(() => notices.send_all())
  router.background(() => lapses.save_when_due())
}

// Says who sent each request.
pub fn identify(request: backend.Credentials) -> backend.Identity {
  backend.identify(request, database.members())
}
