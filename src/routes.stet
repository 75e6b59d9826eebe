// The server's routes.
import server/backend
import server/http
import ./account
import ./account_mail
import ./catalog
import ./choices
import ./closing
import ./home
import ./notes
import ./people
import ./profiles
import ./progress
import ./projects
import ./rankings
import ./reminder_mail
import ./reminders
import ./report
import ./reset
import ./round_mail
import ./rounds
import ./state { database }

// To keep one user from filling the server, add `calls_per_tenant` (`stet doc OVERLOAD`).
pub fn config() -> http.Config {
  http.Config {
    logged_params: ["id"],  // The log shows each mutation's id, so it mustn't be a secret.
  }
}

// A file's add_routes serves its queries and mutations.
pub fn add(edit router: backend.Router) {
  account.add_routes(edit router)
  catalog.add_routes(edit router)
  choices.add_routes(edit router)
  closing.add_routes(edit router)
  home.add_routes(edit router)
  notes.add_routes(edit router)
  people.add_routes(edit router)
  profiles.add_routes(edit router)
  progress.add_routes(edit router)
  projects.add_routes(edit router)
  rankings.add_routes(edit router)
  reminders.add_routes(edit router)
  report.add_routes(edit router)
  report.add_download(edit router)
  reset.add_routes(edit router)
  rounds.add_routes(edit router)
  backend.add_sign_out(edit router, database)
  router.background(() => account_mail.send_codes(database))
  router.background(() => account_mail.send_links(database))
  router.background(() => reminder_mail.run_queue())
  router.background(() => round_mail.run_lock_queue())
  router.background(() => round_mail.run_result_queue())
}

// Says who sent each request.
pub fn identify(request: backend.Credentials) -> backend.Identity {
  backend.identify(request, database.members())
}
