// The server's routes.
import server/backend
import server/http
import ./account
import ./chances
import ./corrections
import ./desk
import ./entries
import ./gauge_report
import ./giving_up
import ./lots
import ./mail/account_mail
import ./mail/week_mail
import ./notes
import ./notices
import ./offers
import ./people
import ./recall_sheet
import ./reset
import ./sample
import ./schedule
import ./state { database }
import ./weeks

pub fn config() -> http.Config {
  http.Config {
    logged_params: ["id"],  // The log shows each mutation's id, so it mustn't be a secret.
  }
}

// A file's add_routes serves its queries and mutations.
pub fn add(edit router: backend.Router) {
  account.add_routes(edit router)
  chances.add_routes(edit router)
  corrections.add_routes(edit router)
  desk.add_routes(edit router)
  entries.add_routes(edit router)
  gauge_report.add_routes(edit router)
  giving_up.add_routes(edit router)
  lots.add_routes(edit router)
  notes.add_routes(edit router)
  notices.add_routes(edit router)
  offers.add_routes(edit router)
  people.add_routes(edit router)
  recall_sheet.add_routes(edit router)
  reset.add_routes(edit router)
  sample.add_routes(edit router)
  weeks.add_routes(edit router)
  offers.add_jobs(edit router)
  schedule.add_jobs(edit router)
  week_mail.add_jobs(edit router)
  backend.add_sign_out(edit router, database)
  router.background(() => account_mail.send_links(database))
}

// Says who sent each request.
pub fn identify(request: backend.Credentials) -> backend.Identity {
  backend.identify(request, database.members())
}
