// The server's routes.
import server/backend
import server/http
import ./absences
import ./account
import ./account_mail
import ./cards
import ./desk
import ./gaps
import ./last_time
import ./news
import ./notes
import ./people
import ./reset
import ./search
import ./state { database }
import ./team
import ./work

pub fn config() -> http.Config {
  http.Config {
    logged_params: ["id"],  // The log shows each mutation's id, so it mustn't be a secret.
  }
}

// A file's add_routes serves its queries and mutations.
pub fn add(edit router: backend.Router) {
  absences.add_routes(edit router)
  account.add_routes(edit router)
  cards.add_routes(edit router)
  desk.add_routes(edit router)
  gaps.add_routes(edit router)
  last_time.add_routes(edit router)
  news.add_routes(edit router)
  notes.add_routes(edit router)
  people.add_routes(edit router)
  reset.add_routes(edit router)
  search.add_routes(edit router)
  team.add_routes(edit router)
  work.add_routes(edit router)
  backend.add_sign_out(edit router, database)
  router.background(() => account_mail.send_links(database))
}

// Says who sent each request.
pub fn identify(request: backend.Credentials) -> backend.Identity {
  backend.identify(request, database.members())
}
