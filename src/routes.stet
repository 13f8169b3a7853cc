// The server's routes.
import server/backend
import server/http
import ./account
import ./account_mail
import ./destructions
import ./history
import ./hives
import ./holds
import ./inspections
import ./loading
import ./moves
import ./papers
import ./people
import ./ready
import ./reset
import ./state { database }
import ./suspicions
import ./traces
import ./trucks

pub fn config() -> http.Config {
  http.Config {
    logged_params: ["id"],  // The log shows each mutation's id, so it mustn't be a secret.
  }
}

// A file's add_routes serves its queries and mutations.
pub fn add(edit router: backend.Router) {
  account.add_routes(edit router)
  destructions.add_routes(edit router)
  history.add_routes(edit router)
  hives.add_routes(edit router)
  holds.add_routes(edit router)
  inspections.add_routes(edit router)
  loading.add_routes(edit router)
  moves.add_routes(edit router)
  papers.add_routes(edit router)
  people.add_routes(edit router)
  reset.add_routes(edit router)
  suspicions.add_routes(edit router)
  traces.add_routes(edit router)
  trucks.add_routes(edit router)

  // Clearing a yard sends back every chain that holds its hives, and in a large outbreak that's
  // over the usual 2 MB.
  router.with(http.Options { max_body: 16 << 20 }, group => ready.add_routes(edit group))
  backend.add_sign_out(edit router, database)
  router.background(() => account_mail.send_links(database))
}

// Says who sent each request.
pub fn identify(request: backend.Credentials) -> backend.Identity {
  backend.identify(request, database.members())
}
