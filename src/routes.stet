// The server's routes.
import server/backend
import server/http
import ./account
import ./account_mail
import ./gate
import ./goods
import ./home
import ./keeper
import ./ledger
import ./officer
import ./people
import ./register
import ./reset
import ./setup
import ./state { database }
import ./tracking
import ./trader
import ./trader_mail
import ./directory

pub fn config() -> http.Config {
  http.Config {
    logged_params: ["id"],  // The log shows each mutation's id, so it mustn't be a secret.
  }
}

// A file's add_routes serves its queries and mutations.
pub fn add(edit router: backend.Router) {
  account.add_routes(edit router)
  gate.add_routes(edit router)
  goods.add_routes(edit router)
  home.add_routes(edit router)
  keeper.add_routes(edit router)
  ledger.add_routes(edit router)
  officer.add_routes(edit router)
  people.add_routes(edit router)
  register.add_routes(edit router)
  reset.add_routes(edit router)
  setup.add_routes(edit router)
  directory.add_routes(edit router)
  tracking.add_routes(edit router)
  trader.add_routes(edit router)
  backend.add_sign_out(edit router, database)
  router.background(() => account_mail.send_codes(database))
  router.background(() => account_mail.send_links(database))
  router.background(() => trader_mail.send_all())
}

// Says who sent each request.
pub fn identify(request: backend.Credentials) -> backend.Identity {
  backend.identify(request, database.members())
}
