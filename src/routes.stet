// The server's routes.
import server/backend
import server/http
import server/members { Members }
import ../share/fleet
import ./account
import ./account_mail
import ./calendar
import ./imports
import ./installations
import ./mine
import ./overview
import ./people
import ./reset
import ./state { database }
import ./truck_list
import ./truck_report
import ./trucks
import ./update_report
import ./updates
import ./visits
import ./worklist

// To keep one user from filling the server, add `calls_per_tenant` (`stet doc OVERLOAD`).
pub fn config() -> http.Config {
  http.Config {
    logged_params: ["id"],  // The log shows each mutation's id, so it mustn't be a secret.
  }
}

// A file's add_routes serves its queries and mutations.
pub fn add(edit router: backend.Router) {
  add_fleet(edit router)
  account.add_routes(edit router)
  people.add_routes(edit router)
  reset.add_routes(edit router)
  backend.add_sign_out(edit router, database)
  router.background(() => account_mail.send_links(database))
}

fn add_fleet(edit router: backend.Router) {
  // Email addresses are kept with the accounts, and none of these routes looks one up.
  claim never uses Members.get
  claim never uses Members.list
  claim never uses Members.by_name
  claim never uses Members.any_by_name

  calendar.add_routes(edit router)
  installations.add_routes(edit router)
  mine.add_routes(edit router)
  overview.add_routes(edit router)
  truck_list.add_routes(edit router)
  truck_report.add_routes(edit router)
  trucks.add_routes(edit router)
  update_report.add_routes(edit router)
  updates.add_routes(edit router)
  visits.add_routes(edit router)
  worklist.add_routes(edit router)

  // JSON takes two bytes for each of a schedule's quotes, tabs and line ends.
  roomy = http.Options { max_body: 2 * fleet.max_schedule_bytes + 1000 }
  router.with(roomy, group => imports.add_routes(edit group))
}

// Says who sent each request.
pub fn identify(request: backend.Credentials) -> backend.Identity {
  backend.identify(request, database.members())
}
