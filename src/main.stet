// Turns an agency's staff timers into charges against its clients' monthly hours.
// state.stet has the data, src/billing has the arithmetic, and access.stet says who may do what.
// Timers become a statement by way of worklog, workloads, pricing, ledger and bills, in that order.
//
// What must never happen, and what stops it:
// - Time is lost or assigned twice. See `ledger.open_lines_are_right` and the claim on `timesheet`,
//   whose terms are in worktime.stet.
// - One client pays for another's part of a shared fix. See `sharing_is_fair`.
// - Small parts of a shared fix are all rounded away. See `ledger.open_lines_are_right`.
// - A restart raises a charge. See restarts.stet.
// - Work beyond a cap is billed without consent. See `statement_of`, and `State.rules`.
// - An amendment changes or ends a term that it doesn't name. See amendments.stet, which
//   `State.rules` asks.
// - A month's terms change, or its consent falls, after it has begun. See `State.rules`.
// - A consent can't be traced to who gave it and who vouched for them. See `State.rules`.
// - A closed month changes. `State.rules` refuses that, whichever route tries.
// - Closed months fill memory. Their lines are on disk, which test/closed_memory.py checks.
// - Anyone but a manager reprices a ticket that has timers. See `State.rules`.
// - A correction moves time into or out of a closed month, so that it's charged twice or never. See
//   corrections.stet, which `State.rules` asks.
// - A correction changes a statement of a client who isn't on the ticket. See bystanders.stet.
// - A charged minute is counted twice or not at all. See the claims on `statement_of`.
// - A write-off raises a bill, changes what a closed month billed, or reaches another client. See
//   relief.stet.
// - A write-off is lost, or is withdrawn once its month is closed. See `State.rules`.
// - Credit is lost or used twice. See the claims in credit.stet. `State.rules` keeps months closing
//   in order.
// - A retainer is used up with no warning. See the claims in forecasts.stet and warnings.stet.
// - Warnings take too long to arrive. See the claims on `warnings`, and test/busy_warnings.py.
// - A contact sees another client. Their routes go through access.stet. privacy.stet has the proof
//   for statements, and privacy.tests and main.tests try every route.

import cores
import settings
import system
import server/auth
import server/config
import server/http
import server/members
import server/saved_state
import server/saved_state_disk
import ./access { Role }
import ./accounts
import ./bystanders
import ./clients
import ./people
import ./privacy
import ./relief
import ./restarts
import ./tickets
import ./timers
import ./timesheets
import ./forecasts
import ./statements
import ./warnings
import ./write_offs
import ./state { database }

fn add_routes(edit router: http.Router<Text>) {
  accounts.add_routes(edit router)
  clients.add_routes(edit router)
  people.add_routes(edit router)
  tickets.add_routes(edit router)
  timers.add_routes(edit router)
  timesheets.add_routes(edit router)
  statements.add_routes(edit router)
  write_offs.add_routes(edit router)
  forecasts.add_routes(edit router)
  warnings.add_routes(edit router)
  router.health("/healthz", () => true)
}

fn sign_in(request: http.SignInRequest) -> auth.SignIn<Text> {
  members.identify_caller(request, database.members())
}

pub fn main() {
  system.private_file_modes()  // so that this machine's other users can't read what it saves
  host = settings.host("HOST") else "127.0.0.1"
  port = settings.port("PORT") else 8080

  http_config = http.Config {
    max_body: 65_536,
    staff_role: Role.staff.rank,
    logged_params: ["person", "client", "ticket", "timer", "month", "write_off"],
  }

  // Check the settings first, since opening the data may upgrade it, and that can't be undone.
  http_config.validate(host)
  with saved_state.Store = saved_state_disk.open(database) {
    members.add_admin_from_env("MANAGER_NAME", "MANAGER_PASSWORD", database, Role.manager.rank)
    cores.each(config.core_count(port), _ => {
      http.serve(
        host,
        port,
        http_config,
        sign_in,
        http.coded_errors,
        add_routes,
        store: database.upkeep(),
      )
    })
  }
}
