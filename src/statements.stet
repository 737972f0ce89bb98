// The routes for a client's month, which show how raw time became billed time.
import format { Flat }
import json { Json }
import server/http { Request, SignedIn }
import server/verbs { Verbs }
import ./access
import ./billing/calendar { Month }
import ./billing/caps { Split }
import ./billing/charges { Charge }
import ./billing/contracts { Contract }
import ./ledger
import ./state { database, Line, State }

pub fn add_routes(edit router: http.Router<Text>) {
  router.read("GET /clients/:client/statements/:month", show)
}

data LineView { ticket: Text, title: Text, person: Text, charge: Flat<Charge>, split: Flat<Split> }

data Statement is Json {
  month: Month,
  contract: Contract,
  charged_minutes: Int,
  split: Flat<Split>,
  billed_minutes: Int,
  lines: List<LineView>,
}

fn show(caller: SignedIn<Text>, request: Request, client: Str, month: Month) -> Statement {
  now = Clock.now()
  database.read(request, state => {
    _ = access.client(state, caller, client)
    statement(state, client, month, now)
  })
}

fn statement(state: State, client: Str, month: Month, now: Moment) -> Statement {
  contract = state.contract(client, month)
  lines = ledger.lines(state, client, month, now.seconds())
  charged = lines.map(line => line.charge.charged_minutes)
  total = caps.split(charged.sum(), contract, 0)
  splits = caps.split_each(charged, contract, 0)

  Statement {
    month,
    contract,
    charged_minutes: charged.sum(),
    split: Flat(total),
    billed_minutes: total.billed_minutes(),
    lines: List.filled_by(lines.size, i => {
      Line { ticket, title, person, charge } = lines[i]
      LineView { ticket, title, person, charge: Flat(charge), split: Flat(splits[i]) }
    }),
  }
}
