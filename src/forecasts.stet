// The routes that warn an account manager before estimates outrun a retainer.
import error
import json { Json }
import server/http { Request, Staff }
import server/verbs { Verbs }
import ./access { Manager }
import ./billing/calendar { Month }
import ./billing/charges
import ./billing/contracts { Contract }
import ./billing/outlooks { Outlook }
import ./billing/spans { Second, Span }
import ./ledger
import ./paging { Page, Paging }
import ./state { database, State }
import ./worklog

pub fn add_routes(edit router: http.Router<Text>) {
  router.with(worklog.long_read, group => {
    group.read("GET /clients/:client/forecast", show)
    group.read("GET /warnings", list_warnings)
  })
}

data Forecast is Json {
  client: Text,
  name: Text,
  month: Month,
  outlook: Outlook,
  retainer_minutes: Int,
  hard_cap_minutes: Int?,
  charged_minutes: Int,
  estimated_minutes: Int,
  projected_minutes: Int,
}

fn show(_: Staff<Text>, request: Request, client: Str) -> Forecast {
  now = Clock.now()
  database.read(request, state => {
    _ = error.found(state.clients.get(client))
    forecast(state, client, now)
  })
}

// The forecasts that need attention, among the caller's own accounts. If an account's manager is no
// longer a manager, its warnings go to them all.
fn list_warnings(manager: Manager, request: Request, wanted: Paging) -> Page<Forecast> {
  now = Clock.now()
  people = database.members()
  database.read(request, state => {
    page = state.clients.all().page(wanted.cursor, wanted.limit, (id, client) => {
      owner = client.account_manager
      if owner != manager.caller.id and access.is_manager(people, owner) { return none }
      found = forecast(state, id, now)
      if found.outlook is :on_track { none } else { some(found) }
    })

    Page { items: page.items, next: page.next }
  })
}

// Supposes that every open ticket will be finished this month.
fn forecast(state: State, id: Str, now: Moment) -> Forecast {
  client = state.client(id)
  month = calendar.month_at(client.zone(), now)
  contract = state.contract(id, month)
  charged_minutes =
    ledger.lines(state, id, month, now.seconds()).sum(line => line.charge.charged_minutes)
  estimated_minutes = remaining_estimates(state, id, contract, now.seconds())
  projected_minutes = charged_minutes + estimated_minutes

  Forecast {
    client: id,
    name: client.name,
    month,
    outlook: outlooks.outlook(projected_minutes, contract, state.consented(id, month)),
    retainer_minutes: contract.retainer_minutes,
    hard_cap_minutes: contract.hard_cap_minutes,
    charged_minutes,
    estimated_minutes,
    projected_minutes,
  }
}

// What the client would be charged for the rest of their open tickets. Work in any month counts
// against an estimate, and one ticket's overrun doesn't shrink another's.
fn remaining_estimates(state: State, client: Str, contract: Contract, now: Second) -> Int {
  open = state.tickets.get_all(state.tickets_of(client))
    .filter(((_, ticket)) => { not ticket.is_done and ticket.estimate_minutes > 0 })

  var seconds_left = Map.of(open, ((id, ticket)) => (id, ticket.estimate_minutes * 60))
  for work in worklog.work_on(state, Set.of(seconds_left.keys()), Span { from: 0, to: now }, now) {
    seconds_left[work.ticket] -= work.scraps.sum(scrap => scrap.seconds())
  }

  open.sum(((id, ticket)) => {
    charges.estimate(max(seconds_left[id], 0), contract, ticket.stake_of(client), ticket.is_rush)
  })
}
