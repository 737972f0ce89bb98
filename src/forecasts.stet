// The routes that warn an account manager before estimates outrun a retainer.
import error
import json { Json }
import server/http { Request, Staff }
import server/members { Members }
import server/verbs { Verbs }
import ./access { Manager, Role }
import ./billing/calendar { Month }
import ./billing/charges
import ./billing/contracts { Contract }
import ./billing/outlooks { Outlook }
import ./billing/sharing { ticket_seconds }
import ./billing/spans { Second, Span }
import ./ledger
import ./paging { Page, Paging }
import ./state { database, State }
import ./worklog { Work }

pub fn add_routes(edit router: http.Router<Text>) {
  router.with(worklog.long_read, group => {
    group.read("GET /clients/:client/forecast", show)
    group.read("GET /warnings", list_warnings)
  })
}

data Forecast is Json {
  client: Text,
  name: Text,
  month: Month,
  outlook: Outlook,
  retainer_minutes: Int,
  hard_cap_minutes: Int?,
  charged_minutes: Int,
  estimated_minutes: Int,
  projected_minutes: Int,
}

fn show(_: Staff<Text>, request: Request, client: Str) -> Forecast {
  now = Clock.now()
  database.read(request, state => {
    _ = error.found(state.clients.get(client))
    forecast(state, client, now)
  })
}

fn list_warnings(manager: Manager, request: Request, wanted: Paging) -> Page<Forecast> {
  now = Clock.now()
  people = database.members()
  database.read(request, state => warnings(manager.caller.id, people, state, wanted, now))
}

// The forecasts that need attention, among the manager's own accounts. If an account's manager is
// no longer a manager, its warnings go to them all.
fn warnings(
  manager: Str,
  people: Members,
  state: State,
  wanted: Paging,
  now: Moment,
) -> Page<Forecast> {
  // A ticket's history has no end, so it's read once, however many clients share the ticket.
  claim seconds_by_ticket.calls.size <= 1

  page = state.clients.all().page(wanted.cursor, wanted.limit, (id, _) => {
    warning_for(manager, people, state, id, now)
  })

  Page { items: page.items, next: page.next }
}

fn warning_for(manager: Str, people: Members, state: State, id: Str, now: Moment) -> Forecast? {
  spec theirs = state.client(id).account_manager
  spec is_responsible = manager == theirs or people.get(theirs)?.role != Role.manager.rank
  claim if is_responsible {
    if forecast(state, id, now).outlook is :on_track {
      result is none
    } else {
      result == forecast(state, id, now)
    }
  } else {
    result is none
  }

  owner = state.client(id).account_manager
  if owner != manager and access.is_manager(people, owner) { return none }
  found = forecast(state, id, now)
  if found.outlook is :on_track { none } else { some(found) }
}

// Supposes that every open ticket will be finished this month.
fn forecast(state: State, id: Str, now: Moment) -> Forecast {
  claim result.client == id and result.month == calendar.month_at(state.client(id).zone(), now)

  spec terms = state.contract(id, result.month)
  claim result.retainer_minutes == terms.retainer_minutes
  claim result.charged_minutes
    == ledger.lines(state, id, result.month, now.seconds()).sum(line => line.charge.charged_minutes)
  claim result.estimated_minutes == remaining_estimates(state, id, terms, now.seconds())
  claim result.projected_minutes == result.charged_minutes + result.estimated_minutes
  claim (result.outlook is :on_track)
    == (result.projected_minutes == 0 or result.projected_minutes * 5 < terms.retainer_minutes * 4)

  // No overrun on one ticket can hide what has already been charged.
  claim if result.charged_minutes > terms.retainer_minutes {
    result.outlook is :over_retainer | :over_cap
  }

  client = state.client(id)
  month = calendar.month_at(client.zone(), now)
  contract = state.contract(id, month)
  charged_minutes =
    ledger.lines(state, id, month, now.seconds()).sum(line => line.charge.charged_minutes)
  estimated_minutes = remaining_estimates(state, id, contract, now.seconds())
  projected_minutes = charged_minutes + estimated_minutes

  Forecast {
    client: id,
    name: client.name,
    month,
    outlook: outlooks.outlook(projected_minutes, contract, state.consented(id, month)),
    retainer_minutes: contract.retainer_minutes,
    hard_cap_minutes: contract.hard_cap_minutes,
    charged_minutes,
    estimated_minutes,
    projected_minutes,
  }
}

// What the client would be charged for the rest of their open tickets. Work in any month counts
// against an estimate, and one ticket's overrun doesn't shrink another's.
fn remaining_estimates(state: State, client: Str, contract: Contract, now: Second) -> Int {
  spec done =
    worklog.work_on(state, Set.of(open_tickets(state, client)), Span { from: 0, to: now }, now)
  claim result >= 0
  claim result
    == open_tickets(state, client).sum(id => rest_of_estimate(state, id, client, contract, done))

  open = open_tickets(state, client)
  spent = seconds_by_ticket(worklog.work_on(state, Set.of(open), Span { from: 0, to: now }, now))
  var total = 0
  for i, id in open {
    invariant total >= 0
      and total == open[..i].sum(each => rest_of_estimate(state, each, client, contract, done))

    ticket = state.ticket(id)
    left = max(ticket.estimate_minutes * 60 - (spent.get(id) else 0), 0)
    total += charges.estimate(left, contract, ticket.stake_of(client), ticket.is_rush)
  }

  total
}

spec fn rest_of_estimate(
  state: State,
  id: Str,
  client: Str,
  contract: Contract,
  done: [Work],
) -> Int {
  ticket = state.tickets.row(id) else return 0
  at = ticket.shares.find_where(share => share.client == client) else return 0
  left = max(ticket.estimate_minutes * 60 - seconds_spent(done, id), 0)
  charges.estimated_minutes(left, contract, ticket.shares, ticket.shares[at].sites, ticket.is_rush)
}

fn open_tickets(state: State, client: Str) -> List<Text> {
  claim result.all_distinct(id => id)
  claim every id: Text {
    result.has(id)
      == (state.is_ticket_of(client, id)
        and state.tickets.row(id) is some(ticket)
        and not ticket.is_done
        and ticket.estimate_minutes > 0)
  }

  state.tickets_of(client).filter(id => {
    state.tickets.get(id) is some(ticket) and not ticket.is_done and ticket.estimate_minutes > 0
  })
}

fn seconds_by_ticket(done: [Work]) -> Map<Text, Int> {
  claim every id: Text { (result.get(id) else 0) == seconds_spent(done, id) }

  var spent = Map<Text, Int>()
  for i, work in done {
    invariant every id: Text { (spent.get(id) else 0) == seconds_spent(done[..i], id) }

    spent.get_or_insert(work.ticket, 0) += work.scraps.sum(scrap => scrap.seconds())
  }

  spent
}

spec fn seconds_spent(done: [Work], id: Str) -> Int {
  done.sum(work => if work.ticket == id { work.scraps.sum(ticket_seconds) } else { 0 })
}
