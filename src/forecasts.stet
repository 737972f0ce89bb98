// The routes that warn an account manager before estimates outrun a retainer.
import error
import json { Json }
import server/http { Request, Staff }
import server/members { Members }
import server/verbs { Verbs }
import ./access { Manager, Role }
import ./billing/calendar { Month }
import ./billing/charges { Charge }
import ./billing/contracts { Contract }
import ./billing/outlooks { Outlook }
import ./billing/sharing { ticket_seconds }
import ./billing/spans { Second, Span }
import ./bills
import ./ledger
import ./paging { Page, Paging }
import ./state { Client, database, Line, month_key, State }
import ./workloads { Workload }
import ./worklog { Work }

pub fn add_routes(edit router: http.Router<Text>) {
  router.with(worklog.long_read, group => {
    group.read("GET /clients/:client/forecast", show)
    group.read("GET /warnings", list_warnings)
  })
}

data Forecast is Json {
  client: Text,
  name: Text,
  month: Month,
  outlook: Outlook,
  retainer_minutes: Int,
  hard_cap_minutes: Int?,
  charged_minutes: Int,
  written_off_minutes: Int,
  estimated_minutes: Int,
  projected_minutes: Int,
}

fn show(_: Staff<Text>, request: Request, client: Str) -> Forecast {
  now = Clock.now()
  database.read(request, state => {
    _ = error.found(state.clients.get(client))
    forecast_alone(state, client, now)
  })
}

fn forecast_alone(state: State, id: Str, now: Moment) -> Forecast {
  claim before forecasts(_, _, given, _) { is_time_spent(given, state, now.seconds()) }

  forecasts(state, [id], time_spent(state, [id], now.seconds()), now)[id]
}

fn list_warnings(manager: Manager, request: Request, wanted: Paging) -> Page<Forecast> {
  now = Clock.now()
  people = database.members()
  database.read(request, state => warnings(manager.caller.id, people, state, wanted, now))
}

// The forecasts that need attention, among the accounts that the manager answers for.
fn warnings(
  manager: Str,
  people: Members,
  state: State,
  wanted: Paging,
  now: Moment,
) -> Page<Forecast> {
  // A ticket's history has no end, so it's read once, however many clients share the ticket.
  claim seconds_by_ticket.calls.size <= 1

  // Nor is this month's work untangled again for each of them.
  claim workloads.work_for never called
  claim before forecasts(_, _, given, _) { is_time_spent(given, state, now.seconds()) }

  accounts = state.clients.all().keys().filter(id => answers_for(manager, people, state.client(id)))
  found = forecasts(state, accounts, time_spent(state, accounts, now.seconds()), now)
  page = state.clients.all().page(wanted.cursor, wanted.limit, (id, _) => {
    warning_for(manager, people, state, id, found)
  })

  Page { items: page.items, next: page.next }
}

// If an account's manager is no longer a manager, its warnings go to them all.
fn answers_for(manager: Str, people: Members, client: Client) -> Bool {
  client.account_manager == manager or not access.is_manager(people, client.account_manager)
}

fn warning_for(
  manager: Str,
  people: Members,
  state: State,
  id: Str,
  found: Map<Text, Forecast>,
) -> Forecast? {
  spec theirs = state.client(id).account_manager
  spec is_responsible = manager == theirs or people.get(theirs)?.role != Role.manager.rank
  claim if is_responsible {
    if found[id].outlook is :on_track { result is none } else { result == found[id] }
  } else {
    result is none
  }

  if not answers_for(manager, people, state.client(id)) { return none }
  if found[id].outlook is :on_track { none } else { some(found[id]) }
}

// Each client of a batch looks through all of its work, so a larger one would slow them all down.
const batch_size = 200

// Each of these clients' forecasts, by their id.
fn forecasts(state: State, clients: [Text], spent: Spent, now: Moment) -> Map<Text, Forecast> {
  claim every id, each in result { each.is_for(state, id, spent, now) }

  by_window = clients.group_by(id => {
    zone = state.client(id).zone()
    calendar.span_of(zone, calendar.month_at(zone, now))
  })

  var found = Map<Text, Forecast>()
  for window, group in by_window {
    for batch in group.chunks(batch_size) {
      workload = workloads.for_clients(state, batch, window, now.seconds())
      for id in batch { found[id] = forecast(state, id, workload, spent, now) }
    }
  }

  found
}

fn forecast(state: State, id: Str, workload: Workload, spent: Spent, now: Moment) -> Forecast {
  proved require workload.is_right(state, now.seconds())
  claim result.is_for(state, id, spent, now)

  month = calendar.month_at(state.client(id).zone(), now)
  forecast_of(state, id, month, ledger.lines(state, id, month, now.seconds(), workload), spent)
}

// Whether it's what `forecast_of` makes of the ledger's lines for the client's current month.
spec fn Forecast.is_for(self, state: State, id: Str, spent: Spent, now: Moment) -> Bool {
  if @month != calendar.month_at(state.client(id).zone(), now) { return false }
  any lines: List<Line> {
    ledger.are_lines(lines, state, id, @month, now.seconds())
      and forecast_of(state, id, @month, lines, spent) returns _
      and self == forecast_of(state, id, @month, lines, spent)
  }
}

// Supposes that every open ticket will be finished this month.
fn forecast_of(state: State, id: Str, month: Month, lines: [Line], spent: Spent) -> Forecast {
  claim result.client == id and result.month == month

  spec terms = state.contract(id, month)
  claim result.retainer_minutes == terms.retainer_minutes
  claim result.charged_minutes == lines.sum(line => line.charge.charged_minutes)
  claim result.written_off_minutes == bills.spread(lines, state.write_offs_in(id, month)).sum()
  claim result.estimated_minutes
    == remaining_estimates(state, id, terms, spent, latest_blocks(lines))
  claim result.projected_minutes
    == result.charged_minutes - result.written_off_minutes + result.estimated_minutes
  claim (result.outlook is :on_track)
    == (result.projected_minutes == 0 or result.projected_minutes * 5 < terms.retainer_minutes * 4)

  // No overrun on one ticket can hide what has already been charged.
  claim if result.charged_minutes - result.written_off_minutes > terms.retainer_minutes {
    result.outlook is :over_retainer | :over_cap
  }

  contract = state.contract(id, month)
  charged_minutes = lines.sum(line => line.charge.charged_minutes)
  written_off_minutes = bills.spread(lines, state.write_offs_in(id, month)).sum()
  estimated_minutes = remaining_estimates(state, id, contract, spent, latest_blocks(lines))
  projected_minutes = charged_minutes - written_off_minutes + estimated_minutes

  Forecast {
    client: id,
    name: state.client(id).name,
    month,
    outlook: outlooks.outlook(projected_minutes, contract, state.consented(id, month)),
    retainer_minutes: contract.retainer_minutes,
    hard_cap_minutes: contract.hard_cap_minutes,
    charged_minutes,
    written_off_minutes,
    estimated_minutes,
    projected_minutes,
  }
}

// What the client would be charged for the rest of their open tickets. Work in any month counts
// against an estimate, and one ticket's overrun doesn't shrink another's.
fn remaining_estimates(
  state: State,
  client: Str,
  contract: Contract,
  spent: Spent,
  latest: LatestBlocks,
) -> Int {
  claim every id in open_tickets(state, client) { spent.has(id) }
  claim result >= 0
  claim result == open_tickets(state, client)
    .sum(id => rest_of_estimate(state, id, client, contract, spent, latest))

  open = open_tickets(state, client)
  var total = 0
  for i, id in open {
    invariant total >= 0
      and total
        == open[..i].sum(each => rest_of_estimate(state, each, client, contract, spent, latest))

    ticket = state.ticket(id)
    left = max(ticket.estimate_minutes * 60 - spent[id], 0)
    blocks = latest.get(id)?.values() else []
    total += charges.estimate(left, blocks, contract, ticket.stake_of(client), ticket.is_rush)
  }

  total
}

spec fn rest_of_estimate(
  state: State,
  id: Str,
  client: Str,
  contract: Contract,
  spent: Spent,
  latest: LatestBlocks,
) -> Int {
  ticket = state.tickets.row(id) else return 0
  at = ticket.shares.find_where(share => share.client == client) else return 0
  left = max(ticket.estimate_minutes * 60 - (spent.get(id) else 0), 0)
  blocks = latest.get(id)?.values() else []
  charges.estimated_minutes(
    left,
    blocks,
    contract,
    ticket.shares,
    ticket.shares[at].sites,
    ticket.is_rush,
  )
}

// Each person's latest block on each ticket, by the ticket's id and then the person's.
type LatestBlocks = Map<Text, Map<Text, Charge>>

fn latest_blocks(lines: [Line]) -> LatestBlocks {
  claim are_latest(result, lines)

  var latest = LatestBlocks()
  for i, line in lines {
    invariant are_latest(latest, lines[..i])

    latest.get_or_insert(line.ticket, Map())[line.person] = line.charge
  }

  latest
}

spec fn are_latest(latest: LatestBlocks, lines: [Line]) -> Bool {
  every ticket: Text {
    every person: Text {
      latest.get(ticket)?.get(person) == last_block(lines, ticket, person)
    }
  }
}

spec fn last_block(lines: [Line], ticket: Str, person: Str) -> Charge? {
  last = try lines.last()
  if last.ticket == ticket and last.person == person { return last.charge }
  last_block(lines[..lines.size - 1], ticket, person)
}

fn open_tickets(state: State, client: Str) -> List<Text> {
  claim result.all_distinct(id => id)
  claim every id: Text {
    result.has(id)
      == (state.is_ticket_of(client, id)
        and state.tickets.row(id) is some(ticket)
        and not ticket.is_done
        and ticket.estimate_minutes > 0)
  }

  state.tickets_of(client).filter(id => {
    state.tickets.get(id) is some(ticket) and not ticket.is_done and ticket.estimate_minutes > 0
  })
}

// The seconds that have gone to some tickets so far, by each one's id.
type Spent = Map<Text, Int>

// Reads the whole history of these clients' open tickets.
fn time_spent(state: State, clients: [Text], now: Second) -> Spent {
  claim is_time_spent(result, state, now)
  claim every client in clients {
    every id in open_tickets(state, client) { result.has(id) }
  }

  var tickets = Set<Text>()
  for client in clients { tickets.extend(open_tickets(state, client)) }
  seconds_by_ticket(tickets, worklog.work_on(state, tickets, Span { from: 0, to: now }, now))
}

// Whether each of its tickets has the seconds of all the work that has been done on it.
spec fn is_time_spent(spent: Spent, state: State, now: Second) -> Bool {
  any tickets: Set<Text> {
    any done: List<Work> {
      worklog.is_all_work(done, state, tickets, Span { from: 0, to: now }, now)
        and every id, seconds in spent { tickets.has(id) and seconds == seconds_spent(done, id) }
    }
  }
}

fn seconds_by_ticket(tickets: Set<Text>, done: [Work]) -> Spent {
  claim every id: Text {
    result.get(id) == if tickets.has(id) { some(seconds_spent(done, id)) } else { none }
  }

  var spent = Spent()
  for id in tickets { spent[id] = 0 }
  for i, work in done {
    invariant every id: Text {
      spent.get(id) == if tickets.has(id) { some(seconds_spent(done[..i], id)) } else { none }
    }

    spent[work.ticket] += work.scraps.sum(scrap => scrap.seconds())
  }

  spent
}

spec fn seconds_spent(done: [Work], id: Str) -> Int {
  done.sum(work => if work.ticket == id { work.scraps.sum(ticket_seconds) } else { 0 })
}
