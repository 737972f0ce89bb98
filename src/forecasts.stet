// Projects a client's current month, from its charges so far and what's left of their estimates.
import error
import json { Json }
import server/http { Request, Staff }
import server/verbs { Verbs }
import ./billing/calendar { Month }
import ./billing/outlooks { Outlook }
import ./bills { Totals }
import ./estimates
import ./histories { is_time_spent, Spent }
import ./ledger
import ./state { database, Line, State }
import ./workloads { Workload }
import ./worklog

pub fn add_routes(edit router: http.Router<Text>) {
  router.with(worklog.long_read, group => { group.read("GET /clients/:client/forecast", show) })
}

pub data Forecast is Json {
  client: Text,
  name: Text,
  month: Month,
  outlook: Outlook,
  retainer_minutes: Int,
  hard_cap_minutes: Int?,
  charged_minutes: Int,
  written_off_minutes: Int,
  estimated_minutes: Int,
  projected_minutes: Int,
}

fn show(_: Staff<Text>, request: Request, client: Str) -> Forecast {
  now = Clock.now()
  database.read(request, state => {
    _ = error.found(state.clients.get(client))
    for_clients(state, [client], now)[client]
  })
}

// Each of these clients' forecasts, by their id.
pub fn for_clients(state: State, clients: [Text], now: Moment) -> Map<Text, Forecast> {
  claim are_real(result, state, now)

  spent = histories.time_spent(state, estimates.all_open_tickets(state, clients), now.seconds())
  var found = Map<Text, Forecast>()
  for batch in workloads.current_batches(state, clients, now) {
    invariant are_real(found, state, now)

    workload = workloads.for_batch(state, batch, now.seconds())
    for id in batch.clients {
      invariant are_real(found, state, now)

      found[id] = from_workload(state, id, workload, spent, now)
    }
  }

  found
}

fn from_workload(state: State, id: Str, workload: Workload, spent: Spent, now: Moment) -> Forecast {
  proved require workload.is_right(state, now.seconds())
  proved require is_time_spent(spent, state, now.seconds())
  claim result.client == id and result.is_for(state, id, now)

  month = state.month_at(id, now)
  from_lines(state, id, month, ledger.lines(state, id, month, now.seconds(), workload), spent)
}

pub spec fn are_real(found: Map<Text, Forecast>, state: State, now: Moment) -> Bool {
  every id: Text {
    if found.get(id) is some(forecast) { forecast.client == id and forecast.is_for(state, id, now) }
  }
}

// Whether it's the client's real forecast, which is what `from_lines` makes of the ledger's lines
// for their current month, and of all the time that has gone to their open tickets.
pub spec fn Forecast.is_for(self, state: State, id: Str, now: Moment) -> Bool {
  opaque

  if not (state.month_at(id, now) returns _ and @month == state.month_at(id, now)) { return false }
  any lines: List<Line> {
    any spent: Spent {
      ledger.are_lines(lines, state, id, @month, now.seconds())
        and is_time_spent(spent, state, now.seconds())
        and from_lines(state, id, @month, lines, spent) returns _
        and self == from_lines(state, id, @month, lines, spent)
    }
  }
}

// Supposes that every open ticket will be finished this month.
fn from_lines(state: State, id: Str, month: Month, lines: [Line], spent: Spent) -> Forecast {
  claim result.client == id and result.month == month

  spec terms = state.contract(id, month)
  claim result.retainer_minutes == terms.retainer_minutes
  claim result.charged_minutes == lines.sum(line => line.charge.charged_minutes)
  claim result.written_off_minutes == bills.spread(lines, state.write_offs_in(id, month)).sum()
  claim result.estimated_minutes
    == estimates.remaining(state, id, terms, spent, estimates.latest_blocks(lines))
  claim result.projected_minutes
    == result.charged_minutes - result.written_off_minutes + result.estimated_minutes
  claim (result.outlook is :on_track)
    == (result.projected_minutes == 0 or result.projected_minutes * 5 < terms.retainer_minutes * 4)

  // No overrun on one ticket can hide what has already been charged.
  claim if result.charged_minutes - result.written_off_minutes > terms.retainer_minutes {
    result.outlook is :over_retainer | :over_cap
  }

  contract = state.contract(id, month)
  written_off = bills.spread(lines, state.write_offs_in(id, month))
  Totals { charged_minutes, written_off_minutes } = bills.totals(lines, written_off)
  estimated_minutes =
    estimates.remaining(state, id, contract, spent, estimates.latest_blocks(lines))
  projected_minutes = charged_minutes - written_off_minutes + estimated_minutes

  Forecast {
    client: id,
    name: state.client(id).name,
    month,
    outlook: outlooks.outlook(projected_minutes, contract, state.consented(id, month)),
    retainer_minutes: contract.retainer_minutes,
    hard_cap_minutes: contract.hard_cap_minutes,
    charged_minutes,
    written_off_minutes,
    estimated_minutes,
    projected_minutes,
  }
}
