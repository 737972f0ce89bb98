// Projects a client's current month, from its charges so far and what's left of their estimates.
import error
import json { Json }
import server/http { Request, Staff }
import server/verbs { Verbs }
import ./billing/calendar { Month }
import ./billing/outlooks { Outlook }
import ./bills
import ./estimates
import ./histories { is_time_spent, Spent }
import ./ledger
import ./state { database, Line, State }
import ./workloads { Workload }
import ./worklog

pub fn add_routes(edit router: http.Router<Text>) {
  router.with(worklog.long_read, group => { group.read("GET /clients/:client/forecast", show) })
}

pub data Forecast is Json {
  client: Text,
  name: Text,
  month: Month,
  outlook: Outlook,
  retainer_minutes: Int,
  hard_cap_minutes: Int?,
  charged_minutes: Int,
  written_off_minutes: Int,
  estimated_minutes: Int,
  projected_minutes: Int,
}

fn show(_: Staff<Text>, request: Request, client: Str) -> Forecast {
  now = Clock.now()
  database.read(request, state => {
    _ = error.found(state.clients.get(client))
    forecast_alone(state, client, now)
  })
}

fn forecast_alone(state: State, id: Str, now: Moment) -> Forecast {
  claim before forecasts(_, _, given, _) { is_time_spent(given, state, now.seconds()) }

  spent = histories.time_spent(state, estimates.all_open_tickets(state, [id]), now.seconds())
  forecasts(state, [id], spent, now)[id]
}

// Each client of a batch looks through all of its work, so a larger one would slow them all down.
const batch_size = 200

// Each of these clients' forecasts, by their id.
pub fn forecasts(state: State, clients: [Text], spent: Spent, now: Moment) -> Map<Text, Forecast> {
  claim every id, each in result { each.is_for(state, id, spent, now) }

  by_window = clients.group_by(id => {
    zone = state.client(id).zone()
    calendar.span_of(zone, calendar.month_at(zone, now))
  })

  var found = Map<Text, Forecast>()
  for window, group in by_window {
    for batch in group.chunks(batch_size) {
      workload = workloads.for_clients(state, batch, window, now.seconds())
      for id in batch { found[id] = forecast(state, id, workload, spent, now) }
    }
  }

  found
}

fn forecast(state: State, id: Str, workload: Workload, spent: Spent, now: Moment) -> Forecast {
  proved require workload.is_right(state, now.seconds())
  claim result.is_for(state, id, spent, now)

  month = calendar.month_at(state.client(id).zone(), now)
  forecast_of(state, id, month, ledger.lines(state, id, month, now.seconds(), workload), spent)
}

// Whether it's what `forecast_of` makes of the ledger's lines for the client's current month.
spec fn Forecast.is_for(self, state: State, id: Str, spent: Spent, now: Moment) -> Bool {
  if @month != calendar.month_at(state.client(id).zone(), now) { return false }
  any lines: List<Line> {
    ledger.are_lines(lines, state, id, @month, now.seconds())
      and forecast_of(state, id, @month, lines, spent) returns _
      and self == forecast_of(state, id, @month, lines, spent)
  }
}

// Supposes that every open ticket will be finished this month.
fn forecast_of(state: State, id: Str, month: Month, lines: [Line], spent: Spent) -> Forecast {
  claim result.client == id and result.month == month

  spec terms = state.contract(id, month)
  claim result.retainer_minutes == terms.retainer_minutes
  claim result.charged_minutes == lines.sum(line => line.charge.charged_minutes)
  claim result.written_off_minutes == bills.spread(lines, state.write_offs_in(id, month)).sum()
  claim result.estimated_minutes
    == estimates.remaining(state, id, terms, spent, estimates.latest_blocks(lines))
  claim result.projected_minutes
    == result.charged_minutes - result.written_off_minutes + result.estimated_minutes
  claim (result.outlook is :on_track)
    == (result.projected_minutes == 0 or result.projected_minutes * 5 < terms.retainer_minutes * 4)

  // No overrun on one ticket can hide what has already been charged.
  claim if result.charged_minutes - result.written_off_minutes > terms.retainer_minutes {
    result.outlook is :over_retainer | :over_cap
  }

  contract = state.contract(id, month)
  charged_minutes = lines.sum(line => line.charge.charged_minutes)
  written_off_minutes = bills.spread(lines, state.write_offs_in(id, month)).sum()
  estimated_minutes =
    estimates.remaining(state, id, contract, spent, estimates.latest_blocks(lines))
  projected_minutes = charged_minutes - written_off_minutes + estimated_minutes

  Forecast {
    client: id,
    name: state.client(id).name,
    month,
    outlook: outlooks.outlook(projected_minutes, contract, state.consented(id, month)),
    retainer_minutes: contract.retainer_minutes,
    hard_cap_minutes: contract.hard_cap_minutes,
    charged_minutes,
    written_off_minutes,
    estimated_minutes,
    projected_minutes,
  }
}
