import time { YearMonth }
import server/scenarios
import ./agency { add_client, add_ticket, contact_of, hire, log_in, ticket_body, with_server }
import ./billing/calendar
import ./billing/spans { Second }
import ./billing/stakes { Share }
import ./ledger
import ./model { Customer, Job, World }
import ./state { Closing, Line, month_key }

const terms = `{"retainer_minutes":600}`

test "staff add, change and list tickets, and contacts can't see them" with scenarios {
  with_server(() => {
    mia = log_in("mia")
    sam = hire(mia, "sam")
    (acme, bolt) = (add_client(mia, "Acme", terms), add_client(mia, "Bolt", terms))
    _ = add_ticket(sam, "Logo", [acme])
    path = "/tickets/{add_ticket(sam, "Upgrade", [acme, bolt])}"
    expect sam.patch(path, `{"estimate_minutes":90}`).text_at("title") == "Upgrade"
    expect sam.get(path).int_at("estimate_minutes") == 90
    expect sam.get("/tickets").int_at("items.size") == 2
    expect sam.get("/tickets?client={bolt}").int_at("items.size") == 1
    expect contact_of(mia, acme, "ann").get(path).status() == 403
  })
}

test "a ticket names at least one real client, and each only once" with scenarios {
  with_server(() => {
    mia = log_in("mia")
    acme = add_client(mia, "Acme", terms)
    expect mia.post("/tickets", ticket_body("Logo", [])).status() == 400
    expect mia.post("/tickets", ticket_body("Logo", [acme, acme])).status() == 400
    expect mia.post("/tickets", ticket_body("Logo", ["nobody"])).text_at("error")
      == "unknown_client"
  })
}

// How a ticket was first entered, and which months were closed before anyone noticed.
data Slip { job: Job, first: Part, others: List<Part>, is_rush: Bool, closed: ClosedPeriods }
data Part { customer: Customer, sites: FewSites }
data Period { customer: Customer, is_october: Bool }
type FewSites = Int where 1 <= it <= 5
type ClosedPeriods = List<Period> where it.size <= 2

fn Period.month(self) -> YearMonth {
  if @is_october { model.october } else { model.november }
}

fn Period.lines(self, state: State, now: Second) -> List<Line> {
  ledger.lines(state, @customer.name, @month(), now)
}

fn Slip.apply(self, edit state: State, now: Second) {
  sites = Map.of([@first] + @others, part => (part.customer, part.sites))
  shares = sites.map((customer, count) => Share { client: customer.name, sites: count })
  state.tickets.put(@job.name, Ticket { ..state.ticket(@job.name), shares, is_rush: @is_rush })
  for period in @closed {
    (client, month) = (period.customer.name, period.month())
    span = calendar.span_of(state.client(client).zone(), month)
    key = month_key(client, month)
    state.closed_lines.put(key, period.lines(state, now))
    state.closings.put(key, Closing { span, closed_by: "mia", closed_at: Moment.epoch() })
  }
}

// ledger.tests compares `right` with the slow model.
test "a corrected ticket is charged as if it had always been right, and each second just once" (
  world: World,
  slip: Slip,
) {
  (right, id, now) = (world.state(), slip.job.name, model.origin + world.now.at())
  var state = copy right
  slip.apply(edit state, now)
  save_change(edit state, id, right.ticket(id)) catch _ {
    is_running = right.running_timers().any(timer => timer.ticket == id)
    closed = slip.closed.flat_map(period => period.lines(state, now) + period.lines(right, now))
    expect closed.any(line => line.ticket == id) or (is_running and not slip.closed.is_empty())
    return
  }

  for customer in Customer.all {
    for period in [true, false].map(is_october => Period { customer, is_october }) {
      (found, wanted) = (period.lines(state, now), period.lines(right, now))
      expect found.map(line => line.charge.worked_seconds)
        == wanted.map(line => line.charge.worked_seconds)
      if not slip.closed.has(period) { expect found == wanted }
    }
  }
}
