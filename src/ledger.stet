// Works out a client's charges for a month.
import ./billing/calendar { Month }
import ./billing/charges { Tariff }
import ./billing/spans { Second }
import ./state { Line, State }
import ./worklog { Work }

// The month's lines, from the earliest to the latest.
pub fn lines(state: State, client: Str, month: Month, now: Second) -> List<Line> {
  // A closed month shows what was saved, whatever has happened since.
  claim if state.closed_lines.row((client, month.first_day())) is some(saved) { result == saved }

  if state.closed_lines.get((client, month.first_day())) is some(saved) { return saved }
  window = calendar.span_of(state.client(client).zone(), month)
  work = worklog.work_on(state, Set.of(state.tickets_of(client)), window, now)
  price(state, client, month, work)
}

fn price(state: State, client: Str, month: Month, work: [Work]) -> List<Line> {
  contract = state.contract(client, month)
  office = contract.office_hours.spans_in(state.client(client).zone(), month)
  priced = work.flat_map(each => {
    ticket = state.ticket(each.ticket)
    tariff = Tariff { contract, office, stake: ticket.stake_of(client), is_rush: ticket.is_rush }
    tariff.charges(each.scraps).map(charge => {
      Line { ticket: each.ticket, title: ticket.title, person: each.person, charge }
    })
  })

  priced.sorted_by(line => (line.charge.from, line.ticket[..], line.person[..]))
}
