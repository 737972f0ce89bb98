// Works out a client's charges for a month.
import ./billing/calendar { Month }
import ./billing/charges { is_priced_right, Tariff }
import ./billing/contracts { Contract }
import ./billing/sharing { client_seconds }
import ./billing/spans { Second, Span }
import ./state { Line, State, Tickets }
import ./worklog { Work }
import ./worktime { Payer, seconds_for_payer }

// The month's lines, from the earliest to the latest.
pub fn lines(state: State, client: Str, month: Month, now: Second) -> List<Line> {
  // A closed month shows what was saved, whatever has happened since.
  spec closed = state.closed_lines.row((client, month.first_day()))
  claim if closed is some(saved) { result == saved }

  // An open month has just the seconds in it that this client is the payer of.
  claim if closed is none {
    has_seconds(result, state, client, calendar.span_of(state.client(client).zone(), month), now)
  }

  // They're rounded and rated by the client's contract for the month.
  claim if closed is none {
    every line in result { follows(line, state.tickets, state.contract(client, month)) }
  }

  claim if closed is none {
    every i in 1..result.size { result[i - 1].charge.from <= result[i].charge.from }
  }

  if state.closed_lines.get((client, month.first_day())) is some(saved) { return saved }
  (zone, contract) = (state.client(client).zone(), state.contract(client, month))
  window = calendar.span_of(zone, month)
  work = work_for(state, client, window, now)
  price(state.tickets, client, contract, contract.office_hours.spans_in(zone, month), work)
}

spec fn has_seconds(found: [Line], state: State, client: Str, window: Span, now: Second) -> Bool {
  every person: Text {
    every ticket: Text {
      seconds_on(found, person, ticket)
        == seconds_for_payer(state, person, Payer { client, ticket }, window.from, window.to, now)
    }
  }
}

spec fn seconds_on(found: [Line], person: Str, ticket: Str) -> Int {
  found.sum(line => if line.person == person and line.ticket == ticket {
    line.charge.worked_seconds
  } else {
    0
  })
}

spec fn follows(line: Line, tickets: Tickets, contract: Contract) -> Bool {
  tickets.row(line.ticket) is some(ticket)
    and is_priced_right(line.charge, contract, ticket.shares.size > 1, ticket.is_rush)
}

fn work_for(state: State, client: Str, window: Span, now: Second) -> List<Work> {
  claim worklog.is_all_work(result, state, Set.of(state.tickets_of(client)), window, now)
  claim every person: Text {
    every ticket: Text {
      part_of_all(result, state.tickets, client, person, ticket)
        == seconds_for_payer(state, person, Payer { client, ticket }, window.from, window.to, now)
    }
  }

  tickets = Set.of(state.tickets_of(client))
  work = worklog.work_on(state, tickets, window, now)
  prove every person: Text {
    every ticket: Text {
      part_of_all(work, state.tickets, client, person, ticket)
        == seconds_for_payer(state, person, Payer { client, ticket }, window.from, window.to, now)
    }
  } by {
    work_has_the_payers_seconds(work, state, tickets, client, person, ticket, window, now)
  }

  work
}

// This isn't given the State, so a charge depends on the timers only through `work`.
fn price(
  tickets: Tickets,
  client: Str,
  contract: Contract,
  office: [Span],
  work: [Work],
) -> List<Line> {
  claim every person: Text {
    every ticket: Text {
      seconds_on(result, person, ticket) == part_of_all(work, tickets, client, person, ticket)
    }
  }

  claim every line in result { follows(line, tickets, contract) }
  claim every i in 1..result.size { result[i - 1].charge.from <= result[i].charge.from }

  var priced = List<Line>()
  for i, each in work {
    invariant every line in priced { follows(line, tickets, contract) }
    invariant every person: Text {
      every ticket: Text {
        seconds_on(priced, person, ticket)
          == part_of_all(work[..i], tickets, client, person, ticket)
      }
    }

    priced.append(lines_of(each, tickets, client, contract, office))
  }

  priced.sort_by(line => (line.charge.from, line.ticket[..], line.person[..]))
  priced
}

fn lines_of(
  work: Work,
  tickets: Tickets,
  client: Str,
  contract: Contract,
  office: [Span],
) -> List<Line> {
  claim every line in result { follows(line, tickets, contract) }
  claim every person: Text {
    every ticket: Text {
      seconds_on(result, person, ticket)
        == if work.person == person and work.ticket == ticket {
          part_of(work, tickets, client)
        } else {
          0
        }
    }
  }

  row = tickets.get(work.ticket) else panic("no ticket is ever removed")
  tariff = Tariff { contract, office, stake: row.stake_of(client), is_rush: row.is_rush }
  tariff.charges(work.scraps).map(charge => {
    Line { ticket: work.ticket, title: row.title, person: work.person, charge }
  })
}

// The client's seconds of this work.
spec fn part_of(work: Work, tickets: Tickets, client: Str) -> Int {
  shares = tickets.row(work.ticket)?.shares else return 0
  at = shares.find_where(share => share.client == client) else return 0
  work.scraps.sum(scrap => client_seconds(scrap, shares, at))
}

spec fn part_of_all(work: [Work], tickets: Tickets, client: Str, person: Str, ticket: Str) -> Int {
  work.sum(each => if each.person == person and each.ticket == ticket {
    part_of(each, tickets, client)
  } else {
    0
  })
}

proof fn work_has_the_payers_seconds(
  work: [Work],
  state: State,
  tickets: Set<Text>,
  client: Str,
  person: Str,
  ticket: Str,
  window: Span,
  now: Second,
) {
  require worklog.is_all_work(work, state, tickets, window, now)
  require tickets.has(ticket)
    == (state.tickets.row(ticket) is some(row) and row.shares.any(share => share.client == client))
  claim part_of_all(work, state.tickets, client, person, ticket)
    == seconds_for_payer(state, person, Payer { client, ticket }, window.from, window.to, now)

  if state.tickets.row(ticket) is some(row)
      and row.shares.find_where(share => share.client == client) is some(at) {
    worktime.scraps_hold_the_payers_seconds(
      state, person, ticket, row.shares, at, window.from, window.to, now,
    )
  } else {
    prove every second in window.from..window.to {
      worktime.payer(state, person, second, now) != Payer { client, ticket }
    }

    prove seconds_for_payer(state, person, Payer { client, ticket }, window.from, window.to, now)
      == 0
  }

  if work.find_where(each => each.person == person and each.ticket == ticket) is some(i) {
    prove every j, each in work {
      j == i or not (each.person == person and each.ticket == ticket)
    }

    prove part_of_all(work[..i], state.tickets, client, person, ticket) == 0
    prove part_of_all(work[i + 1..], state.tickets, client, person, ticket) == 0
    prove part_of_all(work, state.tickets, client, person, ticket)
      == part_of(work[i], state.tickets, client)
  } else {
    prove part_of_all(work, state.tickets, client, person, ticket) == 0
  }
}
