// Turns a month's work into a client's lines, by their contract.
part proofs/pricing

import ./billing/calendar { Month }
import ./billing/charges { is_rated_right, Tariff }
import ./billing/contracts { Contract }
import ./billing/spans { Span }
import ./rounding { is_to_the_minute, rounded_on, worked_on }
import ./state { Line, State, Ticket }
import ./workloads { part_of_all_work, part_of_work }
import ./worklog { Work }

// `work` is the month's, on the client's tickets.
pub fn price_month(state: State, client: Str, month: Month, work: [Work]) -> List<Line> {
  spec terms = state.contract(client, month)
  claim every i, line in result { follows(line, result[..i], state, terms) }
  claim every i in 1..result.size { result[i - 1].charge.from <= result[i].charge.from }
  claim every ticket: Text {
    if is_exact(state, ticket, terms) { is_to_the_minute(result, ticket) }
  }

  claim every person: Text {
    every ticket: Text {
      seconds_on(result, person, ticket) == part_of_all_work(work, state, client, person, ticket)
    }
  }

  contract = state.contract(client, month)
  office = contract.office_hours.spans_in(state.client(client).zone(), month)
  unrounded = in_order_of_time(lines_by_work(state, client, contract, office, work))
  exact = exact_tickets(state, contract, work)

  spec was = unrounded
  found = rounding.round(unrounded, contract, exact)
  proof rounding_follows_the_contract(was, found, exact, state, contract)
  found
}

// Those of the work's tickets that are rounded by their running total.
fn exact_tickets(state: State, contract: Contract, work: [Work]) -> List<Text> {
  claim result == work.map(each => each.ticket).filter(id => is_exact(state, id, contract))
  claim every each in work {
    result.has(each.ticket) == is_exact(state, each.ticket, contract)
  }

  work.map(each => each.ticket).filter(id => {
    state.tickets.read(id, ticket => contract.has_running_total(ticket.shares.size > 1)) == true
  })
}

// The unrounded lines for each person's work on each ticket.
fn lines_by_work(
  state: State,
  client: Str,
  contract: Contract,
  office: [Span],
  work: [Work],
) -> List<List<Line>> {
  claim result.size == work.size
  claim every i, each in work {
    state.tickets.row(each.ticket) is some(row)
      and result[i] == unrounded_lines(each, row, client, contract, office)
  }

  claim every part in result {
    every line in part {
      has_right_rates(line, state, contract) and work.any(each => each.ticket == line.ticket)
    }
  }

  claim every person: Text {
    every ticket: Text {
      result.sum(part => seconds_on(part, person, ticket))
        == part_of_all_work(work, state, client, person, ticket)
    }
  }

  // `State.ticket` would copy all of a ticket's shares each time.
  work.map(each => {
    state.tickets.read(each.ticket, row => unrounded_lines(each, row, client, contract, office))
      else panic("no ticket is ever removed")
  })
}

fn in_order_of_time(take parts: List<List<Line>>) -> List<Line> {
  claim every line in result {
    any part in old parts { part.has(line) }
  }

  claim every i in 1..result.size { result[i - 1].charge.from <= result[i].charge.from }
  claim has_seconds_of(result, old parts)

  // Lines that begin together go by ticket and then person, which are the same throughout a part.
  parts.sort_by(part => if part.first() is some(line) {
    (line.ticket[..], line.person[..])
  } else {
    ("", "")
  })

  var all = flattened(parts)
  all.sort_by_int(line => line.charge.from.micros())
  all
}

// Unlike `flat_map`, this copies no line.
fn flattened(take parts: List<List<Line>>) -> List<Line> {
  claim every line in result {
    any part in old parts { part.has(line) }
  }

  claim has_seconds_of(result, old parts)

  var all = List<Line>()
  all.reserve(parts.sum(part => part.size))
  for part in take parts { all.append(part) }

  all
}

spec fn has_seconds_of(found: [Line], parts: [List<Line>]) -> Bool {
  every person: Text {
    every ticket: Text {
      seconds_on(found, person, ticket) == parts.sum(part => seconds_on(part, person, ticket))
    }
  }
}

fn unrounded_lines(
  work: Work,
  row: Ticket,
  client: Str,
  contract: Contract,
  office: [Span],
) -> List<Line> {
  claim every line in result {
    line.ticket == work.ticket and is_rated_right(line.charge, contract, row.is_rush)
  }

  claim every person: Text {
    every ticket: Text {
      seconds_on(result, person, ticket)
        == if work.person == person and work.ticket == ticket {
          part_of_work(work, row, client)
        } else {
          0
        }
    }
  }

  tariff = Tariff { contract, office, hand: row.stake_of(client).hand(), is_rush: row.is_rush }
  tariff.unrounded_blocks(work.scraps).map(charge => {
    Line { ticket: work.ticket, title: row.title, person: work.person, charge }
  })
}

pub spec fn seconds_on(found: [Line], person: Str, ticket: Str) -> Int {
  found.sum(line => if line.person == person and line.ticket == ticket {
    line.charge.worked_seconds
  } else {
    0
  })
}

pub spec fn is_exact(state: State, ticket: Str, contract: Contract) -> Bool {
  contract.shared_work is :exact and state.tickets.row(ticket) is some(row) and row.shares.size > 1
}

// Whether the line is rounded and rated as the contract says, given the month's earlier lines.
pub spec fn follows(line: Line, earlier: [Line], state: State, contract: Contract) -> Bool {
  line.charge.rounded_minutes
      == rounding.minutes_due(line, earlier, contract, is_exact(state, line.ticket, contract))
    and has_right_rates(line, state, contract)
}

spec fn has_right_rates(line: Line, state: State, contract: Contract) -> Bool {
  state.tickets.row(line.ticket) is some(ticket)
    and is_rated_right(line.charge, contract, ticket.is_rush)
}
