// Works out a client's charges for a month.
part proofs/ledger

import ./billing/calendar { Month }
import ./billing/charges { is_rated_right, Tariff }
import ./billing/contracts { Contract }
import ./billing/sharing { client_seconds }
import ./billing/spans { Second, Span }
import ./rounding { is_to_the_minute, rounded_on, worked_on }
import ./state { Line, month_key, State, Ticket }
import ./worklog { Work }
import ./worktime { Payer, seconds_for_payer }

// The month's lines, from the earliest to the latest.
pub fn lines(state: State, client: Str, month: Month, now: Second) -> List<Line> {
  claim are_lines(result, state, client, month, now)

  state.closed_lines.get(month_key(client, month)) else open_lines(state, client, month, now)
}

// A closed month shows what was saved, whatever has happened since. `lines` reads that from the
// disk, so claims can't call it, and say this instead.
pub spec fn are_lines(found: [Line], state: State, client: Str, month: Month, now: Second) -> Bool {
  if state.closed_lines.row(month_key(client, month)) is some(saved) { return found == saved }
  open_lines(state, client, month, now) returns _ and found == open_lines(state, client, month, now)
}

// The lines of a month that hasn't been closed.
pub fn open_lines(state: State, client: Str, month: Month, now: Second) -> List<Line> {
  // It has just the seconds in it that this client is the payer of.
  spec window = calendar.span_of(state.client(client).zone(), month)
  claim has_seconds(result, state, client, window, now)

  // Under `exact`, rounding moves a shared ticket's month by half a minute at most.
  claim every ticket: Text {
    if is_exact(state, ticket, state.contract(client, month)) {
      (rounded_on(result, ticket) * 60 - worked_on(result, ticket)).abs() <= 30
    }
  }

  // They're rounded and rated by the client's contract for the month.
  claim every i, line in result {
    follows(line, result[..i], state, state.contract(client, month))
  }

  claim every i in 1..result.size { result[i - 1].charge.from <= result[i].charge.from }

  // `open_lines_agree` needs these, to compare one call with another.
  claim work_for(state, client, window, now) returns _
  claim price_month(state, client, month, work_for(state, client, window, now)) returns _
  claim result == price_month(state, client, month, work_for(state, client, window, now))

  work = work_for(state, client, calendar.span_of(state.client(client).zone(), month), now)
  price_month(state, client, month, work)
}

// All the work on some tickets in one window, untangled once for the clients who share it.
pub data Workload { tickets: Set<Text>, window: Span, work: List<Work> }

pub spec fn Workload.is_right(self, state: State, now: Second) -> Bool {
  worklog.is_all_work(@work, state, @tickets, @window, now)
}

pub fn workload(state: State, clients: [Text], window: Span, now: Second) -> Workload {
  claim result.is_right(state, now)

  var tickets = Set<Text>()
  for client in clients { tickets.extend(state.tickets_of(client)) }
  Workload { tickets, window, work: worklog.work_on(state, tickets, window, now) }
}

// The same as `lines`, for one of the workload's clients.
pub fn Workload.lines(self, state: State, client: Str, month: Month) -> List<Line> {
  require @window == calendar.span_of(state.client(client).zone(), month)
  require @tickets.has_all(ticket_ids(state, client))
  claim every now: Second {
    if @is_right(state, now) { agree_with_lines(result, state, client, month, now) }
  }

  if state.closed_lines.get(month_key(client, month)) is some(saved) { return saved }
  tickets = ticket_ids(state, client)
  work = @work.filter(each => tickets.has(each.ticket))
  found = price_month(state, client, month, work)
  prove every now: Second {
    if @is_right(state, now) and open_lines(state, client, month, now) returns _ {
      found == open_lines(state, client, month, now)
    }
  } by {
    worklog.some_of_the_work(@work, state, @tickets, tickets, @window, now)
    worklog.work_agrees(
      state,
      state,
      work,
      work_for(state, client, @window, now),
      tickets,
      @window,
      now,
    )
  }

  found
}

// Whether these are what `lines` returns, if it returns at all.
pub spec fn agree_with_lines(
  found: [Line],
  state: State,
  client: Str,
  month: Month,
  now: Second,
) -> Bool {
  if state.closed_lines.row(month_key(client, month)) is some(saved) { return found == saved }
  if open_lines(state, client, month, now) returns own { found == own }
}

spec fn has_seconds(found: [Line], state: State, client: Str, window: Span, now: Second) -> Bool {
  every person: Text {
    every ticket: Text {
      seconds_on(found, person, ticket)
        == seconds_for_payer(state, person, Payer { client, ticket }, window.from, window.to, now)
    }
  }
}

spec fn seconds_on(found: [Line], person: Str, ticket: Str) -> Int {
  found.sum(line => if line.person == person and line.ticket == ticket {
    line.charge.worked_seconds
  } else {
    0
  })
}

spec fn is_exact(state: State, ticket: Str, contract: Contract) -> Bool {
  contract.shared_work is :exact and state.tickets.row(ticket) is some(row) and row.shares.size > 1
}

spec fn follows(line: Line, earlier: [Line], state: State, contract: Contract) -> Bool {
  line.charge.rounded_minutes
      == rounding.minutes_due(line, earlier, contract, is_exact(state, line.ticket, contract))
    and has_right_rates(line, state, contract)
}

spec fn has_right_rates(line: Line, state: State, contract: Contract) -> Bool {
  state.tickets.row(line.ticket) is some(ticket)
    and is_rated_right(line.charge, contract, ticket.is_rush)
}

fn ticket_ids(state: State, client: Str) -> Set<Text> {
  claim every id: Text { result.has(id) == state.is_ticket_of(client, id) }

  Set.of(state.tickets_of(client))
}

fn work_for(state: State, client: Str, window: Span, now: Second) -> List<Work> {
  claim ticket_ids(state, client) returns _
  claim worklog.is_all_work(result, state, ticket_ids(state, client), window, now)
  claim every person: Text {
    every ticket: Text {
      part_of_all_work(result, state, client, person, ticket)
        == seconds_for_payer(state, person, Payer { client, ticket }, window.from, window.to, now)
    }
  }

  tickets = ticket_ids(state, client)
  work = worklog.work_on(state, tickets, window, now)
  prove every person: Text {
    every ticket: Text {
      part_of_all_work(work, state, client, person, ticket)
        == seconds_for_payer(state, person, Payer { client, ticket }, window.from, window.to, now)
    }
  } by {
    work_has_the_payers_seconds(work, state, tickets, client, person, ticket, window, now)
  }

  work
}

// When the client's last work ends, or now if that's later, as it is unless the clock was set back.
pub fn end_of_work(state: State, client: Str, now: Second) -> Second {
  ahead = work_for(state, client, Span { from: now, to: spans.last_second }, now)
  ahead.filter_map(work => work.scraps.last()?.span.to).max() else now
}

// Prices the month's work on the client's tickets.
fn price_month(state: State, client: Str, month: Month, work: [Work]) -> List<Line> {
  spec terms = state.contract(client, month)
  claim every i, line in result { follows(line, result[..i], state, terms) }
  claim every i in 1..result.size { result[i - 1].charge.from <= result[i].charge.from }
  claim every ticket: Text {
    if is_exact(state, ticket, terms) { is_to_the_minute(result, ticket) }
  }

  claim every person: Text {
    every ticket: Text {
      seconds_on(result, person, ticket) == part_of_all_work(work, state, client, person, ticket)
    }
  }

  contract = state.contract(client, month)
  office = contract.office_hours.spans_in(state.client(client).zone(), month)
  unrounded = merged(lines_by_work(state, client, contract, office, work))
  exact = exact_tickets(state, contract, work)

  spec was = unrounded
  found = rounding.round(unrounded, contract, exact)
  proof rounding_follows_the_contract(was, found, exact, state, contract)
  found
}

// Those of the work's tickets that are rounded by their running total.
fn exact_tickets(state: State, contract: Contract, work: [Work]) -> List<Text> {
  claim result == work.map(each => each.ticket).filter(id => is_exact(state, id, contract))
  claim every each in work {
    result.has(each.ticket) == is_exact(state, each.ticket, contract)
  }

  work.map(each => each.ticket).filter(id => {
    state.tickets.read(id, ticket => contract.has_running_total(ticket.shares.size > 1)) == true
  })
}

// The unrounded lines for each person's work on each ticket.
fn lines_by_work(
  state: State,
  client: Str,
  contract: Contract,
  office: [Span],
  work: [Work],
) -> List<List<Line>> {
  claim result.size == work.size
  claim every i, each in work {
    state.tickets.row(each.ticket) is some(row)
      and result[i] == unrounded_lines(each, row, client, contract, office)
  }

  claim every part in result {
    every line in part {
      has_right_rates(line, state, contract) and work.any(each => each.ticket == line.ticket)
    }
  }

  claim every person: Text {
    every ticket: Text {
      result.sum(part => seconds_on(part, person, ticket))
        == part_of_all_work(work, state, client, person, ticket)
    }
  }

  // `State.ticket` would copy all of a ticket's shares each time.
  work.map(each => {
    state.tickets.read(each.ticket, row => unrounded_lines(each, row, client, contract, office))
      else panic("no ticket is ever removed")
  })
}

fn merged(take parts: List<List<Line>>) -> List<Line> {
  claim every line in result {
    any part in old parts { part.has(line) }
  }

  claim every i in 1..result.size { result[i - 1].charge.from <= result[i].charge.from }
  claim has_seconds_of(result, old parts)

  // Lines that begin together go by ticket and then person, which are the same throughout a part.
  parts.sort_by(part => if part.first() is some(line) {
    (line.ticket[..], line.person[..])
  } else {
    ("", "")
  })

  var all = joined(parts)
  all.sort_by_int(line => line.charge.from.micros())
  all
}

// Unlike `flat_map`, this copies no line.
fn joined(take parts: List<List<Line>>) -> List<Line> {
  claim every line in result {
    any part in old parts { part.has(line) }
  }

  claim has_seconds_of(result, old parts)

  var all = List<Line>()
  all.reserve(parts.sum(part => part.size))
  for part in take parts { all.append(part) }

  all
}

spec fn has_seconds_of(found: [Line], parts: [List<Line>]) -> Bool {
  every person: Text {
    every ticket: Text {
      seconds_on(found, person, ticket) == parts.sum(part => seconds_on(part, person, ticket))
    }
  }
}

fn unrounded_lines(
  work: Work,
  row: Ticket,
  client: Str,
  contract: Contract,
  office: [Span],
) -> List<Line> {
  claim every line in result {
    line.ticket == work.ticket and is_rated_right(line.charge, contract, row.is_rush)
  }

  claim every person: Text {
    every ticket: Text {
      seconds_on(result, person, ticket)
        == if work.person == person and work.ticket == ticket {
          part_of_work(work, row, client)
        } else {
          0
        }
    }
  }

  tariff = Tariff { contract, office, hand: row.stake_of(client).hand(), is_rush: row.is_rush }
  tariff.unrounded_blocks(work.scraps).map(charge => {
    Line { ticket: work.ticket, title: row.title, person: work.person, charge }
  })
}

// The client's seconds of this work.
spec fn part_of_work(work: Work, ticket: Ticket?, client: Str) -> Int {
  shares = ticket?.shares else return 0
  at = shares.find_where(share => share.client == client) else return 0
  work.scraps.sum(scrap => client_seconds(scrap, shares, at))
}

spec fn part_of_all_work(work: [Work], state: State, client: Str, person: Str, ticket: Str) -> Int {
  work.sum(each => if each.person == person and each.ticket == ticket {
    part_of_work(each, state.tickets.row(ticket), client)
  } else {
    0
  })
}

// Whether both have the same tickets for this client, and the same ones running alongside those.
pub spec fn has_same_work(a: State, b: State, client: Str, now: Second) -> Bool {
  every id: Text {
    if a.is_ticket_of(client, id) or b.is_ticket_of(client, id) {
      a.tickets.row(id) == b.tickets.row(id)
        and every person: Text { worktime.overlaps_alike(a, b, person, id, now) }
    }
  }
}
