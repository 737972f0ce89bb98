// Lemmas that tie a month's lines to the work behind them.
part of ledger

proof fn work_has_the_payers_seconds(
  work: [Work],
  state: State,
  tickets: Set<Text>,
  client: Str,
  person: Str,
  ticket: Str,
  window: Span,
  now: Second,
) {
  require worklog.is_all_work(work, state, tickets, window, now)
  require tickets.has(ticket)
    == (state.tickets.row(ticket) is some(row) and row.shares.any(share => share.client == client))
  claim part_of_all_work(work, state, client, person, ticket)
    == seconds_for_payer(state, person, Payer { client, ticket }, window.from, window.to, now)

  if state.tickets.row(ticket) is some(row)
      and row.shares.find_where(share => share.client == client) is some(at) {
    worktime.scraps_hold_the_payers_seconds(
      state, person, ticket, row.shares, at, window.from, window.to, now,
    )
  } else {
    prove every second in window.from..window.to {
      worktime.payer(state, person, second, now) != Payer { client, ticket }
    }

    prove seconds_for_payer(state, person, Payer { client, ticket }, window.from, window.to, now)
      == 0
  }

  if work.find_where(each => each.person == person and each.ticket == ticket) is some(i) {
    prove every j, each in work {
      j == i or not (each.person == person and each.ticket == ticket)
    }
  } else {
    prove part_of_all_work(work, state, client, person, ticket) == 0
  }
}

proof fn rounding_follows_the_contract(
  was: [Line],
  found: [Line],
  exact: [Text],
  state: State,
  contract: Contract,
) {
  require rounding.are_rounded_from(found, was, contract, exact)
  require every line in was {
    has_right_rates(line, state, contract)
      and exact.has(line.ticket) == is_exact(state, line.ticket, contract)
  }

  claim every i, line in found { follows(line, found[..i], state, contract) }
  claim every ticket: Text {
    if is_exact(state, ticket, contract) { is_to_the_minute(found, ticket) }
  }

  claim every person: Text {
    every ticket: Text {
      seconds_on(found, person, ticket) == seconds_on(was, person, ticket)
    }
  }

  prove every i, line in found {
    line.ticket == was[i].ticket
      and line.person == was[i].person
      and line.charge.worked_seconds == was[i].charge.worked_seconds
  }

  prove every ticket: Text {
    if is_exact(state, ticket, contract) and not exact.has(ticket) {
      rounded_on(found, ticket) == 0 and worked_on(found, ticket) == 0
    }
  }
}

pub proof fn lines_agree(
  a: State,
  b: State,
  in_a: [Line],
  in_b: [Line],
  client: Str,
  month: Month,
  now: Second,
) {
  require a.clients.row(client) is not none
  require a.has_same_account(b, client), has_same_work(a, b, client, now)
  require are_lines(in_a, a, client, month, now), are_lines(in_b, b, client, month, now)
  claim in_a == in_b

  if a.closed_lines.row(month_key(client, month)) is none {
    open_lines_agree(a, b, client, month, now)
  }
}

pub proof fn open_lines_agree(a: State, b: State, client: Str, month: Month, now: Second) {
  require a.clients.row(client) is not none
  require a.has_same_account(b, client), has_same_work(a, b, client, now)
  require open_lines(a, client, month, now) returns _, open_lines(b, client, month, now) returns _
  claim open_lines(a, client, month, now) == open_lines(b, client, month, now)

  prove a.client(client) == b.client(client)

  window = calendar.span_of(a.client(client).zone(), month)
  (in_a, in_b) = (work_for(a, client, window, now), work_for(b, client, window, now))
  tickets = ticket_ids(a, client)
  prove every id: Text { tickets.has(id) == ticket_ids(b, client).has(id) }
  prove worklog.is_all_work(in_b, b, ticket_ids(b, client), window, now)
  prove worklog.is_all_work(in_b, b, tickets, window, now)
  worklog.work_agrees(a, b, in_a, in_b, tickets, window, now)
  prices_agree(a, b, client, month, in_a)
}

proof fn prices_agree(a: State, b: State, client: Str, month: Month, work: [Work]) {
  require a.clients.row(client) is not none, a.has_same_account(b, client)
  require every each in work { a.tickets.row(each.ticket) == b.tickets.row(each.ticket) }
  require price_month(a, client, month, work) returns _,
    price_month(b, client, month, work) returns _
  claim price_month(a, client, month, work) == price_month(b, client, month, work)

  prove a.client(client) == b.client(client)

  state.contracts_agree(a, b, client, month)
  contract = a.contract(client, month)
  office = contract.office_hours.spans_in(a.client(client).zone(), month)
  from_a = lines_by_work(a, client, contract, office, work)
  from_b = lines_by_work(b, client, contract, office, work)
  prove from_a.size == from_b.size
  prove every i in 0..from_a.size { from_a[i] == from_b[i] }
  exact_tickets_agree(a, b, contract, work.map(each => each.ticket))
}

proof fn exact_tickets_agree(a: State, b: State, contract: Contract, ids: [Text]) {
  require every id in ids { a.tickets.row(id) == b.tickets.row(id) }
  claim ids.filter(id => is_exact(a, id, contract)) == ids.filter(id => is_exact(b, id, contract))

  if ids.size > 0 { exact_tickets_agree(a, b, contract, ids[..ids.size - 1]) }
}

pub proof fn ends_agree(a: State, b: State, client: Str, now: Second) {
  require has_same_work(a, b, client, now)
  require end_of_work(a, client, now) returns _, end_of_work(b, client, now) returns _
  claim end_of_work(a, client, now) == end_of_work(b, client, now)

  window = Span { from: now, to: spans.last_second }
  (in_a, in_b) = (work_for(a, client, window, now), work_for(b, client, window, now))
  tickets = ticket_ids(a, client)
  worklog.work_agrees(a, b, in_a, in_b, tickets, window, now)
}
