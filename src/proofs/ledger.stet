// Lemmas that tie a month's lines to the work behind them.
part of ledger

proof fn work_has_the_payers_seconds(
  work: [Work],
  state: State,
  tickets: Set<Text>,
  client: Str,
  person: Str,
  ticket: Str,
  window: Span,
  now: Second,
) {
  require worklog.is_all_work(work, state, tickets, window, now)
  require tickets.has(ticket)
    == (state.tickets.row(ticket) is some(row) and row.shares.any(share => share.client == client))
  claim part_of_all_work(work, state, client, person, ticket)
    == seconds_for_payer(state, person, Payer { client, ticket }, window.from, window.to, now)

  if state.tickets.row(ticket) is some(row)
      and row.shares.find_where(share => share.client == client) is some(at) {
    worktime.scraps_hold_the_payers_seconds(
      state, person, ticket, row.shares, at, window.from, window.to, now,
    )
  } else {
    prove every second in window.from..window.to {
      worktime.payer(state, person, second, now) != Payer { client, ticket }
    }

    prove seconds_for_payer(state, person, Payer { client, ticket }, window.from, window.to, now)
      == 0
  }

  if work.find_where(each => each.person == person and each.ticket == ticket) is some(i) {
    prove every j, each in work {
      j == i or not (each.person == person and each.ticket == ticket)
    }
  } else {
    prove part_of_all_work(work, state, client, person, ticket) == 0
  }
}

pub proof fn lines_agree(
  a: State,
  b: State,
  in_a: [Line],
  in_b: [Line],
  client: Str,
  month: Month,
  now: Second,
) {
  require a.clients.row(client) is not none
  require a.has_same_account(b, client), has_same_work(a, b, client, now)
  require are_lines(in_a, a, client, month, now), are_lines(in_b, b, client, month, now)
  claim in_a == in_b

  if a.closed_lines.row(month_key(client, month)) is none {
    open_lines_agree(a, b, client, month, now)
  }
}

pub proof fn open_lines_agree(a: State, b: State, client: Str, month: Month, now: Second) {
  require a.clients.row(client) is not none
  require a.has_same_account(b, client), has_same_work(a, b, client, now)
  require open_lines(a, client, month, now) returns _, open_lines(b, client, month, now) returns _
  claim open_lines(a, client, month, now) == open_lines(b, client, month, now)

  prove a.client(client) == b.client(client)

  window = calendar.span_of(a.client(client).zone(), month)
  (in_a, in_b) = (work_for(a, client, window, now), work_for(b, client, window, now))
  tickets = ticket_ids(a, client)
  prove every id: Text { tickets.has(id) == ticket_ids(b, client).has(id) }
  prove worklog.is_all_work(in_b, b, ticket_ids(b, client), window, now)
  prove worklog.is_all_work(in_b, b, tickets, window, now)
  worklog.work_agrees(a, b, in_a, in_b, tickets, window, now)
  pricing.prices_agree(a, b, client, month, in_a)
}

pub proof fn ends_agree(a: State, b: State, client: Str, now: Second) {
  require has_same_work(a, b, client, now)
  require end_of_work(a, client, now) returns _, end_of_work(b, client, now) returns _
  claim end_of_work(a, client, now) == end_of_work(b, client, now)

  window = Span { from: now, to: spans.last_second }
  (in_a, in_b) = (work_for(a, client, window, now), work_for(b, client, window, now))
  tickets = ticket_ids(a, client)
  worklog.work_agrees(a, b, in_a, in_b, tickets, window, now)
}
