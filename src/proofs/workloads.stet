// Lemmas that tie a client's work to the timers behind it.
part of workloads

pub proof fn work_has_the_payers_seconds(
  work: [Work],
  state: State,
  client: Str,
  person: Str,
  ticket: Str,
  window: Span,
  now: Second,
) {
  require is_work_for(work, state, client, window, now)
  claim part_of_all_work(work, state, client, person, ticket)
    == seconds_for_payer(state, person, Payer { client, ticket }, window.from, window.to, now)

  if state.tickets.row(ticket) is some(row)
      and row.shares.find_where(share => share.client == client) is some(at) {
    worktime.scraps_hold_the_payers_seconds(
      state, person, ticket, row.shares, at, window.from, window.to, now,
    )
  } else {
    prove every second in window.from..window.to {
      worktime.payer(state, person, second, now) != Payer { client, ticket }
    }

    prove seconds_for_payer(state, person, Payer { client, ticket }, window.from, window.to, now)
      == 0
  }

  if work.find_where(each => each.person == person and each.ticket == ticket) is some(i) {
    prove every j, each in work {
      j == i or not (each.person == person and each.ticket == ticket)
    }
  }
}

pub proof fn work_for_agrees(
  a: State,
  b: State,
  in_a: [Work],
  in_b: [Work],
  client: Str,
  window: Span,
  now: Second,
) {
  require has_same_work(a, b, client, now)
  require is_work_for(in_a, a, client, window, now), is_work_for(in_b, b, client, window, now)
  claim in_a == in_b
  claim every each in in_a { a.tickets.row(each.ticket) == b.tickets.row(each.ticket) }

  tickets = ticket_ids(a, client)
  worklog.work_agrees(a, b, in_a, in_b, tickets, window, now)
}

pub proof fn ends_agree(a: State, b: State, client: Str, now: Second) {
  require has_same_work(a, b, client, now)
  require end_of_work(a, client, now) returns _, end_of_work(b, client, now) returns _
  claim end_of_work(a, client, now) == end_of_work(b, client, now)

  window = Span { from: now, to: spans.last_second }
  (in_a, in_b) = (work_for(a, client, window, now), work_for(b, client, window, now))
  work_for_agrees(a, b, in_a, in_b, client, window, now)
}
