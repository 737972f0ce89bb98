// Lemmas that add up a person's seconds.
part of worktime

pub proof fn steady_time_adds_up(
  state: State,
  person: Str,
  client: Str,
  tickets: [Text],
  start: Int,
  from: Int,
  to: Int,
  now: Second,
) {
  require 0 <= start <= from <= to, is_steady(state, person, tickets, from, to, now)
  decreases to - from
  claim seconds_for_client(state, person, client, start, to, now)
    == seconds_for_client(state, person, client, start, from, now)
      + dealt_to_client(state, client, tickets, tickets.size, from, to)

  if from < to {
    steady_time_adds_up(state, person, client, tickets, start, from, to - 1, now)
    one_more_second(state, person, client, tickets.size, from, to - 1, now)
  }
}

proof fn one_more_second(
  state: State,
  person: Str,
  client: Str,
  count: Int,
  from: Int,
  second: Int,
  now: Second,
) {
  spec tickets = running_at(state, person, second, now)

  require second >= 0, 0 <= count <= tickets.size
  decreases count

  spec is_theirs = count > 0
    and second % tickets.size < count
    and payer(state, person, second, now)?.client == client
  claim dealt_to_client(state, client, tickets, count, from, second + 1)
    == dealt_to_client(state, client, tickets, count, from, second) + if is_theirs { 1 } else { 0 }

  if count > 0 {
    one_more_second(state, person, client, count - 1, from, second, now)
    if state.tickets.row(tickets[count - 1]) is some(ticket)
        and ticket.shares.find_where(share => share.client == client) is some(at) {
      prove ticket.shares.all_distinct(share => share.client)
      sharing.a_second_goes_to_one_client(second, count - 1, tickets.size, ticket.shares, at)
    }
  }
}

pub proof fn steady_work_adds_up(
  state: State,
  person: Str,
  tickets: [Text],
  start: Int,
  from: Int,
  to: Int,
  now: Second,
) {
  require start <= from <= to, is_steady(state, person, tickets, from, to, now)
  decreases to - from
  claim seconds_worked(state, person, start, to, now)
    == seconds_worked(state, person, start, from, now)
      + if tickets.is_empty() { 0 } else { to - from }

  if from < to {
    steady_work_adds_up(state, person, tickets, start, from, to - 1, now)
    prove is_working(state, person, to - 1, now) == not tickets.is_empty()
  }
}

pub proof fn a_stretch_adds_its_scrap(
  state: State,
  person: Str,
  ticket: Str,
  stretch: Stretch,
  start: Second,
  until: Second,
  now: Second,
) {
  require is_stretch(state, person, stretch, start, now),
    stretch.span.from < until <= stretch.span.to
  decreases until
  claim scraps_on(state, person, ticket, start, until, now)
    == scraps_on(state, person, ticket, start, stretch.span.from, now)
      + scrap_in(stretch, ticket, until)

  if until - 1 > stretch.span.from {
    a_stretch_adds_its_scrap(state, person, ticket, stretch, start, until - 1, now)
  }
}

// A client's part of a ticket's scraps is just the seconds that they're the payer of.
pub proof fn scraps_hold_the_payers_seconds(
  state: State,
  person: Str,
  ticket: Str,
  shares: Shares,
  at: Size,
  from: Second,
  to: Second,
  now: Second,
) {
  require state.tickets.row(ticket)?.shares == shares, at < shares.size
  decreases to
  claim scraps_on(state, person, ticket, from, to, now)
      .sum(scrap => client_seconds(scrap, shares, at))
    == seconds_for_payer(state, person, Payer { client: shares[at].client, ticket }, from, to, now)

  if from < to {
    scraps_hold_the_payers_seconds(state, person, ticket, shares, at, from, to - 1, now)
    running = running_at(state, person, to - 1, now)
    wanted = Payer { client: shares[at].client, ticket }
    prove seconds_for_payer(state, person, wanted, from, to, now)
      == seconds_for_payer(state, person, wanted, from, to - 1, now)
        + if payer(state, person, to - 1, now) == wanted { 1 } else { 0 }
    if running.find_where(each => each == ticket) is some(seat) {
      prove shares.all_distinct(share => share.client)
      prove (payer(state, person, to - 1, now) == wanted)
        == ((to - 1) % running.size == seat
          and stakes.holder_of((to - 1) / running.size, shares) == at)
      sharing.a_second_goes_to_one_client(to - 1, seat, running.size, shares, at)
      prove is_cut(state, person, from, to - 1, now)
        or (scraps_on(state, person, ticket, from, to - 1, now).last() is some(last)
          and last.span.to == to - 1
          and last.is_at(last.span, seat, running.size))
      prove scraps_on(state, person, ticket, from, to, now)
          .sum(scrap => client_seconds(scrap, shares, at))
        == scraps_on(state, person, ticket, from, to - 1, now)
            .sum(scrap => client_seconds(scrap, shares, at))
          + sharing.dealt_before(to, seat, running.size, shares, at)
          - sharing.dealt_before(to - 1, seat, running.size, shares, at)
    } else {
      prove payer(state, person, to - 1, now) != wanted
    }
  }
}

pub proof fn scraps_agree(
  a: State,
  b: State,
  person: Str,
  ticket: Str,
  from: Second,
  to: Second,
  now: Second,
) {
  require overlaps_alike(a, b, person, ticket, now)
  decreases to
  claim scraps_on(a, person, ticket, from, to, now) == scraps_on(b, person, ticket, from, to, now)

  if from < to {
    scraps_agree(a, b, person, ticket, from, to - 1, now)
    running_agrees(a, b, person, ticket, to - 1, now)
    if from < to - 1 { running_agrees(a, b, person, ticket, to - 2, now) }
  }
}

proof fn running_agrees(a: State, b: State, person: Str, ticket: Str, second: Second, now: Second) {
  require overlaps_alike(a, b, person, ticket, now)

  spec in_a = running_at(a, person, second, now)
  spec in_b = running_at(b, person, second, now)
  claim if in_a.has(ticket) or in_b.has(ticket) { in_a == in_b }

  if in_a.has(ticket) or in_b.has(ticket) { same_members_sorted(in_a, in_b, (x, y) => x < y) }
}
