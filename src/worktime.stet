// What the stored timers mean, a second at a time. Claims are stated in these terms, which read
// every timer and use no index. None of this runs.
import ./billing/overlaps { Stretch }
import ./billing/sharing { client_seconds, Scrap, Seats }
import ./billing/spans { day_seconds, Second, Span }
import ./billing/stakes
import ./state { Shares, State, Timer }

pub spec fn covers(timer: Timer, second: Int, now: Second) -> Bool {
  timer.from <= second < (timer.to else now)
}

// Whether the person had a timer running on the ticket in that second.
pub spec fn is_timing(state: State, person: Str, ticket: Str, second: Int, now: Second) -> Bool {
  any id: Text {
    state.timers.row(id) is some(timer)
      and timer.person == person
      and timer.ticket == ticket
      and covers(timer, second, now)
  }
}

// All such tickets, in order and each once.
pub spec fn running_at(state: State, person: Str, second: Int, now: Second) -> [Text] {
  opaque

  claim result.size <= 1 << 56

  claim result.strictly_sorted((a, b) => a < b)
  claim every ticket: Text {
    result.has(ticket) == is_timing(state, person, ticket, second, now)
  }

  prove state.timers.size() == state.timers.entries().size

  rows = state.timers.entries().filter(row => row.1.person == person and covers(row.1, second, now))
  in_order(rows.map(row => row.1.ticket))
}

spec fn in_order(tickets: [Text]) -> [Text] {
  claim result.strictly_sorted((a, b) => a < b)
  claim every ticket: Text { result.has(ticket) == tickets.has(ticket) }
  claim result.size <= tickets.size

  last = tickets.last() else return []
  others = in_order(tickets[..tickets.size - 1])
  others.filter(ticket => ticket < last) + [last] + others.filter(ticket => last < ticket)
}

pub spec data Payer { client: Text, ticket: Text }

// The one client who is assigned that second of the person's time, and for which ticket.
pub spec fn payer(state: State, person: Str, second: Int, now: Second) -> Payer? {
  opaque

  running = running_at(state, person, second, now)
  if running.is_empty() or second < 0 { return none }
  ticket = running[second % running.size]
  shares = (try state.tickets.row(ticket)).shares
  Payer { client: shares[stakes.holder_of(second / running.size, shares)].client, ticket }
}

pub spec fn is_working(state: State, person: Str, second: Int, now: Second) -> Bool {
  any ticket: Text { is_timing(state, person, ticket, second, now) }
}

// A second has a payer just if it was worked, and that's a client of a ticket that was running.
pub proof fn each_second_worked_has_a_payer(
  state: State,
  person: Str,
  second: Second,
  now: Second,
) {
  require state.has_every_timers_ticket()
  claim (payer(state, person, second, now) is not none) == is_working(state, person, second, now)
  claim if payer(state, person, second, now) is some(found) {
    is_timing(state, person, found.ticket, second, now)
      and state.tickets.row(found.ticket) is some(ticket)
      and ticket.shares.any(share => share.client == found.client)
  }
}

pub spec fn seconds_worked(state: State, person: Str, from: Int, to: Int, now: Second) -> Int {
  range_list(from, to).count(second => is_working(state, person, second, now))
}

pub spec fn seconds_for_client(
  state: State,
  person: Str,
  client: Str,
  from: Int,
  to: Int,
  now: Second,
) -> Int {
  range_list(from, to).count(second => payer(state, person, second, now)?.client == client)
}

pub spec fn seconds_for_payer(
  state: State,
  person: Str,
  wanted: Payer,
  from: Int,
  to: Int,
  now: Second,
) -> Int {
  range_list(from, to).count(second => payer(state, person, second, now) == wanted)
}

// Whether the person had just these tickets running throughout from..to.
pub spec fn is_steady(
  state: State,
  person: Str,
  tickets: [Text],
  from: Int,
  to: Int,
  now: Second,
) -> Bool {
  every second in from..to { running_at(state, person, second, now) == tickets }
}

// The client's seconds in from..to, from the first `count` of the tickets that ran throughout it.
pub spec fn dealt_to_client(
  state: State,
  client: Str,
  tickets: [Text],
  count: Int,
  from: Int,
  to: Int,
) -> Int {
  decreases max(count, 0)

  if not (0 < count <= tickets.size) { return 0 }
  earlier = dealt_to_client(state, client, tickets, count - 1, from, to)
  shares = state.tickets.row(tickets[count - 1])?.shares else return earlier
  at = shares.find_where(share => share.client == client) else return earlier
  earlier
    + sharing.dealt_before(to, count - 1, tickets.size, shares, at)
    - sharing.dealt_before(from, count - 1, tickets.size, shares, at)
}

pub proof fn steady_time_adds_up(
  state: State,
  person: Str,
  client: Str,
  tickets: [Text],
  start: Int,
  from: Int,
  to: Int,
  now: Second,
) {
  require 0 <= start <= from <= to, is_steady(state, person, tickets, from, to, now)
  decreases to - from
  claim seconds_for_client(state, person, client, start, to, now)
    == seconds_for_client(state, person, client, start, from, now)
      + dealt_to_client(state, client, tickets, tickets.size, from, to)

  if from < to {
    steady_time_adds_up(state, person, client, tickets, start, from, to - 1, now)
    one_more_second(state, person, client, tickets.size, from, to - 1, now)
  } else {
    no_time_deals_nothing(state, client, tickets, tickets.size, from)
  }
}

proof fn no_time_deals_nothing(state: State, client: Str, tickets: [Text], count: Int, at: Int) {
  claim dealt_to_client(state, client, tickets, count, at, at) == 0
}

proof fn one_more_second(
  state: State,
  person: Str,
  client: Str,
  count: Int,
  from: Int,
  second: Int,
  now: Second,
) {
  spec tickets = running_at(state, person, second, now)

  require second >= 0, 0 <= count <= tickets.size
  decreases count

  spec is_theirs = count > 0
    and second % tickets.size < count
    and payer(state, person, second, now)?.client == client
  claim dealt_to_client(state, client, tickets, count, from, second + 1)
    == dealt_to_client(state, client, tickets, count, from, second) + if is_theirs { 1 } else { 0 }

  if count > 0 {
    one_more_second(state, person, client, count - 1, from, second, now)
    if state.tickets.row(tickets[count - 1]) is some(ticket)
        and ticket.shares.find_where(share => share.client == client) is some(at) {
      prove ticket.shares.all_distinct(share => share.client)
      sharing.a_second_goes_to_one_client(second, count - 1, tickets.size, ticket.shares, at)
    }
  }
}

pub proof fn steady_work_adds_up(
  state: State,
  person: Str,
  tickets: [Text],
  start: Int,
  from: Int,
  to: Int,
  now: Second,
) {
  require start <= from <= to, is_steady(state, person, tickets, from, to, now)
  decreases to - from
  claim seconds_worked(state, person, start, to, now)
    == seconds_worked(state, person, start, from, now)
      + if tickets.is_empty() { 0 } else { to - from }

  if from < to {
    steady_work_adds_up(state, person, tickets, start, from, to - 1, now)
    prove running_at(state, person, to - 1, now) == tickets
    prove if tickets.size > 0 { is_timing(state, person, tickets[0], to - 1, now) }
    prove is_working(state, person, to - 1, now) == not tickets.is_empty()
  }
}

// The person's scraps on the ticket in from..to, put together a second at a time.
pub spec fn scraps_on(
  state: State,
  person: Str,
  ticket: Str,
  from: Second,
  to: Second,
  now: Second,
) -> [Scrap] {
  decreases to
  claim if result.last() is some(last) { last.span.to <= to }

  if to <= from { return [] }
  earlier = scraps_on(state, person, ticket, from, to - 1, now)
  running = running_at(state, person, to - 1, now)
  at = running.find_where(each => each == ticket) else return earlier
  seat = Seats { from: at, to: at + 1, of: running.size }
  if earlier.last() is some(last) and not is_cut(state, person, from, to - 1, now) {
    return earlier[..earlier.size - 1] + [Scrap { span: Span { from: last.span.from, to }, seat }]
  }

  earlier + [Scrap { span: Span { from: to - 1, to }, seat }]
}

// A new scrap begins with the window, at midnight in UTC, and when the running tickets change.
pub spec fn is_cut(state: State, person: Str, start: Second, second: Int, now: Second) -> Bool {
  second == start
    or second % day_seconds == 0
    or running_at(state, person, second - 1, now) != running_at(state, person, second, now)
}

// Whether the stretch is what the person did from one cut until, at most, the next.
pub spec fn is_stretch(
  state: State,
  person: Str,
  stretch: Stretch,
  start: Second,
  now: Second,
) -> Bool {
  Span { from, to } = stretch.span
  start <= from < to
    and from / day_seconds == (to - 1) / day_seconds
    and is_steady(state, person, stretch.tickets, from, to, now)
    and is_cut(state, person, start, from, now)
}

// The ticket's scrap of the stretch up to `until`, if it has one.
pub spec fn scrap_in(stretch: Stretch, ticket: Str, until: Second) -> [Scrap] {
  at = stretch.tickets.find_where(each => each == ticket) else return []
  span = Span { from: min(stretch.span.from, until), to: until }
  [Scrap { span, seat: Seats { from: at, to: at + 1, of: stretch.tickets.size } }]
}

pub proof fn a_stretch_adds_its_scrap(
  state: State,
  person: Str,
  ticket: Str,
  stretch: Stretch,
  start: Second,
  until: Second,
  now: Second,
) {
  require is_stretch(state, person, stretch, start, now),
    stretch.span.from < until <= stretch.span.to
  decreases until
  claim scraps_on(state, person, ticket, start, until, now)
    == scraps_on(state, person, ticket, start, stretch.span.from, now)
      + scrap_in(stretch, ticket, until)

  prove running_at(state, person, until - 1, now) == stretch.tickets

  if until - 1 > stretch.span.from {
    a_stretch_adds_its_scrap(state, person, ticket, stretch, start, until - 1, now)
    prove running_at(state, person, until - 2, now) == stretch.tickets
    prove not is_cut(state, person, start, until - 1, now)
  }
}

pub proof fn idle_time_adds_no_scrap(
  state: State,
  person: Str,
  ticket: Str,
  start: Second,
  from: Second,
  to: Second,
  now: Second,
) {
  require start <= from <= to,
    every second in from..to { not is_timing(state, person, ticket, second, now) }
  decreases to
  claim scraps_on(state, person, ticket, start, to, now)
    == scraps_on(state, person, ticket, start, from, now)

  if from < to {
    idle_time_adds_no_scrap(state, person, ticket, start, from, to - 1, now)
    prove not running_at(state, person, to - 1, now).has(ticket)
  }
}

// A client's part of a ticket's scraps is just the seconds that they're the payer of.
pub proof fn scraps_hold_the_payers_seconds(
  state: State,
  person: Str,
  ticket: Str,
  shares: Shares,
  at: Size,
  from: Second,
  to: Second,
  now: Second,
) {
  require state.tickets.row(ticket)?.shares == shares, at < shares.size
  decreases to
  claim scraps_on(state, person, ticket, from, to, now)
      .sum(scrap => client_seconds(scrap, shares, at))
    == seconds_for_payer(state, person, Payer { client: shares[at].client, ticket }, from, to, now)

  if from < to {
    scraps_hold_the_payers_seconds(state, person, ticket, shares, at, from, to - 1, now)
    running = running_at(state, person, to - 1, now)
    wanted = Payer { client: shares[at].client, ticket }
    prove seconds_for_payer(state, person, wanted, from, to, now)
      == seconds_for_payer(state, person, wanted, from, to - 1, now)
        + if payer(state, person, to - 1, now) == wanted { 1 } else { 0 }
    if running.find_where(each => each == ticket) is some(seat) {
      prove shares.all_distinct(share => share.client)
      prove (payer(state, person, to - 1, now) == wanted)
        == ((to - 1) % running.size == seat
          and stakes.holder_of((to - 1) / running.size, shares) == at)
      sharing.a_second_goes_to_one_client(to - 1, seat, running.size, shares, at)
      prove is_cut(state, person, from, to - 1, now)
        or (scraps_on(state, person, ticket, from, to - 1, now).last() is some(last)
          and last.span.to == to - 1
          and last.is_at(last.span, seat, running.size))
      prove scraps_on(state, person, ticket, from, to, now)
          .sum(scrap => client_seconds(scrap, shares, at))
        == scraps_on(state, person, ticket, from, to - 1, now)
            .sum(scrap => client_seconds(scrap, shares, at))
          + sharing.dealt_before(to, seat, running.size, shares, at)
          - sharing.dealt_before(to - 1, seat, running.size, shares, at)
    } else {
      prove payer(state, person, to - 1, now) != wanted
    }
  }
}

// Whether the person had the same tickets running in both, whenever this one was among them.
pub spec fn overlaps_alike(a: State, b: State, person: Str, ticket: Str, now: Second) -> Bool {
  every second: Second {
    if is_timing(a, person, ticket, second, now) or is_timing(b, person, ticket, second, now) {
      every other: Text {
        is_timing(a, person, other, second, now) == is_timing(b, person, other, second, now)
      }
    }
  }
}

pub proof fn scraps_agree(
  a: State,
  b: State,
  person: Str,
  ticket: Str,
  from: Second,
  to: Second,
  now: Second,
) {
  require overlaps_alike(a, b, person, ticket, now)
  decreases to
  claim scraps_on(a, person, ticket, from, to, now) == scraps_on(b, person, ticket, from, to, now)

  if from < to {
    scraps_agree(a, b, person, ticket, from, to - 1, now)
    running_agrees(a, b, person, ticket, to - 1, now)
    if from < to - 1 { running_agrees(a, b, person, ticket, to - 2, now) }
  }
}

proof fn running_agrees(a: State, b: State, person: Str, ticket: Str, second: Second, now: Second) {
  require overlaps_alike(a, b, person, ticket, now)

  spec in_a = running_at(a, person, second, now)
  spec in_b = running_at(b, person, second, now)
  claim if in_a.has(ticket) or in_b.has(ticket) { in_a == in_b }

  if in_a.has(ticket) or in_b.has(ticket) { same_members_sorted(in_a, in_b, (x, y) => x < y) }
}
