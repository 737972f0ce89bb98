// What the stored timers mean, a second at a time. Claims are stated in these terms, which read
// every timer and use no index. None of this runs.
part proofs/worktime

import ./billing/overlaps { Stretch }
import ./billing/sharing { client_seconds, Scrap, Seats }
import ./billing/spans { day_seconds, Second, Span }
import ./billing/stakes
import ./state { Shares, State, Timer }

pub spec fn covers(timer: Timer, second: Int, now: Second) -> Bool {
  timer.from <= second < (timer.to else now)
}

// Whether the person had a timer running on the ticket in that second.
pub spec fn is_timing(state: State, person: Str, ticket: Str, second: Int, now: Second) -> Bool {
  any id: Text {
    state.timers.row(id) is some(timer)
      and timer.person == person
      and timer.ticket == ticket
      and covers(timer, second, now)
  }
}

// All such tickets, in order and each once.
pub spec fn running_at(state: State, person: Str, second: Int, now: Second) -> [Text] {
  opaque

  claim result.size <= 1 << 56

  claim result.strictly_sorted((a, b) => a < b)
  claim every ticket: Text {
    result.has(ticket) == is_timing(state, person, ticket, second, now)
  }

  prove state.timers.size() == state.timers.entries().size

  rows = state.timers.entries().filter(row => row.1.person == person and covers(row.1, second, now))
  in_order(rows.map(row => row.1.ticket))
}

spec fn in_order(tickets: [Text]) -> [Text] {
  claim result.strictly_sorted((a, b) => a < b)
  claim every ticket: Text { result.has(ticket) == tickets.has(ticket) }
  claim result.size <= tickets.size

  last = tickets.last() else return []
  others = in_order(tickets[..tickets.size - 1])
  others.filter(ticket => ticket < last) + [last] + others.filter(ticket => last < ticket)
}

pub spec data Payer { client: Text, ticket: Text }

// The one client who is assigned that second of the person's time, and for which ticket.
pub spec fn payer(state: State, person: Str, second: Int, now: Second) -> Payer? {
  opaque

  running = running_at(state, person, second, now)
  if running.is_empty() or second < 0 { return none }
  ticket = running[second % running.size]
  shares = (try state.tickets.row(ticket)).shares
  Payer { client: shares[stakes.holder_of(second / running.size, shares)].client, ticket }
}

pub spec fn is_working(state: State, person: Str, second: Int, now: Second) -> Bool {
  any ticket: Text { is_timing(state, person, ticket, second, now) }
}

// A second has a payer just if it was worked, and that's a client of a ticket that was running.
pub proof fn each_second_worked_has_a_payer(
  state: State,
  person: Str,
  second: Second,
  now: Second,
) {
  require state.has_every_timers_ticket()
  claim (payer(state, person, second, now) is not none) == is_working(state, person, second, now)
  claim if payer(state, person, second, now) is some(found) {
    is_timing(state, person, found.ticket, second, now)
      and state.tickets.row(found.ticket) is some(ticket)
      and ticket.shares.any(share => share.client == found.client)
  }
}

pub spec fn seconds_worked(state: State, person: Str, from: Int, to: Int, now: Second) -> Int {
  range_list(from, to).count(second => is_working(state, person, second, now))
}

pub spec fn seconds_for_client(
  state: State,
  person: Str,
  client: Str,
  from: Int,
  to: Int,
  now: Second,
) -> Int {
  range_list(from, to).count(second => payer(state, person, second, now)?.client == client)
}

pub spec fn seconds_for_payer(
  state: State,
  person: Str,
  wanted: Payer,
  from: Int,
  to: Int,
  now: Second,
) -> Int {
  range_list(from, to).count(second => payer(state, person, second, now) == wanted)
}

// Whether the person had just these tickets running throughout from..to.
pub spec fn is_steady(
  state: State,
  person: Str,
  tickets: [Text],
  from: Int,
  to: Int,
  now: Second,
) -> Bool {
  every second in from..to { running_at(state, person, second, now) == tickets }
}

// The client's seconds in from..to, from the first `count` of the tickets that ran throughout it.
pub spec fn dealt_to_client(
  state: State,
  client: Str,
  tickets: [Text],
  count: Int,
  from: Int,
  to: Int,
) -> Int {
  decreases max(count, 0)

  if not (0 < count <= tickets.size) { return 0 }
  earlier = dealt_to_client(state, client, tickets, count - 1, from, to)
  shares = state.tickets.row(tickets[count - 1])?.shares else return earlier
  at = shares.find_where(share => share.client == client) else return earlier
  earlier
    + sharing.dealt_before(to, count - 1, tickets.size, shares, at)
    - sharing.dealt_before(from, count - 1, tickets.size, shares, at)
}

// The person's scraps on the ticket in from..to, put together a second at a time.
pub spec fn scraps_on(
  state: State,
  person: Str,
  ticket: Str,
  from: Second,
  to: Second,
  now: Second,
) -> [Scrap] {
  decreases to
  claim if result.last() is some(last) { last.span.to <= to }

  if to <= from { return [] }
  earlier = scraps_on(state, person, ticket, from, to - 1, now)
  running = running_at(state, person, to - 1, now)
  at = running.find_where(each => each == ticket) else return earlier
  seat = Seats { from: at, to: at + 1, of: running.size }
  if earlier.last() is some(last) and not is_cut(state, person, from, to - 1, now) {
    return earlier[..earlier.size - 1] + [Scrap { span: Span { from: last.span.from, to }, seat }]
  }

  earlier + [Scrap { span: Span { from: to - 1, to }, seat }]
}

// A new scrap begins with the window, at midnight in UTC, and when the running tickets change.
pub spec fn is_cut(state: State, person: Str, start: Second, second: Int, now: Second) -> Bool {
  second == start
    or second % day_seconds == 0
    or running_at(state, person, second - 1, now) != running_at(state, person, second, now)
}

// Whether the stretch is what the person did from one cut until, at most, the next.
pub spec fn is_stretch(
  state: State,
  person: Str,
  stretch: Stretch,
  start: Second,
  now: Second,
) -> Bool {
  Span { from, to } = stretch.span
  start <= from < to
    and from / day_seconds == (to - 1) / day_seconds
    and is_steady(state, person, stretch.tickets, from, to, now)
    and is_cut(state, person, start, from, now)
}

// The ticket's scrap of the stretch up to `until`, if it has one.
pub spec fn scrap_in(stretch: Stretch, ticket: Str, until: Second) -> [Scrap] {
  at = stretch.tickets.find_where(each => each == ticket) else return []
  span = Span { from: min(stretch.span.from, until), to: until }
  [Scrap { span, seat: Seats { from: at, to: at + 1, of: stretch.tickets.size } }]
}

// Whether the person had the same tickets running in both, whenever this one was among them.
pub spec fn overlaps_alike(a: State, b: State, person: Str, ticket: Str, now: Second) -> Bool {
  every second: Second {
    if is_timing(a, person, ticket, second, now) or is_timing(b, person, ticket, second, now) {
      every other: Text {
        is_timing(a, person, other, second, now) == is_timing(b, person, other, second, now)
      }
    }
  }
}
