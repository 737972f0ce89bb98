// Decides whether a ticket's work can be divided again.
//
// A closed month keeps the lines that it saved, while open months follow the ticket. So if a
// correction changed a closed month's part, that time would be charged twice, or to nobody.
import time { Date }
import ./billing/sharing { client_seconds, Scrap }
import ./billing/spans { Span }
import ./billing/stakes { Share, Stake }
import ./state { State }
import ./worklog
import ./worktime { scraps_on }

// Whether giving the ticket these shares would move any of its time into or out of a closed month.
// A running timer is taken to run forever, as in `State.touches`.
pub fn moves_closed_time(state: State, ticket: Str, new: [Share]) -> Bool {
  claim if not result and state.tickets.row(ticket) is some(row) {
    every client: Text {
      every day: Date {
        if state.closings.row((client, day))?.span is some(span) {
          has_same_time(state, ticket, span, client, row.shares, new)
        }
      }
    }
  }

  was = state.tickets.get(ticket)?.shares else return false
  if was == new { return false }
  closed = closed_spans(state, affected_clients(was, new))
  not closed.all((span, clients) => keeps_parts_in(state, ticket, span, clients, was, new))
}

// Whether both lists give the client as many seconds of each of the ticket's scraps in the span.
spec fn has_same_time(
  state: State,
  ticket: Str,
  span: Span,
  client: Str,
  was: [Share],
  new: [Share],
) -> Bool {
  every person: Text {
    every scrap in scraps_on(state, person, ticket, span.from, span.to, spans.last_second) {
      part_of_scrap(scrap, was, client) == part_of_scrap(scrap, new, client)
    }
  }
}

spec fn part_of_scrap(scrap: Scrap, shares: [Share], client: Str) -> Int {
  at = shares.find_where(share => share.client == client) else return 0
  client_seconds(scrap, shares, at)
}

// Those whose part may change. Leaving the rest out can spare reading years of closed months.
fn affected_clients(was: [Share], new: [Share]) -> Set<Text> {
  claim every client: Text {
    result.has(client) or every scrap: Scrap {
      part_of_scrap(scrap, was, client) == part_of_scrap(scrap, new, client)
    }
  }

  Set.of((was + new).map(share => share.client).filter(client => {
    before = stakes.find(was, client) else return true
    after = stakes.find(new, client) else return true
    not before.is_dealt_like(after)
  }))
}

// Which of these clients have closed each span, so that its work is untangled once for them all.
fn closed_spans(state: State, clients: Set<Text>) -> Map<Span, List<Text>> {
  claim every client: Text {
    if clients.has(client) { has_closings_of(result, state, client) }
  }

  var closed = Map<Span, List<Text>>()
  for client in clients {
    invariant every done: Text {
      if clients.has(done) and not _rest.has(done) { has_closings_of(closed, state, done) }
    }

    spec earlier = closed
    closings = state.closings.all().under(client).values()

    for i, closing in closings {
      invariant every done in closings[..i] { is_listed(closed, done.span, client) }
      invariant every span: Span {
        every other: Text {
          if is_listed(earlier, span, other) { is_listed(closed, span, other) }
        }
      }

      closed.get_or_insert(closing.span, []).push(client)
    }
  }

  closed
}

spec fn has_closings_of(closed: Map<Span, List<Text>>, state: State, client: Str) -> Bool {
  every day: Date {
    if state.closings.row((client, day)) is some(closing) {
      is_listed(closed, closing.span, client)
    }
  }
}

spec fn is_listed(closed: Map<Span, List<Text>>, span: Span, client: Str) -> Bool {
  closed.get(span) is some(clients) and clients.has(client)
}

// Whether these clients keep their parts of all the ticket's work in the span.
fn keeps_parts_in(
  state: State,
  ticket: Str,
  span: Span,
  clients: [Text],
  was: [Share],
  new: [Share],
) -> Bool {
  claim if result {
    every client in clients { has_same_time(state, ticket, span, client, was, new) }
  }

  done = worklog.work_on(state, Set.of([ticket]), span, spans.last_second)
  done.all(work => clients.all(client => keeps_part(client, work.scraps, was, new)))
}

// Whether the client is in both lists, and gets as many seconds of each scrap by either.
fn keeps_part(client: Str, scraps: [Scrap], was: [Share], new: [Share]) -> Bool {
  claim if result {
    every scrap in scraps {
      part_of_scrap(scrap, was, client) == part_of_scrap(scrap, new, client)
    }
  }

  before = stakes.find(was, client)?.hand() else return false
  after = stakes.find(new, client)?.hand() else return false
  scraps.all(scrap => scrap.seconds_for(before) == scrap.seconds_for(after))
}
