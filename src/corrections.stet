// Decides whether a ticket's work can be divided again.
//
// A closed month keeps the lines that it saved, while open months follow the ticket. So if a
// correction changed a closed month's part, that time would be charged twice, or to nobody.
import ./billing/sharing { Scrap }
import ./billing/spans { Span }
import ./billing/stakes { Share, Stake }
import ./state { State }
import ./worklog

// Whether giving the ticket these shares would move any of its time into or out of a closed month.
// A running timer is taken to run forever, as in `State.touches_closed_month`.
pub fn moves_closed_time(state: State, ticket: Str, new: [Share]) -> Bool {
  was = state.tickets.get(ticket)?.shares else return false
  if was == new { return false }
  closed_spans(state, affected_clients(was, new)).any((span, clients) => {
    worklog.work_on(state, Set.of([ticket]), span, spans.last_second).any(work => {
      not clients.all(client => keeps_part(client, work.scraps, was, new))
    })
  })
}

// Those whose part may change. Leaving the rest out can spare reading years of closed months.
fn affected_clients(was: [Share], new: [Share]) -> Set<Text> {
  Set.of((was + new).map(share => share.client).filter(client => {
    before = stakes.find(was, client) else return true
    after = stakes.find(new, client) else return true
    not before.is_dealt_like(after)
  }))
}

// Which of these clients have closed each span, so that its work is untangled once for them all.
fn closed_spans(state: State, clients: Set<Text>) -> Map<Span, List<Text>> {
  var closed = Map<Span, List<Text>>()
  for client in clients {
    for closing in state.closings.all().under(client).values() {
      closed.get_or_insert(closing.span, []).push(client)
    }
  }

  closed
}

// Whether the client is in both lists, and gets as many seconds of each scrap by either.
fn keeps_part(client: Str, scraps: [Scrap], was: [Share], new: [Share]) -> Bool {
  before = stakes.find(was, client) else return false
  after = stakes.find(new, client) else return false
  scraps.all(scrap => scrap.seconds_for(before) == scrap.seconds_for(after))
}
