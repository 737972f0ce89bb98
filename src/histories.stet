// Adds up all the time that has ever gone to some tickets.
import ./billing/sharing { ticket_seconds }
import ./billing/spans { Second, Span }
import ./state { State }
import ./worklog { Work }

// The seconds that have gone to some tickets so far, by each one's id.
pub type Spent = Map<Text, Int>

pub fn time_spent(state: State, tickets: Set<Text>, now: Second) -> Spent {
  claim is_time_spent(result, state, now)
  claim every id: Text { result.has(id) == tickets.has(id) }

  seconds_by_ticket(tickets, worklog.work_on(state, tickets, Span { from: 0, to: now }, now))
}

// Whether each of its tickets has the seconds of all the work that has been done on it.
pub spec fn is_time_spent(spent: Spent, state: State, now: Second) -> Bool {
  any tickets: Set<Text> {
    any done: List<Work> {
      worklog.is_all_work(done, state, tickets, Span { from: 0, to: now }, now)
        and every id, seconds in spent { tickets.has(id) and seconds == seconds_spent(done, id) }
    }
  }
}

fn seconds_by_ticket(tickets: Set<Text>, done: [Work]) -> Spent {
  claim every id: Text {
    result.get(id) == if tickets.has(id) { some(seconds_spent(done, id)) } else { none }
  }

  var spent = Spent()
  for id in tickets { spent[id] = 0 }
  for i, work in done {
    invariant every id: Text {
      spent.get(id) == if tickets.has(id) { some(seconds_spent(done[..i], id)) } else { none }
    }

    spent[work.ticket] += work.scraps.sum(scrap => scrap.seconds())
  }

  spent
}

spec fn seconds_spent(done: [Work], id: Str) -> Int {
  done.sum(work => if work.ticket == id { work.scraps.sum(ticket_seconds) } else { 0 })
}
