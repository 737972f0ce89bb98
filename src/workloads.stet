// Finds the work on a client's tickets, for that client alone or for several who may share it.
part proofs/workloads

import ./billing/calendar
import ./billing/sharing { client_seconds }
import ./billing/spans { Second, Span }
import ./state { State, Ticket }
import ./worklog { Work }
import ./worktime { Payer, seconds_for_payer }

pub fn work_for(state: State, client: Str, window: Span, now: Second) -> List<Work> {
  claim is_work_for(result, state, client, window, now)

  worklog.work_on(state, ticket_ids(state, client), window, now)
}

pub spec fn is_work_for(
  work: [Work],
  state: State,
  client: Str,
  window: Span,
  now: Second,
) -> Bool {
  ticket_ids(state, client) returns _
    and worklog.is_all_work(work, state, ticket_ids(state, client), window, now)
}

fn ticket_ids(state: State, client: Str) -> Set<Text> {
  claim every id: Text { result.has(id) == state.is_ticket_of(client, id) }

  Set.of(state.tickets_of(client))
}

// Some clients whose month is the same window of time.
pub data Batch { clients: List<Text>, window: Span }

// Each client of a batch looks through all of its work, so a larger one would slow them all down.
const batch_size = 200

pub fn current_batches(state: State, clients: [Text], now: Moment) -> List<Batch> {
  by_window = clients.group_by(id => {
    zone = state.client(id).zone()
    calendar.span_of(zone, calendar.month_at(zone, now))
  })

  var batches = List<Batch>()
  for window, group in by_window {
    for chunk in group.chunks(batch_size) { batches.push(Batch { clients: chunk, window }) }
  }

  batches
}

// All the work on some tickets in one window, untangled once for the clients who share it.
pub data Workload { tickets: Set<Text>, window: Span, work: List<Work> }

pub spec fn Workload.is_right(self, state: State, now: Second) -> Bool {
  worklog.is_all_work(@work, state, @tickets, @window, now)
}

pub fn for_batch(state: State, batch: Batch, now: Second) -> Workload {
  claim result.is_right(state, now)

  var tickets = Set<Text>()
  for client in batch.clients { tickets.extend(state.tickets_of(client)) }
  work = worklog.work_on(state, tickets, batch.window, now)
  Workload { tickets, window: batch.window, work }
}

// The same as `work_for`, for one of the workload's clients.
pub fn Workload.work_for(self, state: State, client: Str, window: Span) -> List<Work> {
  require @window == window, @tickets.has_all(ticket_ids(state, client))
  claim every now: Second {
    if @is_right(state, now) { is_work_for(result, state, client, window, now) }
  }

  tickets = ticket_ids(state, client)
  work = @work.filter(each => tickets.has(each.ticket))
  prove every now: Second {
    if @is_right(state, now) { is_work_for(work, state, client, window, now) }
  } by {
    worklog.some_of_the_work(@work, state, @tickets, tickets, window, now)
  }

  work
}

// When the client's last work ends, or now if that's later, as it is unless the clock was set back.
pub fn end_of_work(state: State, client: Str, now: Second) -> Second {
  ahead = work_for(state, client, Span { from: now, to: spans.last_second }, now)
  ahead.filter_map(work => work.scraps.last()?.span.to).max() else now
}

// Whether both have the same tickets for this client, and the same ones running alongside those.
pub spec fn has_same_work(a: State, b: State, client: Str, now: Second) -> Bool {
  every id: Text {
    if a.is_ticket_of(client, id) or b.is_ticket_of(client, id) {
      a.tickets.row(id) == b.tickets.row(id)
        and every person: Text { worktime.overlaps_alike(a, b, person, id, now) }
    }
  }
}

// The client's seconds of this work.
pub spec fn part_of_work(work: Work, ticket: Ticket?, client: Str) -> Int {
  shares = ticket?.shares else return 0
  at = shares.find_where(share => share.client == client) else return 0
  work.scraps.sum(scrap => client_seconds(scrap, shares, at))
}

pub spec fn part_of_all_work(
  work: [Work],
  state: State,
  client: Str,
  person: Str,
  ticket: Str,
) -> Int {
  work.sum(each => if each.person == person and each.ticket == ticket {
    part_of_work(each, state.tickets.row(ticket), client)
  } else {
    0
  })
}
