// Works out a client's charges for a month.
part proofs/ledger

import ./billing/calendar { Month }
import ./billing/spans { Second, Span }
import ./pricing { follows, is_exact, part_of_all_work, price_month, seconds_on }
import ./rounding { rounded_on, worked_on }
import ./state { Line, month_key, State }
import ./worklog { Work }
import ./worktime { Payer, seconds_for_payer }

// The month's lines, from the earliest to the latest.
pub fn lines(state: State, client: Str, month: Month, now: Second) -> List<Line> {
  claim are_lines(result, state, client, month, now)

  state.closed_lines.get(month_key(client, month)) else open_lines(state, client, month, now)
}

// A closed month shows what was saved, whatever has happened since. `lines` reads that from the
// disk, so claims can't call it, and say this instead.
pub spec fn are_lines(found: [Line], state: State, client: Str, month: Month, now: Second) -> Bool {
  if state.closed_lines.row(month_key(client, month)) is some(saved) { return found == saved }
  open_lines(state, client, month, now) returns _ and found == open_lines(state, client, month, now)
}

// The lines of a month that hasn't been closed.
pub fn open_lines(state: State, client: Str, month: Month, now: Second) -> List<Line> {
  // It has just the seconds in it that this client is the payer of.
  spec window = calendar.span_of(state.client(client).zone(), month)
  claim has_seconds(result, state, client, window, now)

  // Under `exact`, rounding moves a shared ticket's month by half a minute at most.
  claim every ticket: Text {
    if is_exact(state, ticket, state.contract(client, month)) {
      (rounded_on(result, ticket) * 60 - worked_on(result, ticket)).abs() <= 30
    }
  }

  // They're rounded and rated by the client's contract for the month.
  claim every i, line in result {
    follows(line, result[..i], state, state.contract(client, month))
  }

  claim every i in 1..result.size { result[i - 1].charge.from <= result[i].charge.from }

  // `open_lines_agree` needs these, to compare one call with another.
  claim work_for(state, client, window, now) returns _
  claim price_month(state, client, month, work_for(state, client, window, now)) returns _
  claim result == price_month(state, client, month, work_for(state, client, window, now))

  work = work_for(state, client, calendar.span_of(state.client(client).zone(), month), now)
  price_month(state, client, month, work)
}

// All the work on some tickets in one window, untangled once for the clients who share it.
pub data Workload { tickets: Set<Text>, window: Span, work: List<Work> }

pub spec fn Workload.is_right(self, state: State, now: Second) -> Bool {
  worklog.is_all_work(@work, state, @tickets, @window, now)
}

pub fn workload(state: State, clients: [Text], window: Span, now: Second) -> Workload {
  claim result.is_right(state, now)

  var tickets = Set<Text>()
  for client in clients { tickets.extend(state.tickets_of(client)) }
  Workload { tickets, window, work: worklog.work_on(state, tickets, window, now) }
}

// The same as `lines`, for one of the workload's clients.
pub fn Workload.lines(self, state: State, client: Str, month: Month) -> List<Line> {
  require @window == calendar.span_of(state.client(client).zone(), month)
  require @tickets.has_all(ticket_ids(state, client))
  claim every now: Second {
    if @is_right(state, now) { agree_with_lines(result, state, client, month, now) }
  }

  if state.closed_lines.get(month_key(client, month)) is some(saved) { return saved }
  tickets = ticket_ids(state, client)
  work = @work.filter(each => tickets.has(each.ticket))
  found = price_month(state, client, month, work)
  prove every now: Second {
    if @is_right(state, now) and open_lines(state, client, month, now) returns _ {
      found == open_lines(state, client, month, now)
    }
  } by {
    worklog.some_of_the_work(@work, state, @tickets, tickets, @window, now)
    worklog.work_agrees(
      state,
      state,
      work,
      work_for(state, client, @window, now),
      tickets,
      @window,
      now,
    )
  }

  found
}

// Whether these are what `lines` returns, if it returns at all.
pub spec fn agree_with_lines(
  found: [Line],
  state: State,
  client: Str,
  month: Month,
  now: Second,
) -> Bool {
  if state.closed_lines.row(month_key(client, month)) is some(saved) { return found == saved }
  if open_lines(state, client, month, now) returns own { found == own }
}

spec fn has_seconds(found: [Line], state: State, client: Str, window: Span, now: Second) -> Bool {
  every person: Text {
    every ticket: Text {
      seconds_on(found, person, ticket)
        == seconds_for_payer(state, person, Payer { client, ticket }, window.from, window.to, now)
    }
  }
}

fn ticket_ids(state: State, client: Str) -> Set<Text> {
  claim every id: Text { result.has(id) == state.is_ticket_of(client, id) }

  Set.of(state.tickets_of(client))
}

fn work_for(state: State, client: Str, window: Span, now: Second) -> List<Work> {
  claim ticket_ids(state, client) returns _
  claim worklog.is_all_work(result, state, ticket_ids(state, client), window, now)
  claim every person: Text {
    every ticket: Text {
      part_of_all_work(result, state, client, person, ticket)
        == seconds_for_payer(state, person, Payer { client, ticket }, window.from, window.to, now)
    }
  }

  tickets = ticket_ids(state, client)
  work = worklog.work_on(state, tickets, window, now)
  prove every person: Text {
    every ticket: Text {
      part_of_all_work(work, state, client, person, ticket)
        == seconds_for_payer(state, person, Payer { client, ticket }, window.from, window.to, now)
    }
  } by {
    work_has_the_payers_seconds(work, state, tickets, client, person, ticket, window, now)
  }

  work
}

// When the client's last work ends, or now if that's later, as it is unless the clock was set back.
pub fn end_of_work(state: State, client: Str, now: Second) -> Second {
  ahead = work_for(state, client, Span { from: now, to: spans.last_second }, now)
  ahead.filter_map(work => work.scraps.last()?.span.to).max() else now
}

// Whether both have the same tickets for this client, and the same ones running alongside those.
pub spec fn has_same_work(a: State, b: State, client: Str, now: Second) -> Bool {
  every id: Text {
    if a.is_ticket_of(client, id) or b.is_ticket_of(client, id) {
      a.tickets.row(id) == b.tickets.row(id)
        and every person: Text { worktime.overlaps_alike(a, b, person, id, now) }
    }
  }
}
