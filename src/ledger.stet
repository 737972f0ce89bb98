// Finds a client's lines for a month, and states what's true of them.
import ./billing/calendar { Month }
import ./billing/spans { Second, Span }
import ./pricing { follows, is_exact, price_month, seconds_on }
import ./rounding { rounded_on, worked_on }
import ./state { Line, month_key, State }
import ./workloads { has_same_work, is_work_for, Workload }
import ./worklog { Work }
import ./worktime { Payer, seconds_for_payer }

// The month's lines, from the earliest to the latest. A caller who has a workload for this client
// and month can pass it, so that the work isn't untangled again.
pub fn lines(
  state: State,
  client: Str,
  month: Month,
  now: Second,
  untangled: read Workload? = none,
) -> List<Line> {
  proved require if untangled is some(workload) { workload.is_right(state, now) }
  claim are_lines(result, state, client, month, now)

  if state.closed_lines.get(month_key(client, month)) is some(saved) { return saved }
  workload = untangled else return open_lines(state, client, month, now)
  window = state.span_of(client, month)
  price_month(state, client, month, workload.work_for(state, client, window))
}

// The lines of a month that hasn't been closed.
pub fn open_lines(state: State, client: Str, month: Month, now: Second) -> List<Line> {
  claim are_open_lines(result, state, client, month, now)

  window = state.span_of(client, month)
  price_month(state, client, month, workloads.work_for(state, client, window, now))
}

// A closed month shows what was saved, whatever has happened since. `lines` reads that from the
// disk, so claims can't call it, and say this instead.
pub spec fn are_lines(found: [Line], state: State, client: Str, month: Month, now: Second) -> Bool {
  if state.closed_lines.row(month_key(client, month)) is some(saved) { return found == saved }
  are_open_lines(found, state, client, month, now)
}

spec fn are_open_lines(
  found: [Line],
  state: State,
  client: Str,
  month: Month,
  now: Second,
) -> Bool {
  opaque

  any work: List<Work> { are_priced_from(found, work, state, client, month, now) }
}

// Whether that's all of the month's work on the client's tickets, and these are its lines.
spec fn are_priced_from(
  found: [Line],
  work: List<Work>,
  state: State,
  client: Str,
  month: Month,
  now: Second,
) -> Bool {
  state.span_of(client, month) returns _
    and is_work_for(work, state, client, state.span_of(client, month), now)
    and price_month(state, client, month, work) returns _
    and found == price_month(state, client, month, work)
}

pub proof fn open_lines_are_right(
  found: [Line],
  state: State,
  client: Str,
  month: Month,
  now: Second,
) {
  require are_open_lines(found, state, client, month, now)

  // They have just the seconds in the month that this client is the payer of.
  spec window = state.span_of(client, month)
  claim has_seconds(found, state, client, window, now)

  // Under `exact`, rounding moves a shared ticket's month by half a minute at most.
  claim every ticket: Text {
    if is_exact(state, ticket, state.contract(client, month)) {
      (rounded_on(found, ticket) * 60 - worked_on(found, ticket)).abs() <= 30
    }
  }

  // They're rounded and rated by the client's contract for the month.
  claim every i, line in found {
    follows(line, found[..i], state, state.contract(client, month))
  }

  claim every i in 1..found.size { found[i - 1].charge.from <= found[i].charge.from }

  prove every work: List<Work> {
    if are_priced_from(found, work, state, client, month, now) {
      has_seconds(found, state, client, window, now)
    }
  } by {
    prove every person: Text {
      every ticket: Text {
        workloads.part_of_all_work(work, state, client, person, ticket)
          == seconds_for_payer(state, person, Payer { client, ticket }, window.from, window.to, now)
      }
    } by {
      workloads.work_has_the_payers_seconds(work, state, client, person, ticket, window, now)
    }
  }
}

spec fn has_seconds(found: [Line], state: State, client: Str, window: Span, now: Second) -> Bool {
  every person: Text {
    every ticket: Text {
      seconds_on(found, person, ticket)
        == seconds_for_payer(state, person, Payer { client, ticket }, window.from, window.to, now)
    }
  }
}

pub proof fn lines_agree(
  a: State,
  b: State,
  in_a: [Line],
  in_b: [Line],
  client: Str,
  month: Month,
  now: Second,
) {
  require a.clients.row(client) is not none
  require a.has_same_account(b, client), has_same_work(a, b, client, now)
  require are_lines(in_a, a, client, month, now), are_lines(in_b, b, client, month, now)
  claim in_a == in_b

  if a.closed_lines.row(month_key(client, month)) is none {
    open_lines_agree(a, b, in_a, in_b, client, month, now)
  }
}

pub proof fn open_lines_agree(
  a: State,
  b: State,
  in_a: [Line],
  in_b: [Line],
  client: Str,
  month: Month,
  now: Second,
) {
  require a.clients.row(client) is not none
  require a.has_same_account(b, client), has_same_work(a, b, client, now)
  require are_open_lines(in_a, a, client, month, now), are_open_lines(in_b, b, client, month, now)
  claim in_a == in_b

  prove a.client(client) == b.client(client)

  window = a.span_of(client, month)
  prove every a_work: List<Work> {
    every b_work: List<Work> {
      if are_priced_from(in_a, a_work, a, client, month, now)
          and are_priced_from(in_b, b_work, b, client, month, now) {
        in_a == in_b
      }
    }
  } by {
    workloads.work_for_agrees(a, b, a_work, b_work, client, window, now)
    pricing.prices_agree(a, b, client, month, a_work)
  }
}
