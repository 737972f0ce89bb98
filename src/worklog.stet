// Reads stored timers as untangled work. A running timer counts up to `now`.
//
// Untangling takes time by the square of the number of timers, so it's done a day at a time.
import server/http
import ./billing/overlaps { Run, Stretch }
import ./billing/sharing { Scrap }
import ./billing/spans { Second, Span }
import ./state { State }

// For routes that untangle whole months. On a busy server, they wait their turn and don't fail.
pub const long_read = http.Options { slow: :finish }

// What the person was doing throughout the window.
pub fn stretches(state: State, person: Str, window: Span, now: Second) -> List<Stretch> {
  window.days().flat_map(day => stretches_on(state, person, day, window, now))
}

fn stretches_on(state: State, person: Str, day: Span, window: Span, now: Second) -> List<Stretch> {
  part = day.overlap(window) else panic("the day is one of the window's")
  runs = state.timers_near(person, part.from, part.to).filter_map(timer => {
    some(Run { ticket: timer.ticket, span: try timer.span(now).overlap(part) })
  })

  overlaps.untangle(runs, part)
}

// One person's scraps on one ticket, in order of time.
pub data Work { ticket: Text, person: Text, scraps: List<Scrap> }

// Everyone's work on these tickets in the window.
pub fn work_on(state: State, tickets: Set<Text>, window: Span, now: Second) -> List<Work> {
  var found = List<Work>()
  for person, days in days_worked(state, tickets, window, now) {
    var by_ticket = Map<Text, List<Scrap>>()
    for day in days.keys().sorted_by(each => each.from) {
      for stretch in stretches_on(state, person, day, window, now) {
        for i, scrap in sharing.scraps_of(stretch) {
          ticket = stretch.tickets[i]
          if tickets.has(ticket) { by_ticket.get_or_insert(ticket, []).push(scrap) }
        }
      }
    }

    for ticket, scraps in take by_ticket { found.push(Work { ticket, person, scraps }) }
  }

  found
}

// The days on which each person worked on these tickets.
fn days_worked(
  state: State,
  tickets: Set<Text>,
  window: Span,
  now: Second,
) -> Map<Text, Set<Span>> {
  var timers = state.running_timers().filter(timer => tickets.has(timer.ticket))
  for ticket in tickets { timers.append(state.stopped_timers_near(ticket, window)) }

  var days = Map<Text, Set<Span>>()
  for timer in timers {
    inside = timer.span(now).overlap(window) else continue
    for day in inside.days() { days.get_or_insert(timer.person, Set()).add(day) }
  }

  days
}
