// Reads stored timers as untangled work. A running timer counts up to `now`.
//
// Untangling takes time by the square of the number of timers, so it's done a day at a time.
import ./billing/overlaps { Run, Stretch }
import ./billing/sharing { Scrap }
import ./billing/spans { Second, Span }
import ./state { State }

// What the person was doing throughout the window.
pub fn stretches(state: State, person: Str, window: Span, now: Second) -> List<Stretch> {
  window.days().flat_map(day => stretches_on(state, person, day, window, now))
}

fn stretches_on(state: State, person: Str, day: Span, window: Span, now: Second) -> List<Stretch> {
  part = day.overlap(window) else panic("the day is one of the window's")
  runs = state.timers_near(person, part.from, part.to).filter_map(timer => {
    some(Run { ticket: timer.ticket, span: try timer.span(now).overlap(part) })
  })

  overlaps.untangle(runs, part)
}

// One person's scraps on one ticket, in order of time.
pub data Work { ticket: Text, person: Text, scraps: List<Scrap> = [] }

// Everyone's work on these tickets in the window.
pub fn work_on(state: State, tickets: Set<Text>, window: Span, now: Second) -> List<Work> {
  var found = Map<(Text, Text), Work>()
  for (person, day) in days_worked(state, tickets, window, now) {
    for stretch in stretches_on(state, person, day, window, now) {
      for i, scrap in sharing.scraps_of(stretch) {
        ticket = stretch.tickets[i]
        if tickets.has(ticket) {
          found.get_or_insert_by((ticket, person), () => Work { ticket, person }).scraps.push(scrap)
        }
      }
    }
  }

  found.values()
}

// Who worked on these tickets on which days, from the earliest day to the latest.
fn days_worked(state: State, tickets: Set<Text>, window: Span, now: Second) -> List<(Text, Span)> {
  var timers = state.running_timers().filter(timer => tickets.has(timer.ticket))
  for ticket in tickets { timers.append(state.stopped_timers_near(ticket, window)) }

  var days = Set<(Text, Span)>()
  for timer in timers {
    inside = timer.span(now).overlap(window) else continue
    for day in inside.days() { days.add((timer.person, day)) }
  }

  days.keys().sorted_by(((_, day)) => day.from)
}
