// Reads stored timers as untangled work. A running timer counts up to `now`.
//
// Untangling takes time by the square of the number of timers, so it's done a day at a time.
import server/http
import ./billing/overlaps { Run, Stretch }
import ./billing/sharing { Scrap }
import ./billing/spans { Day, Second, Span }
import ./state { State }
import ./worktime { is_steady, is_timing, running_at }

// For routes that untangle whole months. On a busy server, they wait their turn and don't fail.
pub const long_read = http.Options { slow: :finish }

// What the person was doing throughout the part of the window that's on this day.
pub fn stretches_on(
  state: State,
  person: Str,
  day: Day,
  window: Span,
  now: Second,
) -> List<Stretch> {
  claim overlaps.are_end_to_end(result, window.on_day(day))
  claim every stretch in result {
    is_steady(state, person, stretch.tickets, stretch.span.from, stretch.span.to, now)
  }

  part = window.on_day(day)
  runs = runs_in(state, person, part, now)
  stretches = overlaps.untangle(runs, part)
  proof overlaps.untangling_is_end_to_end(stretches, runs, part)
  prove every stretch in stretches {
    is_steady(state, person, stretch.tickets, stretch.span.from, stretch.span.to, now)
  } by {
    prove every second in stretch.span.from..stretch.span.to {
      running_at(state, person, second, now) == stretch.tickets
    } by {
      prove overlaps.are_running(stretch.tickets, runs, second)
      prove every ticket: Text {
        stretch.tickets.has(ticket) == is_timing(state, person, ticket, second, now)
      }

      same_members_sorted(stretch.tickets, running_at(state, person, second, now), (a, b) => a < b)
    }
  }

  stretches
}

fn runs_in(state: State, person: Str, part: Span, now: Second) -> List<Run> {
  claim every second in part.from..part.to {
    every ticket: Text {
      is_timing(state, person, ticket, second, now) == any run in result {
        run.ticket == ticket and run.span.from <= second < run.span.to
      }
    }
  }

  state.timers_near(person, part.from, part.to)
    .map(timer => Run { ticket: timer.ticket, span: timer.span(now) })
    .filter(run => run.span.overlap(part) is not none)
}

// One person's scraps on one ticket, in order of time.
pub data Work { ticket: Text, person: Text, scraps: List<Scrap> }

// Everyone's work on these tickets in the window.
pub fn work_on(state: State, tickets: Set<Text>, window: Span, now: Second) -> List<Work> {
  var found = List<Work>()
  for person, days in days_worked(state, tickets, window, now) {
    var by_ticket = Map<Text, List<Scrap>>()
    for day in days.keys().sorted() {
      for stretch in stretches_on(state, person, day, window, now) {
        for i, scrap in sharing.scraps_of(stretch) {
          ticket = stretch.tickets[i]
          if tickets.has(ticket) { by_ticket.get_or_insert(ticket, []).push(scrap) }
        }
      }
    }

    for ticket, scraps in take by_ticket { found.push(Work { ticket, person, scraps }) }
  }

  found
}

// The days on which each person worked on these tickets.
fn days_worked(state: State, tickets: Set<Text>, window: Span, now: Second) -> Map<Text, Set<Day>> {
  var timers = state.running_timers().filter(timer => tickets.has(timer.ticket))
  for ticket in tickets { timers.append(state.stopped_timers_near(ticket, window)) }

  var days = Map<Text, Set<Day>>()
  for timer in timers {
    inside = timer.span(now).overlap(window) else continue
    for day in inside.first_day()..inside.end_day() {
      days.get_or_insert(timer.person, Set()).add(day)
    }
  }

  days
}
