// Reads stored timers as untangled work. A running timer counts up to `now`.
//
// Untangling takes time by the square of the number of timers, so it's done a day at a time.
import server/http
import ./billing/overlaps { Run, Stretch }
import ./billing/sharing { Scrap }
import ./billing/spans { Day, day_seconds, Second, Span }
import ./state { State, Timer }
import ./worktime { is_steady, is_timing, running_at, scrap_in, scraps_on }

// For routes that untangle whole months. On a busy server, they wait their turn and don't fail.
pub const long_read = http.Options { slow: :finish }

// What the person was doing throughout the part of the window that's on this day.
pub fn stretches_on(
  state: State,
  person: Str,
  day: Day,
  window: Span,
  now: Second,
) -> List<Stretch> {
  claim overlaps.are_end_to_end(result, window.on_day(day))
  claim every stretch in result {
    is_steady(state, person, stretch.tickets, stretch.span.from, stretch.span.to, now)
  }

  claim every stretch in result {
    worktime.is_stretch(state, person, stretch, window.from, now)
  }

  part = window.on_day(day)
  runs = runs_in(state, person, part, now)
  stretches = overlaps.untangle(runs, part)
  proof overlaps.untangling_is_end_to_end(stretches, runs, part)
  prove every stretch in stretches {
    is_steady(state, person, stretch.tickets, stretch.span.from, stretch.span.to, now)
  } by {
    prove every second in stretch.span.from..stretch.span.to {
      running_at(state, person, second, now) == stretch.tickets
    } by {
      prove overlaps.are_running(stretch.tickets, runs, second)
      prove every ticket: Text {
        stretch.tickets.has(ticket) == is_timing(state, person, ticket, second, now)
      }

      same_members_sorted(stretch.tickets, running_at(state, person, second, now), (a, b) => a < b)
    }
  }

  prove every i, stretch in stretches {
    worktime.is_cut(state, person, window.from, stretch.span.from, now)
  } by {
    prove i == 0
      or running_at(state, person, stretch.span.from - 1, now) == stretches[i - 1].tickets
  }

  stretches
}

fn runs_in(state: State, person: Str, part: Span, now: Second) -> List<Run> {
  claim every second in part.from..part.to {
    every ticket: Text {
      is_timing(state, person, ticket, second, now) == any run in result {
        run.ticket == ticket and run.span.from <= second < run.span.to
      }
    }
  }

  state.timers_near(person, part.from, part.to)
    .map(timer => Run { ticket: timer.ticket, span: timer.span(now) })
    .filter(run => run.span.overlap(part) is not none)
}

// One person's scraps on one ticket, in order of time.
pub data Work { ticket: Text, person: Text, scraps: List<Scrap> }

// Everyone's work on these tickets in the window.
pub fn work_on(state: State, tickets: Set<Text>, window: Span, now: Second) -> List<Work> {
  claim is_all_work(result, state, tickets, window, now)

  var found = List<Work>()
  days = days_worked(state, tickets, window, now)
  people = days.keys().sorted()
  for i, person in people {
    invariant found.strictly_sorted(precedes)

    invariant every work in found { i == people.size or work.person < people[i] }
    invariant every done in 0..i {
      has_work_of(found, people[done], state, tickets, window, now)
    }

    found.append(work_of(state, person, days[person], tickets, window, now))
  }

  prove every person: Text { has_work_of(found, person, state, tickets, window, now) } by {
    if not days.has(person) {
      skip_idle_time(state, person, tickets, window.from, window.from, window.to, now)
    } else {
      prove people.has(person)
    }
  }

  found
}

// There's one entry for each person and ticket that has any scraps, and it has them all.
pub spec fn is_all_work(
  found: [Work],
  state: State,
  tickets: Set<Text>,
  window: Span,
  now: Second,
) -> Bool {
  found.strictly_sorted(precedes)
    and every work in found {
      tickets.has(work.ticket) and work.is_right(state, window, now)
    }
    and every person: Text { has_work_of(found, person, state, tickets, window, now) }
}

pub spec fn precedes(a: Work, b: Work) -> Bool {
  a.person < b.person or (a.person == b.person and a.ticket < b.ticket)
}

spec fn Work.is_right(self, state: State, window: Span, now: Second) -> Bool {
  not @scraps.is_empty()
    and @scraps == scraps_on(state, @person, @ticket, window.from, window.to, now)
}

spec fn has_work_of(
  found: [Work],
  person: Str,
  state: State,
  tickets: Set<Text>,
  window: Span,
  now: Second,
) -> Bool {
  every ticket: Text {
    if tickets.has(ticket)
        and not scraps_on(state, person, ticket, window.from, window.to, now).is_empty() {
      any work in found { work.person == person and work.ticket == ticket }
    }
  }
}

fn work_of(
  state: State,
  person: Str,
  days: Set<Day>,
  tickets: Set<Text>,
  window: Span,
  now: Second,
) -> List<Work> {
  proved require every second in window.from..window.to {
    is_idle(state, person, tickets, second, now) or days.has(second / day_seconds)
  }

  claim result.strictly_sorted(precedes)
    and has_work_of(result, person, state, tickets, window, now)
  claim every work in result {
    work.person == person and tickets.has(work.ticket) and work.is_right(state, window, now)
  }

  var piles = Piles {}
  in_order = days.keys().sorted()
  prove in_order.strictly_sorted((a, b) => a < b)
  prove every second in window.from..window.to {
    is_idle(state, person, tickets, second, now) or in_order.has(second / day_seconds)
  }

  spec var at: Second = window.from
  for i, day in in_order {
    invariant at == if i == 0 { window.from } else { window.on_day(in_order[i - 1]).to }
    invariant piles.reach(state, person, tickets, window.from, at, now)

    proof skip_idle_time(state, person, tickets, window.from, at, window.on_day(day).from, now)
    piles.add_day(state, person, day, tickets, window, now)
    spec at = window.on_day(day).to
  }

  proof skip_idle_time(state, person, tickets, window.from, at, window.to, now)
  piles.into_work(person)
}

// One person's scraps so far.
type Piles { by_ticket: Map<Text, List<Scrap>> = Map() }
  claim every ticket: Text {
    if @by_ticket.get(ticket) is some(scraps) { not scraps.is_empty() }
  }

spec fn Piles.pile(self, ticket: Str) -> [Scrap] { @by_ticket.get(ticket) else [] }

spec fn Piles.reach(
  self,
  state: State,
  person: Str,
  tickets: Set<Text>,
  from: Second,
  to: Second,
  now: Second,
) -> Bool {
  every ticket: Text {
    @pile(ticket)
      == if tickets.has(ticket) { scraps_on(state, person, ticket, from, to, now) } else { [] }
  }
}

fn Piles.add_day(
  edit self,
  state: State,
  person: Str,
  day: Day,
  tickets: Set<Text>,
  window: Span,
  now: Second,
) {
  proved require @reach(state, person, tickets, window.from, window.on_day(day).from, now)
  claim @reach(state, person, tickets, window.from, window.on_day(day).to, now)

  stretches = stretches_on(state, person, day, window, now)
  for i, stretch in stretches {
    invariant @reach(
      state,
      person,
      tickets,
      window.from,
      overlaps.reached(stretches, i, window.on_day(day)),
      now,
    )

    @add_stretch(stretch, tickets)
    prove every ticket: Text {
      scraps_on(state, person, ticket, window.from, stretch.span.to, now)
        == scraps_on(state, person, ticket, window.from, stretch.span.from, now)
          + scrap_in(stretch, ticket, stretch.span.to)
    } by {
      worktime.a_stretch_adds_its_scrap(
        state, person, ticket, stretch, window.from, stretch.span.to, now,
      )
    }
  }
}

fn Piles.add_stretch(edit self, stretch: Stretch, tickets: Set<Text>) {
  proved require stretch.tickets.strictly_sorted((a, b) => a < b)
  claim every ticket: Text {
    @pile(ticket)
      == (old self).pile(ticket)
        + if tickets.has(ticket) { scrap_in(stretch, ticket, stretch.span.to) } else { [] }
  }

  for i, scrap in sharing.scraps_of(stretch) {
    invariant every each: Text {
      if @by_ticket.get(each) is some(scraps) { not scraps.is_empty() }
    }

    invariant every each: Text {
      @pile(each)
        == (old self).pile(each)
          + if tickets.has(each) and stretch.tickets[..i].has(each) {
            scrap_in(stretch, each, stretch.span.to)
          } else {
            []
          }
    }

    ticket = stretch.tickets[i]
    prove scrap_in(stretch, ticket, stretch.span.to) == [scrap]
      and not stretch.tickets[..i].has(ticket)
    if tickets.has(ticket) { @by_ticket.get_or_insert(ticket, []).push(scrap) }
  }
}

fn Piles.into_work(take self, person: Str) -> List<Work> {
  claim result.strictly_sorted(precedes)
  claim every work in result {
    work.person == person
      and work.scraps == (old self).pile(work.ticket)
      and not work.scraps.is_empty()
  }

  claim every ticket: Text {
    (old self).pile(ticket).is_empty() or any work in result { work.ticket == ticket }
  }

  var found = List<Work>(), left = take @by_ticket
  in_order = left.keys().sorted()
  prove in_order.strictly_sorted((a, b) => a < b)
  for i, ticket in in_order {
    invariant found.size == i and every j, work in found {
      work.person == person
        and work.ticket == in_order[j]
        and work.scraps == (old self).pile(in_order[j])
    }

    invariant every j in i..in_order.size {
      left.get(in_order[j]) == (old @by_ticket).get(in_order[j])
    }

    scraps = left.swap_remove(ticket) else panic("each key comes once")
    found.push(Work { ticket, person, scraps })
  }

  found
}

spec fn is_idle(state: State, person: Str, tickets: Set<Text>, second: Int, now: Second) -> Bool {
  every ticket: Text {
    not (tickets.has(ticket) and is_timing(state, person, ticket, second, now))
  }
}

proof fn skip_idle_time(
  state: State,
  person: Str,
  tickets: Set<Text>,
  start: Second,
  from: Second,
  to: Second,
  now: Second,
) {
  require start <= from <= to,
    every second in from..to { is_idle(state, person, tickets, second, now) }
  claim every ticket: Text {
    if tickets.has(ticket) {
      scraps_on(state, person, ticket, start, to, now)
        == scraps_on(state, person, ticket, start, from, now)
    }
  }
}

// The days on which each person worked on these tickets.
fn days_worked(state: State, tickets: Set<Text>, window: Span, now: Second) -> Map<Text, Set<Day>> {
  claim every person: Text {
    every second in window.from..window.to {
      is_idle(state, person, tickets, second, now) or has_day(result, person, second / day_seconds)
    }
  }

  timers = timers_on(state, tickets, window)
  var days = Map<Text, Set<Day>>()
  for i, timer in timers {
    invariant every done in timers[..i] {
      every second in window.from..window.to {
        if worktime.covers(done, second, now) { has_day(days, done.person, second / day_seconds) }
      }
    }

    if timer.span(now).overlap(window) is some(inside) { add_days(edit days, timer.person, inside) }
  }

  days
}

fn add_days(edit days: Map<Text, Set<Day>>, person: Str, span: Span) {
  claim every anyone: Text {
    every day: Day {
      has_day(days, anyone, day)
        == (has_day(old days, anyone, day)
          or (anyone == person and span.first_day() <= day < span.end_day()))
    }
  }

  for next in span.first_day()..span.end_day() {
    invariant every anyone: Text {
      every day: Day {
        has_day(days, anyone, day)
          == (has_day(old days, anyone, day)
            or (anyone == person and span.first_day() <= day < next))
      }
    }

    days.get_or_insert(person, Set()).add(next)
  }
}

spec fn has_day(days: Map<Text, Set<Day>>, person: Str, day: Day) -> Bool {
  days.get(person) is some(theirs) and theirs.has(day)
}

// Returns each timer that ran on these tickets in the window, and maybe some others.
fn timers_on(state: State, tickets: Set<Text>, window: Span) -> List<Timer> {
  claim every ticket: Text {
    if tickets.has(ticket) { has_timers_of(result, ticket, state, window) }
  }

  var timers = state.running_timers().filter(timer => tickets.has(timer.ticket))
  for ticket in tickets {
    invariant every id: Text {
      if state.timers.row(id) is some(timer) and timer.to is none and tickets.has(timer.ticket) {
        timers.has(timer)
      }
    }

    invariant every done: Text {
      if tickets.has(done) and not _rest.has(done) { has_timers_of(timers, done, state, window) }
    }

    timers.append(state.stopped_timers_near(ticket, window))
  }

  timers
}

spec fn has_timers_of(timers: [Timer], ticket: Str, state: State, window: Span) -> Bool {
  every id: Text {
    if state.timers.row(id) is some(timer)
        and timer.ticket == ticket
        and timer.from < window.to
        and window.from < (timer.to else window.to) {
      timers.has(timer)
    }
  }
}

// The work on some tickets depends only on what was running while they were.
pub proof fn work_agrees(
  a: State,
  b: State,
  in_a: [Work],
  in_b: [Work],
  tickets: Set<Text>,
  window: Span,
  now: Second,
) {
  require is_all_work(in_a, a, tickets, window, now), is_all_work(in_b, b, tickets, window, now)
  require every person: Text {
    every ticket: Text {
      if tickets.has(ticket) { worktime.overlaps_alike(a, b, person, ticket, now) }
    }
  }

  claim in_a == in_b

  prove every person: Text {
    every ticket: Text {
      if tickets.has(ticket) {
        scraps_on(a, person, ticket, window.from, window.to, now)
          == scraps_on(b, person, ticket, window.from, window.to, now)
      }
    }
  } by {
    worktime.scraps_agree(a, b, person, ticket, window.from, window.to, now)
  }

  same_members_sorted(in_a, in_b, precedes)
}

pub proof fn some_of_the_work(
  all: [Work],
  state: State,
  tickets: Set<Text>,
  fewer: Set<Text>,
  window: Span,
  now: Second,
) {
  require is_all_work(all, state, tickets, window, now), tickets.has_all(fewer)
  claim is_all_work(all.filter(each => fewer.has(each.ticket)), state, fewer, window, now)
}
