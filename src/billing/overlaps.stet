// Untangles one person's timers into stretches of time that don't overlap.
import ./spans { Second, Span }

// The time for which one timer ran.
pub data Run { ticket: Text, span: Span }

// A time throughout which the same tickets had a timer running. A break has no tickets.
pub data Stretch { span: Span, tickets: List<Text> }

// Cuts the window into stretches. The result depends only on which tickets were running in each
// second, and not on how that time was broken into runs.
pub fn untangle(runs: [Run], window: Span) -> List<Stretch> {
  claim is_untangling(result, runs, window.from, window.to)
  claim busy_seconds(result) == seconds_worked(runs, window.from, window.to)

  var stretches = List<Stretch>(), at = window.from
  while at < window.to {
    invariant is_untangling(stretches, runs, window.from, at)
    invariant busy_seconds(stretches) == seconds_worked(runs, window.from, at)

    until = next_edge(runs, at, window.to)
    tickets = tickets_at(runs, at)
    proof steady_time_adds_up(runs, window.from, at, until)
    if stretches.last() is some(last) and last.tickets == tickets {
      span = Span { from: last.span.from, to: until }
      stretches[stretches.size - 1] = Stretch { span, tickets }
    } else {
      stretches.push(Stretch { span: Span { from: at, to: until }, tickets })
    }

    at = until
  }

  stretches
}

// The first start or stop after `at`, or `limit` if there's none before that.
fn next_edge(runs: [Run], at: Second, limit: Second) -> Second {
  require at < limit
  claim at < result <= limit
  claim every run in runs {
    not (at < run.span.from < result) and not (at < run.span.to < result)
  }

  var edge = limit
  for run in runs {
    if at < run.span.from < edge { edge = run.span.from }
    if at < run.span.to < edge { edge = run.span.to }
  }

  edge
}

fn tickets_at(runs: [Run], second: Second) -> List<Text> {
  claim are_running(result, runs, second)

  var tickets = runs.filter(run => run.span.has(second)).map(run => run.ticket)
  tickets.sort()
  tickets.dedup()
  tickets
}

// Whether these are the tickets that have a timer running in that second, in order and each once.
pub spec fn are_running(tickets: [Text], runs: [Run], second: Int) -> Bool {
  tickets.strictly_sorted((a, b) => a < b)
    and every run in runs {
      if run.span.from <= second < run.span.to { tickets.has(run.ticket) }
    }
    and every ticket in tickets {
      any run in runs {
        run.ticket == ticket and run.span.from <= second < run.span.to
      }
    }
}

// Whether the stretches cover from..to end to end, each with the right tickets, in as few as can.
pub spec fn is_untangling(stretches: [Stretch], runs: [Run], from: Int, to: Int) -> Bool {
  if stretches.is_empty() { return from == to }
  stretches[0].span.from == from
    and stretches[stretches.size - 1].span.to == to
    and every i in 1..stretches.size {
      stretches[i - 1].span.to == stretches[i].span.from
        and stretches[i - 1].tickets != stretches[i].tickets
    }
    and every stretch in stretches {
      stretch.span.from < stretch.span.to and every second in stretch.span.from..stretch.span.to {
        are_running(stretch.tickets, runs, second)
      }
    }
}

// Whether the stretches cover the window end to end, with different tickets in each from the next.
pub spec fn are_end_to_end(stretches: [Stretch], window: Span) -> Bool {
  reached(stretches, stretches.size, window) == window.to and every i, stretch in stretches {
    stretch.span.from == reached(stretches, i, window)
      and window.from <= stretch.span.from < stretch.span.to <= window.to
      and (i == 0 or stretches[i - 1].tickets != stretch.tickets)
  }
}

// Where the first `count` of them end.
pub spec fn reached(stretches: [Stretch], count: Int, window: Span) -> Second {
  stretches.get(count - 1)?.span.to else window.from
}

spec fn busy_seconds(stretches: [Stretch]) -> Int {
  stretches.sum(each => if each.tickets.is_empty() { 0 } else { each.span.to - each.span.from })
}

spec fn is_working(runs: [Run], second: Int) -> Bool {
  any run in runs { run.span.from <= second < run.span.to }
}

// Counts the seconds in which any timer ran, one by one.
spec fn seconds_worked(runs: [Run], from: Int, to: Int) -> Int {
  decreases max(to - from, 0)

  if to <= from { return 0 }
  seconds_worked(runs, from, to - 1) + if is_working(runs, to - 1) { 1 } else { 0 }
}

proof fn steady_time_adds_up(runs: [Run], from: Int, at: Int, until: Int) {
  require from <= at <= until
  decreases until - at
  require every second in at..until { is_working(runs, second) == is_working(runs, at) }
  claim seconds_worked(runs, from, until)
    == seconds_worked(runs, from, at) + if is_working(runs, at) { until - at } else { 0 }

  if at < until { steady_time_adds_up(runs, from, at, until - 1) }
}

pub proof fn untangling_is_end_to_end(stretches: [Stretch], runs: [Run], window: Span) {
  require is_untangling(stretches, runs, window.from, window.to)
  claim are_end_to_end(stretches, window)
}
