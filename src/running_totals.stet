// Rounds a ticket's lines by their running total, so that small parts of a shared fix add up.
import ./state { Line }

// Rounds the lines of these tickets again, and leaves the others alone.
pub fn round(take lines: List<Line>, tickets: [Text]) -> List<Line> {
  spec given = old lines
  claim are_rounded_from(result, given, tickets)

  var totals = Map.of(tickets, ticket => (ticket, 0)), done = List<Line>()
  done.reserve(lines.size)
  for i, line in take lines {
    invariant done.size == i
    invariant every j, each in done { is_rounded_from(each, given[j], done[..j], tickets) }
    invariant every ticket in tickets {
      rounded_on(done, ticket) == (worked_on(done, ticket) + 30) / 60
    }

    invariant every ticket: Text {
      totals.get(ticket) == if tickets.has(ticket) { some(worked_on(done, ticket)) } else { none }
    }

    var charge = line.charge
    if edit totals.get(line.ticket) is some(seconds) {
      earlier_minutes = (seconds + 30) / 60
      seconds += charge.worked_seconds
      charge = charge.rounded_to((seconds + 30) / 60 - earlier_minutes)
    }

    done.push(Line { ..line, charge })
  }

  done
}

pub spec fn are_rounded_from(lines: [Line], was: [Line], tickets: [Text]) -> Bool {
  lines.size == was.size
    and every i, line in lines { is_rounded_from(line, was[i], lines[..i], tickets) }
    and every ticket in tickets {
      rounded_on(lines, ticket) == (worked_on(lines, ticket) + 30) / 60
    }
}

spec fn is_rounded_from(line: Line, was: Line, earlier: [Line], tickets: [Text]) -> Bool {
  if not tickets.has(was.ticket) { return line == was }
  line.charge.rounded_minutes == minutes_due(line, earlier)
    and was.charge.rounded_to(line.charge.rounded_minutes) returns _
    and line == Line { ..was, charge: was.charge.rounded_to(line.charge.rounded_minutes) }
}

// The ticket's running total to the nearest minute, less its earlier lines' minutes.
pub spec fn minutes_due(line: Line, earlier: [Line]) -> Int {
  (worked_on(earlier, line.ticket) + line.charge.worked_seconds + 30) / 60
    - rounded_on(earlier, line.ticket)
}

pub spec fn worked_on(lines: [Line], ticket: Str) -> Int {
  lines.sum(line => if line.ticket == ticket { line.charge.worked_seconds } else { 0 })
}

pub spec fn rounded_on(lines: [Line], ticket: Str) -> Int {
  lines.sum(line => if line.ticket == ticket { line.charge.rounded_minutes } else { 0 })
}
