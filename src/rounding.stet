// Rounds each of a month's lines, either alone or by its ticket's running total.
import ./billing/contracts { Contract, nearest_minute, rounded_to_minute }
import ./state { Line }

// `lines` are in order of time. The `exact` tickets each have a running total, so that small parts
// of a shared fix add up.
pub fn round(take lines: List<Line>, contract: Contract, exact: [Text]) -> List<Line> {
  spec given = old lines
  claim are_rounded_from(result, given, contract, exact)

  var totals = Map.of(exact, ticket => (ticket, 0)), done = List<Line>()
  done.reserve(lines.size)
  for i, line in take lines {
    invariant done.size == i
    invariant every j, each in done { is_rounded_from(each, given[j], done[..j], contract, exact) }
    invariant every ticket in exact { is_to_the_minute(done, ticket) }
    invariant every ticket: Text {
      totals.get(ticket) == if exact.has(ticket) { some(worked_on(done, ticket)) } else { none }
    }

    seconds = line.charge.worked_seconds
    minutes = if edit totals.get(line.ticket) is some(total) {
      earlier_minutes = nearest_minute(total)
      total += seconds
      nearest_minute(total) - earlier_minutes
    } else {
      contract.round_alone(seconds)
    }

    charge = line.charge.rounded_to(minutes)
    done.push(Line { ..line, charge })
  }

  done
}

pub spec fn are_rounded_from(
  lines: [Line],
  was: [Line],
  contract: Contract,
  exact: [Text],
) -> Bool {
  lines.size == was.size
    and every i, line in lines { is_rounded_from(line, was[i], lines[..i], contract, exact) }
    and every ticket in exact { is_to_the_minute(lines, ticket) }
}

spec fn is_rounded_from(
  line: Line,
  was: Line,
  earlier: [Line],
  contract: Contract,
  exact: [Text],
) -> Bool {
  line.charge.rounded_minutes == minutes_due(line, earlier, contract, exact.has(was.ticket))
    and was.charge.rounded_to(line.charge.rounded_minutes) returns _
    and line == Line { ..was, charge: was.charge.rounded_to(line.charge.rounded_minutes) }
}

// An exact line gets its ticket's running total to the nearest minute, less its earlier lines'.
pub spec fn minutes_due(line: Line, earlier: [Line], contract: Contract, is_exact: Bool) -> Int {
  seconds = line.charge.worked_seconds
  if not is_exact { return contract.rounded_alone(seconds) }
  rounded_to_minute(worked_on(earlier, line.ticket) + seconds) - rounded_on(earlier, line.ticket)
}

// Whether the ticket's rounded minutes add up to its seconds, to the nearest minute.
pub spec fn is_to_the_minute(lines: [Line], ticket: Str) -> Bool {
  rounded_on(lines, ticket) == rounded_to_minute(worked_on(lines, ticket))
}

pub spec fn worked_on(lines: [Line], ticket: Str) -> Int {
  lines.sum(line => if line.ticket == ticket { line.charge.worked_seconds } else { 0 })
}

pub spec fn rounded_on(lines: [Line], ticket: Str) -> Int {
  lines.sum(line => if line.ticket == ticket { line.charge.rounded_minutes } else { 0 })
}
