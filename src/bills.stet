// Takes a month's write-offs off its charges, and sets the rest against the retainer and the cap.
part proofs/bills

import ./billing/calendar { Month }
import ./billing/caps { Split }
import ./billing/contracts { Contract, Minutes }
import ./state { Line, State, WriteOff }

// `written_off` and `splits` have an item for each line.
pub data Bill { lines: List<Line>, written_off: List<Size>, splits: List<Split>, total: Split }

// `lines` are the ledger's, for the same client and month.
pub fn bill(state: State, client: Str, month: Month, take lines: List<Line>) -> Bill {
  (contract, consented) = (state.contract(client, month), state.consented(client, month))
  settle(lines, state.write_offs_in(client, month), contract, consented)
}

fn settle(
  take lines: List<Line>,
  write_offs: [WriteOff],
  contract: Contract,
  consented: Minutes,
) -> Bill {
  spec given = old lines
  claim result.lines == given and result.written_off == spread(given, write_offs)
  claim result.written_off.size == given.size and result.splits.size == given.size
  claim result.written_off.sum() == taken_from_all(given, write_offs)
  claim every i, split in result.splits {
    result.written_off[i] + split.included_minutes + split.overage_minutes + split.held_minutes
      == given[i].charge.charged_minutes
  }

  // Written-off minutes use neither the retainer nor the cap.
  spec rest = given.sum(line => line.charge.charged_minutes) - result.written_off.sum()
  spec total = result.total
  claim total.included_minutes == min(rest, contract.retainer_minutes)
  claim total.included_minutes + total.overage_minutes
    == caps.billable_of(rest, contract, consented)
  claim total.included_minutes + total.overage_minutes + total.held_minutes == rest

  claim result.splits.sum(split => split.included_minutes) == total.included_minutes
  claim result.splits.sum(split => split.overage_minutes) == total.overage_minutes
  claim result.splits.sum(split => split.held_minutes) == total.held_minutes

  written_off = spread(lines, write_offs)
  left: List<Size> =
    List.filled_by(lines.size, i => lines[i].charge.charged_minutes - written_off[i])

  Bill {
    lines,
    written_off,
    splits: caps.split_each(left, contract, consented),
    total: caps.split(left.sum(), contract, consented),
  }
}

pub data Totals { charged_minutes: Int, written_off_minutes: Int }

// `written_off` is what `spread` gives these lines. This isn't part of a Bill, since a forecast
// needs it too, and has no use for every line's split.
pub fn totals(lines: [Line], written_off: [Size]) -> Totals {
  Totals {
    charged_minutes: lines.sum(line => line.charge.charged_minutes),
    written_off_minutes: written_off.sum(),
  }
}

// The minutes that are written off each line. A ticket's last line goes first, and what its lines
// can't take goes nowhere.
pub fn spread(lines: [Line], write_offs: [WriteOff]) -> List<Size> {
  claim result.size == lines.size
  claim every i, line in lines { result[i] == taken_from(line, lines[i + 1..], write_offs) }
  claim result.sum() == taken_from_all(lines, write_offs)

  var left = minutes_by_ticket(write_offs), taken: List<Size> = List.filled(lines.size, 0)
  for i, line in reverse lines {
    invariant taken.size == lines.size and every j in 0..i { taken[j] == 0 }
    invariant taken.sum() == taken_from_all(lines[i..], write_offs)
    invariant every j in i..lines.size {
      taken[j] == taken_from(lines[j], lines[j + 1..], write_offs)
    }

    invariant every ticket: Text {
      (left.get(ticket) else 0)
        == max(uncredited(write_offs, ticket) - charged_to(lines[i..], ticket), 0)
    }

    edit wanted = left.get(line.ticket) else continue
    taken[i] = min(wanted, line.charge.charged_minutes)
    wanted -= taken[i]
  }

  taken
}

spec fn taken_from(line: Line, later: [Line], write_offs: [WriteOff]) -> Int {
  left = uncredited(write_offs, line.ticket) - charged_to(later, line.ticket)
  min(max(left, 0), line.charge.charged_minutes)
}

spec fn taken_from_all(lines: [Line], write_offs: [WriteOff]) -> Int {
  first = lines.first() else return 0
  taken_from(first, lines[1..], write_offs) + taken_from_all(lines[1..], write_offs)
}

pub spec fn charged_to(lines: [Line], ticket: Str) -> Int {
  lines.sum(line => if line.ticket == ticket { line.charge.charged_minutes } else { 0 })
}

pub spec fn uncredited(write_offs: [WriteOff], ticket: Str) -> Int {
  write_offs.sum(each => if each.ticket == ticket and each.withdrawn_at is none {
    each.minutes - each.credited_minutes
  } else {
    0
  })
}

// Credited minutes are left out, since they stay billed.
fn minutes_by_ticket(write_offs: [WriteOff]) -> Map<Text, Size> {
  claim every ticket: Text {
    (result.get(ticket) else 0) == uncredited(write_offs, ticket)
  }

  var minutes = Map<Text, Size>()
  for each in write_offs {
    if each.stands() {
      minutes.get_or_insert(each.ticket, 0) += each.minutes - each.credited_minutes
    }
  }

  minutes
}

pub fn Bill.charged_for(self, ticket: Str) -> Int {
  claim result == charged_to(@lines, ticket)

  @lines.sum(line => if line.ticket == ticket { line.charge.charged_minutes } else { 0 })
}

pub fn Bill.held_for(self, ticket: Str) -> Int {
  require @splits.size == @lines.size
  claim 0 <= result <= @splits.sum(split => split.held_minutes)

  var held = 0
  for i, line in @lines {
    if line.ticket == ticket { held += @splits[i].held_minutes }
  }

  held
}
