// Takes a month's write-offs off its charges, and sets the rest against the retainer and the cap.
import ./billing/calendar { Month }
import ./billing/caps { Split }
import ./billing/spans { Second }
import ./ledger
import ./state { Line, State, WriteOff }

// `written_off` and `splits` have an item for each line.
pub data Bill { lines: List<Line>, written_off: List<Size>, splits: List<Split>, total: Split }

pub fn bill(state: State, client: Str, month: Month, now: Second) -> Bill {
  (contract, consented) = (state.contract(client, month), state.consented(client, month))
  lines = ledger.lines(state, client, month, now)
  written_off = spread(lines, state.write_offs_in(client, month))
  left: List<Size> =
    List.filled_by(lines.size, i => lines[i].charge.charged_minutes - written_off[i])

  Bill {
    lines,
    written_off,
    splits: caps.split_each(left, contract, consented),
    total: caps.split(left.sum(), contract, consented),
  }
}

// The minutes that are written off each line. A ticket's last line goes first, and what its lines
// can't take goes nowhere.
pub fn spread(lines: [Line], write_offs: [WriteOff]) -> List<Size> {
  var left = minutes_by_ticket(write_offs), taken: List<Size> = List.filled(lines.size, 0)
  for i, line in reverse lines {
    edit wanted = left.get(line.ticket) else continue
    taken[i] = min(wanted, line.charge.charged_minutes)
    wanted -= taken[i]
  }

  taken
}

// Credited minutes are left out, since they stay billed.
fn minutes_by_ticket(write_offs: [WriteOff]) -> Map<Text, Size> {
  var minutes = Map<Text, Size>()
  for each in write_offs {
    if each.stands() {
      minutes.get_or_insert(each.ticket, 0) += each.minutes - each.credited_minutes
    }
  }

  minutes
}

pub fn Bill.charged_for(self, ticket: Str) -> Int {
  @lines.sum(line => if line.ticket == ticket { line.charge.charged_minutes } else { 0 })
}

pub fn Bill.held_for(self, ticket: Str) -> Int {
  var held = 0
  for i, line in @lines {
    if line.ticket == ticket { held += @splits[i].held_minutes }
  }

  held
}
