// Lemmas that compare a client's bill in two States.
part of bills

pub proof fn bills_agree(a: State, b: State, client: Str, month: Month, lines: List<Line>) {
  require a.clients.row(client) is not none
  require a.has_same_account(b, client), a.has_same_write_offs(b, client)
  require bill(a, client, month, lines) returns _, bill(b, client, month, lines) returns _
  claim bill(a, client, month, lines) == bill(b, client, month, lines)

  state.contracts_agree(a, b, client, month)
}

// Further write-offs never raise the overage or what's billed, and change neither if they take no
// more than was held.
pub proof fn bills_no_more(a: State, b: State, client: Str, month: Month, lines: List<Line>) {
  require a.clients.row(client) is not none
  require a.has_same_account(b, client), b.keeps_write_offs_of(a, client)
  require bill(a, client, month, lines) returns _, bill(b, client, month, lines) returns _

  spec was = bill(a, client, month, lines).total
  spec total = bill(b, client, month, lines).total
  spec added = b.write_offs_in(client, month)[a.write_offs_in(client, month).size..]
  claim bill(a, client, month, lines).lines == bill(b, client, month, lines).lines
  claim total.included_minutes <= was.included_minutes
    and total.overage_minutes <= was.overage_minutes
  claim if added.sum(each => each.minutes - each.credited_minutes) <= was.held_minutes {
    total.included_minutes == was.included_minutes and total.overage_minutes == was.overage_minutes
  }

  state.contracts_agree(a, b, client, month)
  prove b.write_offs_in(client, month) == a.write_offs_in(client, month) + added
  takes_at_most_what_is_added(lines, a.write_offs_in(client, month), added)
}

proof fn takes_at_most_what_is_added(lines: [Line], earlier: [WriteOff], added: [WriteOff]) {
  spec more = taken_from_all(lines, earlier + added) - taken_from_all(lines, earlier)
  claim 0 <= more <= added.sum(each => each.minutes - each.credited_minutes)

  if added.last() is some(last) {
    others = added[..added.size - 1]
    takes_at_most_what_is_added(lines, earlier, others)
    one_more_takes(lines, earlier + others, last)
  }
}

pub proof fn takes_all_that_fits(lines: [Line], earlier: [WriteOff], new: WriteOff) {
  require new.withdrawn_at is none
  require uncredited(earlier, new.ticket) + new.minutes <= charged_to(lines, new.ticket)
  claim taken_from_all(lines, earlier + [new])
    == taken_from_all(lines, earlier) + new.minutes - new.credited_minutes

  one_more_takes(lines, earlier, new)
}

proof fn one_more_takes(lines: [Line], earlier: [WriteOff], new: WriteOff) {
  spec charged = charged_to(lines, new.ticket)
  claim taken_from_all(lines, earlier + [new]) - taken_from_all(lines, earlier)
    == min(uncredited(earlier + [new], new.ticket), charged)
      - min(uncredited(earlier, new.ticket), charged)

  if lines.size > 0 { one_more_takes(lines[1..], earlier, new) }
}
