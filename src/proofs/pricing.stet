// Lemmas about what a month's prices follow, and all that they depend on.
part of pricing

proof fn rounding_follows_the_contract(
  was: [Line],
  found: [Line],
  exact: [Text],
  state: State,
  contract: Contract,
) {
  require rounding.are_rounded_from(found, was, contract, exact)
  require every line in was {
    has_right_rates(line, state, contract)
      and exact.has(line.ticket) == is_exact(state, line.ticket, contract)
  }

  claim every i, line in found { follows(line, found[..i], state, contract) }
  claim every ticket: Text {
    if is_exact(state, ticket, contract) { is_to_the_minute(found, ticket) }
  }

  claim every person: Text {
    every ticket: Text {
      seconds_on(found, person, ticket) == seconds_on(was, person, ticket)
    }
  }

  prove every i, line in found {
    line.ticket == was[i].ticket
      and line.person == was[i].person
      and line.charge.worked_seconds == was[i].charge.worked_seconds
  }

  prove every ticket: Text {
    if is_exact(state, ticket, contract) and not exact.has(ticket) {
      rounded_on(found, ticket) == 0 and worked_on(found, ticket) == 0
    }
  }
}

pub proof fn prices_agree(a: State, b: State, client: Str, month: Month, work: [Work]) {
  require a.clients.row(client) is not none, a.has_same_account(b, client)
  require every each in work { a.tickets.row(each.ticket) == b.tickets.row(each.ticket) }
  require price_month(a, client, month, work) returns _,
    price_month(b, client, month, work) returns _
  claim price_month(a, client, month, work) == price_month(b, client, month, work)

  prove a.client(client) == b.client(client)

  state.contracts_agree(a, b, client, month)
  contract = a.contract(client, month)
  office = contract.office_hours.spans_in(a.client(client).zone(), month)
  from_a = lines_by_work(a, client, contract, office, work)
  from_b = lines_by_work(b, client, contract, office, work)
  prove from_a.size == from_b.size
  prove every i in 0..from_a.size { from_a[i] == from_b[i] }
  exact_tickets_agree(a, b, contract, work.map(each => each.ticket))
}

proof fn exact_tickets_agree(a: State, b: State, contract: Contract, ids: [Text]) {
  require every id in ids { a.tickets.row(id) == b.tickets.row(id) }
  claim ids.filter(id => is_exact(a, id, contract)) == ids.filter(id => is_exact(b, id, contract))

  if ids.size > 0 { exact_tickets_agree(a, b, contract, ids[..ids.size - 1]) }
}
