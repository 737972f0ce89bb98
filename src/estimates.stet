// Prices what's left of the estimates on a client's open tickets.
import ./billing/charges { Charge }
import ./billing/contracts { Contract }
import ./histories { Spent }
import ./state { Line, State }

// What the client would be charged for the rest of their open tickets. Work in any month counts
// against an estimate, and one ticket's overrun doesn't shrink another's.
pub fn remaining(
  state: State,
  client: Str,
  contract: Contract,
  spent: Spent,
  latest: LatestBlocks,
) -> Int {
  claim every id in open_tickets(state, client) { spent.has(id) }
  claim result >= 0
  claim result == open_tickets(state, client)
    .sum(id => rest_of_estimate(state, id, client, contract, spent, latest))

  open = open_tickets(state, client)
  var total = 0
  for i, id in open {
    invariant total >= 0
      and total
        == open[..i].sum(each => rest_of_estimate(state, each, client, contract, spent, latest))

    ticket = state.ticket(id)
    left = max(ticket.estimate_minutes * 60 - spent[id], 0)
    blocks = latest.get(id)?.values() else []
    total += charges.estimate(left, blocks, contract, ticket.stake_of(client), ticket.is_rush)
  }

  total
}

spec fn rest_of_estimate(
  state: State,
  id: Str,
  client: Str,
  contract: Contract,
  spent: Spent,
  latest: LatestBlocks,
) -> Int {
  ticket = state.tickets.row(id) else return 0
  at = ticket.shares.find_where(share => share.client == client) else return 0
  left = max(ticket.estimate_minutes * 60 - (spent.get(id) else 0), 0)
  blocks = latest.get(id)?.values() else []
  charges.estimated_minutes(
    left,
    blocks,
    contract,
    ticket.shares,
    ticket.shares[at].sites,
    ticket.is_rush,
  )
}

// Each person's latest block on each ticket, by the ticket's id and then the person's.
type LatestBlocks = Map<Text, Map<Text, Charge>>

pub fn latest_blocks(lines: [Line]) -> LatestBlocks {
  claim are_latest(result, lines)

  var latest = LatestBlocks()
  for i, line in lines {
    invariant are_latest(latest, lines[..i])

    latest.get_or_insert(line.ticket, Map())[line.person] = line.charge
  }

  latest
}

spec fn are_latest(latest: LatestBlocks, lines: [Line]) -> Bool {
  every ticket: Text {
    every person: Text {
      latest.get(ticket)?.get(person) == last_block(lines, ticket, person)
    }
  }
}

spec fn last_block(lines: [Line], ticket: Str, person: Str) -> Charge? {
  last = try lines.last()
  if last.ticket == ticket and last.person == person { return last.charge }
  last_block(lines[..lines.size - 1], ticket, person)
}

fn open_tickets(state: State, client: Str) -> List<Text> {
  claim result.all_distinct(id => id)
  claim every id: Text {
    result.has(id)
      == (state.is_ticket_of(client, id)
        and state.tickets.row(id) is some(ticket)
        and not ticket.is_done
        and ticket.estimate_minutes > 0)
  }

  state.tickets_of(client).filter(id => {
    state.tickets.get(id) is some(ticket) and not ticket.is_done and ticket.estimate_minutes > 0
  })
}

pub fn all_open_tickets(state: State, clients: [Text]) -> Set<Text> {
  claim every client in clients {
    every id in open_tickets(state, client) { result.has(id) }
  }

  var tickets = Set<Text>()
  for client in clients { tickets.extend(open_tickets(state, client)) }
  tickets
}
