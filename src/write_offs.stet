// The routes for writing off work that a client shouldn't pay for.
import error
import json { Json }
import server/http { Created, Reply, Request, Response }
import server/verbs { Verbs }
import ./access { Manager }
import ./billing/calendar { Month }
import ./bills { Bill }
import ./ledger
import ./state { database, month_key, Name, State, WriteOff, WriteOffMinutes, WriteOffs }

pub fn add_routes(edit router: http.Router<Text>) {
  // This prices a whole month inside its change, as closing one does.
  router.with(http.Options { cpu: 10s }, group => {
    group.write("POST /clients/:client/statements/:month/write-offs", give)
  })

  router.write("DELETE /clients/:client/statements/:month/write-offs/:write_off", withdraw)
}

pub data NewWriteOff { ticket: Text, minutes: WriteOffMinutes, reason: Name }
NewWriteOff is Json

fn give(
  manager: Manager,
  request: Request,
  client: Str,
  month: Month,
  new: NewWriteOff,
) -> Response {
  database.write(request, manager.caller, (state, tx) => {
    _ = access.client(state, manager.caller, client)
    ticket = error.found(state.tickets.get(new.ticket))
    if not ticket.shares.any(share => share.client == client) { fail error.not_found() }

    id = tx.new_id()
    Created(save(edit state, client, month, new, id, tx.user_id, tx.now)).respond()
  })
}

pub fn save(
  edit state: State,
  client: Str,
  month: Month,
  new: NewWriteOff,
  id: Str,
  given_by: Str,
  now: Moment,
) -> WriteOff {
  NewWriteOff { ticket, minutes, reason } = new
  bill = bills.bill(state, client, month, ledger.lines(state, client, month, now.seconds()))
  earlier = state.write_offs_in(client, month)
  if not fits(new, earlier, bill) {
    fail error.conflict("that's more than the ticket was charged", code: "more_than_charged")
  }

  // A ticket's held minutes are its last ones, so `bills.spread` takes just those.
  is_closed = state.closings.has(month_key(client, month))
  credited_minutes = if is_closed { max(minutes - bill.held_for(ticket), 0) } else { 0 }
  write_off = WriteOff { id, ticket, minutes, reason, given_by, given_at: now, credited_minutes }
  all = WriteOffs.of(earlier + [write_off])
    else fail error.conflict("a month may have 1,000 write-offs", code: "too_many")
  state.write_offs.put(month_key(client, month), all)
  write_off
}

// Credited minutes count too, or they could be credited again.
fn fits(new: NewWriteOff, earlier: [WriteOff], bill: Bill) -> Bool {
  claim if result {
    bills.uncredited(earlier, new.ticket) + new.minutes <= bills.charged_to(bill.lines, new.ticket)
  }

  standing =
    earlier.sum(each => if each.ticket == new.ticket and each.stands() { each.minutes } else { 0 })
  standing + new.minutes <= bill.charged_for(new.ticket)
}

// It stays on the statement, since the client may have seen it.
fn withdraw(
  manager: Manager,
  request: Request,
  client: Str,
  month: Month,
  write_off: Str,
) -> Response {
  database.write(request, manager.caller, (state, tx) => {
    key = month_key(client, month)
    var all = state.write_offs_in(client, month)
    at = error.found(all.find_where(each => each.id == write_off))
    if state.closings.has(key) {
      fail error.conflict("a write-off in a closed month is final", code: "month_closed")
    }

    if all[at].stands() {
      all[at] = WriteOff { ..all[at], withdrawn_by: tx.user_id, withdrawn_at: tx.now }
      state.write_offs.put(key, all)
    }

    http.empty(204)
  })
}
