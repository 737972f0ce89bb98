// Proves that a correction reaches only the ticket's own clients. Nothing calls this.
import ./billing/calendar { Month }
import ./billing/spans { Second }
import ./state { State, Ticket }
import ./statements { statement }
import ./tickets

// Compares any statement of a client who isn't on the ticket, before and after it's changed.
pub fn a_correction_changes_no_other_statement(
  edit state: State,
  id: Str,
  corrected: Ticket,
  client: Str,
  month: Month,
  now: Second,
) -> Bool {
  proved require state.clients.has(client) and not state.is_ticket_of(client, id)
  proved require every share in corrected.shares { share.client != client }
  claim if succeeds { result }

  spec was = state
  before = statement(state, client, month, now)
  tickets.save_change(edit state, id, corrected)
  after = statement(state, client, month, now)
  proof statements.statements_agree(was, state, before, after, client, month, now)
  after == before
}
