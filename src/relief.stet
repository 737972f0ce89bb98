// Proves that a write-off can only help its client, and touches no other. Nothing calls this.
import ./billing/calendar { Month }
import ./billing/spans { Second }
import ./bills
import ./credit
import ./ledger
import ./state { Line, State }
import ./statements { statement }
import ./workloads
import ./write_offs { NewWriteOff }

pub data Giving { client: Text, month: Month, new: NewWriteOff, id: Text, by: Text, at: Moment }

// Compares any client's statement for any month, just before and just after a write-off is given.
pub fn a_write_off_harms_nobody(
  edit state: State,
  giving: Giving,
  client: Str,
  month: Month,
) -> Bool {
  proved require state.clients.has(client)
  claim if succeeds { result }

  spec was = state
  now: Second = giving.at.seconds()
  before = statement(state, client, month, now)
  given = write_offs.save(
    edit state,
    giving.client,
    giving.month,
    giving.new,
    giving.id,
    giving.by,
    giving.at,
  )
  after = statement(state, client, month, now)

  // Saving changed nothing but the write-offs.
  prove was.has_same_account(state, client) and workloads.has_same_work(was, state, client, now)
  if client != giving.client {
    proof statements.statements_agree(was, state, before, after, client, month, now)
    return after == before
  }

  spec lines = before.ledger_lines()
  proof ledger.lines_agree(was, state, lines, after.ledger_lines(), client, month, now)

  // They're also the lines that `save` checked the write-off against, if it's for this month.
  prove every checked: List<Line> {
    if ledger.are_lines(checked, was, client, month, now) { checked == lines }
  } by {
    ledger.lines_agree(was, was, checked, lines, client, month, now)
  }

  proof bills.bills_no_more(was, state, client, month, lines)
  if after.charged_minutes != before.charged_minutes { return false }

  // Each of its minutes is either written off or credited.
  if month == giving.month {
    proof bills.takes_all_that_fits(lines, was.write_offs_in(client, month), given)
    taken = after.written_off_minutes - before.written_off_minutes
    if taken + given.credited_minutes != giving.new.minutes { return false }
  }

  if before.closed_at is not none {
    return (after.billed_minutes, after.due_minutes) == (before.billed_minutes, before.due_minutes)
  }

  proof credit.carries_no_less(was, state, client, month, now)
  after.billed_minutes <= before.billed_minutes and after.due_minutes <= before.due_minutes
}
