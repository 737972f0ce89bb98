// The routes for a client's month, which show how raw time became billed time.
import error
import format { Flat }
import json { Json }
import server/http { Request, Response, SignedIn }
import server/verbs { Verbs }
import ./access { Manager }
import ./billing/calendar { Month }
import ./billing/caps { Split }
import ./billing/charges { Charge }
import ./billing/contracts { Contract, Minutes }
import ./billing/spans { Second }
import ./bills { Bill, Totals }
import ./credit
import ./ledger
import ./state {
  Closing, Consent, database, EarlierConsents, Line, month_key, restart_grace, State, WriteOff,
}
import ./workloads
import ./worklog

pub fn add_routes(edit router: http.Router<Text>) {
  router.with(worklog.long_read, group => {
    group.read("GET /clients/:client/statements/:month", show)
  })

  router.write("PUT /clients/:client/statements/:month/consent", give_consent)

  // This prices a whole month inside its change, so that no timer can slip in between.
  router.with(http.Options { cpu: 10s }, group => {
    group.write("POST /clients/:client/statements/:month/close", close)
  })
}

pub data LineView {
  ticket: Text,
  title: Text,
  person: Text,
  charge: Flat<Charge>,
  written_off_minutes: Size,
  split: Flat<Split>,
}

spec fn LineView.unsplit(self) -> Line {
  Line { ticket: @ticket, title: @title, person: @person, charge: @charge.value }
}

pub data Statement is Json {
  month: Month,
  closed_at: Moment?,
  contract: Contract,
  consent: Consent?,
  write_offs: List<WriteOff>,
  charged_minutes: Int,
  written_off_minutes: Int,
  split: Flat<Split>,
  billed_minutes: Int,
  credit_available_minutes: Int,
  credit_used_minutes: Int,
  due_minutes: Int,
  lines: List<LineView>,
}

fn show(caller: SignedIn<Text>, request: Request, client: Str, month: Month) -> Statement {
  now = Clock.now().seconds()
  database.read(request, state => statement_for(caller, state, client, month, now))
}

// privacy.stet proves what this gives away, so put any new logic here, and not in `show`.
pub fn statement_for(
  caller: SignedIn<Text>,
  state: State,
  client: Str,
  month: Month,
  now: Second,
) -> Statement {
  _ = access.client(state, caller, client)
  statement(state, client, month, now)
}

pub fn statement(state: State, client: Str, month: Month, now: Second) -> Statement {
  claim result.is_for(state, client, month, now)

  statement_of(state, client, month, ledger.lines(state, client, month, now), now)
}

// Whether it's what `statement_of` makes of the ledger's lines.
pub spec fn Statement.is_for(self, state: State, client: Str, month: Month, now: Second) -> Bool {
  lines = @ledger_lines()
  ledger.are_lines(lines, state, client, month, now)
    and statement_of(state, client, month, lines, now) returns _
    and self == statement_of(state, client, month, lines, now)
}

pub spec fn Statement.ledger_lines(self) -> List<Line> { @lines.map(line => line.unsplit()) }

fn statement_of(
  state: State,
  client: Str,
  month: Month,
  take charged: List<Line>,
  now: Second,
) -> Statement {
  claim result.month == month and state.is_contract_for(client, month, result.contract)
  claim result.consent == state.consents.row(month_key(client, month))

  // Whatever the timers say, nothing beyond the cap is billed unless the client has consented to
  // it.
  claim if result.contract.hard_cap_minutes is some(cap) and result.billed_minutes > cap {
    state.consents.row(month_key(client, month)) is some(given)
      and result.billed_minutes <= given.up_to_minutes
  }

  // Nothing is held that could be billed.
  spec whole = result.split.value
  claim if whole.held_minutes > 0 {
    result.contract.hard_cap_minutes is some(cap)
      and result.billed_minutes == max(cap, result.consent?.up_to_minutes else 0)
  }

  claim whole.included_minutes
    == min(result.charged_minutes - result.written_off_minutes, result.contract.retainer_minutes)
  claim result.billed_minutes == whole.included_minutes + whole.overage_minutes
  claim result.charged_minutes
    == result.written_off_minutes + result.billed_minutes + whole.held_minutes

  // Credit pays for as much overage as it can, until the month closes.
  spec available = result.credit_available_minutes
  spec used = result.credit_used_minutes
  claim result.due_minutes == whole.overage_minutes - used
  claim if state.closings.row(month_key(client, month)) is some(closing) {
    available == closing.credit.available and used == closing.credit.used
  } else {
    available == credit.carried_to(state, client, month, now)
      and used == min(available, whole.overage_minutes)
  }

  // Each charged minute is of just one kind.
  claim every line in result.lines {
    Split { included_minutes, overage_minutes, held_minutes } = line.split.value
    line.written_off_minutes + included_minutes + overage_minutes + held_minutes
      == line.charge.value.charged_minutes
  }

  // The lines are those that were charged, and add up to the totals.
  claim result.ledger_lines() == old charged
  claim result.lines.sum(line => line.charge.value.charged_minutes) == result.charged_minutes
  claim result.lines.sum(line => line.written_off_minutes) == result.written_off_minutes
  claim result.lines.sum(line => line.split.value.included_minutes) == whole.included_minutes
  claim result.lines.sum(line => line.split.value.overage_minutes) == whole.overage_minutes
  claim result.lines.sum(line => line.split.value.held_minutes) == whole.held_minutes

  Bill { lines, written_off, splits, total } = bills.bill(state, client, month, charged)
  Totals { charged_minutes, written_off_minutes } = bills.totals(lines, written_off)
  paid = credit.use_in(state, client, month, total.overage_minutes, now)

  Statement {
    month,
    closed_at: state.closings.get(month_key(client, month))?.closed_at,
    contract: state.contract(client, month),
    consent: state.consents.get(month_key(client, month)),
    write_offs: state.write_offs_in(client, month),
    charged_minutes,
    written_off_minutes,
    split: Flat(total),
    billed_minutes: total.billed_minutes(),
    credit_available_minutes: paid.available,
    credit_used_minutes: paid.used,
    due_minutes: total.overage_minutes - paid.used,
    lines: List.filled_by(lines.size, i => {
      Line { ticket, title, person, charge } = lines[i]
      LineView {
        ticket,
        title,
        person,
        charge: Flat(charge),
        written_off_minutes: written_off[i],
        split: Flat(splits[i]),
      }
    }),
  }
}

// A statement depends only on the client's own account and tickets, and on which other tickets a
// person had running while they were on one of those. So it shows nothing else of other clients.
pub proof fn statements_agree(
  a: State,
  b: State,
  in_a: Statement,
  in_b: Statement,
  client: Str,
  month: Month,
  now: Second,
) {
  require a.clients.row(client) is not none
  require a.has_same_account(b, client), a.has_same_write_offs(b, client)
  require workloads.has_same_work(a, b, client, now)
  require in_a.is_for(a, client, month, now), in_b.is_for(b, client, month, now)
  claim in_a == in_b

  lines = in_a.ledger_lines()
  ledger.lines_agree(a, b, lines, in_b.ledger_lines(), client, month, now)
  state.contracts_agree(a, b, client, month)
  bills.bills_agree(a, b, client, month, lines)
  overage = bills.bill(a, client, month, lines).total.overage_minutes
  credit.uses_agree(a, b, client, month, overage, now)
}

data NewConsent is Json { up_to_minutes: Minutes }

// Consent names a total, so it can't be stretched by a repeated request, or by work that was logged
// after the contact looked. Once the month has begun it can't be lowered, since work may have been
// done on the strength of it.
fn give_consent(
  caller: SignedIn<Text>,
  request: Request,
  client: Str,
  month: Month,
  new: NewConsent,
) -> Response {
  database.write(request, caller, (state, tx) => {
    row = access.client(state, caller, client)
    if not access.may_consent(state, tx, client) {
      fail error.forbidden("only the client can consent", code: "not_a_contact")
    }

    key = month_key(client, month)
    vouched_by = state.contacts.get((client, tx.user_id))?.added_by
    var consent = Consent {
      up_to_minutes: new.up_to_minutes,
      given_by: tx.user_id,
      given_at: tx.now,
      vouched_by,
    }

    if state.consents.get(key) is some(last) {
      if new.up_to_minutes < last.up_to_minutes and row.has_begun(month.first_day(), tx.now) {
        fail error.conflict("consent has already been given for more", code: "already_given")
      }

      is_repeat = (last.up_to_minutes, last.given_by, last.vouched_by)
        == (consent.up_to_minutes, consent.given_by, vouched_by)
      if is_repeat { return http.json_of(200, last) }
      consent.earlier = EarlierConsents.of(last.history())
        else fail error.conflict("a month may have 1,000 consents", code: "too_many")
    }

    state.consents.put(key, consent)
    http.json_of(200, consent)
  })
}

// Makes the month's charges and its use of credit final. What's held stays held, and the client can
// still consent to it.
fn close(manager: Manager, request: Request, client: Str, month: Month) -> Response {
  database.write(request, manager.caller, (state, tx) => {
    span = calendar.span_of(access.client(state, manager.caller, client).zone(), month)
    key = month_key(client, month)
    if state.closings.has(key) { return http.empty(204) }

    // Until then, a restart could reach back into the month.
    now = tx.now.seconds()
    if now < span.to + restart_grace {
      fail error.conflict("the month isn't over", code: "month_not_over")
    }

    // Closing would freeze it, so that it could never be stopped.
    if state.running_timers().any(timer => state.touches_month(timer, client, span)) {
      fail error.conflict("a timer from that month is still running", code: "timer_running")
    }

    // Otherwise this month could take credit that an open one is using.
    if credit.would_skip(state, client, month) {
      fail error.conflict("an earlier month has to be closed first", code: "earlier_month_open")
    }

    bill = bills.bill(state, client, month, ledger.lines(state, client, month, now))
    paid = credit.use_at_close(state, client, month, bill.total.overage_minutes)
    state.closed_lines.insert(key, bill.lines)
    state.closings.insert(key, Closing {
      span,
      closed_by: tx.user_id,
      closed_at: tx.now,
      credit: paid,
    })

    http.empty(204)
  })
}
