// The rules that every change to the stored data has to pass, whichever route makes it.
part of state

pub State is saved_state.Stored {
  keeps_members = true

  fn rules(before: State, after: State, edit tx: Tx) {
    State {
      clients,
      amendments,
      contacts,
      tickets,
      timers,
      consents,
      write_offs,
      closings,
      closed_lines,
    } = after

    is_manager = tx.role >= Role.manager.rank

    tx.guard_rule(
      "only a manager changes a client",
      clients.all_changes(before.clients, (_, _, _) => is_manager)
        and amendments.all_changes(before.amendments, (_, _, _) => is_manager)
        and contacts.all_changes(before.contacts, (_, _, _) => is_manager),
    )

    kept_terms =
      tx.keeps_rule("a month's terms are fixed once it begins", keeps_terms(before, after, tx.now))
    proved require kept_terms

    tx.guard_rule(
      "a term lasts until an amendment names it",
      amendments.all_changes(before.amendments, (month, _, _) => passes_terms_on(after, month)),
    )

    // Otherwise a person's time could be assigned to nobody. `keeps_terms` keeps every client.
    is_linked = tickets.all_changes(before.tickets, (_, _, row) => {
      row is some(ticket) and ticket.shares.all(share => clients.has(share.client))
    }) and timers.all_new_values(before.timers, timer => timer.ticket, id => tickets.has(id))

    kept_linked =
      tx.keeps_rule("a timer always has its ticket, and a ticket its clients", is_linked)
    proved require kept_linked
    if not tx.skips_proof {
      proved require if before.has_every_timers_ticket() { after.has_every_timers_ticket() }
    }

    // Nobody who works for the agency counts, even if they're listed as a contact.
    by_contact = consents.all_changes(before.consents, ((client, _), _, row) => {
      tx.role == Role.outsider.rank
        and before.contacts.has((client, tx.user_id))
        and row?.given_by == tx.user_id
    })

    kept_by_contact = tx.keeps_rule("only a client's own contact gives consent", by_contact)
    proved require kept_by_contact

    only_rises = consents.all_changes(before.consents, (month, was, row) => {
      row is some(consent)
        and (consent.up_to_minutes >= (was?.up_to_minutes else 0)
          or is_yet_to_begin(before, month, tx.now))
    })

    kept_only_rises = tx.keeps_rule("consent never falls once its month begins", only_rises)
    proved require kept_only_rises

    // A contact may be a manager's second account, so this record is the client's only recourse.
    is_traceable = contacts.all_changes(before.contacts, (_, was, row) => {
      row is none or (was is none and row?.added_by == tx.user_id)
    })
      and consents.all_changes(before.consents, ((client, _), was, row) => {
        row is some(consent)
          and consent.vouched_by == before.contacts.get((client, tx.user_id))?.added_by
          and if was is some(last) {
            consent.earlier == last.history()
          } else {
            consent.earlier.is_empty()
          }
      })

    kept_traceable = tx.keeps_rule("every consent is kept, with who vouched for it", is_traceable)
    proved require kept_traceable

    tx.guard_rule(
      "only a manager changes a write-off",
      write_offs.all_changes(before.write_offs, (_, _, _) => is_manager),
    )

    is_on_record = write_offs.all_changes(before.write_offs, (month, was, row) => {
      row is some(all) and keeps_write_offs(was else [], all, before.closings.has(month))
    })

    kept_on_record =
      tx.keeps_rule("a write-off is kept, and is final once its month is closed", is_on_record)
    proved require kept_on_record

    stays_closed = closings.all_old_rows(before.closings, _ => false)
      and closed_lines.all_old_rows(before.closed_lines, _ => false)
    kept_stays_closed = tx.keeps_rule("a closed month's charges never change", stays_closed)
    proved require kept_stays_closed

    is_saved = closings.all_changes(before.closings, (key, _, _) => closed_lines.has(key))
      and closed_lines.all_changes(before.closed_lines, (key, _, _) => closings.has(key))
    kept_saved = tx.keeps_rule("a month's charges are saved just as it closes", is_saved)
    proved require kept_saved

    // Otherwise a later month could take credit that an open one is using.
    is_in_order = closings.all_changes(before.closings, ((client, first_day), _, _) => {
      not credit.would_skip(before, client, first_day.year_month())
    })

    kept_in_order = tx.keeps_rule("months close in order once there's credit", is_in_order)
    proved require kept_in_order

    // Otherwise time that one client has been billed for could be assigned again to another.
    tx.guard_rule(
      "the timers behind a closed month never change",
      timers.all_changes(before.timers, (_, was, row) => {
        not [was, row].any(each => each is some(timer) and after.touches_closed_month(timer))
      }),
      message: "That would change the work in a month that has been closed.",
    )

    tx.guard_rule(
      "a correction moves no time into or out of a closed month",
      tickets.all_changes(before.tickets, (id, _, row) => {
        row is some(ticket) and not corrections.moves_closed_time(before, id, ticket.shares)
      }),
    )

    by_manager = is_manager or tickets.all_changes(before.tickets, (id, was, row) => {
      entered = was else return true
      not before.has_timers(id) or (row is some(ticket) and ticket.is_priced_like(entered))
    })

    kept_by_manager = tx.keeps_rule("only a manager reprices a ticket that has timers", by_manager)
    proved require kept_by_manager

    tx.guard_rule(
      "only its owner or a manager changes a timer",
      is_manager or timers.all_changes(before.timers, (_, was, row) => {
        [was, row].all(timer => timer is none or timer?.person == tx.user_id)
      }),
    )
    tx.guard_rule(
      "a person's timers are within their quota",
      timers.all_new_values(
        before.timers,
        timer => (timer.person, timer.from),
        ((person, from)) => is_within_quota(after, person, from),
      ),
      message: "A person may start 200 timers a day, and have 50 running.",
    )
  }
}

pub proof fn a_new_state_has_every_timers_ticket() { claim State {}.has_every_timers_ticket() }

fn keeps_terms(before: State, after: State, now: Moment) -> Bool {
  keeps_first = after.clients.all_changes(before.clients, (_, was, row) => {
    was is none or (row?.first_contract == was?.first_contract and row?.time_zone == was?.time_zone)
  })

  keeps_first and after.amendments.all_changes(before.amendments, (month, _, _) => {
    is_yet_to_begin(after, month, now)
  })
}

// A change to this month can only break the first two amendments from it on.
fn passes_terms_on(state: State, month: MonthKey) -> Bool {
  (client, _) = month
  previous = state.amendments.all().under(client).before(month).reversed().limit(1).values()
  earlier = previous.first()?.contract else state.client(client).first_contract
  match state.amendments.all().under(client).from(month).limit(2).values() {
    [] => true
    [only] => only.follows(earlier)
    [first, second, ..] => first.follows(earlier) and second.follows(first.contract)
  }
}

fn is_yet_to_begin(state: State, month: MonthKey, now: Moment) -> Bool {
  (id, first_day) = month
  state.clients.get(id) is some(client) and not client.has_begun(first_day, now)
}

// The only change to a write-off is to withdraw it, once, while its month is open.
fn keeps_write_offs(before: [WriteOff], after: [WriteOff], is_closed: Bool) -> Bool {
  if after.size < before.size { return false }
  for i, was in before {
    WriteOff { withdrawn_by, withdrawn_at, .. } = after[i]
    if after[i] != (WriteOff { ..was, withdrawn_by, withdrawn_at }) { return false }
    if after[i] != was and (is_closed or not was.stands()) { return false }
  }

  true
}

fn is_within_quota(state: State, person: Str, started: Second) -> Bool {
  day = spans.day_at(started)
  that_day = state.timers.all_by(it => it.person).from((person, day.from)).before((person, day.to))
  that_day.count() <= 200 and state.timers.count_by(it => it.running, person) <= 50
}
