// Lemmas that compare a client's credit in two States.
part of credit

pub proof fn uses_agree(a: State, b: State, client: Str, month: Month, overage: Size, now: Second) {
  require a.clients.row(client) is not none, workloads.has_same_work(a, b, client, now)
  require a.has_same_account(b, client), a.has_same_write_offs(b, client)
  require use_in(a, client, month, overage, now) returns _
  require use_in(b, client, month, overage, now) returns _
  claim use_in(a, client, month, overage, now) == use_in(b, client, month, overage, now)

  if a.closings.row(month_key(client, month)) is none {
    carries_no_less(a, b, client, month, now)
    carries_no_less(b, a, client, month, now)
  }
}

// Further write-offs never lower the credit that's carried to a month.
pub proof fn carries_no_less(a: State, b: State, client: Str, month: Month, now: Second) {
  require a.clients.row(client) is not none, workloads.has_same_work(a, b, client, now)
  require a.has_same_account(b, client), b.keeps_write_offs_of(a, client)
  require carried_to(a, client, month, now) returns _, carried_to(b, client, month, now) returns _
  claim carried_to(a, client, month, now) <= carried_to(b, client, month, now)

  balance_is_no_less(a, b, client)
  if left_by_closed_months(a, client, month) is some(less)
      and left_by_closed_months(b, client, month) is some(more) {
    workloads.ends_agree(a, b, client, now)
    (last, end) = (less.last_closed, workloads.end_of_work(a, client, now))
    in_a = overages_between(a, client, less, month, end, now)
    in_b = overages_between(b, client, more, month, end, now)
    if in_a.sum() < less.minutes {
      if in_a.size < in_b.size { overage_is_no_more(a, b, client, last, in_a.size, end, now) }
      prove in_b.size <= in_a.size
      prove every i in 0..in_b.size { in_b[i] <= in_a[i] } by {
        overage_is_no_more(a, b, client, last, i, end, now)
      }

      prove in_b.sum() <= in_a[..in_b.size].sum()
      prove in_b.sum() <= in_a.sum()
    }
  }
}

proof fn balance_is_no_less(a: State, b: State, client: Str) {
  require a.has_same_account(b, client), b.keeps_write_offs_of(a, client)
  require balance(a, client) returns _, balance(b, client) returns _
  claim if balance(a, client) is some(less) {
    balance(b, client) is some(more)
      and less.minutes <= more.minutes
      and less.last_closed == more.last_closed
  }

  (in_a, in_b) = (closed_months(a, client), closed_months(b, client))
  prove every day: Date {
    closed_days(a, client).has(day) == closed_days(b, client).has(day)
  }

  same_members_sorted(closed_days(a, client), closed_days(b, client), is_earlier)
  prove every day: Date { credited_in(a, client, day) <= credited_in(b, client, day) }
  prove in_a.size == in_b.size
  prove every i in 0..in_a.size {
    in_a[i].credited <= in_b[i].credited
      and in_a[i].used == in_b[i].used
      and in_a[i].first_day == in_b[i].first_day
  }

  prove in_a.sum(each => each.credited) <= in_b.sum(each => each.credited)
  prove in_a.sum(each => each.used) == in_b.sum(each => each.used)
}

proof fn overage_is_no_more(
  a: State,
  b: State,
  client: Str,
  closed: YearMonth,
  skipped: Int,
  end: Second,
  now: Second,
) {
  require a.clients.row(client) is not none, workloads.has_same_work(a, b, client, now)
  require a.has_same_account(b, client), b.keeps_write_offs_of(a, client)
  require overage_after(a, client, closed, skipped, end, now) returns _
  require overage_after(b, client, closed, skipped, end, now) returns _
  claim if overage_after(b, client, closed, skipped, end, now) is some(less) {
    overage_after(a, client, closed, skipped, end, now) is some(more) and less <= more
  }

  prove a.client(client) == b.client(client)

  if overage_after(b, client, closed, skipped, end, now) is not none
      and closed.plus_months(skipped + 1) is some(month) {
    lines = ledger.open_lines(a, client, month, now)
    ledger.open_lines_agree(
      a,
      b,
      lines,
      ledger.open_lines(b, client, month, now),
      client,
      month,
      now,
    )
    bills.bills_no_more(a, b, client, month, lines)
  }
}
