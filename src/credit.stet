// Sets a client's credit against their overage. No balance is saved: it's what write-offs have
// credited, less what closed months have used.
part proofs/credit

import time { Date, YearMonth }
import ./billing/calendar { Month }
import ./billing/spans { Second }
import ./bills
import ./ledger
import ./state { CreditUse, month_key, State }
import ./workloads

// The credit that a month with this much overage has, and uses.
pub fn use_in(state: State, client: Str, month: Month, overage: Size, now: Second) -> CreditUse {
  if state.closings.get(month_key(client, month)) is some(closing) { return closing.credit }
  pay(overage, carried_to(state, client, month, now))
}

// The same for a month that's being closed, which has no open month to share the credit with.
pub fn use_at_close(state: State, client: Str, month: Month, overage: Size) -> CreditUse {
  claim result.used == min(result.available, overage)
  claim every now: Second {
    if carried_to(state, client, month, now) returns shown {
      would_skip(state, client, month) or result.available == shown
    }
  }

  pay(overage, left_by_closed_months(state, client, month)?.minutes else 0)
}

// Whether closing this month would leave an earlier one open, since the client's first credit.
pub fn would_skip(state: State, client: Str, month: YearMonth) -> Bool {
  balance(state, client) is some(left) and left.last_closed.months_until(month) > 1
}

fn pay(overage: Size, available: Size) -> CreditUse {
  CreditUse { available, used: min(available, overage) }
}

// What's left of the credit for an open month, once earlier ones have paid for their overage.
pub fn carried_to(state: State, client: Str, month: Month, now: Second) -> Size {
  // The month after the last closed one has all that was credited and hasn't been used.
  spec closed = closed_days(state, client)
  spec credited = closed.sum(day => credited_in(state, client, day))
  claim if credited == 0 { result == 0 }
  claim if credited > 0
      and closed.last() is some(last)
      and last.year_month().months_until(month) == 1 {
    result == credited - closed.sum(day => used_in(state, client, day))
  }

  left = left_by_closed_months(state, client, month) else return 0
  end = workloads.end_of_work(state, client, now)
  max(left.minutes - overages_between(state, client, left, month, end, now).sum(), 0)
}

// What an open month doesn't use goes to the next.
pub proof fn credit_is_carried_forward(
  state: State,
  client: Str,
  month: Month,
  next: Month,
  now: Second,
) {
  require month.months_until(next) == 1
  require closed_days(state, client).last() is some(last)
    and last.year_month().months_until(month) > 0
  require calendar.span_of(state.client(client).zone(), month).from
    < workloads.end_of_work(state, client, now)
  require carried_to(state, client, month, now) returns _,
    carried_to(state, client, next, now) returns _
  require open_overage(state, client, month, now) returns _

  spec available = carried_to(state, client, month, now)
  spec used = min(available, open_overage(state, client, month, now))
  claim carried_to(state, client, next, now) == available - used

  if balance(state, client) is some(left) {
    end = workloads.end_of_work(state, client, now)
    prove left.last_closed.plus_months(left.last_closed.months_until(month)) == month
    shorter = overages_between(state, client, left, month, end, now)
    longer = overages_between(state, client, left, next, end, now)
    prove if shorter.size <= longer.size {
      longer[..shorter.size] == shorter
    } else {
      shorter[..longer.size] == longer
    }

    prove if shorter.size <= longer.size {
      shorter.sum() <= longer.sum()
    } else {
      longer.sum() <= shorter.sum()
    }

    prove if longer.size == shorter.size + 1 {
      longer.sum() == shorter.sum() + longer[shorter.size]
    }
  }
}

data Balance { minutes: Size, last_closed: YearMonth }

// Months close in order from the first that has credit. So an open month that's before a closed one
// is from before any credit, and the others can have all of it, whenever it was given.
fn left_by_closed_months(state: State, client: Str, open: YearMonth) -> Balance? {
  left = try balance(state, client)
  if left.last_closed.months_until(open) > 0 { left } else { none }
}

// Returns none if the client has never had credit.
fn balance(state: State, client: Str) -> Balance? {
  spec days = closed_days(state, client)
  spec given = days.sum(day => credited_in(state, client, day))
  claim if result is some(left) {
    given > 0
      and left.minutes == given - days.sum(day => used_in(state, client, day))
      and days.last()?.year_month() == left.last_closed
  } else {
    given == 0
  }

  closed = closed_months(state, client)
  credited = closed.sum(each => each.credited)
  if credited == 0 { return none }

  Balance {
    minutes: credited - closed.sum(each => each.used),
    last_closed: closed[closed.size - 1].first_day.year_month(),
  }
}

data ClosedMonth { first_day: Date, credited: Size, used: Size }

fn closed_months(state: State, client: Str) -> List<ClosedMonth> {
  claim closed_days(state, client) returns _
  claim result.size == closed_days(state, client).size
  claim every i, day in closed_days(state, client) {
    result[i].first_day == day
      and result[i].credited == credited_in(state, client, day)
      and result[i].used == used_in(state, client, day)
  }

  closed_days(state, client).map(day => ClosedMonth {
    first_day: day,
    credited: state.write_offs.read((client, day), all => all.sum(each => each.credited_minutes))
      else 0,
    used: state.closings.get((client, day))?.credit.used else panic("it's closed"),
  })
}

spec fn credited_in(state: State, client: Str, day: Date) -> Int {
  all = state.write_offs.row((client, day)) else return 0
  all.sum(each => each.credited_minutes)
}

spec fn used_in(state: State, client: Str, day: Date) -> Int {
  state.closings.row((client, day))?.credit.used else 0
}

// The first day of each closed month. A proof doesn't know a table's order, so they're sorted here.
fn closed_days(state: State, client: Str) -> List<Date> {
  claim every day: Date {
    result.has(day) == (state.closings.row((client, day)) is not none)
  }

  claim result.strictly_sorted(is_earlier)

  keys = state.closings.all().under(client).keys()
  prove every key in keys { key.0 == client }
  prove every day: Date {
    keys.has((client, day)) == (state.closings.row((client, day)) is not none)
  }

  days = keys.map(key => key.1)
  days.sorted()
}

spec fn is_earlier(a: Date, b: Date) -> Bool { a < b }

// The overage of each month after the last closed one and before this one, which may be thousands
// of years on. So it stops once the credit is used up, or there's no more work.
fn overages_between(
  state: State,
  client: Str,
  left: Balance,
  month: Month,
  end: Second,
  now: Second,
) -> List<Size> {
  spec last = left.last_closed
  claim result.size <= max(last.months_until(month) - 1, 0)
  claim every i, overage in result {
    overage_after(state, client, last, i, end, now) returns _
      and overage_after(state, client, last, i, end, now) == overage
  }

  claim if result.size < last.months_until(month) - 1 and result.sum() < left.minutes {
    overage_after(state, client, last, result.size, end, now) returns _
      and overage_after(state, client, last, result.size, end, now) is none
  }

  var overages = List<Size>(), total = 0
  while total < left.minutes and overages.size < left.last_closed.months_until(month) - 1 {
    invariant total == overages.sum() and overages.size <= max(last.months_until(month) - 1, 0)

    next = overage_after(state, client, left.last_closed, overages.size, end, now) else break
    overages.push(next)
    total += next
  }

  overages
}

// The overage of the month that follows `closed` and then `skipped` others. Returns none if that
// month begins after the end of the client's work.
fn overage_after(
  state: State,
  client: Str,
  closed: YearMonth,
  skipped: Int,
  end: Second,
  now: Second,
) -> Size? {
  month: Month = closed.plus_months(skipped + 1) else panic("it's between two months")
  if state.span_of(client, month).from >= end { return none }
  open_overage(state, client, month, now)
}

fn open_overage(state: State, client: Str, month: Month, now: Second) -> Size {
  bills.bill(
    state,
    client,
    month,
    ledger.open_lines(state, client, month, now),
  ).total.overage_minutes
}
