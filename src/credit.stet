// Sets a client's credit against their overage. No balance is saved: it's what write-offs have
// credited, less what closed months have used.
import time { Date, YearMonth }
import ./billing/calendar { Month }
import ./billing/spans { Second }
import ./bills
import ./ledger
import ./state { CreditUse, State }

// The credit that a month with this much overage has, and uses.
pub fn use_in(state: State, client: Str, month: Month, overage: Size, now: Second) -> CreditUse {
  if state.closings.get((client, month.first_day())) is some(closing) { return closing.credit }
  left = left_by_closed_months(state, client, month) else return CreditUse {}
  earlier = overages_between(state, client, left, month, now)
  pay(overage, max(left.minutes - earlier.sum(), 0))
}

// The same for a month that's being closed, which has no open month to share the credit with.
pub fn use_at_close(state: State, client: Str, month: Month, overage: Size) -> CreditUse {
  pay(overage, left_by_closed_months(state, client, month)?.minutes else 0)
}

// Whether closing this month would leave an earlier one open, since the client's first credit.
pub fn would_skip(state: State, client: Str, month: YearMonth) -> Bool {
  balance(state, client) is some(left) and left.last_closed.months_until(month) > 1
}

fn pay(overage: Size, available: Size) -> CreditUse {
  CreditUse { available, used: min(available, overage) }
}

data Balance { minutes: Size, last_closed: YearMonth }

// Months close in order from the first that has credit. So an open month that's before a closed one
// is from before any credit, and the others can have all of it, whenever it was given.
fn left_by_closed_months(state: State, client: Str, open: YearMonth) -> Balance? {
  left = try balance(state, client)
  if left.last_closed.months_until(open) > 0 { left } else { none }
}

// Returns none if the client has never had credit.
fn balance(state: State, client: Str) -> Balance? {
  closed = closed_months(state, client)
  credited = closed.sum(each => each.credited)
  if credited == 0 { return none }

  Balance {
    minutes: credited - closed.sum(each => each.used),
    last_closed: closed[closed.size - 1].first_day.year_month(),
  }
}

data ClosedMonth { first_day: Date, credited: Size, used: Size }

fn closed_months(state: State, client: Str) -> List<ClosedMonth> {
  state.closings.all().under(client).to_list().map(((key, closing)) => ClosedMonth {
    first_day: key.1,
    credited: state.write_offs.read(key, all => all.sum(each => each.credited_minutes)) else 0,
    used: closing.credit.used,
  })
}

// The overage of each month after the last closed one and before this one, which may be thousands
// of years on. So it stops once the credit is used up, or there's no more work.
fn overages_between(
  state: State,
  client: Str,
  left: Balance,
  month: Month,
  now: Second,
) -> List<Size> {
  (zone, end) = (state.client(client).zone(), ledger.end_of_work(state, client, now))
  var overages = List<Size>(), total = 0
  for ahead in 1..left.last_closed.months_until(month) {
    earlier: Month = left.last_closed.plus_months(ahead) else panic("it's between two months")
    if total >= left.minutes or calendar.span_of(zone, earlier).from >= end { break }
    overage = bills.bill(state, client, earlier, now).total.overage_minutes
    overages.push(overage)
    total += overage
  }

  overages
}
