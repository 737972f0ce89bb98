// When a client's month and office hours begin and end, in the client's own time zone.
import json { Json }
import time { Date, TimeOfDay, YearMonth }
import zone { Zone }
import ./spans { Span }

// The years at each end are left out, so that a month is all Seconds in any time zone.
pub type Month = YearMonth where 1971 <= it.year <= 9998

// 1971-01-02 in UTC, by when the first Month has begun in every time zone.
pub const first_billable_second = 366 * spans.day_seconds

pub type Weekday = mon | tue | wed | thu | fri | sat | sun

type Weekdays = List<Weekday> where it.size <= 7
type Holidays = List<Date> where it.size <= 1_000

// Work at any other time is after hours.
pub data OfficeHours {
  days: Weekdays = [:mon, :tue, :wed, :thu, :fri],
  opens: TimeOfDay = TimeOfDay { hour: 9, minute: 0, second: 0, ms: 0 },
  closes: TimeOfDay = TimeOfDay { hour: 17, minute: 0, second: 0, ms: 0 },
  holidays: Holidays = [],
} where opens.ms_since_midnight() < closes.ms_since_midnight(), "must open before it closes"

pub OfficeHours is Json

fn OfficeHours.is_open_on(self, date: Date) -> Bool {
  @days.has(Weekday.all[date.weekday() - 1]) and not @holidays.has(date)
}

pub fn month_at(local: Zone, moment: Moment) -> Month { local.to_local(moment).date.year_month() }

pub fn span_of(local: Zone, month: Month) -> Span {
  next = month.plus_months(1) else panic("a Month is never the last of all")
  spans.between(local.start_of_day(month.first_day()), local.start_of_day(next.first_day()))
}

// The times in the month when the client's clocks show that the office is open. They may skip or
// repeat an hour, so this goes from one change of the clocks to the next.
pub fn OfficeHours.spans_in(self, local: Zone, month: Month) -> List<Span> {
  dates = month.first_day().through(month.last_day()).filter(date => @is_open_on(date))
  whole = span_of(local, month)
  var open = List<Span>(), from = whole.from
  while from < whole.to {
    start = Moment.from_seconds(from)
    steady = Span { from, to: min(local.next_change(start)?.seconds() else whole.to, whole.to) }
    ahead = local.offset_at(start).seconds
    open.append(dates.filter_map(date => @span_on(date, ahead).overlap(steady)))
    from = steady.to
  }

  open
}

// The day's hours, on a clock that's this many seconds ahead of UTC.
fn OfficeHours.span_on(self, date: Date, ahead: Int) -> Span {
  midnight = date.start_of_day().seconds() - ahead
  Span {
    from: midnight + @opens.ms_since_midnight() / 1_000,
    to: midnight + @closes.ms_since_midnight() / 1_000,
  }
}

// No second falls between two months, or in both.
pub proof fn months_meet(local: Zone, month: Month, next: Month) {
  require month.plus_months(1) == next
  claim span_of(local, month).to == span_of(local, next).from
}
