// When a client's month and office hours begin and end, in the client's own time zone.
import json { Json }
import time { Date, TimeOfDay, YearMonth }
import zone { LocalTime, Zone }
import ./spans { Span }

// The years at each end are left out, so that a month is all Seconds in any time zone.
pub type Month = YearMonth where 1971 <= it.year <= 9998

// 1971-01-02 in UTC, by when the first Month has begun in every time zone.
pub const first_billable_second = 366 * spans.day_seconds

pub type Weekday = mon | tue | wed | thu | fri | sat | sun

type Weekdays = List<Weekday> where it.size <= 7
type Holidays = List<Date> where it.size <= 1_000

// Work at any other time is after hours.
pub data OfficeHours {
  days: Weekdays = [:mon, :tue, :wed, :thu, :fri],
  opens: TimeOfDay = TimeOfDay { hour: 9, minute: 0, second: 0, ms: 0 },
  closes: TimeOfDay = TimeOfDay { hour: 17, minute: 0, second: 0, ms: 0 },
  holidays: Holidays = [],
} where opens.ms_since_midnight() < closes.ms_since_midnight(), "must open before it closes"

pub OfficeHours is Json

fn OfficeHours.is_open_on(self, date: Date) -> Bool {
  @days.has(Weekday.all[date.weekday() - 1]) and not @holidays.has(date)
}

pub fn month_at(local: Zone, moment: Moment) -> Month { local.to_local(moment).date.year_month() }

pub fn span_of(local: Zone, month: Month) -> Span {
  next = month.plus_months(1) else panic("a Month is never the last of all")
  spans.between(local.start_of_day(month.first_day()), local.start_of_day(next.first_day()))
}

// The times in the month when the office is open.
pub fn OfficeHours.spans_in(self, local: Zone, month: Month) -> List<Span> {
  dates = month.first_day().through(month.last_day()).filter(date => @is_open_on(date))
  dates.map(date => {
    spans.between(first_reached(local, date, @opens), first_reached(local, date, @closes))
  })
}

// When the clocks first show this time, or jump over it.
fn first_reached(local: Zone, date: Date, clock: TimeOfDay) -> Moment {
  match local.to_moment(LocalTime { date, time: clock }) {
    :unique(moment) | :ambiguous(moment, _) => moment
    :skipped(earlier, _) => local.next_change(earlier) else panic("the clocks jump after this")
  }
}

// No second falls between two months, or in both.
pub proof fn months_meet(local: Zone, month: Month, next: Month) {
  require month.plus_months(1) == next
  claim span_of(local, month).to == span_of(local, next).from
}
