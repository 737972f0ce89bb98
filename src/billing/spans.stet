// Time, in whole seconds.

// Seconds since 1970, up to the end of the year 9999.
pub type Second = Int where 0 <= it <= 253_402_300_799

pub const last_second: Second = 253_402_300_799

// The seconds from `from` up to, but not including, `to`.
pub data Span { from: Second, to: Second } where from <= to

pub fn Span.seconds(self) -> Int { @to - @from }

pub fn Span.has(self, second: Int) -> Bool { @from <= second < @to }

// The seconds that both have, or none if there aren't any.
pub fn Span.overlap(self, other: Span) -> Span? {
  (from, to) = (max(@from, other.from), min(@to, other.to))
  if from < to { Span { from, to } } else { none }
}

pub fn between(from: Moment, to: Moment) -> Span { Span { from: from.seconds(), to: to.seconds() } }

pub const day_seconds = 86_400

// The day in UTC that has this second.
pub fn day_at(second: Second) -> Span {
  from = second - second % day_seconds
  Span { from, to: from + day_seconds }
}

// Days in UTC since 1970.
pub type Day = Second

// The span's seconds are in first_day()..end_day().
pub fn Span.first_day(self) -> Day { @from / day_seconds }

pub fn Span.end_day(self) -> Day { @to.ceil_div(day_seconds) }

// Where the day begins in the span, or else the span's nearer end.
pub fn Span.start_of_day(self, day: Day) -> Second { (day * day_seconds).clamp(@from, @to) }

// The part of the span that's on this day, which may be empty.
pub fn Span.on_day(self, day: Day) -> Span {
  Span { from: @start_of_day(day), to: ((day + 1) * day_seconds).clamp(@from, @to) }
}
