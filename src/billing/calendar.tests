import tzdata

fn zone_named(name: Str) -> Zone { tzdata.load(name) else panic("no such zone") }

const march = YearMonth { year: 2027, month: 3 }

fn shown(span: Span) -> Text { "{Moment.from_seconds(span.from)} {span.seconds() / 60}" }

fn clock(text: Str) -> TimeOfDay { TimeOfDay.parse(text) else panic("not a time") }

test "a month follows the client's clocks" {
  berlin = zone_named("Europe/Berlin")
  span = span_of(berlin, march)
  expect shown(span) == "2027-02-28T23:00:00.000Z {(31 * 24 - 1) * 60}"
  expect month_at(berlin, Moment.from_seconds(span.from)) == march
  expect month_at(berlin, Moment.from_seconds(span.to)).month == 4
}

test "the office is open on weekdays that aren't holidays, by local time" {
  office = OfficeHours { holidays: [Date { year: 2027, month: 3, day: 1 }] }
  open = office.spans_in(zone_named("Europe/Berlin"), march)
  expect open.size == 22
  expect shown(open[0]) == "2027-03-02T08:00:00.000Z 480"
  expect shown(open[21]) == "2027-03-31T07:00:00.000Z 480"
}

test "an opening time that the clocks skip comes when they jump" {
  office = OfficeHours { days: [:sun], opens: clock("02:30"), closes: clock("03:10") }
  expect shown(office.spans_in(zone_named("Europe/Berlin"), march)[3])
    == "2027-03-28T01:00:00.000Z 10"
}

// The claims take a month's span as given, and pricing supposes that office hours never overlap.
test "in every time zone, a month has just its own seconds and its own office hours" {
  set_time_limit(120s)
  office = OfficeHours { days: Weekday.all, opens: clock("00:00"), closes: clock("23:59") }
  for name in tzdata.names() {
    local = zone_named(name)
    for number in 1..=12 {
      month = YearMonth { year: 2027, month: number }
      span = span_of(local, month)
      edges = [span.from - 1, span.from, span.to - 1, span.to]
      expect edges.map(at => month_at(local, Moment.from_seconds(at)) == month)
        == [false, true, true, false]

      var reached = span.from
      for open in office.spans_in(local, month) {
        expect reached <= open.from and open.to <= span.to
        reached = open.to
      }
    }
  }
}

test "an hour that the clocks repeat is office time again, if it's before closing" {
  office = OfficeHours { days: [:sun], opens: clock("00:00"), closes: clock("02:30") }
  open = office.spans_in(zone_named("Europe/Berlin"), YearMonth { year: 2027, month: 10 })
  expect open[4..].map(shown) == ["2027-10-30T22:00:00.000Z 150", "2027-10-31T01:00:00.000Z 30"]
}

test "around every change of the clocks, the office is open just when they show its hours" {
  set_time_limit(120s)
  hours = [
    ("00:00", "23:59"),
    ("00:15", "01:30"),
    ("01:30", "02:30"),
    ("02:15", "02:45"),
    ("02:30", "03:30"),
    ("03:15", "23:15"),
    ("23:15", "23:45"),
  ]
  year = span_of(Zone.new_utc(), YearMonth { year: 2027, month: 1 }).from
  for name in tzdata.names() {
    local = zone_named(name)
    var change = Moment.from_seconds(year)
    for _ in 0..2 {
      change = local.next_change(change) else break
      month = month_at(local, change)
      for (opens, closes) in hours {
        office = OfficeHours { days: Weekday.all, opens: clock(opens), closes: clock(closes) }
        open = office.spans_in(local, month)
        for quarter in -10..=10 {
          moment = change + 15m * quarter
          if month_at(local, moment) != month { continue }
          shows = local.to_local(moment).time.ms_since_midnight()
          is_open = office.opens.ms_since_midnight() <= shows < office.closes.ms_since_midnight()
          expect open.count(span => span.has(moment.seconds())) == if is_open { 1 } else { 0 }
        }
      }
    }
  }
}
