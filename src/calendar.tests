import tzdata

fn day_at(calendar: Calendar, timestamp: Str) -> Text {
  "{calendar.business_day(time.parse(timestamp) else panic("that's a timestamp"))}"
}

fn new_york() -> Calendar {
  Calendar {
    zone: tzdata.load("America/New_York") else panic("that's a zone"),
    cutoff: TimeOfDay.of(17, 0, 0),
    holidays: ["2027-07-05", "2027-01-01"].filter_map(text => Date.parse(text)),
  }
}

test "with no cutoff, a business day ends at midnight" {
  utc = Calendar { zone: Zone.new_utc() }
  expect day_at(utc, "2027-03-01T23:59:59.999Z") == "2027-03-01"
  expect day_at(utc, "2027-03-02T00:00:00Z") == "2027-03-02"
}

test "a weekend counts toward Monday" {
  utc = Calendar { zone: Zone.new_utc() }
  expect day_at(utc, "2027-03-05T23:59:59Z") == "2027-03-05"
  expect day_at(utc, each("2027-03-06T00:00:00Z", "2027-03-07T12:00:00Z")) == "2027-03-08"
}

test "the cutoff is by the local clock, in winter and in summer" {
  expect day_at(new_york(), "2027-03-01T21:59:59.999Z") == "2027-03-01"
  expect day_at(new_york(), "2027-03-01T22:00:00Z") == "2027-03-02"
  expect day_at(new_york(), "2027-03-02T03:00:00Z") == "2027-03-02"
  expect day_at(new_york(), "2027-06-01T20:59:59.999Z") == "2027-06-01"
  expect day_at(new_york(), "2027-06-01T21:00:00Z") == "2027-06-02"
}

test "a cutoff, a weekend and a holiday can follow one another" {
  expect day_at(new_york(), "2027-07-02T21:00:00Z") == "2027-07-06"
  expect day_at(new_york(), "2026-12-31T22:00:00Z") == "2027-01-04"
}

test "a later deposit never counts toward an earlier day, or a closed one" (
  seconds: u32,
  gap: u16,
) {
  (calendar, now) = (new_york(), Moment.from_seconds(seconds))
  date = calendar.business_day(now)
  expect date.weekday() <= 5 and not calendar.holidays.has(date)
  expect date <= calendar.business_day(now + Duration.from_seconds(gap))
}

test "a business day ends just when the next one begins" (seconds: u32) {
  calendar = each(new_york(), Calendar { ..new_york(), cutoff: none })
  day = calendar.business_day(Moment.from_seconds(seconds))
  end = calendar.end_of(day)
  expect calendar.business_day(end - 1ms) == day and calendar.business_day(end) > day
}
