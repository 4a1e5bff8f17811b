// The credit union's own choices, which come from the server's settings.
import settings
import time { Date, TimeOfDay }
import tzdata
import zone { Zone }
import ./calendar { Calendar }

// `daily_items` is the cap on how many new items a member may make on one business day.
pub data Policy { calendar: Calendar, correction_window: Duration, daily_items: Int }

pub fn current() -> Frozen<Policy> { settings.Given<Policy>.get() }

pub fn business_day(now: Moment) -> Date { current().calendar.business_day(now) }

pub fn from_settings() -> Policy {
  calendar = Calendar {
    zone: settings.parsed("TIME_ZONE", tzdata.load, "a zone such as America/Chicago")
      else Zone.new_utc(),
    cutoff: settings.parsed("CUTOFF", parse_cutoff, "a time after midnight, such as 17:00"),
    holidays: settings.parsed("HOLIDAYS", parse_dates, "dates such as 2027-07-05,2027-09-06")
      else [],
  }

  correction_window = settings.duration("CORRECTION_WINDOW") else 72h
  if not (1s <= correction_window <= 24h * 365) {
    fail settings.invalid("CORRECTION_WINDOW", "it has to be from 1s to 365d")
  }

  // `settings.int` would take an empty value for no setting at all.
  if Env.get("DAILY_ITEMS") is some(value) and value.is_blank() {
    fail settings.invalid("DAILY_ITEMS", "it's empty")
  }

  daily_items = settings.int("DAILY_ITEMS", min: 1, max: 100_000) else 50
  Policy { calendar, correction_window, daily_items }
}

// Whoever writes 00:00 may mean the end of the day, but it would put every deposit on the next.
fn parse_cutoff(text: Str) -> TimeOfDay? {
  cutoff = try TimeOfDay.parse(text)
  if cutoff.ms_since_midnight() > 0 { cutoff } else { none }
}

fn parse_dates(text: Str) -> List<Date>? {
  var dates = List<Date>()
  for item in text.split(',') { dates.push(try Date.parse(item.trim())) }
  dates
}

expect parse_cutoff("17:00") == TimeOfDay.of(17, 0, 0)
expect parse_cutoff(each("00:00", "5pm", "25:00")) is none
expect parse_dates("2027-07-05, 2027-09-06")?.size == 2
expect parse_dates("2027-07-05,2027-02-30") is none
