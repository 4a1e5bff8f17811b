// Which business day a deposit counts toward.
import time { Date, TimeOfDay }
import zone { LocalTime, Zone }

// Business days are Monday to Friday in `zone`, apart from the holidays. With a `cutoff`, each ends
// at that local time instead of at midnight.
pub data Calendar { zone: Zone, cutoff: TimeOfDay? = none, holidays: List<Date> = [] }

// Returns the business day that's under way at this moment, or else the next one.
pub fn Calendar.business_day(self, now: Moment) -> Date {
  // It's the first open day that hasn't ended. The code and the rules both call this, so only these
  // claims would notice a slip here.
  claim @has_yet_to_end(result, now)
  claim every day: Date {
    if @has_yet_to_end(day, now) { result.day_number() <= day.day_number() }
  }

  local = @zone.to_local(now)
  is_past_cutoff = @cutoff is some(cutoff) and local.time >= cutoff
  var date = if is_past_cutoff { day_after(local.date) } else { local.date }
  while @is_closed_on(date) { date = day_after(date) }
  date
}

// When a business day is over. If a change of the clocks leaves two choices, this is the later.
pub fn Calendar.end_of(self, day: Date) -> Moment {
  cutoff = @cutoff else return @zone.start_of_day(day_after(day))
  match @zone.to_moment(LocalTime { date: day, time: cutoff }) {
    :unique(end) | :ambiguous(_, end) | :skipped(_, end) => end
  }
}

// Whether this is a business day that hasn't ended by `now`.
spec fn Calendar.has_yet_to_end(self, day: Date, now: Moment) -> Bool {
  local = @zone.to_local(now)
  is_before_cutoff = if @cutoff is some(cutoff) { local.time < cutoff } else { true }
  day.weekday() is 1..=5
    and not @holidays.has(day)
    and (day.day_number() > local.date.day_number() or (day == local.date and is_before_cutoff))
}

const friday = 5

fn Calendar.is_closed_on(self, date: Date) -> Bool {
  date.weekday() > friday or @holidays.has(date)
}

fn day_after(date: Date) -> Date {
  date.plus_days(1) else panic("the clock is before the year 9999")
}
