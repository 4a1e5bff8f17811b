// Which business day a deposit counts toward.
import time { Date, TimeOfDay }
import zone { Zone }

// Business days are Monday to Friday in `zone`, apart from the holidays. With a `cutoff`, each ends
// at that local time instead of at midnight.
pub data Calendar { zone: Zone, cutoff: TimeOfDay? = none, holidays: List<Date> = [] }

// Returns the business day that's under way at this moment, or else the next one.
pub fn Calendar.business_day(self, now: Moment) -> Date {
  local = @zone.to_local(now)
  is_past_cutoff = @cutoff is some(cutoff) and local.time >= cutoff
  var date = if is_past_cutoff { day_after(local.date) } else { local.date }
  while @is_closed_on(date) { date = day_after(date) }
  date
}

const friday = 5

fn Calendar.is_closed_on(self, date: Date) -> Bool {
  date.weekday() > friday or @holidays.has(date)
}

fn day_after(date: Date) -> Date {
  date.plus_days(1) else panic("the clock is before the year 9999")
}
