// The route by which staff balance a business day.
import error
import time { Date }
import server/http { Request, Staff }
import server/verbs { Verbs }
import ./state { DayBalance, database }

pub fn add_routes(edit router: http.Router<Text>) { router.read("GET /staff/days/:date", show) }

// `date` is taken as text, since a path that didn't fit a Date would get 404.
fn show(staff: Staff<Text>, request: Request, date: Str) -> DayBalance {
  day = error.check_field("date", Date.parse(date), "must be a date such as 2027-01-07")
  database.read(request, state => state.day_balance(staff, day))
}
