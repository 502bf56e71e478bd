// The dates that a request names.
import error
import time { Date }
import server/http

// The most days that one request covers, and the furthest ahead that an absence is reported.
pub const max_days = 366

// Without a date, it's today.
pub data Day is http.Query { date: Date? }

// Returns the days from Monday to Friday. Without `through`, the range is one day.
pub fn weekdays(from: Date, through: Date?) -> List<Date> {
  last = through else from
  error.check(from <= last, "through is before from")
  error.check(time.days_between(from, last) < max_days, "a range is at most 366 days")
  from.through(last).filter(date => date.weekday() <= 5)
}
