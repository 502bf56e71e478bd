// The dates that a request names.
import error
import time { Date }
import server/http
import ./wall { Now }

// The most days that one request covers, the furthest ahead that an absence is reported, and the
// furthest back that a day is corrected or closed.
const max_days = 366

// Without a date, it's today.
pub data Day is http.Query { date: Date? }

pub data Range is http.Query { from: Date, through: Date? }

// Without `through`, the range is one day.
pub fn all_days(from: Date, through: Date?) -> List<Date> {
  last = through else from
  error.check(from <= last, "through is before from")
  error.check(time.days_between(from, last) < max_days, "a range is at most 366 days")
  from.through(last)
}

// Returns the range's days from Monday to Friday.
pub fn weekdays(from: Date, through: Date?) -> List<Date> {
  all_days(from, through).filter(date => date.weekday() <= 5)
}

pub fn check_within_year(date: Date, now: Now) {
  error.check(time.days_between(now.date, date) <= max_days, "that's more than a year away")
  error.check(time.days_between(date, now.date) <= max_days, "that's more than a year ago")
}

pub fn check_upcoming(date: Date, now: Now) {
  error.check(date >= now.date, "that day is over")
  check_within_year(date, now)
}

pub fn check_correctable(date: Date, now: Now) {
  error.check(date <= now.date, "that day hasn't come yet")
  check_within_year(date, now)
}

pub fn upcoming_weekdays(from: Date, through: Date?, now: Now) -> List<Date> {
  days = weekdays(from, through)
  for date in days { check_upcoming(date, now) }
  days
}
