// What's saved has the district's time of each change, and a new time zone can turn that clock
// back. Whatever then seems to have been entered in the future counts as entered at that moment.
import time { Date }
import ./absences
import ./calendar
import ./cover
import ./people
import ./state { State }
import ./wall { Now }

// Returns the days that an earlier clock may have reached, apart from any that it let a run pay. No
// two zones are more than 26 hours apart.
pub fn days_reached(state: State, now: Now) -> List<Date> {
  last = now.date.plus_days(2) else panic("it's before the year 9999")
  now.date.through(last).filter(date => not state.is_paid(date))
}

// Call this once the zone has changed, with the new time.
pub fn follow_clock(edit state: State, now: Now) {
  people.turn_back(edit state, now)
  days = days_reached(state, now)
  first = days.first() else return
  for teacher in calendar.teachers_from(state, none, first) {
    for date in days { calendar.turn_back(edit state, teacher, date, now) }
  }

  for school in state.schools.all().keys() {
    calendar.bring_bells_forward(edit state, school, first, now)
  }

  for date in days {
    calendar.bring_closure_forward(edit state, date, now)
    absences.turn_back(edit state, date, now)
    cover.release_unsound_among(edit state, cover.upcoming_on(state, date, now), now)
  }
}
