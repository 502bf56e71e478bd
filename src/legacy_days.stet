// Guesses at what an earlier release didn't save of a day that changed as it went. A day that only
// this release has saved needs none of them.
import time { Date }
import ./calendar
import ./state { Class, DaySoFar, Label, Posting, Sitting, State }
import ./stints { Stint }

// Works out the periods that had begun from the times of their classes. The day most likely began
// with the bells and the timetable of the day before.
pub fn guess_sittings(
  state: State,
  teacher: Str,
  date: Date,
  last_school: Label,
  so_far: DaySoFar,
) -> List<Sitting> {
  days = [date.plus_days(-1) else panic("it's after the year 0"), date]
  school = so_far.classes.first()?.school else last_school
  rung = days.map(day => calendar.bells_on(state, school, day))
  bells = rung.first_where(each => so_far.classes.all(own => each.has(own.bell))) else rung[0]
  known = days
    .filter_map(day => calendar.timetable_on(state, teacher, day))
    .filter(timetable => timetable.school == school)
    .flat_map(timetable => timetable.classes.filter(class => class.weekday == date.weekday()))

  calendar.sittings_of(school, bells, known)
    .filter(sitting => sitting.bell.starts.minute <= so_far.until.minute)
    .map(sitting => {
      Sitting { period, bell, class, .. } = sitting
      if not so_far.classes.has(Stint { school, bell }) {
        return Sitting { ..sitting, class: none }
      }

      unknown = Class { weekday: date.weekday(), period, name: "Unknown", room: "Unknown" }
      Sitting { ..sitting, class: class else unknown }
    })
}

// The periods that had begun show where the teacher was.
pub fn guess_postings(so_far: DaySoFar) -> List<Posting> {
  so_far.sittings?.map(sitting => Posting { school: sitting.school, until: sitting.bell.starts })
    else so_far.classes.map(own => Posting { school: own.school, until: own.bell.starts })
}
