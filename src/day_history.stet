// A day stays as it ran, though the timetable, bells or closures change during it or afterward.
// This module saves what such a change would lose, and reads the day back.
import time { Date }
import ./calendar
import ./legacy_days
import ./state { DaySoFar, Label, Posting, Sitting, State }
import ./wall { Now, Time }

// ## Before a change

// Call this before a school's bells change, since cover can still be recorded for earlier days.
pub fn keep_old_bells(edit state: State, school: Label, today: Date) {
  yesterday = today.plus_days(-1) else return
  state.old_bells.put((school, yesterday), calendar.bells_on(state, school, yesterday))
}

// Call this before a past day's closure changes.
pub fn keep_old_closure(edit state: State, date: Date) {
  state.old_closures.put(date, calendar.closure_on(state, date))
}

// Call this before changing a teacher's timetable, bells or closure for today.
pub fn keep_day_so_far(edit state: State, teacher: Str, now: Now) {
  classes = calendar.own_classes(state, teacher, now.date)
    .filter(own => { now.has_reached(now.date, own.bell.starts) })

  begun = sittings(state, teacher, now.date)
    .filter(sitting => now.has_reached(now.date, sitting.bell.starts))

  school = calendar.timetable_on(state, teacher, now.date)?.school
  var postings = state.days_so_far.get((teacher, now.date)).map(saved => postings_of(saved)) else []
  if postings.last() is some(last) and last.school == school { _ = postings.pop() }
  postings.push(Posting { school, until: now.time })

  so_far = DaySoFar { until: now.time, classes, sittings: begun, postings }
  state.days_so_far.put((teacher, now.date), so_far)
}

// ## Reading it back

// Returns every period of a teacher's day as it really runs, whether or not they have a class in
// it. One that was under way or over when the day changed may be there as it was and as it became.
pub fn sittings(state: State, teacher: Str, date: Date) -> List<Sitting> {
  school = calendar.timetable_on(state, teacher, date)?.school else return []
  classes = calendar.day_of(state, teacher, date)?.classes else []
  planned = calendar.sittings_of(school, calendar.bells_on(state, school, date), classes)
  so_far = state.days_so_far.get((teacher, date)) else return planned

  var found = so_far.sittings else legacy_days.guess_sittings(state, teacher, date, school, so_far)
  for sitting in planned {
    if sitting.bell.ends.minute > so_far.until.minute {
      _ = found.push_unique(sitting)
    } else if not found.any(each => each.school == school and each.period == sitting.period) {
      found.push(Sitting { ..sitting, class: none })
    }
  }

  found
}

fn postings_of(so_far: DaySoFar) -> List<Posting> {
  so_far.postings else legacy_days.guess_postings(so_far)
}

// Returns the teacher's school at that time, if their day has changed since. A change in that very
// minute comes after it.
pub fn school_at(so_far: DaySoFar, at: Time) -> Label? {
  postings_of(so_far).first_where(posting => at.minute <= posting.until.minute)?.school
}
