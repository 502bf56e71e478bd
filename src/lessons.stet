// Lessons are the periods that absent teachers leave behind. They follow from the absences, the
// timetables and the closures, and this module keeps them in step with those.
import time { Date }
import ./calendar
import ./cover
import ./state { max_periods, Lesson, Slot, State }
import ./wall { Now }

pub fn of_absence(state: State, date: Date, teacher: Str) -> List<(Slot, Lesson)> {
  (first, last) = (Slot { date, teacher, period: 1 }, Slot { date, teacher, period: max_periods })
  state.lessons.all().from(first).through(last).to_list()
}

// Gives a teacher the lessons that they will miss on that date. One that has begun is history, so
// it stays as it is, and none is added for a period that is over.
pub fn plan(edit state: State, date: Date, teacher: Str, now: Now) {
  part = state.absences.get((teacher, date))?.part
  missed = calendar.meetings(state, teacher, date).filter(meeting => {
    part is some(away)
      and away.includes(meeting.bell)
      and not now.has_reached(date, meeting.bell.ends)
  })

  for (slot, lesson) in of_absence(state, date, teacher) {
    is_missed = missed.any(meeting => meeting.class.period == slot.period)
    if not is_missed and not now.has_reached(date, lesson.bell.starts) {
      state.lessons.remove(slot)
    }
  }

  for meeting in missed {
    slot = Slot { date, teacher, period: meeting.class.period }
    planned = state.lessons.get(slot)
    if planned is some(lesson) and now.has_reached(date, lesson.bell.starts) { continue }

    // Nobody was told to be there for a lesson that new bells have moved into the past.
    kept = if now.has_reached(date, meeting.bell.starts) { none } else { planned?.cover }
    calendar.Meeting { school, bell, class } = meeting
    state.lessons.put(slot, Lesson {
      school,
      bell,
      class: class.name,
      room: class.room,
      needs: class.needs,
      cover: kept,
    })
  }
}

// Call this when these teachers' timetables or bells change.
pub fn plan_again(edit state: State, teachers: Set<Text>, now: Now) {
  var affected = copy teachers
  for teacher in teachers {
    for (_, date) in state.absences.all().under(teacher).from((teacher, now.date)).keys() {
      plan(edit state, date, teacher, now)
      affected.extend(
        of_absence(state, date, teacher).filter_map(((_, lesson)) => lesson.cover?.person)
      )
    }
  }

  // This comes last, since old and new bells may clash with each other.
  cover.release_unsound(edit state, affected, now)
}

// Returns the teacher's last day with classes before this one, whether or not they were out.
pub fn previous_teaching_day(state: State, teacher: Str, date: Date) -> Date? {
  var day = date
  loop {
    day = try day.plus_days(-1)
    if calendar.timetable_on(state, teacher, day) is none { return none }
    has_classes =
      calendar.has_classes(state, teacher, day) or not of_absence(state, day, teacher).is_empty()
    if has_classes { return day }
  }
}

// Returns the substitutes who have any of the teacher's periods on that day.
pub fn substitutes(state: State, date: Date, teacher: Str) -> Set<Text> {
  covers = of_absence(state, date, teacher).filter_map(((_, lesson)) => lesson.cover)
  Set.of(covers.filter(each => each.kind is :substitute).map(each => each.person))
}
