// Lessons are the periods that absent teachers leave behind. They follow from the absences, the
// timetables and the closures, and this module keeps them in step with those.
import time { Date }
import server/http
import ./calendar
import ./cover
import ./state {
  max_periods, Absence, Bell, Class, Cover, Label, Lesson, Period, Sitting, Slot, State,
}
import ./wall { Now }

// For the office's routes that can change a year of a whole school's lessons, or the district's.
// Each has to be one change, so that nobody is left with cover that has become impossible.
pub const wide_change = http.Options { cpu: 25s, memory: 1 << 30 }

pub fn of_absence(state: State, date: Date, teacher: Str) -> List<(Slot, Lesson)> {
  claim every (slot, lesson) in result {
    slot.date == date and slot.teacher == teacher and state.lessons.row(slot) == lesson
  }

  claim every slot: Slot {
    if slot.date == date and slot.teacher == teacher and state.lessons.row(slot) is some(lesson) {
      result.has((slot, lesson))
    }
  }

  // A walk would do, but a proof can't follow one that's narrowed by a date.
  var found = List<(Slot, Lesson)>()
  for period in 1..max_periods + 1 {
    invariant every slot: Slot {
      if slot.date == date
          and slot.teacher == teacher
          and slot.period < period
          and state.lessons.row(slot) is some(lesson) {
        found.has((slot, lesson))
      }
    }

    slot = Slot { date, teacher, period }
    if state.lessons.get(slot) is some(lesson) { found.push((slot, lesson)) }
  }

  found
}

// Returns the bells of the teacher's lessons on that date that have begun.
pub fn begun_bells(state: State, date: Date, teacher: Str, now: Now) -> List<Bell> {
  bells = of_absence(state, date, teacher).map(((_, lesson)) => lesson.bell)
  bells.filter(bell => now.has_reached(date, bell.starts))
}

fn lesson_for(school: Label, bell: Bell, class: Class, given: Cover?) -> Lesson {
  Lesson { school, bell, class: class.name, room: class.room, needs: class.needs, cover: given }
}

// A late absence is only still to come if a new time zone has turned the clock back.
fn will_miss(absence: Absence, date: Date, bell: Bell, now: Now) -> Bool {
  if now.has_reached(date, bell.ends) { return false }
  absence.part?.includes(bell) == true
    or absence.spells.any(spell => spell.includes(bell) and not now.has_reached(date, spell.since))
}

// Gives a teacher the lessons that they will miss on that date. One that has begun is history, so
// it stays as it is, and none is added for a period that is over.
pub fn plan(edit state: State, date: Date, teacher: Str, now: Now) {
  absence = state.absences.get((teacher, date))
  missed = calendar.meetings(state, teacher, date).filter(meeting => {
    absence is some(away) and will_miss(away, date, meeting.bell, now)
  })

  for (slot, lesson) in of_absence(state, date, teacher) {
    is_missed = missed.any(meeting => meeting.class.period == slot.period)
    if not is_missed and not now.has_reached(date, lesson.bell.starts) {
      state.lessons.remove(slot)
    }
  }

  for meeting in missed {
    slot = Slot { date, teacher, period: meeting.class.period }
    planned = state.lessons.get(slot)
    if planned is some(lesson) and now.has_reached(date, lesson.bell.starts) { continue }

    // Nobody was told to be there for a lesson that new bells have moved into the past.
    kept = if now.has_reached(date, meeting.bell.starts) { none } else { planned?.cover }
    state.lessons.put(slot, lesson_for(meeting.school, meeting.bell, meeting.class, kept))
  }
}

// Gives a teacher an uncovered lesson for each of these periods that has a class and no lesson yet.
// Returns whether there was any.
pub fn add_missed(edit state: State, date: Date, teacher: Str, missed: [Sitting]) -> Bool {
  var has_added = false
  for sitting in missed {
    Sitting { school, period, bell, class: taught } = sitting
    class = taught else continue
    slot = Slot { date, teacher, period }
    if state.lessons.has(slot) { continue }
    state.lessons.insert(slot, lesson_for(school, bell, class, none))

    // A paid day's lesson is left to settlement.stet, so no run may take it for one of its own.
    if state.is_paid(date) { state.paid_to = max(state.paid_to else slot, slot) }
    has_added = true
  }

  has_added
}

// Call this when these teachers' timetables or bells change.
pub fn plan_again(edit state: State, teachers: Set<Text>, now: Now) {
  var affected = copy teachers
  for teacher in teachers {
    for (_, date) in state.absences.all().under(teacher).from((teacher, now.date)).keys() {
      plan(edit state, date, teacher, now)
      affected.extend(
        of_absence(state, date, teacher).filter_map(((_, lesson)) => lesson.cover?.person)
      )
    }
  }

  // This comes last, since old and new bells may clash with each other.
  cover.release_unsound(edit state, affected, now)
}

pub fn periods_by_cover(state: State, date: Date, teacher: Str) -> Map<Cover, List<Period>> {
  var periods = Map<Cover, List<Period>>()
  for (slot, lesson) in of_absence(state, date, teacher) {
    periods.get_or_insert(lesson.cover else continue, []).push(slot.period)
  }

  periods
}

// Returns the substitutes who have any of these lessons.
pub fn substitutes(missed: [(Slot, Lesson)]) -> Set<Text> {
  covers = missed.filter_map(((_, lesson)) => lesson.cover)
  Set.of(covers.filter(each => each.kind is :substitute).map(each => each.person))
}
