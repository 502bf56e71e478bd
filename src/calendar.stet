// Who teaches what on each day.
import time { Date }
import ./state { Bell, Bells, Class, DaySoFar, Label, State, Timetable }
import ./stints { Stint }
import ./wall { Now }

// Returns the timetable that's in force on that date.
pub fn timetable_on(state: State, teacher: Str, date: Date) -> Timetable? {
  state.timetables.all()
    .under(teacher)
    .through((teacher, date))
    .reversed()
    .limit(1)
    .values()
    .first()
}

// Returns the bells that a school rang, or will ring, on that date.
pub fn bells_on(state: State, school: Label, date: Date) -> Bells {
  replaced = state.old_bells.all().under(school).from((school, date)).limit(1).values()
  replaced.first() else state.school(school).periods
}

// Call this before a school's bells change, since cover can still be recorded for earlier days.
pub fn keep_old_bells(edit state: State, school: Label, today: Date) {
  yesterday = today.plus_days(-1) else return
  state.old_bells.put((school, yesterday), bells_on(state, school, yesterday))
}

// Returns the teacher's school and their classes on that date, or none if there's no school for
// them.
fn day_of(state: State, teacher: Str, date: Date) -> Timetable? {
  Timetable { school, classes } = try timetable_on(state, teacher, date)
  if state.closures.get(date) is some(closure)
      and (closure.whole_district or closure.schools.has(school)) {
    return none
  }

  Timetable { school, classes: classes.filter(class => class.weekday == date.weekday()) }
}

pub fn has_classes(state: State, teacher: Str, date: Date) -> Bool {
  if state.days_so_far.has((teacher, date)) {
    return not own_classes(state, teacher, date).is_empty()
  }

  day_of(state, teacher, date) is some(day) and not day.classes.is_empty()
}

// One of a teacher's own classes, on a certain day.
pub data Meeting { school: Label, bell: Bell, class: Class }

pub fn Meeting.stint(self) -> Stint { Stint { school: @school, bell: @bell } }

// Returns what the timetable, the bells and the closures now say for that date.
pub fn meetings(state: State, teacher: Str, date: Date) -> List<Meeting> {
  Timetable { school, classes } = day_of(state, teacher, date) else return []
  bells = bells_on(state, school, date)

  // A timetable can only name a missing period if that was dropped before old bells were kept.
  classes.filter_map(class => Meeting { school, bell: try bells.get(class.period - 1), class })
}

// Returns where a teacher's own classes put them on that date. A change during the day doesn't undo
// a class that had begun, or add one that was over.
pub fn own_classes(state: State, teacher: Str, date: Date) -> List<Stint> {
  planned = meetings(state, teacher, date).map(meeting => meeting.stint())
  DaySoFar { until, classes } = state.days_so_far.get((teacher, date)) else return planned
  classes + planned.filter(own => own.bell.ends.minute > until.minute and not classes.has(own))
}

// Call this before changing a teacher's timetable, bells or closure for today.
pub fn keep_day_so_far(edit state: State, teacher: Str, now: Now) {
  classes = own_classes(state, teacher, now.date)
    .filter(own => { now.has_reached(now.date, own.bell.starts) })

  state.days_so_far.put((teacher, now.date), DaySoFar { until: now.time, classes })
}

// Returns those who teach at the school, or at any if it's none, on that date or later.
pub fn teachers_from(state: State, school: Label?, date: Date) -> Set<Text> {
  schools: List<Label> = if school is some(id) { [id] } else { state.schools.all().keys() }
  Set.of(schools.flat_map(id => timetables_from(state, id, date)).map(key => key.0))
}

// Returns the keys of a school's timetables that are in force on that date or later.
pub fn timetables_from(state: State, school: Str, date: Date) -> List<(Text, Date)> {
  state.timetables.all_with_key(it => it.school, school).keys().filter(((teacher, from)) => {
    state.timetables.all().under(teacher).after((teacher, from)).through((teacher, date)).count()
      == 0
  })
}
