// Who teaches what on each day. The spec functions say it in terms of the stored rows alone.
//
// Three types describe a period of a teacher's day:
// - A `Meeting` is a class as it's planned, by the timetable, bells and closures as they stand.
//   The lessons that are still to come are made from these.
// - A `Sitting` is a period as it really ran, even if the teacher was free or the plan has changed
//   since. A late absence is entered for these, and day_history.stet finds them.
// - A `Stint` is only a school and a time. A class and a lesson each have one, which is all that it
//   takes to tell whether they clash.
//
// A proof can't follow a walk that's narrowed by a date, so the lookups here test each key instead.
// A teacher or a school only adds a few of those a year.
import time { Date }
import ./state { Bell, Bells, Class, Closure, DaySoFar, Label, Sitting, State, Timetable }
import ./stints { Stint }

// Of the teacher's timetables that start by `date`, this one is the last.
pub spec fn is_in_force(state: State, teacher: Str, date: Date, timetable: Timetable) -> Bool {
  any from: Date {
    from <= date
      and identical(state.timetables.row((teacher, from)), some(timetable))
      and every later: Date {
        if from < later and later <= date { state.timetables.row((teacher, later)) is none }
      }
  }
}

pub spec fn has_started(state: State, teacher: Str, date: Date) -> Bool {
  any from: Date {
    from <= date and state.timetables.row((teacher, from)) is not none
  }
}

pub fn timetable_on(state: State, teacher: Str, date: Date) -> Timetable? {
  claim if result is some(found) { is_in_force(state, teacher, date, found) }
  claim (result is not none) == has_started(state, teacher, date)
  claim every other: Timetable {
    if is_in_force(state, teacher, date, other) { identical(result, some(other)) }
  }

  for row in state.timetables.all().under(teacher).reversed() {
    if row.key().1 <= date { return row.value() }
  }

  none
}

// They are the first of the school's old bells that lasted until `date`, or else its present ones.
spec fn are_rung(state: State, school: Label, date: Date, bells: Bells) -> Bool {
  are_old = any last: Date {
    date <= last
      and identical(state.old_bells.row((school, last)), some(bells))
      and every earlier: Date {
        if date <= earlier and earlier < last { state.old_bells.row((school, earlier)) is none }
      }
  }

  are_present = identical(state.schools.row(school)?.periods, some(bells)) and every last: Date {
    if date <= last { state.old_bells.row((school, last)) is none }
  }

  are_old or are_present
}

// Returns the bells that a school rang, or will ring, on that date.
pub fn bells_on(state: State, school: Label, date: Date) -> Bells {
  claim are_rung(state, school, date, result)
  claim every other: Bells {
    if are_rung(state, school, date, other) { identical(result, other) }
  }

  for row in state.old_bells.all().under(school) {
    if date <= row.key().1 { return row.value() }
  }

  state.school(school).periods
}

// Returns what decides whether that date has classes. A closure that was set or undone after the
// day was over doesn't.
pub fn closure_on(state: State, date: Date) -> Closure {
  state.old_closures.get(date) else state.closures.get(date) else Closure {}
}

// The class is on the teacher's timetable for that date, at a school that's open.
spec fn is_scheduled(state: State, teacher: Str, date: Date, school: Label, class: Class) -> Bool {
  closure = state.old_closures.row(date) else state.closures.row(date)
  not (closure is some(closed) and (closed.whole_district or closed.schools.has(school)))
    and class.weekday == date.weekday()
    and any timetable: Timetable {
      is_in_force(state, teacher, date, timetable)
        and timetable.school == school
        and timetable.classes.has(class)
    }
}

// Returns the teacher's school and their classes on that date, or none if there's no school for
// them.
pub fn day_of(state: State, teacher: Str, date: Date) -> Timetable? {
  claim if result is some(day) {
    every class in day.classes { is_scheduled(state, teacher, date, day.school, class) }
  }

  claim every school: Label {
    every class: Class {
      if is_scheduled(state, teacher, date, school, class) {
        result is some(day) and day.school == school and day.classes.has(class)
      }
    }
  }

  Timetable { school, classes } = try timetable_on(state, teacher, date)
  closure = closure_on(state, date)
  if closure.whole_district or closure.schools.has(school) { return none }
  Timetable { school, classes: classes.filter(class => class.weekday == date.weekday()) }
}

// On a day that didn't change as it went, a class counts even if its bell is no longer known.
pub spec fn teaches_on(state: State, teacher: Str, date: Date) -> Bool {
  if state.days_so_far.row((teacher, date)) is not none {
    any own: Stint { is_own_class(state, teacher, date, own) }
  } else {
    any school: Label {
      any class: Class { is_scheduled(state, teacher, date, school, class) }
    }
  }
}

pub fn has_classes(state: State, teacher: Str, date: Date) -> Bool {
  claim result == teaches_on(state, teacher, date)

  if state.days_so_far.has((teacher, date)) {
    return not own_classes(state, teacher, date).is_empty()
  }

  day_of(state, teacher, date) is some(day) and not day.classes.is_empty()
}

pub spec fn is_closed_to(state: State, teacher: Str, date: Date) -> Bool {
  state.closures.row(date) is some(closed)
    and (closed.whole_district or any timetable: Timetable {
      is_in_force(state, teacher, date, timetable) and closed.schools.has(timetable.school)
    })
}

// Whether the day ends with the teacher's school or the district closed, as things stand.
pub fn ends_closed(state: State, teacher: Str, date: Date) -> Bool {
  claim result == is_closed_to(state, teacher, date)

  closure = state.closures.get(date) else return false
  closure.whole_district
    or (timetable_on(state, teacher, date) is some(timetable)
      and closure.schools.has(timetable.school))
}

// One of a teacher's own classes, as it's planned for a certain day.
pub data Meeting { school: Label, bell: Bell, class: Class }

pub fn Meeting.stint(self) -> Stint { Stint { school: @school, bell: @bell } }

pub spec fn is_meeting(state: State, teacher: Str, date: Date, meeting: Meeting) -> Bool {
  is_scheduled(state, teacher, date, meeting.school, meeting.class) and any bells: Bells {
    are_rung(state, meeting.school, date, bells)
      and bells.get(meeting.class.period - 1) == meeting.bell
  }
}

// Returns what the timetable, the bells and the closures now say for that date.
pub fn meetings(state: State, teacher: Str, date: Date) -> List<Meeting> {
  claim every meeting in result { is_meeting(state, teacher, date, meeting) }
  claim every meeting: Meeting {
    if is_meeting(state, teacher, date, meeting) { result.has(meeting) }
  }

  Timetable { school, classes } = day_of(state, teacher, date) else return []
  bells = bells_on(state, school, date)

  // A timetable can only name a missing period if that was dropped before old bells were kept.
  classes.filter_map(class => Meeting { school, bell: try bells.get(class.period - 1), class })
}

// A change during the day doesn't undo a class that had begun, or add one that was over.
pub spec fn is_own_class(state: State, teacher: Str, date: Date, own: Stint) -> Bool {
  is_planned = any meeting: Meeting {
    is_meeting(state, teacher, date, meeting)
      and meeting.school == own.school
      and meeting.bell == own.bell
  }

  so_far = state.days_so_far.row((teacher, date)) else return is_planned
  so_far.classes.has(own) or (is_planned and own.bell.ends.minute > so_far.until.minute)
}

// Returns where a teacher's own classes put them on that date.
pub fn own_classes(state: State, teacher: Str, date: Date) -> List<Stint> {
  claim every own in result { is_own_class(state, teacher, date, own) }
  claim every own: Stint {
    if is_own_class(state, teacher, date, own) { result.has(own) }
  }

  planned = meetings(state, teacher, date).map(meeting => meeting.stint())
  DaySoFar { until, classes, .. } = state.days_so_far.get((teacher, date)) else return planned
  classes + planned.filter(own => own.bell.ends.minute > until.minute and not classes.has(own))
}

// Each period gets the first of the classes that's in it.
pub fn sittings_of(school: Label, bells: Bells, classes: [Class]) -> List<Sitting> {
  List.filled_by(bells.size, at => {
    class = classes.first_where(each => each.period == at + 1)
    Sitting { school, period: at + 1, bell: bells[at], class }
  })
}

// Whether the school has a class on that date or later in a period that these bells lack.
pub fn drops_period(state: State, school: Label, bells: Bells, date: Date) -> Bool {
  timetables = state.timetables.get_all(timetables_from(state, school, date))
  timetables.any(((_, each)) => each.classes.any(class => class.period > bells.size))
}

// Returns those who teach at the school, or at any if it's none, on that date or later.
pub fn teachers_from(state: State, school: Label?, date: Date) -> Set<Text> {
  schools: List<Label> = if school is some(id) { [id] } else { state.schools.all().keys() }
  Set.of(schools.flat_map(id => timetables_from(state, id, date)).map(key => key.0))
}

// Returns the keys of a school's timetables that are in force on that date or later.
fn timetables_from(state: State, school: Str, date: Date) -> List<(Text, Date)> {
  state.timetables.all_with_key(it => it.school, school).keys().filter(((teacher, from)) => {
    state.timetables.all().under(teacher).after((teacher, from)).through((teacher, date)).count()
      == 0
  })
}
