// An assignment is the days in a row on which one substitute covers for one teacher. This module
// finds those days from the lessons, and is the only one that changes the saved copy of them.
// pay.stet says what they're worth.
import time { Date }
import ./calendar
import ./lessons
import ./pay { WorkDay }
import ./rates
import ./state { Period, Slot, State }

// ## Finding its days

spec fn is_teaching_day(state: State, teacher: Str, date: Date) -> Bool {
  calendar.teaches_on(state, teacher, date) or any slot: Slot {
    slot.date == date and slot.teacher == teacher and state.lessons.row(slot) is not none
  }
}

// Returns the teacher's last day with classes before this one, whether or not they were out.
pub fn previous_teaching_day(state: State, teacher: Str, date: Date) -> Date? {
  claim if result is some(found) { found < date and is_teaching_day(state, teacher, found) }
  claim every other: Date {
    if other < date
        and is_teaching_day(state, teacher, other)
        and calendar.has_started(state, teacher, other) {
      result is some(found) and other <= found
    }
  }

  var day = date
  loop {
    invariant day <= date
    invariant every other: Date {
      if day <= other and other < date { not is_teaching_day(state, teacher, other) }
    }

    // Only the first day of the year 0 has none before it.
    spec next = day
    prove every other: Date {
      if other < next { next.day_number() > -719_528 }
    } by {
      time.epoch_day_round_trip(other)
    }

    day = try day.plus_days(-1)
    prove day < next

    if calendar.timetable_on(state, teacher, day) is none { return none }
    has_classes = calendar.has_classes(state, teacher, day)
      or not lessons.of_absence(state, day, teacher).is_empty()
    if has_classes { return day }
  }
}

spec fn has_period(state: State, teacher: Str, substitute: Str, date: Date) -> Bool {
  any slot: Slot {
    slot.date == date
      and slot.teacher == teacher
      and state.lessons.row(slot) is some(lesson)
      and lesson.cover is some(given)
      and given.person == substitute
      and given.kind is :substitute
  }
}

// The day adds to the substitute's assignment, or else breaks it.
spec fn counts_for(state: State, teacher: Str, substitute: Str, date: Date) -> Bool {
  is_teaching_day(state, teacher, date)
    and (has_period(state, teacher, substitute, date)
      or not calendar.is_closed_to(state, teacher, date))
}

// Like `previous_teaching_day`, but it passes over a day that ended closed, unless the substitute
// had one of its periods.
pub fn previous_day_for(state: State, teacher: Str, substitute: Str, date: Date) -> Date? {
  claim if result is some(found) {
    found < date and counts_for(state, teacher, substitute, found)
  }

  claim every other: Date {
    if other < date
        and counts_for(state, teacher, substitute, other)
        and calendar.has_started(state, teacher, other) {
      result is some(found) and other <= found
    }
  }

  var day = date
  loop {
    invariant day <= date
    invariant every other: Date {
      if day <= other and other < date and calendar.has_started(state, teacher, other) {
        not counts_for(state, teacher, substitute, other)
      }
    }

    day = try previous_teaching_day(state, teacher, day)
    if not calendar.ends_closed(state, teacher, day) { return day }
    if not periods_of(state, teacher, substitute, day).is_empty() { return day }
  }
}

// Returns the teacher's periods on that day that someone has as a substitute.
pub fn periods_of(state: State, teacher: Str, substitute: Str, date: Date) -> List<Period> {
  claim result.is_empty() == not has_period(state, teacher, substitute, date)

  lessons.of_absence(state, date, teacher)
    .filter(
      ((_, lesson)) => lesson.cover is some(given)
        and given.person == substitute
        and given.kind is :substitute
    )
    .map(((slot, _)) => slot.period)
}

pub fn work_day(state: State, date: Date, periods: List<Period>) -> WorkDay {
  WorkDay {
    date,
    periods,
    rates: rates.on(state, date)
      else panic("a run starts, and a paid day is covered, only with rates"),
  }
}

// Returns the substitute's days in a row before `end`, and the earlier day that breaks the row.
fn days_before(state: State, teacher: Str, substitute: Str, end: Date) -> (List<WorkDay>, Date?) {
  var days = List<WorkDay>(), day = end
  loop {
    day = previous_day_for(state, teacher, substitute, day) else return (days.reversed(), none)
    periods = periods_of(state, teacher, substitute, day)
    if periods.is_empty() { return (days.reversed(), day) }
    days.push(work_day(state, day, periods))
  }
}

// Returns each assignment that has one of these dates, or is broken by one, latest first. It leaves
// out the days that `run` has yet to pay.
pub fn around(
  state: State,
  run: Date,
  teacher: Str,
  substitute: Str,
  dates: [Date],
) -> List<List<WorkDay>> {
  earliest = dates.min() else return []
  var found = List<List<WorkDay>>(), end = state.first_day_of(run)
  while end >= earliest {
    (days, break_before) = days_before(state, teacher, substitute, end)
    is_reached = dates.any(date => (break_before else date) <= date <= end)
    if is_reached and not days.is_empty() { found.push(days) }
    end = break_before else break
  }

  found
}

// ## The saved copy
// `State.assignments` saves a run from finding an assignment again for each day that it pays. Back
// pay is worked out from it, so by the time that a run pays its own days, this has to hold:
//
// If an assignment can still go on, its row has just the days of it that have been paid, oldest
// first. Each has the periods that the substitute now has on record, and the rates now in force.
//
// A row is never empty. Once its assignment has ended it may stay or go, since `extend` only goes
// on from the previous day that counts. A row that an earlier release saved may lack its first
// days, which `rejoin` puts back if they can still matter.

// Adds a day that's being paid, and returns the assignment that it's the last of. That's a new one,
// unless the substitute had the class on the previous day that counts for them.
pub fn extend(edit state: State, teacher: Str, substitute: Str, day: WorkDay) -> List<WorkDay> {
  claim state.assignments.differs_only_at((old state).assignments, (teacher, substitute))
  claim state.assignments.row((teacher, substitute)) == result
  claim if (old state).assignments.row((teacher, substitute)) is some(earlier)
      and earlier.last()?.date == previous_day_for(old state, teacher, substitute, day.date) {
    result == earlier + [day]
  } else {
    result == [day]
  }

  var days = state.assignments.get((teacher, substitute)) else []
  if days.last()?.date != previous_day_for(state, teacher, substitute, day.date) { days.clear() }

  days.push(day)
  state.assignments.put((teacher, substitute), days)
  days
}

// An earlier release began a new assignment after a closure during the day. If such a one goes on
// at `date` and isn't long yet, this puts its first days back. It returns how many they were, and
// the whole assignment, or none if it changed nothing.
pub fn rejoin(
  edit state: State,
  teacher: Str,
  substitute: Str,
  date: Date,
) -> (Int, List<WorkDay>)? {
  saved = try state.assignments.get((teacher, substitute))
  if pay.has_reached_threshold(saved)
      or saved.last()?.date != previous_day_for(state, teacher, substitute, date) {
    return none
  }

  (missing, _) = days_before(state, teacher, substitute, saved[0].date)
  if missing.is_empty() { return none }
  days = missing + saved
  state.assignments.put((teacher, substitute), days)
  (missing.size, days)
}

// Call this once corrections to the substitute's cover have been settled. `settled` is the latest
// assignment that they reached, or is empty.
pub fn renew_days(edit state: State, teacher: Str, substitute: Str, settled: [WorkDay]) {
  var days = (state.assignments.get((teacher, substitute)) else []).filter_map(day => {
    periods = periods_of(state, teacher, substitute, day.date)
    if periods.is_empty() { none } else { WorkDay { ..day, periods } }
  })

  if settled.last() is some(last) and days.all(day => day.date <= last.date) { days = copy settled }
  if days.is_empty() {
    state.assignments.remove((teacher, substitute))
  } else {
    state.assignments.put((teacher, substitute), days)
  }
}

// Call this for a day whose rates were corrected. If the copy has other rates for it, this renews
// every day's, and returns how many they were.
pub fn renew_rates(edit state: State, teacher: Str, substitute: Str, day: WorkDay) -> Int {
  saved = state.assignments.get((teacher, substitute)) else return 0
  if not saved.any(each => each.date == day.date and each.rates != day.rates) { return 0 }
  days = saved.map(each => work_day(state, each.date, each.periods))
  state.assignments.put((teacher, substitute), days)
  days.size
}
