// Settles the corrections to paid days, as if the last run had known the corrected record.
import time { Date }
import ./lessons
import ./pay { Line, WorkDay }
import ./payroll
import ./state {
  max_periods, keeps_payments, keeps_totals, Cover, CoverKind, Period, Share, Slot, State,
}

fn share_of(state: State, teacher: Str, person: Str, date: Date) -> Share {
  var share = Share {}
  for (slot, lesson) in lessons.of_absence(state, date, teacher) {
    given = lesson.cover else continue
    if given.person != person { continue }
    match given.kind {
      :substitute => share.as_substitute.push(slot.period)
      :colleague => share.as_colleague.push(slot.period)
    }
  }

  share
}

// Call this before someone is given a lesson or loses one, in case its day has been paid.
pub fn keep_share(edit state: State, slot: Slot, person: Str) {
  key = (Text(slot.teacher), Text(person), slot.date)
  if state.is_closed(slot.date) and not state.unsettled.has(key) {
    state.unsettled.insert(key, share_of(state, slot.teacher, person, slot.date))
  }
}

// Call this when the rates from that date are corrected, in case they apply to paid days.
pub fn keep_repriced(edit state: State, from: Date) {
  next_set = state.rates.all().after(from).limit(1).keys().first()
  var date = from
  while state.is_closed(date) and date != next_set {
    state.repriced.put(date, "")
    date = date.plus_days(1) else panic("a paid day is over")
  }
}

// Returns a teacher, and someone whose cover for them has yet to be settled.
pub fn next(state: State) -> (Text, Text)? {
  (teacher, person, _) = try state.unsettled.all().limit(1).keys().first()
  (teacher, person)
}

// Pays someone the difference for each of a teacher's periods that the corrections affect.
pub fn settle(edit state: State, run: Date, teacher: Str, person: Str) {
  claim keeps_payments(old state, state)
  claim keeps_totals(old state, state)

  corrected = state.unsettled.all().under((teacher, person)).to_list()
  var due = Map<(Date, Period), Int>(), gained_or_lost = List<Date>(), kept = List<WorkDay>()
  for ((_, _, date), had) in corrected {
    state.unsettled.remove((teacher, person, date))
    has = share_of(state, teacher, person, date)
    for period in had.as_substitute + had.as_colleague { due[(date, period)] = 0 }
    for line in pay.for_colleague(payroll.work_day(state, date, has.as_colleague)) {
      due[(date, line.period)] = line.cents
    }

    if had.as_substitute.is_empty() != has.as_substitute.is_empty() {
      gained_or_lost.push(date)
    } else if not has.as_substitute.is_empty() {
      kept.push(payroll.work_day(state, date, has.as_substitute))
    }
  }

  for line in in_place(state, run, teacher, person, kept) {
    due[(line.date, line.period)] = line.cents
  }

  reached = assignments_by(state, run, teacher, person, gained_or_lost)
  for days in reached {
    for line in pay.for_whole_assignment(days) { due[(line.date, line.period)] = line.cents }
    state.record_standing(teacher, person, days, pay.has_reached_threshold(days))
  }

  save_latest(edit state, teacher, person, reached.first() else [])
  for (date, period), earned in due {
    adjust(edit state, run, Slot { date, teacher, period }, person, earned)
  }
}

// It goes by all that they've had for the period, so a difference is never paid twice.
fn adjust(edit state: State, run: Date, slot: Slot, person: Str, earned: Int) {
  claim keeps_payments(old state, state)
  claim keeps_totals(old state, state)

  cents = earned - state.paid_for(slot, person)
  if cents == 0 { return }
  line = Line { date: slot.date, period: slot.period, reason: :adjustment, cents }
  state.record_payment(run, slot.teacher, person, line)
}

// Brings the next absence of a repriced day to its new rates, and returns how much work that was.
// Call this once all cover has been settled, which leaves no difference for those periods.
pub fn pay_arrears(edit state: State, run: Date, date: Date, last_teacher: Str) -> Int {
  claim keeps_payments(old state, state)
  claim keeps_totals(old state, state)

  done = Slot { date, teacher: last_teacher, period: max_periods }
  following = state.lessons.all().after(done).limit(1).keys().first_where(slot => slot.date == date)
  teacher = following?.teacher else {
    state.repriced.remove(date)
    return 1
  }

  state.repriced.put(date, teacher)
  var work = 1
  for cover, periods in lessons.periods_by_cover(state, date, teacher) {
    day = payroll.work_day(state, date, periods)
    lines = match cover.kind {
      :colleague => pay.for_colleague(day)
      :substitute => {
        work += reprice_latest(edit state, teacher, cover.person, day)
        if state.has_long_rate(teacher, cover.person, date) is none { work += finding_assignment }
        in_place(state, run, teacher, cover.person, [day])
      }
    }

    for line in lines {
      adjust(edit state, run, Slot { date, teacher, period: line.period }, cover.person, line.cents)
    }

    work += lines.size
  }

  work
}

// Finding a day's assignment may read a year of days.
const finding_assignment = 366

// The saved assignment has a copy of each day's rates, from which its back pay is worked out. If
// this day's are out of date, it renews them all, and returns how many they were.
fn reprice_latest(edit state: State, teacher: Str, substitute: Str, day: WorkDay) -> Int {
  saved = state.assignments.get((teacher, substitute)) else return 0
  if not saved.any(each => each.date == day.date and each.rates != day.rates) { return 0 }
  days = saved.map(each => payroll.work_day(state, each.date, each.periods))
  state.assignments.put((teacher, substitute), days)
  days.size
}

// Returns what a substitute's paid days earn, if each stays ordinary or long as it is now.
fn in_place(state: State, run: Date, teacher: Str, substitute: Str, days: [WorkDay]) -> List<Line> {
  unknown =
    days.map(day => day.date).filter(date => state.has_long_rate(teacher, substitute, date) is none)
  long = assignments_by(state, run, teacher, substitute, unknown)
    .filter(assignment => pay.has_reached_threshold(assignment))
    .flat_map(assignment => assignment.map(day => day.date))

  days.flat_map(day => {
    pay.for_substitute(
      day,
      state.has_long_rate(teacher, substitute, day.date) else long.has(day.date),
    )
  })
}

// Returns each assignment that has one of these dates, or is broken by one, latest first. It leaves
// out the days that `run` has yet to pay.
fn assignments_by(
  state: State,
  run: Date,
  teacher: Str,
  substitute: Str,
  dates: [Date],
) -> List<List<WorkDay>> {
  earliest = dates.min() else return []
  var found = List<List<WorkDay>>(), end = state.first_day_of(run)
  while end >= earliest {
    (days, break_before) = assignment_before(state, teacher, substitute, end)
    is_reached = dates.any(date => (break_before else date) <= date <= end)
    if is_reached and not days.is_empty() { found.push(days) }
    end = break_before else break
  }

  found
}

// Returns the substitute's days in a row up to `end`, and the day before them that breaks the row.
fn assignment_before(
  state: State,
  teacher: Str,
  substitute: Str,
  end: Date,
) -> (List<WorkDay>, Date?) {
  var days = List<WorkDay>(), day = end
  loop {
    day = lessons.previous_day_for(state, teacher, substitute, day)
      else return (days.reversed(), none)
    periods = lessons.periods_of(state, teacher, substitute, day)
    if periods.is_empty() { return (days.reversed(), day) }
    days.push(payroll.work_day(state, day, periods))
  }
}

// Brings up to date the saved assignment, which the run's own days go on from. `settled` is the
// latest that was settled, or is empty.
fn save_latest(edit state: State, teacher: Str, substitute: Str, settled: [WorkDay]) {
  var days = (state.assignments.get((teacher, substitute)) else []).filter_map(day => {
    periods = lessons.periods_of(state, teacher, substitute, day.date)
    if periods.is_empty() { none } else { WorkDay { ..day, periods } }
  })

  if settled.last() is some(last) and days.all(day => day.date <= last.date) { days = copy settled }
  if days.is_empty() {
    state.assignments.remove((teacher, substitute))
  } else {
    state.assignments.put((teacher, substitute), days)
  }
}
