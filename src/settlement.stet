// Settles the corrections to paid days, as if the last run had known the corrected record.
import time { Date }
import ./assignments
import ./lessons
import ./pay { Line, WorkDay }
import ./state {
  max_periods, keeps_payments, keeps_totals, Cover, CoverKind, Period, Share, Slot, State,
}

fn share_of(state: State, teacher: Str, person: Str, date: Date) -> Share {
  var share = Share {}
  for (slot, lesson) in lessons.of_absence(state, date, teacher) {
    given = lesson.cover else continue
    if given.person != person { continue }
    match given.kind {
      :substitute => share.as_substitute.push(slot.period)
      :colleague => share.as_colleague.push(slot.period)
    }
  }

  share
}

// Call this before someone is given a lesson or loses one, in case its day has been paid.
pub fn keep_share(edit state: State, slot: Slot, person: Str) {
  key = (Text(slot.teacher), Text(person), slot.date)
  if state.is_paid(slot.date) and not state.unsettled.has(key) {
    state.unsettled.insert(key, share_of(state, slot.teacher, person, slot.date))
  }
}

// Call this when the rates from that date are corrected, in case they apply to paid days.
pub fn keep_repriced(edit state: State, from: Date) {
  next_set = state.rates.all().after(from).limit(1).keys().first()
  var date = from
  while state.is_paid(date) and date != next_set {
    state.repriced.put(date, "")
    date = date.plus_days(1) else panic("a paid day is over")
  }
}

// Returns a teacher, and someone whose cover for them has yet to be settled.
pub fn next(state: State) -> (Text, Text)? {
  (teacher, person, _) = try state.unsettled.all().limit(1).keys().first()
  (teacher, person)
}

// Pays someone the difference for each of a teacher's periods that the corrections affect.
pub fn settle(edit state: State, run: Date, teacher: Str, person: Str) {
  claim keeps_payments(old state, state)
  claim keeps_totals(old state, state)

  corrected = state.unsettled.all().under((teacher, person)).to_list()
  var due = Map<(Date, Period), Int>(), gained_or_lost = List<Date>(), kept = List<WorkDay>()
  for ((_, _, date), had) in corrected {
    state.unsettled.remove((teacher, person, date))
    has = share_of(state, teacher, person, date)
    for period in had.as_substitute + had.as_colleague { due[(date, period)] = 0 }
    for line in pay.for_colleague(assignments.work_day(state, date, has.as_colleague)) {
      due[(date, line.period)] = line.cents
    }

    if had.as_substitute.is_empty() != has.as_substitute.is_empty() {
      gained_or_lost.push(date)
    } else if not has.as_substitute.is_empty() {
      kept.push(assignments.work_day(state, date, has.as_substitute))
    }
  }

  for line in in_place(state, run, teacher, person, kept) {
    due[(line.date, line.period)] = line.cents
  }

  reached = assignments.around(state, run, teacher, person, gained_or_lost)
  for days in reached {
    for line in pay.for_whole_assignment(days) { due[(line.date, line.period)] = line.cents }
    state.record_standing(teacher, person, days, pay.has_reached_threshold(days))
  }

  assignments.renew_days(edit state, teacher, person, reached.first() else [])
  for (date, period), earned in due {
    adjust(edit state, run, Slot { date, teacher, period }, person, earned)
  }
}

// It goes by all that they've had for the period, so a difference is never paid twice.
fn adjust(edit state: State, run: Date, slot: Slot, person: Str, earned: Int) {
  claim keeps_payments(old state, state)
  claim keeps_totals(old state, state)

  cents = earned - state.paid_for(slot, person)
  if cents == 0 { return }
  line = Line { date: slot.date, period: slot.period, reason: :adjustment, cents }
  state.record_payment(run, slot.teacher, person, line)
}

// Brings the next absence of a repriced day to its new rates, and returns how much work that was.
// Call this once all cover has been settled, which leaves no difference for those periods.
pub fn pay_arrears(edit state: State, run: Date, date: Date, last_teacher: Str) -> Int {
  claim keeps_payments(old state, state)
  claim keeps_totals(old state, state)

  done = Slot { date, teacher: last_teacher, period: max_periods }
  following = state.lessons.all().after(done).limit(1).keys().first_where(slot => slot.date == date)
  teacher = following?.teacher else {
    state.repriced.remove(date)
    return 1
  }

  state.repriced.put(date, teacher)
  var work = 1
  for cover, periods in lessons.periods_by_cover(state, date, teacher) {
    day = assignments.work_day(state, date, periods)
    lines = match cover.kind {
      :colleague => pay.for_colleague(day)
      :substitute => {
        work += assignments.renew_rates(edit state, teacher, cover.person, day)
        if state.has_long_rate(teacher, cover.person, date) is none { work += finding_assignment }
        in_place(state, run, teacher, cover.person, [day])
      }
    }

    for line in lines {
      adjust(edit state, run, Slot { date, teacher, period: line.period }, cover.person, line.cents)
    }

    work += lines.size
  }

  work
}

// Finding a day's assignment may read a year of days.
const finding_assignment = 366

// Returns what a substitute's paid days earn, if each stays ordinary or long as it is now.
fn in_place(state: State, run: Date, teacher: Str, substitute: Str, days: [WorkDay]) -> List<Line> {
  unknown =
    days.map(day => day.date).filter(date => state.has_long_rate(teacher, substitute, date) is none)
  long = assignments.around(state, run, teacher, substitute, unknown)
    .filter(assignment => pay.has_reached_threshold(assignment))
    .flat_map(assignment => assignment.map(day => day.date))

  days.flat_map(day => {
    pay.for_substitute(
      day,
      state.has_long_rate(teacher, substitute, day.date) else long.has(day.date),
    )
  })
}
