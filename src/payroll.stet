// A pay run closes every day up to its date, settles the corrections to the cover and then to the
// rates of days that were paid, and then pays its own days' lessons in order. It does that a batch
// at a time, and saves its place with each batch, so a crash neither skips nor repeats one.
import error
import time { Date }
import ./lessons
import ./pay { Line, WorkDay }
import ./rates
import ./settlement
import ./state { keeps_payments, keeps_totals, max_periods, Cover, Period, Run, Slot, State }

// A batch ends once it has done this much work. Each absence and each payment counts, and so does
// each earlier day that pay_rules.stet will read to check a wage.
const batch_size = 2_000

pub fn still_running() -> error.Error {
  error.conflict("a pay run hasn't finished", code: "still_running")
}

pub fn start(edit state: State, through: Date, moment: Moment) -> Run {
  error.check(through < state.now(moment).date, "only days that are over can be paid")
  state.check_not_closed(through)
  if state.runs.all().values().any(run => not run.is_finished()) { fail still_running() }

  // Rates never end, so if the first covered lesson has some, they all do.
  first_covered =
    state.lessons.all().after(state.paid_to).first_where(row => row.value().cover is not none)
  if first_covered?.key().date is some(date) and date <= through and rates.on(state, date) is none {
    fail error.conflict("some of those days have no rates", code: "no_rates")
  }

  run = Run { started_at: moment, next_batch: moment }
  state.runs.insert(through, run)
  run
}

// Returns the first lesson that a run has yet to look at.
pub fn next_slot(state: State, run: Date) -> Slot? {
  slot = try state.lessons.all().after(state.paid_to).limit(1).keys().first()
  if slot.date <= run { slot } else { none }
}

pub fn pay_batch(edit state: State, run: Date, size: Int = batch_size) {
  claim keeps_payments(old state, state)
  claim keeps_totals(old state, state)

  // Settling one person's cover for a teacher may take a year of lessons, so it's a batch by
  // itself.
  if settlement.next(state) is some((teacher, person)) {
    settlement.settle(edit state, run, teacher, person)
  } else if state.repriced.size() > 0 {
    var work = 0
    while work < size and state.repriced.all().limit(1).to_list().first() is some((date, teacher)) {
      work += settlement.pay_arrears(edit state, run, date, teacher)
    }
  } else {
    var work = 0
    while work < size and next_slot(state, run) is some(slot) {
      work += 1 + pay_absence(edit state, run, slot.date, slot.teacher)
      state.paid_to = Slot { ..slot, period: max_periods }
    }
  }

  is_finished = not state.has_unsettled() and next_slot(state, run) is none
  _ = state.runs.update(run, row => {
    row.next_batch = if is_finished { none } else { row.next_batch.map(due => due + 1ms) }
  })
}

// Returns how much work it was, as `batch_size` counts it.
fn pay_absence(edit state: State, run: Date, date: Date, teacher: Str) -> Int {
  claim keeps_payments(old state, state)
  claim keeps_totals(old state, state)

  var count = 0
  for cover, periods in lessons.periods_by_cover(state, date, teacher) {
    day = work_day(state, date, periods)
    lines = match cover.kind {
      :colleague => pay.for_colleague(day)
      :substitute => {
        (restored, overdue) = rejoin_assignment(edit state, teacher, cover.person, date)
        days = extend_assignment(edit state, teacher, cover.person, day)
        count += restored
        if not pay.has_reached_threshold(days) { count += days.size - 1 }
        overdue + pay.for_assignment(days)
      }
    }

    for line in lines { state.record_payment(run, teacher, cover.person, line) }

    count += lines.size
  }

  count
}

pub fn work_day(state: State, date: Date, periods: List<Period>) -> WorkDay {
  WorkDay {
    date,
    periods,
    rates: rates.on(state, date)
      else panic("a run starts, and a paid day is covered, only with rates"),
  }
}

// An earlier release began a new assignment after a closure during the day, so a saved one may lack
// its first days. If it goes on at `date`, this puts them back. It returns how many they were, and
// the back pay that's overdue if the whole has reached its threshold already.
fn rejoin_assignment(
  edit state: State,
  teacher: Str,
  substitute: Str,
  date: Date,
) -> (Int, List<Line>) {
  saved = state.assignments.get((teacher, substitute)) else return (0, [])
  if pay.has_reached_threshold(saved)
      or saved.last()?.date != lessons.previous_day_for(state, teacher, substitute, date) {
    return (0, [])
  }

  var days = copy saved
  while lessons.previous_day_for(state, teacher, substitute, days[0].date) is some(earlier) {
    periods = lessons.periods_of(state, teacher, substitute, earlier)
    if periods.is_empty() { break }
    days.insert(0, work_day(state, earlier, periods))
  }

  restored = days.size - saved.size
  if restored == 0 { return (0, []) }
  state.assignments.put((teacher, substitute), days)
  if not pay.has_reached_threshold(days) { return (restored, []) }
  settled =
    (days.find_last_where(day => state.was_paid_as_long(teacher, substitute, day.date)) else -1) + 1
  (restored, pay.back_pay(days[settled..]))
}

// Returns the assignment that the day is the last of. It's a new one, unless the substitute had the
// class on the previous day that counts for them.
fn extend_assignment(
  edit state: State,
  teacher: Str,
  substitute: Str,
  day: WorkDay,
) -> List<WorkDay> {
  claim state.assignments.differs_only_at((old state).assignments, (teacher, substitute))
  claim state.assignments.row((teacher, substitute)) == result
  claim if (old state).assignments.row((teacher, substitute)) is some(earlier)
      and earlier.last()?.date
        == lessons.previous_day_for(old state, teacher, substitute, day.date) {
    result == earlier + [day]
  } else {
    result == [day]
  }

  var days = state.assignments.get((teacher, substitute)) else []
  if days.last()?.date != lessons.previous_day_for(state, teacher, substitute, day.date) {
    days.clear()
  }

  days.push(day)
  state.assignments.put((teacher, substitute), days)
  days
}
