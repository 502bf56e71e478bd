// Once a pay run starts, every day up to its date counts as paid. It settles the corrections to the
// cover and then to the rates of earlier runs' days, and then pays its own days' lessons in order.
// It does that a batch at a time, and saves its place with each batch, so a crash neither skips nor
// repeats one.
import error
import time { Date }
import ./assignments
import ./lessons
import ./pay { Line, WorkDay }
import ./rates
import ./settlement
import ./state { keeps_payments, keeps_totals, max_periods, Cover, Period, Run, Slot, State }

// A batch ends once it has done this much work. Each absence and each payment counts, and so does
// each earlier day that pay_rules.stet will read to check a wage.
pub const batch_size = 2_000

pub fn still_running() -> error.Error {
  error.conflict("a pay run hasn't finished", code: "still_running")
}

pub fn start(edit state: State, through: Date, moment: Moment) -> Run {
  error.check(through < state.now(moment).date, "only days that are over can be paid")
  state.check_unpaid(through)
  if state.runs.all().values().any(run => not run.is_finished()) { fail still_running() }

  // Rates never end, so if the first covered lesson has some, they all do.
  first_covered =
    state.lessons.all().after(state.paid_to).first_where(row => row.value().cover is not none)
  if first_covered?.key().date is some(date) and date <= through and rates.on(state, date) is none {
    fail error.conflict("some of those days have no rates", code: "no_rates")
  }

  run = Run { started_at: moment, next_batch: moment }
  state.runs.insert(through, run)
  run
}

// Returns the first lesson that a run has yet to look at.
pub fn next_slot(state: State, run: Date) -> Slot? {
  slot = try state.lessons.all().after(state.paid_to).limit(1).keys().first()
  if slot.date <= run { slot } else { none }
}

pub fn pay_batch(edit state: State, run: Date, size: Int = batch_size) {
  claim keeps_payments(old state, state)
  claim keeps_totals(old state, state)

  // Settling one person's cover for a teacher may take a year of lessons, so it's a batch by
  // itself.
  if settlement.next(state) is some((teacher, person)) {
    settlement.settle(edit state, run, teacher, person)
  } else if state.repriced.size() > 0 {
    var work = 0
    while work < size and state.repriced.all().limit(1).to_list().first() is some((date, teacher)) {
      work += settlement.pay_arrears(edit state, run, date, teacher)
    }
  } else {
    var work = 0
    while work < size and next_slot(state, run) is some(slot) {
      work += 1 + pay_absence(edit state, run, slot.date, slot.teacher)
      state.paid_to = Slot { ..slot, period: max_periods }
    }
  }

  is_finished = not state.has_unsettled() and next_slot(state, run) is none
  _ = state.runs.update(run, row => {
    row.next_batch = if is_finished { none } else { row.next_batch.map(due => due + 1ms) }
  })
}

// Returns how much work it was, as `batch_size` counts it.
fn pay_absence(edit state: State, run: Date, date: Date, teacher: Str) -> Int {
  claim keeps_payments(old state, state)
  claim keeps_totals(old state, state)

  var count = 0
  for cover, periods in lessons.periods_by_cover(state, date, teacher) {
    day = assignments.work_day(state, date, periods)
    lines = match cover.kind {
      :colleague => pay.for_colleague(day)
      :substitute => {
        var overdue = List<Line>()
        if assignments.rejoin(edit state, teacher, cover.person, date) is some((restored, whole)) {
          count += restored
          overdue = overdue_back_pay(state, teacher, cover.person, whole)
        }

        days = assignments.extend(edit state, teacher, cover.person, day)
        if not pay.has_reached_threshold(days) { count += days.size - 1 }
        overdue + pay.for_assignment(days)
      }
    }

    for line in lines { state.record_payment(run, teacher, cover.person, line) }

    count += lines.size
  }

  count
}

// An assignment that an earlier release split may turn out to have reached its threshold already.
// Its days since the last one that was paid at the long rate are then owed their back pay.
fn overdue_back_pay(state: State, teacher: Str, substitute: Str, days: [WorkDay]) -> List<Line> {
  if not pay.has_reached_threshold(days) { return [] }
  last_long = days.find_last_where(day => state.was_paid_as_long(teacher, substitute, day.date))
  pay.back_pay(days[(last_long else -1) + 1..])
}
