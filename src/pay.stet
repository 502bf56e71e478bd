// What a day's cover is worth.
import json { Json }
import time { Date }
import ./state { Period }

pub type Cents = Int where 0 <= it <= 100_000_000
pub type SignedCents = Int where -100_000_000 <= it <= 100_000_000
pub type Threshold = Int where 1 <= it <= 366

// The district's rules. Each amount is for one period.
pub data Rates {
  substitute_cents: Cents,
  long_assignment_cents: Cents,
  colleague_cents: Cents,
  long_assignment_days: Threshold,  // An assignment becomes long on this day.
}
  where long_assignment_cents >= substitute_cents,
    "can't pay less for a long assignment than for a short one"

pub Rates is Json

// One day of an assignment, with the rates that were in force on it.
pub data WorkDay { date: Date, periods: List<Period>, rates: Rates }

pub type Reason = substitute | long_assignment | colleague | back_pay | adjustment

pub data Line { date: Date, period: Period, reason: Reason, cents: SignedCents }

// An assignment is long once any of its days has reached that day's threshold.
spec fn is_long(days: [WorkDay]) -> Bool {
  any at in 0..days.size { at + 1 >= days[at].rates.long_assignment_days }
}

spec fn at_short_rate(days: [WorkDay]) -> Int {
  days.sum(day => day.periods.size * day.rates.substitute_cents)
}

spec fn at_long_rate(days: [WorkDay]) -> Int {
  days.sum(day => day.periods.size * day.rates.long_assignment_cents)
}

// What an assignment has earned so far, however it came to be paid.
spec fn earned(days: [WorkDay]) -> Int {
  if is_long(days) { at_long_rate(days) } else { at_short_rate(days) }
}

// Whether the line is for one of the day's periods, and its amount is the one that its reason has.
spec fn is_line_of(line: Line, day: WorkDay) -> Bool {
  line.date == day.date and day.periods.has(line.period) and match line.reason {
    :substitute => line.cents == day.rates.substitute_cents
    :long_assignment => line.cents == day.rates.long_assignment_cents
    :colleague => line.cents == day.rates.colleague_cents
    :back_pay => line.cents == day.rates.long_assignment_cents - day.rates.substitute_cents
    :adjustment => false
  }
}

pub fn has_reached_threshold(days: [WorkDay]) -> Bool {
  for at, day in days {
    if at + 1 >= day.rates.long_assignment_days { return true }
  }

  false
}

fn lines_for(day: WorkDay, reason: Reason, cents: Cents) -> List<Line> {
  day.periods.map(period => Line { date: day.date, period, reason, cents })
}

pub fn back_pay(days: [WorkDay]) -> List<Line> {
  claim result.sum(line => line.cents) == at_long_rate(days) - at_short_rate(days)
  claim every line in result {
    line.reason is :back_pay and any day in days { is_line_of(line, day) }
  }

  var lines = List<Line>()
  for at, day in days {
    invariant lines.sum(line => line.cents) == at_long_rate(days[..at]) - at_short_rate(days[..at])

    lines += lines_for(day, :back_pay, day.rates.long_assignment_cents - day.rates.substitute_cents)
  }

  lines
}

// Returns what a substitute is due for the last of an assignment's days, when they've been paid for
// the earlier ones.
pub fn for_assignment(days: [WorkDay]) -> List<Line> {
  require not days.is_empty()

  // So after each day, they have been paid exactly what the whole assignment has earned.
  claim result.sum(line => line.cents) == earned(days) - earned(days[..days.size - 1])
  claim every line in result {
    any day in days { is_line_of(line, day) }
  }

  // Each of the last day's periods has one line, and any other line is back pay.
  claim result.filter(line => line.reason is not :back_pay).map(line => line.period)
    == days[days.size - 1].periods

  (earlier, today) = (days[..days.size - 1], days[days.size - 1])
  if not has_reached_threshold(days) {
    return lines_for(today, :substitute, today.rates.substitute_cents)
  }

  wages = lines_for(today, :long_assignment, today.rates.long_assignment_cents)
  if has_reached_threshold(earlier) { wages } else { back_pay(earlier) + wages }
}

// Returns what each period of an assignment has earned in all, however it has been paid.
pub fn for_whole_assignment(days: [WorkDay]) -> List<Line> {
  claim result.sum(line => line.cents) == earned(days)
  claim every line in result {
    line.reason == (if is_long(days) { Reason.long_assignment } else { Reason.substitute })
      and any day in days { is_line_of(line, day) }
  }

  is_reached = has_reached_threshold(days)
  var lines = List<Line>()
  for at, day in days {
    invariant lines.sum(line => line.cents)
      == if is_reached { at_long_rate(days[..at]) } else { at_short_rate(days[..at]) }

    lines += if is_reached {
      lines_for(day, :long_assignment, day.rates.long_assignment_cents)
    } else {
      lines_for(day, :substitute, day.rates.substitute_cents)
    }
  }

  lines
}

// Returns what each period of a substitute's day has earned in all, given its assignment's
// standing.
pub fn for_substitute(day: WorkDay, has_long_rate: Bool) -> List<Line> {
  claim result.map(line => line.period) == day.periods
  claim every line in result {
    line.reason == (if has_long_rate { Reason.long_assignment } else { Reason.substitute })
      and is_line_of(line, day)
  }

  if has_long_rate {
    lines_for(day, :long_assignment, day.rates.long_assignment_cents)
  } else {
    lines_for(day, :substitute, day.rates.substitute_cents)
  }
}

pub fn for_colleague(day: WorkDay) -> List<Line> {
  claim result.sum(line => line.cents) == day.periods.size * day.rates.colleague_cents
  claim result.map(line => line.period) == day.periods
  claim every line in result { line.reason is :colleague and is_line_of(line, day) }

  lines_for(day, :colleague, day.rates.colleague_cents)
}
