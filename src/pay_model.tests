// A plain model of what each period earns, over three weeks of Tom's days. It shares no code with
// the pay runs. pay_weeks.tests plays the same days on the real state.
import time { Date }
import ./state { Slot }

pub type Taker = sue | sid | colleague | nobody

// What happens on a weekday. `out` has who takes each of the two periods, and `closed_early` who
// took the first before the school closed, or none if the teacher did.
pub type Kind = teacher_in | closed | out(Taker, Taker) | sue_all_day | closed_early(Taker?)

pub type Threshold = Int where 1 <= it <= 5
pub data NewRates { short: u8, extra: u8, colleague: u8, threshold: Threshold }
pub data Day { kind: Kind, new_rates: NewRates?, ends_run: Bool }

pub fn plain(kind: Kind) -> Day { Day { kind, new_rates: none, ends_run: false } }

// Sue has the first period, and nobody the second.
pub const sues_day = plain(:out(:sue, :nobody))

pub fn Day.takers(self) -> List<Taker> {
  match @kind {
    :teacher_in | :closed | :closed_early(none) => []
    :closed_early(some(first)) => [first]
    :out(first, second) => [first, second]
    :sue_all_day => [:sue, :sue]
  }
}

pub fn Kind.is_closed(self) -> Bool { self is :closed | :closed_early(_) }

pub type DayIndex = Int where 0 <= it < 15

pub fn weekday(at: Int) -> Date {
  Date.of(2027, 3, 1 + at / 5 * 7 + at % 5) else panic("that's in March")
}

pub fn rates_on(first: NewRates, days: [Day], at: Int) -> NewRates {
  days[..at + 1].filter_map(day => day.new_rates).last() else first
}

// What one period of a day has earned in all, once `days` have passed.
pub fn model(first: NewRates, days: [Day], at: Int, taker: Taker) -> Int {
  own = rates_on(first, days, at)
  if taker is :nobody { return 0 }
  if taker is :colleague { return own.colleague }

  var unbroken = List<Int>()
  for other, day in days {
    if day.kind.is_closed() and not day.takers().has(taker) { continue }
    if day.takers().has(taker) {
      unbroken.push(other)
    } else if other < at {
      unbroken.clear()
    } else {
      break
    }
  }

  var is_long = false
  for count, other in unbroken {
    if count + 1 >= rates_on(first, days, other).threshold { is_long = true }
  }

  if is_long { Int(own.short) + own.extra } else { Int(own.short) }
}

// What each of Tom's periods has earned each person, as of the end of `days`. Zeros are left out.
pub fn earned(first: NewRates, days: [Day]) -> Map<(Slot, Text), Int> {
  var cents = Map<(Slot, Text), Int>()
  for at, day in days {
    for index, taker in day.takers() {
      slot = Slot { date: weekday(at), teacher: "tom", period: index + 1 }
      cents[(slot, taker.name)] = model(first, days, at, taker)
    }
  }

  cents.retain((_, amount) => amount != 0)
  cents
}

// Sue has the days on which the teacher would be in, unless they're drawn to end a run.
pub fn mostly_sue(days: [Day]) -> List<Day> {
  days.map(day => {
    if day.kind is :teacher_in and not day.ends_run {
      Day { ..day, kind: :sue_all_day }
    } else {
      day
    }
  })
}
