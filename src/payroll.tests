// Compares the pay runs with a plain model, over three generated weeks of one teacher's class.
import ./pay { Cents, Rates }
import ./state { Bell, Class, Closure, District, Lesson, School, Timetable }
import ./wall { Time }

type Taker = sue | sid | colleague | nobody

// What happens on a weekday. `out` has who takes each of the two periods.
type Kind = teacher_in | closed | out(Taker, Taker) | sue_all_day

type Threshold = Int where 1 <= it <= 5
data NewRates { short: u8, extra: u8, colleague: u8, threshold: Threshold }
data Day { kind: Kind, new_rates: NewRates?, ends_run: Bool }

fn NewRates.rates(self) -> Rates {
  Rates {
    substitute_cents: @short,
    long_assignment_cents: Int(@short) + @extra,
    colleague_cents: @colleague,
    long_assignment_days: @threshold,
  }
}

fn Day.takers(self) -> List<Taker> {
  match @kind {
    :teacher_in | :closed => []
    :out(first, second) => [first, second]
    :sue_all_day => [:sue, :sue]
  }
}

fn weekday(at: Int) -> Date {
  Date.of(2027, 3, 1 + at / 5 * 7 + at % 5) else panic("that's in March")
}

fn rates_on(first: NewRates, days: [Day], at: Int) -> NewRates {
  days[..at + 1].filter_map(day => day.new_rates).last() else first
}

// What one period of a day has earned in all, once `days` have passed.
fn model(first: NewRates, days: [Day], at: Int, taker: Taker) -> Int {
  own = rates_on(first, days, at)
  if taker is :nobody { return 0 }
  if taker is :colleague { return own.colleague }

  var unbroken = List<Int>()
  for other, day in days {
    if day.kind is :closed { continue }
    if day.takers().has(taker) {
      unbroken.push(other)
    } else if other < at {
      unbroken.clear()
    } else {
      break
    }
  }

  var is_long = false
  for count, other in unbroken {
    if count + 1 >= rates_on(first, days, other).threshold { is_long = true }
  }

  if is_long { Int(own.short) + own.extra } else { Int(own.short) }
}

fn district(first: NewRates, days: [Day]) -> State {
  var state = State { district: District { time_zone: "UTC" } }
  bell = Bell { starts: Time { minute: 480 }, ends: Time { minute: 540 } }
  state.schools.put("north", School { name: "North", periods: [bell] })
  classes = List.filled_by(5, at => Class { weekday: at + 1, period: 1, name: "Math", room: "1" })
  state.timetables.put(("tom", weekday(0)), Timetable { school: "north", classes })
  for at, day in days {
    state.rates.put(weekday(at), rates_on(first, days, at).rates())
    if day.kind is :closed {
      state.closures.put(weekday(at), Closure { whole_district: true })
    }

    for index, taker in day.takers() {
      cover: Cover? = match taker {
        :nobody => none
        :colleague => Cover { person: taker.name, kind: :colleague }
        :sue | :sid => Cover { person: taker.name, kind: :substitute }
      }

      lesson = Lesson { school: "north", bell, class: "Math", room: "1", needs: none, cover }
      state.lessons.put(Slot { date: weekday(at), teacher: "tom", period: index + 1 }, lesson)
    }
  }

  state
}

test "however the runs and batches fall, each period ends up paid what the model says" (
  first: NewRates,
  days: [Day; 15],
  batch: Threshold,
) {
  var state = district(first, days)
  for last, day in days {
    if not day.ends_run and last < 14 { continue }
    _ = start(edit state, weekday(last), weekday(20).start_of_day())
    while state.runs.get(weekday(last))?.is_finished() == false {
      pay_batch(edit state, weekday(last), batch)
    }

    var owed = Map<Text, Int>()
    for at, each_day in days {
      for index, taker in each_day.takers() {
        slot = Slot { date: weekday(at), teacher: "tom", period: index + 1 }
        due = if at <= last { model(first, days[..last + 1], at, taker) } else { 0 }
        expect (state.wages.get(slot)?.cents else 0) + (state.back_pay.get(slot)?.cents else 0)
          == due
        owed.get_or_insert(taker.name, 0) += due
      }
    }

    for person, cents in owed {
      own = state.statements.all().to_list().filter(((key, _)) => key.1 == person)
      expect own.sum(((_, each)) => each.wages_cents + each.back_pay_cents) == cents
    }
  }
}

test "a day on which the teacher taught a period that the school has since dropped breaks an assignment" {
  out = Day { kind: :sue_all_day, new_rates: none, ends_run: false }
  var state = district(NewRates { short: 10, extra: 5, colleague: 0, threshold: 2 }, [
    out,
    Day { ..out, kind: :teacher_in },
    out,
  ])
  _ = state.timetables.update(("tom", weekday(0)), timetable => { timetable.classes[1].period = 2 })
  _ = start(edit state, weekday(2), weekday(20).start_of_day())
  pay_batch(edit state, weekday(2))
  expect state.statements.get((weekday(2), "sue")) == Statement { wages_cents: 40 }
}
