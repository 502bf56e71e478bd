// What the tests of the pay runs share: the days of pay_model.tests as a real state, and ways to
// correct it, pay it and add up what it has paid.
import time { Date }
import server/saved_state
import ./changes
import ./lessons
import ./pay { Rates }
import ./pay_model {
  Day, DayIndex, Kind, NewRates, Taker, earned, model, mostly_sue, rates_on, weekday,
}
import ./payroll { batch_size }
import ./settlement
import ./state {
  Bell, Class, Closure, Cover, DaySoFar, Label, Lesson, School, Sitting, Slot, State, Statement,
  Timetable,
}
import ./stints { Stint }
import ./wall { Time }

// ## Setting up

pub fn saved_rates(new: NewRates) -> Rates {
  Rates {
    substitute_cents: new.short,
    long_assignment_cents: Int(new.short) + new.extra,
    colleague_cents: new.colleague,
    long_assignment_days: new.threshold,
  }
}

fn Taker.cover(self) -> Cover? {
  match self {
    :nobody => none
    :colleague => Cover { person: @name, kind: :colleague }
    :sue | :sid => Cover { person: @name, kind: :substitute }
  }
}

const bell = Bell { starts: Time { minute: 480 }, ends: Time { minute: 540 } }

fn every_weekday() -> List<Class> {
  List.filled_by(5, at => Class { weekday: at + 1, period: 1, name: "Math", room: "1" })
}

// The model's days beside the real state. The first `paid` of them have been paid.
pub data Weeks { first: NewRates, days: List<Day>, state: State, paid: Int = 0 }

pub fn Weeks.new(first: NewRates, days: [Day]) -> Weeks {
  var state = changes.empty_district()
  state.schools.put("north", School { name: "North", periods: [bell] })
  state.timetables.put(("tom", weekday(0)), Timetable { school: "north", classes: every_weekday() })
  for at, day in days {
    if at == 0 or day.new_rates is not none {
      state.rates.put(weekday(at), saved_rates(rates_on(first, days, at)))
    }

    if day.kind.is_closed() {
      state.closures.put(weekday(at), Closure { whole_district: true })
    }

    add_lessons(edit state, "tom", "north", weekday(at), day)
  }

  Weeks { first, days, state }
}

fn add_lessons(edit state: State, teacher: Str, school: Label, date: Date, day: Day) {
  if day.kind is :closed_early(none) {
    so_far = DaySoFar { until: bell.ends, classes: [Stint { school, bell }] }
    state.days_so_far.put((teacher, date), so_far)
  }

  for index, taker in day.takers() {
    lesson = Lesson { school, bell, class: "Math", room: "1", needs: none, cover: taker.cover() }
    state.lessons.put(Slot { date, teacher, period: index + 1 }, lesson)
  }
}

// A teacher at a school of their own, who is free on some weekdays and gets a second timetable.
// Here `closed` is for that school alone.
pub data PartTimer { free: [[Bool; 5]; 2], second_starts: DayIndex, kinds: [Kind; 15] }

// Returns their days as the model takes them, where `closed` is any day without classes.
pub fn add_part_timer(
  edit state: State,
  name: Label,
  teacher: PartTimer,
  days: [Day],
) -> List<Day> {
  state.schools.put(name, School { name, periods: [bell] })
  for term, from in [0, teacher.second_starts] {
    classes = every_weekday().filter(class => not teacher.free[term][class.weekday - 1])
    state.timetables.put((name, weekday(from)), Timetable { school: name, classes })
  }

  var own_days = List<Day>()
  for at, day in days {
    if teacher.kinds[at].is_closed() {
      var closure = state.closures.get(weekday(at)) else Closure {}
      closure.schools.push(name)
      state.closures.put(weekday(at), closure)
    }

    is_free = teacher.free[if at < teacher.second_starts { 0 } else { 1 }][at % 5]
    own_day = Day {
      ..day,
      kind: if is_free or day.kind.is_closed() { :closed } else { teacher.kinds[at] },
    }

    add_lessons(edit state, name, name, weekday(at), own_day)
    own_days.push(own_day)
  }

  own_days
}

// ## Correcting and paying

// After the run that ends on `after`, if there is one, a period of an earlier day changes hands.
pub data Fix { after: DayIndex, back: DayIndex, is_second: Bool, taker: Taker }

// Gives a period to `taker`, in the state and in the model's days, by a late absence if need be.
pub fn Weeks.hand_over(edit self, at: Int, is_second: Bool, taker: Taker) {
  takers = @days[at].takers()
  @days[at].kind = match @days[at].kind {
    :closed => return
    :closed_early(_) => if is_second { return } else { :closed_early(some(taker)) }
    _ if is_second => :out(takers.get(0) else :nobody, taker)
    else => :out(taker, takers.get(1) else :nobody)
  }

  slot = Slot { date: weekday(at), teacher: "tom", period: if is_second { 2 } else { 1 } }
  missed = Sitting { school: "north", period: slot.period, bell, class: every_weekday()[at % 5] }
  _ = lessons.add_missed(edit @state, slot.date, "tom", [missed])
  for given in [@state.lessons.get(slot)?.cover, taker.cover()] {
    settlement.keep_share(edit @state, slot, given?.person else continue)
  }

  _ = @state.lessons.update(slot, lesson => { lesson.cover = taker.cover() })
}

// Before any run that ends on `after`, a set of rates is entered from that day or an earlier one.
pub data Raise { after: DayIndex, back: DayIndex, rates: NewRates }

pub fn Raise.from(self) -> Int { @back % (@after + 1) }

// Enters rates in the state and in the model's days. A paid day keeps its threshold, and so does
// any other with `keeps_threshold`.
pub fn Weeks.backdate(edit self, from: Int, rates: NewRates, keeps_threshold: Bool = false) {
  var new = rates
  if keeps_threshold or from < @paid { new.threshold = rates_on(@first, @days, from).threshold }
  @days[from].new_rates = new
  @state.rates.put(weekday(from), saved_rates(new))
  settlement.keep_repriced(edit @state, weekday(from))
}

// Makes a run, each of whose batches has to pass the rules.
pub fn Weeks.run_through(edit self, last: Int, batch: Int = batch_size) {
  _ = payroll.start(edit @state, weekday(last), weekday(20).start_of_day())
  while @state.runs.get(weekday(last))?.is_finished() == false {
    before = copy @state
    payroll.pay_batch(edit @state, weekday(last), batch)
    var tx = saved_state.fake_tx("", weekday(20).start_of_day())
    saved_state.run_rules(before, @state, edit tx)
    expect tx.broken_rule is none
  }

  @paid = last + 1
}

// Goes through the unpaid days. After each one it enters that day's fixes and raises, and makes a
// run if the day ends one or is the last. `check` is given the weeks before and after each run.
pub fn Weeks.play(
  edit self,
  fixes: [Fix] = [],
  raises: [Raise] = [],
  keeps_thresholds: Bool = false,
  batch: Int = batch_size,
  check: fn(Weeks, Weeks),
) {
  (next, count) = (@paid, @days.size)
  for last in next..count {
    for fix in fixes.filter(each => each.after == last) {
      @hand_over(fix.back % (last + 1), fix.is_second, fix.taker)
    }

    for raise in raises.filter(each => each.after == last) {
      @backdate(raise.from(), raise.rates, keeps_thresholds)
    }

    if not @days[last].ends_run and last < count - 1 { continue }
    before = copy self
    @run_through(last, batch)
    check(before, self)
  }
}

// ## What was paid

pub fn Weeks.sues_statement(self, run: Int) -> Statement? {
  @state.statements.get((weekday(run), "sue"))
}

pub fn paid_for(state: State, slot: Slot) -> Int {
  later = state.back_pay.all().under(slot).values() + state.adjustments.all().under(slot).values()
  (state.wages.get(slot)?.cents else 0) + later.sum(payment => Int(payment.cents))
}

// Adds up every line of every statement in the same way.
pub fn received(state: State) -> Map<(Slot, Text), Int> {
  later = state.back_pay.all().to_list() + state.adjustments.all().to_list()
  var cents = Map<(Slot, Text), Int>()
  for (slot, line) in state.wages.all().to_list() + later.map(((key, each)) => (key.0, each)) {
    cents.get_or_insert((slot, line.person), 0) += line.cents
  }

  cents.retain((_, amount) => amount != 0)
  cents
}

// `teachers` has each one's days, of which those through `last` have been paid.
pub fn expect_paid(state: State, first: NewRates, teachers: [(Text, List<Day>)], last: Int) {
  var owed = Map<Text, Int>()
  for (teacher, days) in teachers {
    for at, day in days {
      for index, taker in day.takers() {
        slot = Slot { date: weekday(at), teacher, period: index + 1 }
        due = if at <= last { model(first, days[..last + 1], at, taker) } else { 0 }
        expect paid_for(state, slot) == due
        owed.get_or_insert(taker.name, 0) += due
      }
    }
  }

  for person, cents in owed {
    own = state.statements.all().to_list().filter(((key, _)) => key.1 == person)
    expect own.sum(((_, each)) => each.wages_cents + each.back_pay_cents + each.adjustment_cents)
      == cents
  }
}

// Plays the weeks, and expects each run's adjustments to be just the differences from the model.
pub fn expect_adjusted(first: NewRates, drawn: [Day], fixes: [Fix], raises: [Raise], batch: Int) {
  var weeks = Weeks(first, mostly_sue(drawn))
  weeks.play(fixes, raises, batch: batch, check: (before, after) => {
    (had, settled) = (received(before.state), earned(first, before.days[..before.paid]))
    differences = Set.of(had.keys() + settled.keys())
      .map(key => (key.0, key.1, (settled.get(key) else 0) - (had.get(key) else 0)))
      .filter(difference => difference.2 != 0)

    run = weekday(after.paid - 1)
    lines = after.state.adjustments.all().to_list().filter(((_, line)) => line.run == run)
    expect lines.map(((key, line)) => (key.0, line.person, Int(line.cents))).sorted()
      == differences.sorted()
    expect received(after.state) == earned(first, after.days[..after.paid])
    expect after.state.statements.all().before(run).to_list()
      == before.state.statements.all().to_list()
  })
}
