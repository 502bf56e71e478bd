// Compares the pay runs with a plain model, over three generated weeks.
import server/saved_state
import ./changes
import ./pay { Cents, Rates }
import ./state {
  Bell, Class, Closure, CoverKind, DaySoFar, Label, Lesson, School, Sitting, Statement, Timetable,
}
import ./stints { Stint }
import ./wall { Time }

type Taker = sue | sid | colleague | nobody

// What happens on a weekday. `out` has who takes each of the two periods, and `closed_early` who
// took the first before the school closed, or none if the teacher did.
type Kind = teacher_in | closed | out(Taker, Taker) | sue_all_day | closed_early(Taker?)

type Threshold = Int where 1 <= it <= 5
data NewRates { short: u8, extra: u8, colleague: u8, threshold: Threshold }
data Day { kind: Kind, new_rates: NewRates?, ends_run: Bool }

fn plain(kind: Kind) -> Day { Day { kind, new_rates: none, ends_run: false } }

// Sue has the first period, and nobody the second.
const sues_day = plain(:out(:sue, :nobody))

fn NewRates.rates(self) -> Rates {
  Rates {
    substitute_cents: @short,
    long_assignment_cents: Int(@short) + @extra,
    colleague_cents: @colleague,
    long_assignment_days: @threshold,
  }
}

fn Day.takers(self) -> List<Taker> {
  match @kind {
    :teacher_in | :closed | :closed_early(none) => []
    :closed_early(some(first)) => [first]
    :out(first, second) => [first, second]
    :sue_all_day => [:sue, :sue]
  }
}

fn Kind.is_closed(self) -> Bool { self is :closed | :closed_early(_) }

fn weekday(at: Int) -> Date {
  Date.of(2027, 3, 1 + at / 5 * 7 + at % 5) else panic("that's in March")
}

fn rates_on(first: NewRates, days: [Day], at: Int) -> NewRates {
  days[..at + 1].filter_map(day => day.new_rates).last() else first
}

// What one period of a day has earned in all, once `days` have passed.
fn model(first: NewRates, days: [Day], at: Int, taker: Taker) -> Int {
  own = rates_on(first, days, at)
  if taker is :nobody { return 0 }
  if taker is :colleague { return own.colleague }

  var unbroken = List<Int>()
  for other, day in days {
    if day.kind.is_closed() and not day.takers().has(taker) { continue }
    if day.takers().has(taker) {
      unbroken.push(other)
    } else if other < at {
      unbroken.clear()
    } else {
      break
    }
  }

  var is_long = false
  for count, other in unbroken {
    if count + 1 >= rates_on(first, days, other).threshold { is_long = true }
  }

  if is_long { Int(own.short) + own.extra } else { Int(own.short) }
}

const bell = Bell { starts: Time { minute: 480 }, ends: Time { minute: 540 } }

fn every_weekday() -> List<Class> {
  List.filled_by(5, at => Class { weekday: at + 1, period: 1, name: "Math", room: "1" })
}

// The model's days beside the real state. The first `paid` of them have been paid.
data Weeks { first: NewRates, days: List<Day>, state: State, paid: Int = 0 }

fn Weeks.new(first: NewRates, days: [Day]) -> Weeks {
  var state = changes.empty_district()
  state.schools.put("north", School { name: "North", periods: [bell] })
  state.timetables.put(("tom", weekday(0)), Timetable { school: "north", classes: every_weekday() })
  for at, day in days {
    if at == 0 or day.new_rates is not none {
      state.rates.put(weekday(at), rates_on(first, days, at).rates())
    }

    if day.kind.is_closed() {
      state.closures.put(weekday(at), Closure { whole_district: true })
    }

    add_lessons(edit state, "tom", "north", weekday(at), day)
  }

  Weeks { first, days, state }
}

fn add_lessons(edit state: State, teacher: Str, school: Label, date: Date, day: Day) {
  if day.kind is :closed_early(none) {
    so_far = DaySoFar { until: bell.ends, classes: [Stint { school, bell }] }
    state.days_so_far.put((teacher, date), so_far)
  }

  for index, taker in day.takers() {
    lesson = Lesson { school, bell, class: "Math", room: "1", needs: none, cover: taker.cover() }
    state.lessons.put(Slot { date, teacher, period: index + 1 }, lesson)
  }
}

// Makes a run, each of whose batches has to pass the rules.
fn Weeks.run_through(edit self, last: Int, batch: Int = batch_size) {
  _ = start(edit @state, weekday(last), weekday(20).start_of_day())
  while @state.runs.get(weekday(last))?.is_finished() == false {
    before = copy @state
    pay_batch(edit @state, weekday(last), batch)
    var tx = saved_state.fake_tx("", weekday(20).start_of_day())
    saved_state.run_rules(before, @state, edit tx)
    expect tx.broken_rule is none
  }

  @paid = last + 1
}

// Goes through the unpaid days. After each one it enters that day's fixes and raises, and makes a
// run if the day ends one or is the last. `check` is given the weeks before and after each run.
fn Weeks.play(
  edit self,
  fixes: [Fix] = [],
  raises: [Raise] = [],
  keeps_thresholds: Bool = false,
  batch: Int = batch_size,
  check: fn(Weeks, Weeks),
) {
  (next, count) = (@paid, @days.size)
  for last in next..count {
    for fix in fixes.filter(each => each.after == last) {
      @hand_over(fix.back % (last + 1), fix.is_second, fix.taker)
    }

    for raise in raises.filter(each => each.after == last) {
      @backdate(raise.from(), raise.rates, keeps_thresholds)
    }

    if not @days[last].ends_run and last < count - 1 { continue }
    before = copy self
    @run_through(last, batch)
    check(before, self)
  }
}

fn Weeks.sues_statement(self, run: Int) -> Statement? {
  @state.statements.get((weekday(run), "sue"))
}

fn paid_for(state: State, slot: Slot) -> Int {
  later = state.back_pay.all().under(slot).values() + state.adjustments.all().under(slot).values()
  (state.wages.get(slot)?.cents else 0) + later.sum(payment => Int(payment.cents))
}

// `teachers` has each one's days, of which those through `last` have been paid.
fn expect_paid(state: State, first: NewRates, teachers: [(Text, List<Day>)], last: Int) {
  var owed = Map<Text, Int>()
  for (teacher, days) in teachers {
    for at, day in days {
      for index, taker in day.takers() {
        slot = Slot { date: weekday(at), teacher, period: index + 1 }
        due = if at <= last { model(first, days[..last + 1], at, taker) } else { 0 }
        expect paid_for(state, slot) == due
        owed.get_or_insert(taker.name, 0) += due
      }
    }
  }

  for person, cents in owed {
    own = state.statements.all().to_list().filter(((key, _)) => key.1 == person)
    expect own.sum(((_, each)) => each.wages_cents + each.back_pay_cents + each.adjustment_cents)
      == cents
  }
}

test "however the runs and batches fall, each period ends up paid what the model says" (
  first: NewRates,
  days: [Day; 15],
  batch: Threshold,
) {
  var weeks = Weeks(first, days)
  weeks.play(batch: batch, check: (_, after) => {
    expect_paid(after.state, first, [("tom", days)], after.paid - 1)
  })
}

type DayIndex = Int where 0 <= it < 15

// A teacher at a school of their own, who is free on some weekdays and gets a second timetable.
// Here `closed` is for that school alone.
data PartTimer { free: [[Bool; 5]; 2], second_starts: DayIndex, kinds: [Kind; 15] }

// Returns their days as the model takes them, where `closed` is any day without classes.
fn add_part_timer(edit state: State, name: Label, teacher: PartTimer, days: [Day]) -> List<Day> {
  state.schools.put(name, School { name, periods: [bell] })
  for term, from in [0, teacher.second_starts] {
    classes = every_weekday().filter(class => not teacher.free[term][class.weekday - 1])
    state.timetables.put((name, weekday(from)), Timetable { school: name, classes })
  }

  var own_days = List<Day>()
  for at, day in days {
    if teacher.kinds[at].is_closed() {
      var closure = state.closures.get(weekday(at)) else Closure {}
      closure.schools.push(name)
      state.closures.put(weekday(at), closure)
    }

    is_free = teacher.free[if at < teacher.second_starts { 0 } else { 1 }][at % 5]
    own_day = Day {
      ..day,
      kind: if is_free or day.kind.is_closed() { :closed } else { teacher.kinds[at] },
    }

    add_lessons(edit state, name, name, weekday(at), own_day)
    own_days.push(own_day)
  }

  own_days
}

test "teachers who have other weekdays, terms and closures each have their own assignments" (
  first: NewRates,
  days: [Day; 15],
  ted: PartTimer,
  tia: PartTimer,
  batch: Threshold,
) {
  var weeks = Weeks(first, days)
  teachers: List<(Text, List<Day>)> = [
    ("tom", days),
    ("ted", add_part_timer(edit weeks.state, "ted", ted, days)),
    ("tia", add_part_timer(edit weeks.state, "tia", tia, days)),
  ]

  weeks.play(batch: batch * 3, check: (_, after) => {
    expect_paid(after.state, first, teachers, after.paid - 1)
  })
}

// ## Days that were paid while a closure during the day still broke an assignment

// That was as if the school had stayed open.
fn paid_under_old_rule(first: NewRates, days: [Day], last: Int) -> Weeks {
  var weeks = Weeks(first, days)
  closures = copy weeks.state.closures
  for at, day in days[..last + 1] {
    if day.kind is :closed_early(_) { weeks.state.closures.remove(weekday(at)) }
  }

  weeks.run_through(last)
  weeks.state.closures = closures
  weeks
}

test "an assignment that a closure split before Friday was paid still reaches its threshold" {
  days = [sues_day, sues_day, plain(:closed_early(none)), sues_day, sues_day]
  var weeks =
    paid_under_old_rule(NewRates { short: 20, extra: 6, colleague: 0, threshold: 4 }, days, 3)
  weeks.run_through(4)
  expect weeks.sues_statement(3) == Statement { wages_cents: 60 }
  expect weeks.sues_statement(4) == Statement { wages_cents: 26, back_pay_cents: 18 }
}

// Whether a period that's paid already is part of an assignment that goes on after `last`, and
// hasn't been paid at the long rate since.
fn is_unsettled(before: State, days: [Day], at: Int, taker: Taker, last: Int) -> Bool {
  for later in at..days.size {
    index = days[later].takers().find(taker) else {
      if days[later].kind.is_closed() { continue }
      return false
    }

    if later > last { return true }
    wage = before.wages.get(Slot { date: weekday(later), teacher: "tom", period: index + 1 })
    if wage?.reason == :long_assignment { return false }
  }

  false
}

test "after days that were paid under the old rule, runs finish and split assignments catch up" (
  first: NewRates,
  drawn: [Day; 15],
  last: DayIndex,
  batch: Threshold,
) {
  // Sue has the days on which the teacher would be in, so that many assignments get long.
  days =
    drawn.map(day => if day.kind is :teacher_in { Day { ..day, kind: :sue_all_day } } else { day })
  var weeks = paid_under_old_rule(first, days, last)
  before = copy weeks.state
  weeks.play(batch: batch, check: (_, _) => {})

  for at, day in days {
    for index, taker in day.takers() {
      slot = Slot { date: weekday(at), teacher: "tom", period: index + 1 }
      is_settled = at <= last and not is_unsettled(before, days, at, taker, last)
      expect paid_for(weeks.state, slot)
        == if is_settled { paid_for(before, slot) } else { model(first, days, at, taker) }
    }
  }
}

// ## Corrections

// After the run that ends on `after`, if there is one, a period of an earlier day changes hands.
data Fix { after: DayIndex, back: DayIndex, is_second: Bool, taker: Taker }

fn Taker.cover(self) -> Cover? {
  match self {
    :nobody => none
    :colleague => Cover { person: @name, kind: :colleague }
    :sue | :sid => Cover { person: @name, kind: :substitute }
  }
}

// Gives a period to `taker`, in the state and in the model's days, by a late absence if need be.
fn Weeks.hand_over(edit self, at: Int, is_second: Bool, taker: Taker) {
  takers = @days[at].takers()
  @days[at].kind = match @days[at].kind {
    :closed => return
    :closed_early(_) => if is_second { return } else { :closed_early(some(taker)) }
    _ if is_second => :out(takers.get(0) else :nobody, taker)
    else => :out(taker, takers.get(1) else :nobody)
  }

  slot = Slot { date: weekday(at), teacher: "tom", period: if is_second { 2 } else { 1 } }
  missed = Sitting { school: "north", period: slot.period, bell, class: every_weekday()[at % 5] }
  _ = lessons.add_missed(edit @state, slot.date, "tom", [missed])
  for given in [@state.lessons.get(slot)?.cover, taker.cover()] {
    settlement.keep_share(edit @state, slot, given?.person else continue)
  }

  _ = @state.lessons.update(slot, lesson => { lesson.cover = taker.cover() })
}

// What each of Tom's periods has earned each person, as of the end of `days`. Zeros are left out.
fn earned(first: NewRates, days: [Day]) -> Map<(Slot, Text), Int> {
  var cents = Map<(Slot, Text), Int>()
  for at, day in days {
    for index, taker in day.takers() {
      slot = Slot { date: weekday(at), teacher: "tom", period: index + 1 }
      cents[(slot, taker.name)] = model(first, days, at, taker)
    }
  }

  cents.retain((_, amount) => amount != 0)
  cents
}

// Adds up every line of every statement in the same way.
fn received(state: State) -> Map<(Slot, Text), Int> {
  later = state.back_pay.all().to_list() + state.adjustments.all().to_list()
  var cents = Map<(Slot, Text), Int>()
  for (slot, line) in state.wages.all().to_list() + later.map(((key, each)) => (key.0, each)) {
    cents.get_or_insert((slot, line.person), 0) += line.cents
  }

  cents.retain((_, amount) => amount != 0)
  cents
}

// Sue has the days on which the teacher would be in, unless they're drawn to end a run.
fn mostly_sue(days: [Day]) -> List<Day> {
  days.map(day => {
    if day.kind is :teacher_in and not day.ends_run {
      Day { ..day, kind: :sue_all_day }
    } else {
      day
    }
  })
}

// Before any run that ends on `after`, a set of rates is entered from that day or an earlier one.
data Raise { after: DayIndex, back: DayIndex, rates: NewRates }

fn Raise.from(self) -> Int { @back % (@after + 1) }

// Enters rates in the state and in the model's days. A paid day keeps its threshold, and so does
// any other with `keeps_threshold`.
fn Weeks.backdate(edit self, from: Int, rates: NewRates, keeps_threshold: Bool = false) {
  var new = rates
  if keeps_threshold or from < @paid { new.threshold = rates_on(@first, @days, from).threshold }
  @days[from].new_rates = new
  @state.rates.put(weekday(from), new.rates())
  settlement.keep_repriced(edit @state, weekday(from))
}

test "however often paid days are corrected, each run adjusts them to what the model says" (
  first: NewRates,
  drawn: [Day; 15],
  fixes: [Fix; 24],
  batch: Threshold,
) {
  expect_adjusted(first, drawn, fixes, [], batch)
}

test "however often rates are backdated too, each run adjusts pay to what the model says" (
  first: NewRates,
  drawn: [Day; 15],
  fixes: [Fix; 12],
  raises: [Raise; 8],
  batch: Threshold,
) {
  expect_adjusted(first, drawn, fixes, raises, batch)
}

fn expect_adjusted(first: NewRates, drawn: [Day], fixes: [Fix], raises: [Raise], batch: Int) {
  var weeks = Weeks(first, mostly_sue(drawn))
  weeks.play(fixes, raises, batch: batch, check: (before, after) => {
    (had, settled) = (received(before.state), earned(first, before.days[..before.paid]))
    differences = Set.of(had.keys() + settled.keys())
      .map(key => (key.0, key.1, (settled.get(key) else 0) - (had.get(key) else 0)))
      .filter(difference => difference.2 != 0)

    run = weekday(after.paid - 1)
    lines = after.state.adjustments.all().to_list().filter(((_, line)) => line.run == run)
    expect lines.map(((key, line)) => (key.0, line.person, Int(line.cents))).sorted()
      == differences.sorted()
    expect received(after.state) == earned(first, after.days[..after.paid])
    expect after.state.statements.all().before(run).to_list()
      == before.state.statements.all().to_list()
  })
}

test "someone who is recorded again in another role is paid only the difference" {
  first = NewRates { short: 20, extra: 6, colleague: 35, threshold: 2 }
  var weeks = Weeks(first, [sues_day, sues_day])
  weeks.run_through(1)
  slot = Slot { date: weekday(0), teacher: "tom", period: 1 }
  for (run, kind, cents) in [(2, CoverKind.colleague, 9 - 6), (3, CoverKind.substitute, 6 - 9)] {
    settlement.keep_share(edit weeks.state, slot, "sue")
    _ = weeks.state.lessons.update(slot, lesson => { lesson.cover = Cover { person: "sue", kind } })
    weeks.run_through(run)
    expect weeks.sues_statement(run) == Statement { adjustment_cents: cents }
  }

  expect weeks.state.adjustments.size() == 4
}

// Sue's Monday had back pay, and was then settled as short, since she lost Wednesday. That day
// ended closed, so Monday has back pay again if she goes on to Thursday.
test "a period that's added to a day gets the rate that the day was last brought to" {
  goes_on = each(true, false)
  thursday = if goes_on { sues_day } else { plain(:teacher_in) }
  days = [sues_day, sues_day, plain(:closed_early(some(:sue))), thursday]
  var weeks = Weeks(NewRates { short: 20, extra: 6, colleague: 0, threshold: 3 }, days)
  weeks.run_through(2)
  weeks.hand_over(2, false, :nobody)
  weeks.run_through(3)
  weeks.hand_over(0, true, :sue)
  weeks.run_through(4)
  expect weeks.sues_statement(4) == Statement { adjustment_cents: if goes_on { 26 } else { 20 } }
}

// Sue has one period on each day of the week but Wednesday, when the school closed early. Those
// through `last` were paid at 20, as two short assignments.
fn split_week(last: Int) -> Weeks {
  days = [sues_day, sues_day, plain(:closed_early(none)), sues_day, sues_day, plain(:teacher_in)]
  paid_under_old_rule(NewRates { short: 20, extra: 6, colleague: 0, threshold: 3 }, days, last)
}

test "an assignment that a closure split stays as paid, unless it gains or loses a day" {
  cases: List<(List<(Int, Bool, Taker)>, Int)> = [
    ([(0, false, :nobody), (0, false, :sue)], 0),
    ([(0, true, :sue)], 20),
    ([(0, false, :nobody), (0, true, :sue)], 0),
    ([(0, true, :sid)], 0),
    ([(5, false, :sue)], 26 + 4 * 6),
    ([(0, false, :nobody)], -20 + 3 * 6),
  ]

  (made, adjustment_cents) = each(cases)
  var weeks = split_week(5)
  for (at, is_second, taker) in made { weeks.hand_over(at, is_second, taker) }
  weeks.run_through(6)
  expect (weeks.sues_statement(6) else Statement {}) == Statement { adjustment_cents }
}

test "a period that's added to a split assignment gets its overdue back pay once" {
  var weeks = split_week(3)
  weeks.hand_over(each(0, 3), true, :sue)
  weeks.run_through(4)
  expect weeks.sues_statement(4)
    == Statement { wages_cents: 26, back_pay_cents: 4 * 6, adjustment_cents: 20 }
}

test "after corrections to days that were paid under the old rule, runs finish and overpay nobody" (
  first: NewRates,
  drawn: [Day; 15],
  old_last: DayIndex,
  fixes: [Fix; 12],
) {
  var weeks = paid_under_old_rule(first, mostly_sue(drawn), old_last)
  weeks.play(fixes, check: (_, after) => {
    (had, due) = (received(after.state), earned(first, after.days[..after.paid]))
    expect had.all((key, _) => due.has(key))
    for key, cents in due {
      got = had.get(key) else 0
      is_old = key.0.date <= weekday(old_last) and key.1 != "colleague"
      expect got == cents or (is_old and got == rates.on(after.state, key.0.date)?.substitute_cents)
    }
  })
}

// ## Backdated rates

test "backdated rates end up paying what they would have from the start, even under the old rule" (
  first: NewRates,
  drawn: [Day; 15],
  old_last: DayIndex,
  fixes: [Fix; 8],
  raises: [Raise; 8],
) {
  var days = mostly_sue(drawn)
  var late = paid_under_old_rule(first, days, old_last)
  late.play(fixes, raises, keeps_thresholds: true, check: (_, _) => {})
  for at, day in late.days { days[at].new_rates = day.new_rates }
  var on_time = paid_under_old_rule(first, days, old_last)
  on_time.play(fixes, check: (_, _) => {})
  expect received(late.state) == received(on_time.state)
}

test "a raise doesn't reopen an assignment that a closure split" {
  var weeks = split_week(5)
  weeks.backdate(0, NewRates { short: 21, extra: 7, colleague: 0, threshold: 3 })
  weeks.run_through(6)
  expect weeks.sues_statement(6) == Statement { adjustment_cents: 4 * 1 }
}

// Monday has back pay on Tuesday. If Sue then loses Tuesday, it's settled as short, and has back
// pay again if she has Wednesday. None of that moves a cent.
test "a raise knows which days are long, though the two rates were equal" {
  (loses_tuesday, has_wednesday) = (each(true, false), each(true, false))
  wednesday = if has_wednesday { sues_day } else { plain(:teacher_in) }
  flat = NewRates { short: 20, extra: 0, colleague: 0, threshold: 2 }
  var weeks = Weeks(flat, [sues_day, plain(:closed_early(some(:sue))), wednesday])
  weeks.run_through(1)
  if loses_tuesday { weeks.hand_over(1, false, :nobody) }
  weeks.run_through(2)

  weeks.backdate(0, NewRates { ..flat, short: 21, extra: 7 })
  weeks.run_through(3)
  expect paid_for(weeks.state, Slot { date: weekday(0), teacher: "tom", period: 1 })
    == if loses_tuesday and not has_wednesday { 21 } else { 28 }
}

test "arrears reach every teacher's cover, wherever a batch ends" (
  first: NewRates,
  drawn: [Day; 15],
  ted: PartTimer,
  tia: PartTimer,
  raise: Raise,
  batch: Threshold,
) {
  var weeks = Weeks(first, drawn)
  teds = add_part_timer(edit weeks.state, "ted", ted, drawn)
  tias = add_part_timer(edit weeks.state, "tia", tia, drawn)
  weeks.run_through(raise.after)
  weeks.backdate(raise.from(), raise.rates)
  weeks.run_through(15, batch)

  var teachers: List<(Text, List<Day>)> = [("tom", weeks.days), ("ted", teds), ("tia", tias)]
  for edit teacher in teachers {
    teacher.1[raise.from()].new_rates = weeks.days[raise.from()].new_rates
  }

  expect_paid(weeks.state, first, teachers, 14)
}

// ## Other cases

test "a day on which the teacher taught a period that the school has since dropped breaks an assignment" {
  days = [plain(:sue_all_day), plain(:teacher_in), plain(:sue_all_day)]
  var state = Weeks(NewRates { short: 10, extra: 5, colleague: 0, threshold: 2 }, days).state
  _ = state.timetables.update(("tom", weekday(0)), timetable => { timetable.classes[1].period = 2 })
  _ = start(edit state, weekday(2), weekday(20).start_of_day())
  pay_batch(edit state, weekday(2))
  expect state.statements.get((weekday(2), "sue")) == Statement { wages_cents: 40 }
}

test "a run can't start until the last one has finished" {
  var state = changes.district()
  expect start(edit state, weekday(2), weekday(20).start_of_day()) fails error.Error {
    status: 409,
    ..,
  }

  pay_batch(edit state, weekday(1))
  expect start(edit state, weekday(2), weekday(20).start_of_day()) succeeds
}
