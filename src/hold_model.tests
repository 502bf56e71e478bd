// Compares the preference with a plain model, over generated weeks of one teacher's absence. The
// board looks back from the day in question, and the model goes forward from the first.
import time { Date }
import ./board
import ./changes { hour_from, march }
import ./state {
  Absence, Class, Closure, Cover, DaySoFar, Lesson, Person, School, Slot, State, Timetable,
}
import ./stints { Stint }
import ./wall { Now, Time }

type Substitute = sue | sid | sam

// Tom has two periods, and `shared` has who took each.
type Kind =
  | unclaimed
  | also_unclaimed
  | first_taken(Substitute)
  | shared(Substitute, Substitute)
  | teacher_in
  | holiday
  | closed_early(Substitute?)  // after the first period
  | closed_with_teacher_in

// `busy` has another teacher's class during the second period. If `closes_one_school`, that's Tom's
// on a day that's closed, and otherwise another.
data Day { kind: Kind, declined: Substitute?, busy: Substitute?, closes_one_school: Bool }

// It's either side of the end of the hold, on one of the first five days.
type DayIndex = Int where 0 <= it < 5
data World { days: [Day; 8], today: DayIndex, has_hold_ended: Bool }

// ## The model

fn Day.takers(self) -> List<Substitute> {
  match @kind {
    :first_taken(who) | :closed_early(some(who)) => [who]
    :shared(first, second) => [first, second]
    else => []
  }
}

fn Day.has_job(self) -> Bool { @kind is :unclaimed | :also_unclaimed | :first_taken(_) }

fn Day.is_closed(self) -> Bool {
  @kind is :holiday | :closed_early(_) | :closed_with_teacher_in
}

// A day that hasn't begun can only be closed as a whole.
fn World.possible(self) -> World {
  var world = copy self
  for at in @today..@days.size {
    if @days[at].is_closed() { world.days[at].kind = :holiday }
  }

  world
}

fn World.suits(self, who: Substitute, at: Int) -> Bool {
  at >= @today and @days[at].has_job() and @days[at].busy != who
}

fn World.may_be_held(self, at: Int) -> Bool {
  at > @today or (at == @today and not @has_hold_ended)
}

// Returns those who have the preference, for each day.
fn World.preferences(self) -> List<List<Substitute>> {
  var found = List<List<Substitute>>(), next_in_line = List<Substitute>()
  for at, day in @days {
    preferred = (next_in_line + day.takers()).filter(who => @suits(who, at) and day.declined != who)
    found.push(preferred)
    next_in_line = if day.is_closed() {
      next_in_line + day.takers()
    } else if day.takers().is_empty() and @may_be_held(at) {
      preferred
    } else {
      day.takers()
    }
  }

  found
}

// ## The real thing

// The days start on a Wednesday, so they have a weekend among them.
fn date(at: Int) -> Date { march(3 + at + (at + 2) / 5 * 2) }

fn World.now(self) -> Now {
  Now { date: date(@today), time: Time { minute: if @has_hold_ended { 390 } else { 389 } } }
}

fn lesson(period: Int, taker: Substitute?) -> Lesson {
  Lesson {
    school: "north",
    bell: hour_from(if period == 1 { 480 } else { 600 }),
    class: "A",
    room: "1",
    needs: none,
    cover: taker.map(who => Cover { person: who.name, kind: :substitute }),
  }
}

fn World.state(self) -> State {
  var state = changes.empty_district()
  state.schools.put("north", School { name: "A", periods: [hour_from(480), hour_from(600)] })
  classes = List.filled_by(10, at => Class {
    weekday: at / 2 + 1,
    period: at % 2 + 1,
    name: "A",
    room: "1",
  })

  state.timetables.put(("tom", date(0)), Timetable { school: "north", classes })
  for who in Substitute.all {
    state.people.put(who.name, Person { name: who.name, role: :substitute })
  }

  for at, day in @days { add_day(edit state, date(at), day) }
  state
}

fn add_day(edit state: State, on: Date, day: Day) {
  if day.closes_one_school {
    state.closures.put(on, Closure { schools: [if day.is_closed() { "north" } else { "south" }] })
  } else if day.is_closed() {
    state.closures.put(on, Closure { whole_district: true })
  }

  if day.kind is :closed_with_teacher_in {
    classes: List<Stint> = [lesson(1, none).stint()]
    state.days_so_far.put(("tom", on), DaySoFar { until: Time { minute: 570 }, classes })
  }

  if day.kind is :teacher_in | :closed_with_teacher_in { return }
  declined = [day.declined].filter_map(who => Text(try who?.name))
  state.absences.put(("tom", on), Absence { part: :whole, declined })
  if day.kind is :holiday { return }

  last_period = if day.is_closed() { 1 } else { 2 }
  for period in 1..=last_period {
    state.lessons.put(
      Slot { date: on, teacher: "tom", period },
      lesson(period, day.takers().get(period - 1)),
    )
  }

  if day.has_job() and day.busy is not none {
    state.lessons.put(Slot { date: on, teacher: "tia", period: 2 }, lesson(2, day.busy))
  }
}

// Returns why the claim is refused, or "".
fn refusal(world: World, take state: State, who: Substitute, at: Int) -> Text {
  board.claim_day(edit state, who.name, date(at), ["tom"], world.now()) catch e {
    return "{e.code}"
  }

  ""
}

test "each day of an absence is listed, marked and held as the model says" (drawn: World) {
  world = drawn.possible()
  state = world.state()
  for at, preferred in world.preferences() {
    for who in Substitute.all.filter(each_one => world.suits(each_one, at)) {
      is_kept_out = world.may_be_held(at) and not preferred.is_empty() and not preferred.has(who)
      had_class = board.offers(state, who.name, date(at), world.now()).map(offer => offer.had_class)
      expect had_class == if is_kept_out { [] } else { [preferred.has(who)] }
      expect refusal(world, copy state, who, at) == if is_kept_out { "held" } else { "" }
    }
  }
}
