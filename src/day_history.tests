import ./changes { empty_district, hour_from, march }
import ./cover
import ./lessons
import ./state { Class, Closure, Lesson, Person, School, Timetable }
import ./stints { Stint }
import ./wall { MinuteOfDay }

fn teaching(name: Str, periods: [Int], school: Str = "north") -> Timetable {
  classes = periods.map(period => Class { weekday: 3, period, name, room: "1" })
  Timetable { school, classes }
}

fn opening_at(minute: MinuteOfDay) -> School {
  School { name: "A", periods: List.filled_by(3, at => hour_from(minute + at * 60)) }
}

// Tom has Math in the first and last of three hours from 08:00, on Wednesday, March 3.
fn wednesday() -> State {
  var state = empty_district()
  for id in ["north", "south"] { state.schools.put(id, opening_at(480)) }
  state.timetables.put(("tom", march(1)), teaching("Math", [1, 3]))
  state
}

type Change = closes | opens | art([Bool; 3]) | moves | late_start | early_start

fn apply(edit state: State, change: Change, minute: MinuteOfDay) {
  keep_day_so_far(edit state, "tom", Now { date: march(3), time: Time { minute } })
  match change {
    :closes => state.closures.put(march(3), Closure { whole_district: true })
    :opens => state.closures.remove(march(3))
    :art(has) => {
      periods = [1, 2, 3].filter(period => has[period - 1])
      state.timetables.put(("tom", march(3)), teaching("Art", periods))
    }
    :moves => state.timetables.put(("tom", march(3)), teaching("Gym", [2, 3], "south"))
    :late_start | :early_start => {
      keep_old_bells(edit state, "north", march(3))
      state.schools.put("north", opening_at(if change is :late_start { 600 } else { 390 }))
    }
  }
}

// Describes Tom's day, as in "1 08:00 Math, 2 09:00 free".
fn described(state: State) -> Text {
  sittings(state, "tom", march(3))
    .map(sitting => "{sitting.period} {sitting.bell.starts} {sitting.class?.name else "free"}")
    .join(", ")
}

fn forget_sittings(edit state: State) {
  _ = state.days_so_far.update(("tom", march(3)), so_far => { so_far.sittings = none })
}

test "a day's periods stay as they ran, even if an earlier release saved the change" {
  (change, minute, expected) = each(
    (Change.closes, 570, "1 08:00 Math, 2 09:00 free, 3 10:00 free"),
    (Change.art([true; 3]), 960, "1 08:00 Math, 2 09:00 free, 3 10:00 Math"),
    (Change.art([true; 3]), 570, "1 08:00 Math, 2 09:00 free, 2 09:00 Art, 3 10:00 Art"),
    (
      Change.moves,
      960,
      "1 08:00 Math, 2 09:00 free, 3 10:00 Math, 1 08:00 free, 2 09:00 free, 3 10:00 free",
    ),
    (Change.late_start, 960, "1 08:00 Math, 2 09:00 free, 3 10:00 Math"),
    (Change.late_start, 510, "1 08:00 Math, 1 10:00 Math, 2 11:00 free, 3 12:00 Math"),
    (Change.early_start, 470, "1 06:30 free, 2 07:30 free, 3 08:30 Math"),
  )

  var state = wednesday()
  apply(edit state, change, minute)
  if each(false, true) { forget_sittings(edit state) }
  expect described(state) == expected
}

test "an earlier release's day is recalled after two changes, apart from a class that's gone" {
  var state = wednesday()
  apply(edit state, :late_start, 360)
  apply(edit state, :art([false, true, false]), 360)
  apply(edit state, :art([false; 3]), 960)
  expect described(state) == "1 10:00 free, 2 11:00 Art, 3 12:00 free"
  forget_sittings(edit state)
  expect described(state) == "1 10:00 free, 2 11:00 Unknown, 3 12:00 free"
}

// No route lets that happen now.
test "a day that was saved with classes at two schools has lessons at both" {
  var state = wednesday()
  apply(edit state, :moves, 510)
  expect lessons.add_missed(edit state, march(3), "tom", sittings(state, "tom", march(3)))
  missed = lessons.of_absence(state, march(3), "tom")
  expect missed.map(((slot, lesson)) => "{slot.period} {lesson.school} {lesson.class}").join(", ")
    == "1 north Math, 2 south Gym, 3 south Gym"
}

test "a teacher whose day was saved with two schools has to get to the second from their last class" {
  var state = wednesday()
  state.people.put("tom", Person { name: "Tom", role: :teacher })
  state.travel.put(("north", "south"), 31)
  apply(edit state, :moves, 690)
  now = Now { date: march(3), time: Time { minute: 690 } }
  (minute, expected) = each((690, some(cover.Refusal.no_time_to_travel)), (691, none))
  lesson = Lesson { ..changes.sues("south", minute), cover: none }
  expect cover.refusal(state, "tom", changes.slot(3, "ted"), lesson, now) == expected
}

test "a teacher's school at each bell is known on a day that an earlier release saved" {
  var state = wednesday()
  apply(edit state, :moves, 510)
  _ = state.days_so_far.update(("tom", march(3)), so_far => { so_far.postings = none })
  if each(false, true) { forget_sittings(edit state) }
  if each(false, true) { apply(edit state, :closes, 960) }
  so_far = state.days_so_far.get(("tom", march(3))) else panic("the day changed")
  expect school_at(so_far, Time { minute: 480 }) == "north"
  expect school_at(so_far, Time { minute: 540 }) != "north"
}

type HalfHours = Int where 12 <= it <= 28

test "however a day changes, it has every period, and just the teacher's own classes" (
  steps: [(HalfHours, Change); 4],
) {
  var state = wednesday()
  for (time, change) in steps.sorted_by(step => step.0) {
    apply(edit state, change, time * 30)
    day = sittings(state, "tom", march(3))
    expect Set.of(day.map(sitting => Int(sitting.period))) == Set.of([1, 2, 3])

    taught = day
      .filter(sitting => sitting.class is not none)
      .map(sitting => Stint { school: sitting.school, bell: sitting.bell })
    own = calendar.own_classes(state, "tom", march(3))
    expect taught.all(stint => own.has(stint)) and own.all(stint => taught.has(stint))
  }
}
