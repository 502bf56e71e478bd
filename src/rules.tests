// These tests break each rule on purpose. The routes never do, so nothing else would notice if a
// rule were weakened or removed.
import ./changes { broken_at, broken_by, district, empty_district, hour_from, march, slot, sues }
import ./day_history
import ./state { Absence, Class, Correction, District, UnusedCode, Person, School, Timetable }

test "nobody is given, or left with, a lesson that they can't cover" {
  expect broken_by(state => state.lessons.put(slot(4, "tia"), sues("south", 630))) == ""
  for lesson in [
    sues("south", 629),
    sues("north", 630),
    Lesson { ..sues("south", 700), needs: "art" },
  ] {
    expect broken_by(state => state.lessons.put(slot(4, "tia"), lesson)).contains("only given")
  }

  own_class = Timetable {
    school: "north",
    classes: [Class { weekday: 4, period: 1, name: "A", room: "2" }],
  }

  expect broken_by(state => state.timetables.put(("sue", march(4)), own_class))
    .contains("no longer")
  expect broken_by(state => state.travel.put(("north", "south"), 31)).contains("no longer")
  expect broken_by(state => state.absences.put(("sue", march(4)), Absence { part: :whole }))
    .contains("no longer")
  expect broken_by(state => state.people.put("sue", Person { name: "Sue", role: :substitute }))
    .contains("no longer")
}

test "nobody keeps a lesson that clashes with classes of their own that are back on" {
  var before = district()
  class = Class { weekday: 4, period: 1, name: "A", room: "2" }
  before.timetables.put(("sue", march(4)), Timetable { school: "north", classes: [class] })
  before.closures.put(
    march(4),
    each(Closure { whole_district: true }, Closure { schools: ["north"] }),
  )
  expect broken_at(before, 0h, state => state.closures.remove(march(4))).contains("no longer")
}

// It's noon on March 4 in UTC, and 07:00 in New York.
test "nobody keeps a lesson that they can't cover, and that a new time zone makes a future one" {
  var before = district()
  before.people.put("sue", Person { name: "Sue", role: :substitute })
  (time_zone, is_ahead) = each(("America/New_York", true), ("Europe/Paris", false))
  rule = broken_at(before, 36h, state => { state.district = District { time_zone } })
  expect if is_ahead { rule.contains("no longer") } else { rule == "" }
}

// The rule before this one refuses the same lessons, so this calls its check directly.
test "the second check on a lesson agrees with the first" {
  lesson = sues(each("north", "south", "east"), each(420, 421, 539, 540, 541, 569, 629, 630))
  (state, extra) = (district(), slot(4, "tia"))
  now = state.now(march(3).start_of_day())
  expect is_possible_day(state, extra, lesson) == cover.is_sound(state, extra, lesson, now)
  expect is_possible_day(state, slot(4), sues("north", 480))
}

test "a class that has begun isn't undone, and one that's over isn't added" {
  var before = empty_district()
  before.schools.put("north", School { name: "A", periods: [hour_from(480)] })
  free = Timetable { school: "north", classes: [] }
  busy = Timetable { ..free, classes: [Class { weekday: 3, period: 1, name: "A", room: "2" }] }
  before.timetables.put(("tia", march(1)), busy)
  (closed, later) =
    (Closure { whole_district: true }, School { name: "A", periods: [hour_from(600)] })

  for (time_of_day, is_past) in [(7h + 59m, false), (8h, true)] {
    broken = [
      broken_at(before, time_of_day, state => state.timetables.put(("tia", march(3)), free)),
      broken_at(before, time_of_day + 1h, state => state.timetables.put(("ted", march(3)), busy)),
      broken_at(before, time_of_day, state => state.closures.put(march(3), closed)),
      broken_at(before, time_of_day, state => {
        day_history.keep_old_bells(edit state, "north", march(3))
        state.schools.put("north", later)
      }),
    ]

    for rule in broken {
      expect if is_past { rule.contains("past classes") } else { rule == "" }
    }
  }

  for rule in [
    broken_at(before, 0h, state => state.timetables.put(("tia", march(2)), free)),
    broken_at(before, 0h, state => state.closures.put(march(2), closed)),
    broken_at(before, 0h, state => state.old_closures.put(march(2), closed)),
    broken_at(before, 0h, state => state.schools.put("north", later)),
  ] {
    expect rule.contains("past classes")
  }
}

test "an absence can't be removed or cut back once its class has begun" {
  var before = district()
  before.absences.put(("tom", march(3)), Absence { part: :whole })
  before.lessons.put(slot(3), sues("north", 480))
  left = each(none, some(Absence { part: :afternoon }))
  for (time_of_day, is_missed) in [(7h + 59m, false), (8h, true), (48h, true)] {
    rule = broken_at(before, time_of_day, state => match left {
      some(absence) => state.absences.put(("tom", march(3)), absence)
      none => state.absences.remove(("tom", march(3)))
    })

    expect if is_missed { rule.contains("have missed") } else { rule == "" }
  }
}

test "nobody outside the office is left with a code of their making" {
  var before = district()
  olga = Person { name: "Olga", role: :office }
  before.people.put("olga", olga)
  expect broken_at(before, 0h, state => state.codes.put("ned", UnusedCode { maker: "olga" })) == ""
  expect broken_at(before, 0h, state => state.codes.put("ned", UnusedCode { maker: "sue" }))
    .contains("maker")

  before.codes.put("ned", UnusedCode { maker: "olga" })
  changed = each(Person { ..olga, has_left: true }, Person { ..olga, role: :payroll })
  expect broken_at(before, 0h, state => state.people.put("olga", changed)).contains("maker")
}

test "a late absence adds no class that the teacher didn't have, and no time that they covered" {
  var before = district()
  before.lessons.put(slot(3), sues("north", 480))
  class = Class { weekday: 3, period: 1, name: "A", room: "2" }
  before.timetables.put(("tia", march(1)), Timetable { school: "north", classes: [class] })
  (teacher, minute, is_refused) = each(("tia", 480, false), ("tia", 490, true), ("sue", 0, true))
  rule = broken_at(before, 20h, state => {
    state.absences.put((teacher, march(3)), Absence { part: :morning })
    if teacher == "tia" {
      state.lessons.put(slot(3, teacher), Lesson { ..sues("north", minute), cover: none })
    }

    state.corrections.put("1", Correction { ..changes.late_entry(3), teacher })
  })

  expect if is_refused { rule.contains("late absence") } else { rule == "" }
}
