// The rules that every change has to pass, whichever route or job makes it. If one is broken,
// nothing is saved. pay_rules.stet has those about pay.
import time { Date }
import server/saved_state { Tx }
import server/store
import ./calendar
import ./cover
import ./lessons
import ./state { Absence, Closure, Correction, Label, Lesson, Slot, State }
import ./time_zones
import ./wall { Now }

pub fn check(before: State, after: State, edit tx: Tx) {
  State { people, codes, lessons, .. } = after

  // Statements name people long after they have left.
  people_stay = people.all_changes(before.people, (_, _, person) => person is not none)
  tx.guard_rule("nobody is deleted", people_stay)

  have_makers = codes.all_new_values(
    before.codes,
    code => code.maker,
    id => people.get(id)?.is_in_office() == true,
  )
    and people.all_changes(before.people, (id, _, person) => {
      person?.is_in_office() == true or codes.count_by(it => it.maker, id) == 0
    })

  tx.guard_rule("an unused code's maker is in the office", have_makers)

  // There are no lessons or timetables until the district has a clock.
  now = after.clock(tx.now) else return
  is_sound = lessons.all_changes(before.lessons, (slot, _, new) => {
    cover.is_sound(after, slot, new else return true, now)
  })

  tx.guard_rule("a lesson is only given to someone who can cover it", is_sound)

  is_possible = lessons.all_changes(before.lessons, (slot, _, new) => {
    is_possible_day(after, slot, new else return true)
  })

  tx.guard_rule("nobody has lessons that they can't get between", is_possible)

  tx.guard_rule("a teacher's past classes stay as they were", keeps_past(before, after, now))

  stay_listed = after.absences.all_changes(before.absences, ((teacher, date), was, left) => {
    keeps_missed_classes(before, teacher, date, was else return true, left, now)
  })

  tx.guard_rule("a teacher stays out for a class that they have missed", stay_listed)

  late = new_corrections(before, after).filter(each => each.kind is :late_absence)
  tx.guard_rule(
    "a late absence has only classes that the teacher had, and no time that they covered",
    late.all(each => fits_day(before, after, each.teacher else return false, each.date)),
  )

  is_new_zone = before.district?.time_zone != after.district?.time_zone
  affected = affected_people(before, after, now)
  stays_sound = if is_new_zone {
    time_zones.days_reached(after, now)
      .all(date => are_sound(after, cover.upcoming_on(after, date, now), now))
  } else {
    affected.all(id => are_sound(after, cover.upcoming(after, id, now), now))
  }

  tx.guard_rule("nobody keeps a lesson that they can no longer cover", stays_sound)

  // A lesson that has begun can't be released, so it's the change that gives way. A new time zone
  // never does, and a clash that it leaves doesn't hold up later changes.
  tx.guard_rule(
    "nobody is called away from a lesson to a class of their own",
    is_new_zone or affected.all(id => {
      cover.own_clashes(after, id, now).all(clash => cover.own_clashes(before, id, now).has(clash))
    }),
    message: "That gives someone a class that clashes with one that they're covering today.",
  )
}

fn are_sound(state: State, held: [(Slot, Lesson)], now: Now) -> Bool {
  held.all(((slot, lesson)) => cover.is_sound(state, slot, lesson, now))
}

// Whether the lesson's cover can get to it from their other lessons that day, and on to the rest.
// It shares no code with cover.stet or stints.stet, so that one mistake can't get past both.
fn is_possible_day(state: State, slot: Slot, lesson: Lesson) -> Bool {
  given = lesson.cover else return true
  for row in state.lessons.all_with_key(it => it.cover, (given.person, slot.date)) {
    if row.key() == slot { continue }
    other = row.value()
    is_later = other.bell.starts.minute > lesson.bell.starts.minute
    way = if is_later { (lesson.school, other.school) } else { (other.school, lesson.school) }
    minutes = if way.0 == way.1 { 0 } else { state.travel.get(way) else return false }
    leaves = min(lesson.bell.ends.minute, other.bell.ends.minute)
    if leaves + minutes > max(lesson.bell.starts.minute, other.bell.starts.minute) { return false }
  }

  true
}

// Cover is recorded and paid afterward, and both depend on where teachers were at the time.
fn keeps_past(before: State, after: State, now: Now) -> Bool {
  var teachers = Set<Text>()
  for (teacher, from) in changed_keys(before.timetables, after.timetables) {
    if from < now.date { return false }
    teachers.add(teacher)
  }

  closed = changed_keys(before.closures, after.closures)
  for date in closed + changed_keys(before.old_closures, after.old_closures) {
    if date < now.date and calendar.closure_on(after, date) != calendar.closure_on(before, date) {
      return false
    }

    if date == now.date { teachers.add_all(calendar.teachers_from(after, none, date)) }
  }

  yesterday = now.date.plus_days(-1) else panic("it's after the year 0")
  for school in changed_keys(before.schools, after.schools) {
    if not before.schools.has(school) { continue }
    rung = calendar.bells_on(before, school, yesterday)
    if calendar.bells_on(after, school, yesterday) != rung { return false }
    teachers.add_all(calendar.teachers_from(after, school, now.date))
  }

  teachers.all(teacher => {
    were = calendar.own_classes(before, teacher, now.date)
    are = calendar.own_classes(after, teacher, now.date)
    were.all(own => are.has(own) or not now.has_reached(now.date, own.bell.starts))
      and are.all(own => were.has(own) or not now.has_reached(now.date, own.bell.ends))
  })
}

fn keeps_missed_classes(
  before: State,
  teacher: Str,
  date: Date,
  was: Absence,
  left: Absence?,
  now: Now,
) -> Bool {
  date > now.date or lessons.of_absence(before, date, teacher).all(((_, lesson)) => {
    is_missed = was.includes(lesson.bell) and now.has_reached(date, lesson.bell.starts)
    not is_missed or left?.includes(lesson.bell) == true
  })
}

fn fits_day(before: State, after: State, teacher: Str, date: Date) -> Bool {
  own = calendar.own_classes(before, teacher, date)
  (was, is_now) = (before.absences.get((teacher, date)), after.absences.get((teacher, date)))
  lessons.of_absence(after, date, teacher)
      .all(((slot, lesson)) => { before.lessons.has(slot) or own.has(lesson.stint()) })
    and cover.held_by(after, teacher, date).all(((_, lesson)) => {
      is_now?.includes(lesson.bell) != true or was?.includes(lesson.bell) == true
    })
}

pub fn new_corrections(before: State, after: State) -> List<Correction> {
  changed_keys(before.corrections, after.corrections).filter_map(id => after.corrections.get(id))
}

// Returns those whose lessons a change may have made impossible, without touching the lessons.
fn affected_people(before: State, after: State, now: Now) -> Set<Text> {
  var people = Set<Text>()
  people.extend(changed_keys(before.people, after.people))
  for (teacher, _) in changed_keys(before.timetables, after.timetables) { people.add(teacher) }
  for (teacher, _) in changed_keys(before.absences, after.absences) { people.add(teacher) }
  for (school, _) in changed_keys(before.travel, after.travel) {
    people.add_all(cover.people_at(after, school, now))
  }

  for school in opened_schools(before, after) {
    people.add_all(calendar.teachers_from(after, school, now.date))
  }

  for school in changed_keys(before.schools, after.schools) {
    for (teacher, _) in after.timetables.all_with_key(it => it.school, school).keys() {
      people.add(teacher)
    }
  }

  people
}

// Returns the schools that are no longer closed on some day. None stands for the whole district.
fn opened_schools(before: State, after: State) -> List<Label?> {
  var opened = List<Label?>()
  for date in changed_keys(before.closures, after.closures) {
    was = before.closures.get(date) else continue
    left = after.closures.get(date) else Closure {}
    if was.whole_district and not left.whole_district { _ = opened.push_unique(none) }
    for school in was.schools {
      if not left.schools.has(school) { _ = opened.push_unique(school) }
    }
  }

  opened
}

pub fn changed_keys<K: store.SavedKey, V: Copy + Owned + Equal, By: store.Indexes<K, V>>(
  before: store.Table<K, V, store.InMemory, By>,
  after: store.Table<K, V, store.InMemory, By>,
) -> List<K> {
  var keys = List<K>()
  _ = after.all_changes(before, (key, _, _) => {
    keys.push(key)
    true
  })

  keys
}
