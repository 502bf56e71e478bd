// Who may cover a lesson. Every way of giving one to somebody goes through `book`.
import error
import time { Date }
import ./calendar
import ./day_history
import ./state {
  Absence, Bell, Cover, CoverKind, Lesson, Part, Person, Role, Slot, State, Timetable,
}
import ./stints { Stint }
import ./wall { Now }

pub type Refusal = not_eligible | unqualified | away | same_time | no_time_to_travel

fn Refusal.error(self) -> error.Error {
  match self {
    :not_eligible => error.conflict("this person can't cover there", code: "not_eligible")
    :unqualified => error.conflict("the class needs another credential", code: "unqualified")
    :away => error.conflict("this person is out then", code: "away")
    :same_time => error.conflict("that would be two rooms at once", code: "same_time")
    :no_time_to_travel => error.conflict("there's no time to travel", code: "no_time_to_travel")
  }
}

fn kind_of(person: Person) -> CoverKind? {
  if person.has_left { return none }
  match person.role {
    :substitute => :substitute
    :teacher => :colleague
    :office | :payroll | :principal => none
  }
}

spec fn holds(state: State, id: Str, slot: Slot) -> Bool {
  state.lessons.row(slot) is some(lesson) and lesson.cover is some(cover) and cover.person == id
}

// Someone can get between this lesson and each other one that they hold that day, at any school.
spec fn can_reach(state: State, id: Str, slot: Slot, lesson: Lesson) -> Bool {
  every other: Slot {
    if other != slot and other.date == slot.date and holds(state, id, other) {
      state.lessons.row(other) is some(held)
        and stints.are_apart(state.travel, lesson.stint(), held.stint())
    }
  }
}

// A substitute has the credential, and a teacher only covers at their own school. That's their last
// on the day, or the one that they had when the lesson began.
spec fn is_qualified(
  state: State,
  id: Str,
  person: Person,
  date: Date,
  lesson: Lesson,
  now: Now,
) -> Bool {
  worked_there = now.has_reached(date, lesson.bell.starts)
    and state.days_so_far.row((id, date)) is some(so_far)
    and day_history.school_at(so_far, lesson.bell.starts) == lesson.school

  works_there = any timetable: Timetable {
    calendar.is_in_force(state, id, date, timetable) and timetable.school == lesson.school
  }

  has_credential =
    lesson.needs is none or (lesson.needs is some(needed) and person.credentials.has(needed))
  not person.has_left
    and ((person.role is :teacher and (works_there or worked_there))
      or (person.role is :substitute and has_credential))
}

// Returns the role in which someone qualifies: the one that they had when the lesson began, if it
// has and that will do, or else their present one.
spec fn role_for(state: State, id: Str, date: Date, lesson: Lesson, now: Now) -> Role? {
  if now.has_reached(date, lesson.bell.starts)
      and state.former(id, date, lesson.bell.starts) is some(former)
      and is_qualified(state, id, former, date, lesson, now) {
    return former.role
  }

  present = try state.people.row(id)
  if is_qualified(state, id, present, date, lesson, now) { present.role } else { none }
}

spec fn can_reach_classes(state: State, id: Str, date: Date, lesson: Lesson) -> Bool {
  every own: Stint {
    if calendar.is_own_class(state, id, date, own) {
      stints.are_apart(state.travel, lesson.stint(), own)
    }
  }
}

// In that half of the day, they were reported out before the lesson ended, and hadn't come back
// before it began.
spec fn is_out(absence: Absence, bell: Bell) -> Bool {
  half: Part = if bell.starts.minute < 12 * 60 { :morning } else { :afternoon }
  since = if half is :morning { absence.morning_since } else { absence.afternoon_since }
  (absence.part is some(part)
      and (part is :whole or part == half)
      and since.minute < bell.ends.minute)
    or any spell in absence.spells {
      spell.half == half
        and spell.since.minute < bell.ends.minute
        and bell.starts.minute <= spell.until.minute
    }
}

spec fn can_cover(state: State, id: Str, slot: Slot, lesson: Lesson, now: Now) -> Bool {
  role_for(state, id, slot.date, lesson, now) is not none
    and not (state.absences.row((id, slot.date)) is some(absence) and is_out(absence, lesson.bell))
    and can_reach(state, id, slot, lesson)
    and can_reach_classes(state, id, slot.date, lesson)
}

pub fn held_by(state: State, id: Str, date: Date) -> List<(Slot, Lesson)> {
  state.lessons.all_with_key(it => it.cover, (id, date)).to_list()
}

fn refusal_for(clash: stints.Clash) -> Refusal {
  match clash {
    :same_time => :same_time
    :no_time_to_travel => :no_time_to_travel
  }
}

fn is_own_school(state: State, teacher: Str, date: Date, lesson: Lesson, now: Now) -> Bool {
  calendar.timetable_on(state, teacher, date)?.school == lesson.school
    or (now.has_reached(date, lesson.bell.starts)
      and state.days_so_far.get((teacher, date)) is some(so_far)
      and day_history.school_at(so_far, lesson.bell.starts) == lesson.school)
}

// Returns why that role and those credentials won't do for the lesson.
fn misfit(state: State, id: Str, person: Person, date: Date, lesson: Lesson, now: Now) -> Refusal? {
  claim (result is none) == is_qualified(state, id, person, date, lesson, now)

  match kind_of(person) else return :not_eligible {
    :substitute => if lesson.needs is some(needed) and not person.credentials.has(needed) {
      return :unqualified
    }
    :colleague => if not is_own_school(state, id, date, lesson, now) { return :not_eligible }
  }

  none
}

// Returns the details by which someone is judged and paid for a lesson.
fn judged_as(state: State, id: Str, date: Date, lesson: Lesson, now: Now) -> Person {
  claim role_for(state, id, date, lesson, now)
    == if is_qualified(state, id, result, date, lesson, now) { some(result.role) } else { none }

  if now.has_reached(date, lesson.bell.starts)
      and state.former(id, date, lesson.bell.starts) is some(former)
      and misfit(state, id, former, date, lesson, now) is none {
    return former
  }

  state.person(id)
}

// Returns why someone can't cover the lesson, whoever has it now.
pub fn refusal(state: State, id: Str, slot: Slot, lesson: Lesson, now: Now) -> Refusal? {
  claim (result is none) == can_cover(state, id, slot, lesson, now)

  person = judged_as(state, id, slot.date, lesson, now)
  if misfit(state, id, person, slot.date, lesson, now) is some(reason) { return reason }
  if state.absences.get((id, slot.date)) is some(absence) and absence.includes(lesson.bell) {
    return :away
  }

  for own in calendar.own_classes(state, id, slot.date) {
    if stints.clash(state.travel, lesson.stint(), own) is some(clash) { return refusal_for(clash) }
  }

  for (other, held) in held_by(state, id, slot.date) {
    if other == slot { continue }
    if stints.clash(state.travel, lesson.stint(), held.stint()) is some(clash) {
      return refusal_for(clash)
    }
  }

  none
}

// Whether whoever has the lesson, if anyone does, can cover it.
pub fn is_sound(state: State, slot: Slot, lesson: Lesson, now: Now) -> Bool {
  claim if lesson.cover is some(given) {
    role: Role = if given.kind is :substitute { :substitute } else { :teacher }
    result
      == (can_cover(state, given.person, slot, lesson, now)
        and role_for(state, given.person, slot.date, lesson, now) == role)
  } else {
    result
  }

  cover = lesson.cover else return true
  kind_of(judged_as(state, cover.person, slot.date, lesson, now)) == cover.kind
    and refusal(state, cover.person, slot, lesson, now) is none
}

pub fn taken() -> error.Error { error.conflict("somebody has that already", code: "taken") }

pub fn book(edit state: State, id: Str, slot: Slot, now: Now) {
  // It never takes a lesson from someone else, or touches another.
  claim if succeeds {
    (old state).lessons.row(slot) is some(was) and was.cover is none and holds(state, id, slot)
  }

  claim state.lessons.differs_only_at((old state).lessons, slot)
  claim if succeeds {
    state.lessons.row(slot) is some(booked) and can_cover(state, id, slot, booked, now)
  }

  // The lesson isn't altered to make it fit, and the person's role decides how it's paid.
  claim if succeeds and (old state).lessons.row(slot) is some(was) {
    is_teacher = role_for(old state, id, slot.date, was, now) == :teacher
    kind: CoverKind = if is_teacher { :colleague } else { :substitute }
    state.lessons.row(slot) == Lesson { ..was, cover: Cover { person: id, kind } }
  }

  // A booking that fits is accepted.
  claim if (old state).lessons.row(slot) is some(open)
      and open.cover is none
      and can_cover(old state, id, slot, open, now) {
    succeeds
  }

  lesson = error.found(state.lessons.get(slot))
  if lesson.cover is not none { fail taken() }
  if refusal(state, id, slot, lesson, now) is some(reason) { fail reason.error() }
  kind = kind_of(judged_as(state, id, slot.date, lesson, now))
    else panic("someone who wasn't refused is eligible")
  state.lessons.put(slot, Lesson { ..lesson, cover: Cover { person: id, kind } })
}

pub fn release(edit state: State, slot: Slot) {
  _ = state.lessons.update(slot, lesson => { lesson.cover = none })
}

// Returns the lessons that someone holds and that haven't begun.
pub fn upcoming(state: State, id: Str, now: Now) -> List<(Slot, Lesson)> {
  held = state.lessons.all_by(it => it.cover).under(id).from((id, now.date)).to_list()
  held.filter(((slot, lesson)) => not now.has_reached(slot.date, lesson.bell.starts))
}

// Returns each of someone's lessons today that keeps them from a class of their own that isn't
// over, with that class.
pub fn own_clashes(state: State, id: Str, now: Now) -> List<(Slot, Stint)> {
  held = held_by(state, id, now.date)
  calendar.own_classes(state, id, now.date)
    .filter(own => not now.has_reached(now.date, own.bell.ends))
    .flat_map(own => held.filter_map(((slot, lesson)) => {
      if stints.clash(state.travel, lesson.stint(), own) is none { none } else { (slot, own) }
    }))
}

// Returns everyone who holds a lesson at the school, today or later.
pub fn people_at(state: State, school: Str, now: Now) -> Set<Text> {
  lessons = state.lessons.all_by(it => it.school).under(school).from((school, now.date)).values()
  Set.of(lessons.filter_map(lesson => lesson.cover?.person))
}

// Returns that date's covered lessons that haven't begun.
pub fn upcoming_on(state: State, date: Date, now: Now) -> List<(Slot, Lesson)> {
  state.schools.all()
    .keys()
    .flat_map(school => state.lessons.all_with_key(it => it.school, (school, date)).to_list())
    .filter(
      ((_, lesson)) => lesson.cover is not none and not now.has_reached(date, lesson.bell.starts)
    )
}

// Puts back on the board whatever these people can no longer cover. Call it after changing anything
// that `refusal` reads.
pub fn release_unsound(edit state: State, people: Set<Text>, now: Now) {
  for id in people {
    release_unsound_among(edit state, upcoming(state, id, now), now)
  }
}

// Of two lessons that clash, their cover keeps the earlier.
pub fn release_unsound_among(edit state: State, held: [(Slot, Lesson)], now: Now) {
  in_doubt = held.filter(((slot, lesson)) => not is_sound(state, slot, lesson, now))
  for (slot, _) in in_doubt { release(edit state, slot) }

  // Some may only have clashed with a lesson that has to go.
  for (slot, lesson) in in_doubt.sorted_by(((_, each)) => each.bell.starts.minute) {
    if is_sound(state, slot, lesson, now) { state.lessons.put(slot, lesson) }
  }
}
