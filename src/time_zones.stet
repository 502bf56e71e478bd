// What's saved has the district's time of each change, and a new time zone can turn that clock
// back. Whatever then seems to have been entered in the future counts as entered at that moment, so
// this module caps each saved time at the new clock.
import time { Date }
import ./calendar { Meeting }
import ./cover
import ./day_history
import ./lessons
import ./state { Absence, Bell, Former, Label, Spell, State }
import ./wall { Now }

// Returns the days that an earlier clock may have reached, apart from any that it let a run pay. No
// two zones are more than 26 hours apart.
pub fn days_reached(state: State, now: Now) -> List<Date> {
  last = now.date.plus_days(2) else panic("it's before the year 9999")
  now.date.through(last).filter(date => not state.is_paid(date))
}

// Call this once the zone has changed, with the new time.
pub fn follow_clock(edit state: State, now: Now) {
  cap_changes_to_people(edit state, now)
  days = days_reached(state, now)
  first = days.first() else return
  for teacher in calendar.teachers_from(state, none, first) {
    for date in days { cap_day_so_far(edit state, teacher, date, now) }
  }

  for school in state.schools.all().keys() { bring_bells_forward(edit state, school, first, now) }

  for date in days {
    bring_closure_forward(edit state, date, now)
    cap_absences(edit state, date, now)
    cover.release_unsound_among(edit state, cover.upcoming_on(state, date, now), now)
  }
}

// A change to someone that was made later than `now` counts as made now.
fn cap_changes_to_people(edit state: State, now: Now) {
  for (id, history) in state.histories.all().to_list() {
    if history.all(former => now.has_reached(former.until.date, former.until.time)) { continue }
    state.histories.put(id, history.map(former => {
      has_come = now.has_reached(former.until.date, former.until.time)
      if has_come { former } else { Former { ..former, until: now } }
    }))
  }
}

// A change to the teacher's day that was made later than `now` counts as made now.
fn cap_day_so_far(edit state: State, teacher: Str, date: Date, now: Now) {
  // Every class that isn't over counts, whenever it was entered.
  claim every meeting: Meeting {
    if calendar.is_meeting(state, teacher, date, meeting)
        and not now.has_reached(date, meeting.bell.ends) {
      calendar.is_own_class(state, teacher, date, meeting.stint())
    }
  }

  var so_far = state.days_so_far.get((teacher, date)) else return
  if date > now.date { return state.days_so_far.remove((teacher, date)) }
  so_far.until = now.cap(date, so_far.until)
  so_far.classes.retain(own => now.has_reached(date, own.bell.starts))
  if edit so_far.sittings is some(saved) {
    saved.retain(sitting => now.has_reached(date, sitting.bell.starts))
  }

  if edit so_far.postings is some(saved) {
    for edit posting in saved { posting.until = now.cap(date, posting.until) }
  }

  state.days_so_far.put((teacher, date), so_far)
}

// A school's bells may have been changed on a day after `first`, which isn't over. They then apply
// from that day, unless they drop a period that's still taught.
fn bring_bells_forward(edit state: State, school: Label, first: Date, now: Now) {
  kept = state.old_bells.all().under(school).from((school, first)).keys()
  if kept.is_empty() or calendar.drops_period(state, school, state.school(school).periods, first) {
    return
  }

  if first == now.date {
    for teacher in calendar.teachers_from(state, school, first) {
      day_history.keep_day_so_far(edit state, teacher, now)
    }
  }

  day_history.keep_old_bells(edit state, school, first)
  for key in kept { state.old_bells.remove(key) }
}

// A closure that was entered late may be for a day that isn't over. It then applies as any other
// does.
fn bring_closure_forward(edit state: State, date: Date, now: Now) {
  if not state.old_closures.has(date) { return }
  if date == now.date {
    for teacher in calendar.teachers_from(state, none, date) {
      day_history.keep_day_so_far(edit state, teacher, now)
    }
  }

  state.old_closures.remove(date)
}

// A report or a return that was made later than `now` counts as made now. `begun` has the bells of
// the lessons that have begun.
fn capped_absence(absence: Absence, date: Date, begun: [Bell], now: Now) -> Absence? {
  // The teacher is out for whatever is left of the halves that are reported.
  claim every bell: Bell {
    if absence.part?.includes(bell) == true and not now.has_reached(date, bell.ends) {
      result?.includes(bell) == true
    }
  }

  // It never removes a late absence.
  claim every spell in absence.spells {
    if spell.is_late { result is some(left) and left.spells.has(spell) }
  }

  spells = absence.spells.filter_map(spell => {
    if spell.is_late { return spell }
    if not begun.any(bell => bell.half() == spell.half) { return none }
    Spell { ..spell, since: now.cap(date, spell.since), until: now.cap(date, spell.until) }
  })

  if absence.part is none and spells.is_empty() { return none }
  Absence {
    ..absence,
    morning_since: now.cap(date, absence.morning_since),
    afternoon_since: now.cap(date, absence.afternoon_since),
    spells,
  }
}

// Brings that date's absences and lessons into line with the new clock.
fn cap_absences(edit state: State, date: Date, now: Now) {
  for ((teacher, _), absence) in state.absences.all_with_key(it => it.date, date).to_list() {
    match capped_absence(absence, date, lessons.begun_bells(state, date, teacher, now), now) {
      some(left) => state.absences.put((teacher, date), left)
      none => state.absences.remove((teacher, date))
    }

    lessons.plan(edit state, date, teacher, now)
  }
}
