// Reporting that a teacher is out, and that they're back.
import error
import json { Json }
import time { Date }
import server/http { Request, Response, SignedIn }
import server/verbs { Verbs }
import ./access
import ./calendar
import ./cover
import ./dates { Range }
import ./lessons
import ./replies { LessonReply }
import ./state { database, Absence, Bell, Part, Spell, State }
import ./wall { midnight, Now, Time }

pub fn add_routes(edit router: http.Router<Text>) {
  router.read("GET /teachers/:id/absences", list)
  router.write("POST /teachers/:id/absences", report)
  router.write("DELETE /teachers/:id/absences", cancel)
}

data NewAbsence is Json { from: Date, through: Date?, part: Part = :whole }
data Return is http.Query { from: Date, through: Date?, part: Part = :whole }

pub data AbsenceReply is Json { date: Date, part: Part, lessons: List<LessonReply> }
pub data AbsencesReply is Json { absences: List<AbsenceReply> }

fn joined(earlier: Part?, part: Part) -> Part {
  if earlier is none or earlier == part { part } else { :whole }
}

// The halves that the teacher is out for, or has a spell in.
fn listed_part(absence: Absence) -> Part {
  var part = absence.part
  for spell in absence.spells { part = joined(part, spell.half) }
  part else panic("an absence with nothing in it is removed")
}

pub fn reply(state: State, teacher: Str, days: [Date]) -> AbsencesReply {
  absences = days.filter_map(date => {
    absence = try state.absences.get((teacher, date))
    missed = replies.lesson_list(state, lessons.of_absence(state, date, teacher))
    AbsenceReply { date, part: listed_part(absence), lessons: missed }
  })

  AbsencesReply { absences }
}

// Returns the weekdays of the range, if the caller may deal with the teacher's absence on them all.
fn permitted_days(
  state: State,
  caller: SignedIn<Text>,
  teacher: Str,
  from: Date,
  through: Date?,
) -> List<Date> {
  days = dates.weekdays(from, through)
  error.check(not days.is_empty(), "there's no school at weekends")
  for date in days {
    access.permit_for_teacher(
      state,
      caller,
      teacher,
      calendar.timetable_on(state, teacher, date)?.school,
    )
  }

  _ = error.found(state.people.get(teacher))
  days
}

fn list(caller: SignedIn<Text>, request: Request, id: Str, range: Range) -> AbsencesReply {
  database.read(request, state => {
    reply(state, id, permitted_days(state, caller, id, range.from, range.through))
  })
}

// Adds to what was reported before, so a morning and then an afternoon make a whole day.
fn added(earlier: Absence?, part: Part, since: Time) -> Absence {
  // It drops no period, and adds none that's over.
  claim every bell: Bell {
    if earlier?.includes(bell) == true {
      result.includes(bell)
    } else if result.includes(bell) {
      part.includes(bell) and since.minute < bell.ends.minute
    } else {
      true
    }
  }

  var absence = earlier else Absence { part: none }
  if absence.part is not some(:whole | :morning) { absence.morning_since = since }
  if absence.part is not some(:whole | :afternoon) { absence.afternoon_since = since }
  absence.part = joined(absence.part, part)
  absence
}

pub fn no_timetable() -> error.Error {
  error.conflict("this person has no timetable then", code: "no_timetable")
}

fn report(caller: SignedIn<Text>, request: Request, id: Str, new: NewAbsence) -> Response {
  database.write(request, caller, (state, tx) => {
    days = permitted_days(state, caller, id, new.from, new.through)
    now = state.now(tx.now)
    for date in days {
      dates.check_upcoming(date, now)
      if calendar.timetable_on(state, id, date) is none { fail no_timetable() }

      since = if date == now.date { now.time } else { midnight }
      state.absences.put((id, date), added(state.absences.get((id, date)), new.part, since))
      lessons.plan(edit state, date, id, now)
    }

    cover.release_unsound(edit state, Set.of([Text(id)]), now)
    http.json_of(201, reply(state, id, days))
  })
}

// The part of the day that a teacher is still out for.
table still_out(away: Part, back: Part) -> Part? {
  :whole or :afternoon | :morning   => :afternoon
  :whole or :morning   | :afternoon => :morning
  _                    | _          => none
}

// `begun` has the bells of the lessons that have begun. Their halves are only ended, and any other
// goes altogether.
fn taken_back(absence: Absence, back: Part, begun: [Bell], until: Time) -> Absence? {
  // The teacher stays out for the other half, and for what has begun of one in which they missed a
  // class.
  claim every bell: Bell {
    is_past =
      bell.starts.minute <= until.minute and begun.any(missed => missed.half() == bell.half())
    if absence.includes(bell) and (is_past or not back.includes(bell)) {
      result?.includes(bell) == true
    }
  }

  // It never removes a late absence.
  claim every spell in absence.spells { result is some(left) and left.spells.has(spell) }

  // They're out for nothing more than before, and are back for whatever begins later.
  claim every bell: Bell {
    is_later = back.includes(bell)
      and until.minute < bell.starts.minute
      and absence.spells.all(spell => spell.until.minute < bell.starts.minute)
    if result?.includes(bell) == true { absence.includes(bell) and not is_later }
  }

  away = absence.part else return absence
  halves = [Part.morning, :afternoon].filter(half => {
    begun.any(bell => bell.half() == half and away.includes(bell) and back.includes(bell))
  })

  var left = Absence { ..absence, part: still_out(away, back) }
  for half in halves {
    _ = left.spells.push_unique(Spell { half, since: absence.since(half), until })
  }

  if left.part is none and left.spells.is_empty() { none } else { left }
}

// Returns what's left of the teacher's absence if they take back that part now.
pub fn left_after(state: State, teacher: Str, date: Date, back: Part, now: Now) -> Absence? {
  absence = try state.absences.get((teacher, date))
  taken_back(absence, back, lessons.begun_bells(state, date, teacher, now), now.time)
}

fn cancel(caller: SignedIn<Text>, request: Request, id: Str, back: Return) -> Response {
  database.write(request, caller, (state, tx) => {
    days = permitted_days(state, caller, id, back.from, back.through)
    now = state.now(tx.now)
    for date in days {
      dates.check_upcoming(date, now)
      if not state.absences.has((id, date)) { continue }
      match left_after(state, id, date, back.part, now) {
        some(left) => state.absences.put((id, date), left)
        none => state.absences.remove((id, date))
      }

      lessons.plan(edit state, date, id, now)
    }

    http.json_of(200, reply(state, id, days))
  })
}
