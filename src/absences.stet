// Reporting that a teacher is out, and that they're back.
import error
import json { Json }
import time { Date }
import server/http { Request, Response, SignedIn }
import server/verbs { Verbs }
import ./access
import ./calendar
import ./cover
import ./dates { Range }
import ./lessons
import ./replies { LessonReply }
import ./state { database, Absence, Part, State }
import ./wall { midnight, Time }

pub fn add_routes(edit router: http.Router<Text>) {
  router.read("GET /teachers/:id/absences", list)
  router.write("POST /teachers/:id/absences", report)
  router.write("DELETE /teachers/:id/absences", cancel)
}

data NewAbsence is Json { from: Date, through: Date?, part: Part = :whole }
data Return is http.Query { from: Date, through: Date?, part: Part = :whole }

data AbsenceReply is Json { date: Date, part: Part, lessons: List<LessonReply> }
data AbsencesReply is Json { absences: List<AbsenceReply> }

fn reply(state: State, teacher: Str, days: [Date]) -> AbsencesReply {
  absences = days.filter_map(date => {
    absence = try state.absences.get((teacher, date))
    missed = replies.lesson_list(state, lessons.of_absence(state, date, teacher))
    AbsenceReply { date, part: absence.part, lessons: missed }
  })

  AbsencesReply { absences }
}

// Returns the weekdays of the range, if the caller may deal with the teacher's absence on them all.
fn permitted_days(
  state: State,
  caller: SignedIn<Text>,
  teacher: Str,
  from: Date,
  through: Date?,
) -> List<Date> {
  days = dates.weekdays(from, through)
  error.check(not days.is_empty(), "there's no school at weekends")
  for date in days {
    access.permit_for_teacher(
      state,
      caller,
      teacher,
      calendar.timetable_on(state, teacher, date)?.school,
    )
  }

  _ = error.found(state.people.get(teacher))
  days
}

fn list(caller: SignedIn<Text>, request: Request, id: Str, range: Range) -> AbsencesReply {
  database.read(request, state => {
    reply(state, id, permitted_days(state, caller, id, range.from, range.through))
  })
}

// Adds to what was reported before, so a morning and then an afternoon make a whole day.
fn added(earlier: Absence?, part: Part, since: Time) -> Absence {
  absence = earlier else return Absence { part, morning_since: since, afternoon_since: since }
  if absence.part is :whole or absence.part == part { return absence }
  if absence.part is :morning {
    Absence { ..absence, part: :whole, afternoon_since: since }
  } else {
    Absence { ..absence, part: :whole, morning_since: since }
  }
}

fn report(caller: SignedIn<Text>, request: Request, id: Str, new: NewAbsence) -> Response {
  database.write(request, caller, (state, tx) => {
    days = permitted_days(state, caller, id, new.from, new.through)
    now = state.now(tx.now)
    for date in days {
      dates.check_upcoming(date, now)
      if calendar.timetable_on(state, id, date) is none {
        fail error.conflict("this person has no timetable then", code: "no_timetable")
      }

      since = if date == now.date { now.time } else { midnight }
      state.absences.put((id, date), added(state.absences.get((id, date)), new.part, since))
      lessons.plan(edit state, date, id, now)
    }

    cover.release_unsound(edit state, Set.of([Text(id)]), now)
    http.json_of(201, reply(state, id, days))
  })
}

// The part of the day that a teacher is still out for.
table still_out(away: Part, back: Part) -> Part? {
  :whole or :afternoon | :morning   => :afternoon
  :whole or :morning   | :afternoon => :morning
  _                    | _          => none
}

fn cancel(caller: SignedIn<Text>, request: Request, id: Str, back: Return) -> Response {
  database.write(request, caller, (state, tx) => {
    days = permitted_days(state, caller, id, back.from, back.through)
    now = state.now(tx.now)
    for date in days {
      dates.check_upcoming(date, now)
      absence = state.absences.get((id, date)) else continue
      match still_out(absence.part, back.part) {
        some(part) => state.absences.put((id, date), Absence { ..absence, part })
        none => state.absences.remove((id, date))
      }

      lessons.plan(edit state, date, id, now)
    }

    http.json_of(200, reply(state, id, days))
  })
}
