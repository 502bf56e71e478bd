// Entering afterward that a teacher was out, so that whoever stood in can be recorded and paid.
// It's a correction, so it goes on the trail, and it can't be taken back.
import error
import json { Json }
import time { Date }
import server/http { Request, Response, SignedIn }
import server/verbs { Verbs }
import ./absences
import ./access
import ./corrections
import ./cover
import ./day_history
import ./lessons
import ./state { database, Absence, Bell, Note, Period, Sitting, Spell, State }
import ./wall { Now, Time }

pub fn add_routes(edit router: http.Router<Text>) {
  router.write("POST /teachers/:id/late-absences", report)
}

data LateAbsence is Json { date: Date, periods: List<Period>?, note: Note }

// Returns the periods of the teacher's day that are at the caller's school.
fn permitted_sittings(state: State, caller: SignedIn<Text>, id: Str, date: Date) -> List<Sitting> {
  viewer = access.viewer(state, caller)
  day = day_history.sittings(state, id, date).filter(sitting => viewer.runs(sitting.school))
  if not day.is_empty() { return day }
  access.permit_at_school(state, caller, none)
  _ = error.found(state.people.get(id))
  fail absences.no_timetable()
}

// Without `periods`, it's all that have begun.
fn chosen(day: [Sitting], late: LateAbsence, now: Now) -> List<Sitting> {
  begun = day.filter(sitting => now.has_reached(late.date, sitting.bell.starts))
  numbers = begun.map(sitting => sitting.period)
  periods = late.periods else numbers
  error.check(not periods.is_empty(), "it needs a period that has begun")
  error.check(periods.all(period => numbers.has(period)), "the school hasn't begun such a period")
  begun.filter(sitting => periods.has(sitting.period))
}

fn was_covering(state: State, teacher: Str, date: Date, sitting: Sitting) -> Bool {
  cover.held_by(state, teacher, date).any(((slot, lesson)) => {
    lesson.bell.overlaps(sitting.bell)
      or (lesson.school == sitting.school and slot.period == sitting.period)
  })
}

fn with_missed(earlier: Absence?, missed: Bell) -> Absence {
  // The teacher is out for that period, and for no other time that they weren't before.
  claim result.includes(missed)
  claim every bell: Bell {
    result.includes(bell)
      == (earlier?.includes(bell) == true
        or (bell.half() == missed.half() and bell.overlaps(missed)))
  }

  var absence = earlier else Absence { part: none }

  // A spell includes its last minute, and the next period may begin as this one ends.
  last_minute = Time { minute: missed.ends.minute - 1 }
  _ = absence.spells.push_unique(Spell {
    half: missed.half(),
    since: missed.starts,
    until: last_minute,
    is_late: true,
  })

  absence
}

// Returns whether it changed anything.
fn save(edit state: State, id: Str, date: Date, missed: [Sitting], now: Now) -> Bool {
  // Only today's absence can still be taken back.
  for_good = if date == now.date {
    absences.left_after(state, id, date, :whole, now)
  } else {
    state.absences.get((id, date))
  }

  was_out = missed.all(sitting => for_good?.includes(sitting.bell) == true)
  has_new_lessons = lessons.add_missed(edit state, date, id, missed)
  if was_out and not has_new_lessons { return false }
  for sitting in missed {
    state.absences.put((id, date), with_missed(state.absences.get((id, date)), sitting.bell))
  }

  true
}

fn report(caller: SignedIn<Text>, request: Request, id: Str, late: LateAbsence) -> Response {
  database.write(request, caller, (state, tx) => {
    access.permit(state, caller, :correct)
    (date, now) = (late.date, state.now(tx.now))
    (correction, missed) = corrections.admit(state, date, late.note, now, () => {
      error.check(date.weekday() <= 5, "there's no school at weekends")
      chosen(permitted_sittings(state, caller, id, date), late, now)
    })

    if missed.any(sitting => was_covering(state, id, date, sitting)) {
      fail error.conflict("the teacher covered one of those periods", code: "covering")
    }

    if save(edit state, id, date, missed, now) {
      periods = missed.map(sitting => (sitting.school, sitting.period))
      correction.put_on_trail(edit state, edit tx, :late_absence, id, periods)
    }

    http.json_of(201, absences.reply(state, id, [date]))
  })
}
