// A principal sees their school's uncovered classes, and corrects the record of who covered what.
import error
import json { Json }
import time { Date }
import server/http { Request, Response, SignedIn }
import server/saved_state { Tx }
import server/verbs { Verbs }
import ./access
import ./calendar
import ./corrections
import ./cover
import ./dates { Day }
import ./rates
import ./replies { Lessons }
import ./settlement
import ./stages
import ./state { database, Correction, CorrectionKind, Label, Lesson, Note, Period, Slot, State }

pub fn add_routes(edit router: http.Router<Text>) {
  router.read("GET /schools/:id/lessons", list_all)
  router.read("GET /schools/:id/uncovered", list_uncovered)
  router.write("PUT /lessons/:date/:teacher/:period/cover", record_cover)
  router.write("DELETE /lessons/:date/:teacher/:period/cover", remove_cover)
}

fn list(
  caller: SignedIn<Text>,
  request: Request,
  school: Label,
  day: Day,
  only_uncovered: Bool,
) -> Lessons {
  moment = Clock.now()
  database.read(request, state => {
    access.permit_at_school(state, caller, school)
    _ = error.found(state.schools.get(school))
    date = day.date else state.now(moment).date
    all = state.lessons.all_with_key(it => it.school, (school, date)).to_list()
    replies.lessons(state, all.filter(((_, lesson)) => lesson.cover is none or not only_uncovered))
  })
}

fn list_all(caller: SignedIn<Text>, request: Request, id: Label, day: Day) -> Lessons {
  list(caller, request, id, day, only_uncovered: false)
}

fn list_uncovered(caller: SignedIn<Text>, request: Request, id: Label, day: Day) -> Lessons {
  list(caller, request, id, day, only_uncovered: true)
}

fn lesson_to_correct(
  state: State,
  caller: SignedIn<Text>,
  slot: Slot,
  note: Note?,
  moment: Moment,
) -> Lesson {
  access.permit(state, caller, :correct)
  if note is not none { dates.check_correctable(slot.date, state.now(moment)) }

  // Another school's principal is refused either way, or they could tell who is out.
  school = state.lessons.get(slot)?.school
    else calendar.timetable_on(state, slot.teacher, slot.date)?.school
  access.permit_at_school(state, caller, school)
  lesson = error.found(state.lessons.get(slot))
  if note is none {
    state.check_unpaid(slot.date)
  } else {
    corrections.check_not_running(state, slot.date)
  }

  lesson
}

// Call this before a change of cover. If that has a note, it goes on the trail, and is settled if
// its day has been paid.
fn note_change(
  edit state: State,
  edit tx: Tx,
  kind: CorrectionKind,
  slot: Slot,
  school: Label,
  person: Str,
  note: Note?,
) {
  text = note else return
  settlement.keep_share(edit state, slot, person)
  state.corrections.insert(tx.new_id(), Correction {
    kind,
    date: slot.date,
    teacher: slot.teacher,
    periods: [slot.period],
    person,
    schools: [school],
    by: tx.user_id,
    at: tx.now,
    note: text,
  })
}

data NewCover is Json { person: Text, note: Note? }

// For someone who stepped in without going through the board, so that they're paid.
fn record_cover(
  caller: SignedIn<Text>,
  request: Request,
  date: Date,
  teacher: Str,
  period: Period,
  new: NewCover,
) -> Response {
  database.write(request, caller, (state, tx) => {
    slot = Slot { date, teacher, period }
    lesson = lesson_to_correct(state, caller, slot, new.note, tx.now)
    _ = error.check_field("person", state.people.get(new.person), "isn't a known person")
    now = state.now(tx.now)
    if stages.stage(state, lesson.school, date, now) is not :split {
      fail error.conflict("substitutes are still being offered the day", code: "too_early")
    }

    if state.is_paid(date) and rates.on(state, date) is none {
      fail error.conflict("that day was paid without rates", code: "no_rates")
    }

    if lesson.cover?.person != new.person {
      note_change(edit state, edit tx, :recorded, slot, lesson.school, new.person, new.note)
      cover.book(edit state, new.person, slot, now)
    }

    http.json_of(200, replies.lessons(state, state.lessons.get_all([slot])))
  })
}

data Removal { note: Note? }
Removal is http.Query { null_is_none = false }

// For someone who didn't come, so that they aren't paid.
fn remove_cover(
  caller: SignedIn<Text>,
  request: Request,
  date: Date,
  teacher: Str,
  period: Period,
  removal: Removal,
) -> Response {
  database.write(request, caller, (state, tx) => {
    slot = Slot { date, teacher, period }
    lesson = lesson_to_correct(state, caller, slot, removal.note, tx.now)
    if lesson.cover is some(given) {
      note_change(edit state, edit tx, :removed, slot, lesson.school, given.person, removal.note)
      cover.release(edit state, slot)
    }

    http.json_of(200, replies.lessons(state, state.lessons.get_all([slot])))
  })
}
