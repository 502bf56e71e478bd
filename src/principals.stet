// A principal sees their school's uncovered classes, and corrects the record of who covered what.
import error
import json { Json }
import time { Date }
import server/http { Request, Response, SignedIn }
import server/saved_state { Tx }
import server/verbs { Verbs }
import ./access
import ./calendar
import ./corrections { Admitted }
import ./cover
import ./dates { Day }
import ./rates
import ./replies { Lessons }
import ./settlement
import ./stages
import ./state { database, CorrectionKind, Label, Lesson, Note, Period, Slot, State }

pub fn add_routes(edit router: http.Router<Text>) {
  router.read("GET /schools/:id/lessons", list_all)
  router.read("GET /schools/:id/uncovered", list_uncovered)
  router.write("PUT /lessons/:date/:teacher/:period/cover", record_cover)
  router.write("DELETE /lessons/:date/:teacher/:period/cover", remove_cover)
}

fn list(
  caller: SignedIn<Text>,
  request: Request,
  school: Label,
  day: Day,
  only_uncovered: Bool,
) -> Lessons {
  moment = Clock.now()
  database.read(request, state => {
    access.permit_at_school(state, caller, school)
    _ = error.found(state.schools.get(school))
    date = day.date else state.now(moment).date
    all = state.lessons.all_with_key(it => it.school, (school, date)).to_list()
    replies.lessons(state, all.filter(((_, lesson)) => lesson.cover is none or not only_uncovered))
  })
}

fn list_all(caller: SignedIn<Text>, request: Request, id: Label, day: Day) -> Lessons {
  list(caller, request, id, day, only_uncovered: false)
}

fn list_uncovered(caller: SignedIn<Text>, request: Request, id: Label, day: Day) -> Lessons {
  list(caller, request, id, day, only_uncovered: true)
}

fn permitted_lesson(state: State, caller: SignedIn<Text>, slot: Slot) -> Lesson {
  // Another school's principal is refused either way, or they could tell who is out.
  school = state.lessons.get(slot)?.school
    else calendar.timetable_on(state, slot.teacher, slot.date)?.school
  access.permit_at_school(state, caller, school)
  error.found(state.lessons.get(slot))
}

// A change of cover is a correction if it has a note. Without one, its day has to be unpaid.
fn lesson_to_change(
  state: State,
  caller: SignedIn<Text>,
  slot: Slot,
  note: Note?,
  moment: Moment,
) -> (Admitted?, Lesson) {
  access.permit(state, caller, :correct)
  if note is some(text) {
    (correction, lesson) = corrections.admit(state, slot.date, text, state.now(moment), () => {
      permitted_lesson(state, caller, slot)
    })

    return (correction, lesson)
  }

  lesson = permitted_lesson(state, caller, slot)
  state.check_unpaid(slot.date)
  (none, lesson)
}

// Call this before a change of cover. A correction goes on the trail, and is settled if its day has
// been paid.
fn note_change(
  edit state: State,
  edit tx: Tx,
  kind: CorrectionKind,
  slot: Slot,
  school: Label,
  person: Str,
  correction: Admitted?,
) {
  admitted = correction else return
  settlement.keep_share(edit state, slot, person)
  admitted.put_on_trail(edit state, edit tx, kind, slot.teacher, [(school, slot.period)], person)
}

data NewCover is Json { person: Text, note: Note? }

// For someone who stepped in without going through the board, so that they're paid.
fn record_cover(
  caller: SignedIn<Text>,
  request: Request,
  date: Date,
  teacher: Str,
  period: Period,
  new: NewCover,
) -> Response {
  database.write(request, caller, (state, tx) => {
    slot = Slot { date, teacher, period }
    (correction, lesson) = lesson_to_change(state, caller, slot, new.note, tx.now)
    _ = error.check_field("person", state.people.get(new.person), "isn't a known person")
    now = state.now(tx.now)
    if stages.stage(state, lesson.school, date, now) is not :split {
      fail error.conflict("substitutes are still being offered the day", code: "too_early")
    }

    if state.is_paid(date) and rates.on(state, date) is none {
      fail error.conflict("that day was paid without rates", code: "no_rates")
    }

    if lesson.cover?.person != new.person {
      note_change(edit state, edit tx, :recorded, slot, lesson.school, new.person, correction)
      cover.book(edit state, new.person, slot, now)
    }

    http.json_of(200, replies.lessons(state, state.lessons.get_all([slot])))
  })
}

data Removal { note: Note? }
Removal is http.Query { null_is_none = false }

// For someone who didn't come, so that they aren't paid.
fn remove_cover(
  caller: SignedIn<Text>,
  request: Request,
  date: Date,
  teacher: Str,
  period: Period,
  removal: Removal,
) -> Response {
  database.write(request, caller, (state, tx) => {
    slot = Slot { date, teacher, period }
    (correction, lesson) = lesson_to_change(state, caller, slot, removal.note, tx.now)
    if lesson.cover is some(given) {
      note_change(edit state, edit tx, :removed, slot, lesson.school, given.person, correction)
      cover.release(edit state, slot)
    }

    http.json_of(200, replies.lessons(state, state.lessons.get_all([slot])))
  })
}
