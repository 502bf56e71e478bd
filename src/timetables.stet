// Teachers' timetables. Each is in force from its date until the teacher's next one, so a new term
// can be entered early, and the past stays as it was.
import error
import json { Json }
import time { Date }
import server/http { Request, Response, SignedIn }
import server/verbs { Verbs }
import ./access
import ./calendar
import ./day_history
import ./lessons
import ./state { database, Class, Label, State, Timetable }
import ./wall { Now }

pub fn add_routes(edit router: http.Router<Text>) {
  router.read("GET /teachers/:id/timetables", list)
  router.write("POST /teachers/:id/timetables", set)
}

data TimetableReply is Json { from: Date, school: Label, classes: List<Class> }
data TimetablesReply is Json { timetables: List<TimetableReply> }

fn list(caller: SignedIn<Text>, request: Request, id: Str) -> TimetablesReply {
  database.read(request, state => {
    if caller.id != id { access.permit(state, caller, :manage) }
    _ = error.found(state.people.get(id))
    timetables = state.timetables.all().under(id).map(row => {
      Timetable { school, classes } = row.value()
      TimetableReply { from: row.key().1, school, classes }
    })

    TimetablesReply { timetables }
  })
}

// A teacher's day has room for one lesson in each period, so their classes are all at one school.
fn check_one_school(state: State, teacher: Str, school: Label, now: Now) {
  if calendar.timetable_on(state, teacher, now.date)?.school == school { return }
  classes = calendar.own_classes(state, teacher, now.date)
  if classes.any(own => now.has_reached(now.date, own.bell.starts)) {
    fail error.conflict(
      "one of the teacher's classes has begun today, so start from tomorrow",
      code: "day_begun",
    )
  }
}

data NewTimetable is Json { from: Date?, school: Label, classes: List<Class> }

fn set(caller: SignedIn<Text>, request: Request, id: Str, new: NewTimetable) -> Response {
  database.write(request, caller, (state, tx) => {
    access.permit(state, caller, :manage)
    person = error.found(state.people.get(id))

    // Someone who has stopped teaching can still have their timetable emptied.
    if person.role is not :teacher and not new.classes.is_empty() {
      fail error.conflict("only a teacher has classes", code: "not_a_teacher")
    }

    now = state.now(tx.now)
    from = new.from else now.date
    error.check(from >= now.date, "a timetable can't start in the past")
    periods = state.named_school(new.school).periods.size
    error.check(new.classes.all(class => class.period <= periods), "the school has no such period")
    times = Set.of(new.classes.map(class => (class.weekday, class.period)))
    error.check(times.size == new.classes.size, "two classes are at the same time")

    classes = new.classes.sorted_by(class => (class.weekday, class.period))
    if from == now.date {
      check_one_school(state, id, new.school, now)
      day_history.keep_day_so_far(edit state, id, now)
    }

    state.timetables.put((id, from), Timetable { school: new.school, classes })
    lessons.plan_again(edit state, Set.of([Text(id)]), now)
    http.json_of(200, TimetableReply { from, school: new.school, classes })
  })
}
