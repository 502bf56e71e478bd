// Holidays and snow days, for one school or the whole district.
import json { Json }
import time { Date }
import server/http { Request, Response, SignedIn }
import server/verbs { Verbs }
import ./access
import ./calendar
import ./cover
import ./dates { Range }
import ./day_history
import ./lessons
import ./state { database, Closure, Label, State }

pub fn add_routes(edit router: http.Router<Text>) {
  router.read("GET /closures", list)
  router.with(lessons.wide_change, group => {
    group.write("POST /closures", close)
    group.write("DELETE /closures", reopen)
  })
}

data ClosureReply is Json { date: Date, whole_district: Bool, schools: List<Label> }
data ClosuresReply is Json { closures: List<ClosureReply> }

fn reply(state: State, days: [Date]) -> ClosuresReply {
  closures = days.filter_map(date => {
    Closure { whole_district, schools } = try state.closures.get(date)
    ClosureReply { date, whole_district, schools }
  })

  ClosuresReply { closures }
}

fn list(caller: SignedIn<Text>, request: Request, range: Range) -> ClosuresReply {
  database.read(request, state => {
    _ = access.viewer(state, caller)
    reply(state, dates.weekdays(range.from, range.through))
  })
}

// Without a school, it's the whole district.
data Days is Json { from: Date, through: Date?, school: Label? }
data DaysQuery { from: Date, through: Date?, school: Label? }
DaysQuery is http.Query { null_is_none = false }

fn close(caller: SignedIn<Text>, request: Request, days: Days) -> Response {
  set_closed(caller, request, days, is_closed: true)
}

fn reopen(caller: SignedIn<Text>, request: Request, query: DaysQuery) -> Response {
  DaysQuery { from, through, school } = query
  set_closed(caller, request, Days { from, through, school }, is_closed: false)
}

fn set_closed(caller: SignedIn<Text>, request: Request, wanted: Days, is_closed: Bool) -> Response {
  database.write(request, caller, (state, tx) => {
    access.permit(state, caller, :manage)
    if wanted.school is some(id) { _ = state.named_school(id) }
    now = state.now(tx.now)
    days = dates.weekdays(wanted.from, wanted.through)
    for date in days { dates.check_within_year(date, now) }
    for date in days { state.check_unpaid(date) }
    teachers = calendar.teachers_from(state, wanted.school, now.date)
    if days.has(now.date) {
      for teacher in teachers { day_history.keep_day_so_far(edit state, teacher, now) }
    }

    for date in days.filter(each => each < now.date) {
      day_history.keep_old_closure(edit state, date)
      save(edit state, date, wanted.school, is_closed)
    }

    for date in days.filter(each => each >= now.date) {
      save(edit state, date, wanted.school, is_closed)
      for (teacher, _) in state.absences.all_with_key(it => it.date, date).keys() {
        if teachers.has(teacher) { lessons.plan(edit state, date, teacher, now) }
      }
    }

    // Someone whose own school opens again may have taken a lesson at another.
    cover.release_unsound(edit state, teachers, now)
    http.json_of(200, reply(state, days))
  })
}

fn save(edit state: State, date: Date, school: Label?, is_closed: Bool) {
  var closure = state.closures.get(date) else Closure {}
  match school {
    none => closure.whole_district = is_closed
    some(id) if is_closed => _ = closure.schools.push_unique(id)
    some(id) => closure.schools.retain(each => each != id)
  }

  if closure == (Closure {}) {
    state.closures.remove(date)
  } else {
    state.closures.put(date, closure)
  }
}
