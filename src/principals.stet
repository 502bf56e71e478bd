// What a principal sees of their school's day.
import error
import server/http { Request, SignedIn }
import server/verbs { Verbs }
import ./access
import ./dates { Day }
import ./replies { Lessons }
import ./state { database, Label }

pub fn add_routes(edit router: http.Router<Text>) {
  router.read("GET /schools/:id/uncovered", list_uncovered)
}

fn list_uncovered(caller: SignedIn<Text>, request: Request, id: Label, day: Day) -> Lessons {
  moment = Clock.now()
  database.read(request, state => {
    access.permit_at_school(state, caller, id)
    _ = error.found(state.schools.get(id))
    date = day.date else state.now(moment).date
    all = state.lessons.all_with_key(it => it.school, (id, date)).to_list()
    replies.lessons(state, all.filter(((_, lesson)) => lesson.cover is none))
  })
}
