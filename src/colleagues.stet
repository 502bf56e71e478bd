// Near the first bell, what no substitute has claimed is offered to teachers, a period at a time.
import error
import time { Date }
import server/http { Request, Response, SignedIn }
import server/verbs { Verbs }
import ./access
import ./calendar
import ./cover
import ./dates { Day }
import ./replies { Lessons }
import ./stages
import ./state { database, Lesson, Period, Slot, State }
import ./wall { Now }

pub fn add_routes(edit router: http.Router<Text>) {
  router.read("GET /offers", list_offers)
  router.write("POST /lessons/:date/:teacher/:period/accept", accept_offer)
}

fn is_on_offer(state: State, slot: Slot, lesson: Lesson, now: Now) -> Bool {
  stages.stage(state, lesson.school, slot.date, now) is :split
    and not now.has_reached(slot.date, lesson.bell.starts)
}

fn list_offers(caller: SignedIn<Text>, request: Request, day: Day) -> Lessons {
  moment = Clock.now()
  database.read(request, state => {
    access.permit(state, caller, :cover_periods)
    now = state.now(moment)
    date = day.date else now.date
    timetable = calendar.timetable_on(state, caller.id, date) else return Lessons { lessons: [] }
    at_school = state.lessons.all_with_key(it => it.school, (timetable.school, date)).to_list()
    offers = at_school.filter(((slot, lesson)) => {
      lesson.cover is none
        and is_on_offer(state, slot, lesson, now)
        and cover.refusal(state, caller.id, slot, lesson, now) is none
    })

    replies.lessons(state, offers)
  })
}

fn accept_offer(
  caller: SignedIn<Text>,
  request: Request,
  date: Date,
  teacher: Str,
  period: Period,
) -> Response {
  database.write(request, caller, (state, tx) => {
    access.permit(state, caller, :cover_periods)
    slot = Slot { date, teacher, period }
    now = state.now(tx.now)

    // It's the same refusal if there's no such lesson, or it would show who is going to be out.
    is_offered = state.lessons.get(slot) is some(lesson)
      and calendar.timetable_on(state, caller.id, date)?.school == lesson.school
      and is_on_offer(state, slot, lesson, now)
    if not is_offered {
      fail error.conflict("that period isn't on offer now", code: "not_offered")
    }

    cover.book(edit state, caller.id, slot, now)
    http.json_of(200, replies.lessons(state, state.lessons.get_all([slot])))
  })
}
