// Finding, claiming and declining jobs.
import error
import json { Json }
import time { Date }
import server/http { Request, Response, SignedIn }
import server/verbs { Verbs }
import ./access
import ./board
import ./cover
import ./dates { Day, Range }
import ./replies { LessonReply, Lessons }
import ./state { database, Part, Slot }

pub fn add_routes(edit router: http.Router<Text>) {
  // A day far ahead takes a look at each unclaimed day before it.
  router.with(http.Options { slow: :finish }, group => group.read("GET /jobs", list_jobs))
  router.write("POST /claims", claim_jobs)
  router.write("POST /declines", decline)
  router.read("GET /me/lessons", list_own)
}

data JobReply is Json {
  part: Part,
  had_class: Bool,
  teachers: List<Text>,
  lessons: List<LessonReply>,
}

// `next` is the next day on which any lesson is uncovered.
data JobsReply is Json { date: Date, jobs: List<JobReply>, next: Date? }

fn list_jobs(caller: SignedIn<Text>, request: Request, day: Day) -> JobsReply {
  moment = Clock.now()
  database.read(request, state => {
    access.permit(state, caller, :claim_jobs)
    now = state.now(moment)
    date = day.date else now.date
    jobs = board.offers(state, caller.id, date, now).map(offer => JobReply {
      part: offer.part,
      had_class: offer.had_class,
      teachers: offer.teachers,
      lessons: replies.lesson_list(state, offer.lessons),
    })

    later = state.lessons.all_by(it => it.uncovered).after(date).limit(1).keys()
    JobsReply { date, jobs, next: later.first()?.date }
  })
}

type Teachers = List<Text>
  where it.size == 1 or (it.size == 2 and it[0] != it[1]), "must be one teacher or two"

data Claim is Json { teachers: Teachers, from: Date, through: Date? }

// Claims every day of the range on which the teachers are out, or else none of them.
fn claim_jobs(caller: SignedIn<Text>, request: Request, wanted: Claim) -> Response {
  database.write(request, caller, (state, tx) => {
    access.permit(state, caller, :claim_jobs)
    now = state.now(tx.now)
    days = dates.upcoming_weekdays(wanted.from, wanted.through, now)
    for date in days {
      board.claim_day(edit state, caller.id, date, wanted.teachers, now)
    }

    held = days
      .flat_map(date => cover.held_by(state, caller.id, date))
      .filter(((slot, _)) => wanted.teachers.has(slot.teacher))
    if not wanted.teachers.all(teacher => held.any(((slot, _)) => slot.teacher == teacher)) {
      fail error.conflict("that teacher has nothing to cover then", code: "no_job")
    }

    http.json_of(201, replies.lessons(state, held))
  })
}

data Decline is Json { teacher: Text, from: Date, through: Date? }

fn decline(caller: SignedIn<Text>, request: Request, unwanted: Decline) -> Response {
  database.write(request, caller, (state, tx) => {
    access.permit(state, caller, :decline)
    now = state.now(tx.now)
    var released = List<Slot>()
    for date in dates.upcoming_weekdays(unwanted.from, unwanted.through, now) {
      released += board.decline_day(edit state, caller.id, date, unwanted.teacher, now)
    }

    http.json_of(200, replies.lessons(state, state.lessons.get_all(released)))
  })
}

fn list_own(caller: SignedIn<Text>, request: Request, range: Range) -> Lessons {
  database.read(request, state => {
    id = access.viewer(state, caller).id
    days = dates.weekdays(range.from, range.through)
    replies.lessons(state, days.flat_map(date => cover.held_by(state, id, date)))
  })
}
