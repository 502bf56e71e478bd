// The job board: what a substitute is offered, and what they may claim. It's worked out from the
// lessons and the time whenever it's asked for, so there's nothing to catch up on after a restart.
import error
import time { Date }
import ./assignments
import ./calendar
import ./cover
import ./lessons
import ./stages { Stage }
import ./state { Label, Lesson, Part, Slot, State }
import ./stints
import ./wall { Now }

// What's left of one teacher's absence on one day: its uncovered lessons that haven't begun. A
// substitute takes all of it or none.
data Job { date: Date, teacher: Text, lessons: List<(Slot, Lesson)> } where not lessons.is_empty()

// `missed` is all the lessons of that absence.
fn job_among(take missed: List<(Slot, Lesson)>, now: Now) -> Job? {
  missed.retain(((slot, lesson)) => {
    lesson.cover is none and not now.has_reached(slot.date, lesson.bell.starts)
  })

  (slot, _) = try missed.first()
  Job { date: slot.date, teacher: slot.teacher, lessons: missed }
}

fn job_for(state: State, date: Date, teacher: Str, now: Now) -> Job? {
  job_among(lessons.of_absence(state, date, teacher), now)
}

fn Job.school(self) -> Label { @lessons[0].1.school }

fn Job.part(self) -> Part {
  half = @lessons[0].1.bell.half()
  if @lessons.all(((_, lesson)) => lesson.bell.half() == half) { half } else { :whole }
}

fn Job.suits(self, state: State, substitute: Str, now: Now) -> Bool {
  @lessons.all(((slot, lesson)) => cover.refusal(state, substitute, slot, lesson, now) is none)
}

fn Job.stage(self, state: State, now: Now) -> Stage { stages.stage(state, @school(), @date, now) }

// Returns the teacher's previous teaching day, and its lessons.
fn yesterday(state: State, teacher: Str, date: Date) -> (Date, List<(Slot, Lesson)>)? {
  // A board may look back through a year of each absence, so this saves reading its timetables.
  last_weekday = try date.plus_days(if date.weekday() == 1 { -3 } else { -1 })
  missed = lessons.of_absence(state, last_weekday, teacher)
  if not missed.is_empty() { return (last_weekday, missed) }

  day = try assignments.previous_teaching_day(state, teacher, date)
  (day, lessons.of_absence(state, day, teacher))
}

// Holding a job for someone who can't or won't take it would only leave it unfilled.
fn Job.can_be_held_for(self, state: State, id: Str, now: Now) -> Bool {
  has_declined = state.absences.get((@teacher, @date)) is some(absence) and absence.declined.has(id)
  state.person(id).role is :substitute and not has_declined and @suits(state, id, now)
}

// Returns the substitutes who have part of the job's day or had the class yesterday. If yesterday
// has no substitute and is still held, those for whom it's held take their place. A day that ended
// closed is only yesterday for those who had one of its periods.
fn Job.preferred(self, state: State, now: Now) -> Set<Text> {
  var in_a_row: List<Job> = [self], day = @date
  var found = lessons.substitutes(lessons.of_absence(state, day, @teacher))
    .filter(id => @can_be_held_for(state, id, now))
  loop {
    (earlier, missed) = yesterday(state, @teacher, day) else return found
    day = earlier
    familiar = lessons.substitutes(missed)
    found.add_all(familiar.filter(id => in_a_row.all(job => job.can_be_held_for(state, id, now))))
    if calendar.ends_closed(state, @teacher, day) { continue }
    if not familiar.is_empty() { return found }
    unclaimed = job_among(missed, now) else return found
    if unclaimed.stage(state, now) is not :held { return found }
    in_a_row.push(unclaimed)
  }
}

// Where a substitute stands with a job.
type Standing = preferred | equal | kept_out

fn Job.standing(self, state: State, substitute: Str, now: Now) -> Standing {
  preferred = @preferred(state, now)
  if preferred.has(substitute) { return :preferred }
  if preferred.is_empty() or @stage(state, now) is not :held { :equal } else { :kept_out }
}

// `own` has the teachers of the jobs for which the substitute has the preference.
data Board { jobs: List<Job> = [], own: Set<Text> = Set() }

fn board_for(state: State, substitute: Str, date: Date, now: Now) -> Board {
  var teachers =
    state.lessons.all_with_key(it => it.uncovered, date).keys().map(slot => slot.teacher)
  teachers.dedup()
  var board = Board {}
  for teacher in teachers {
    job = job_for(state, date, teacher, now) else continue
    if not job.suits(state, substitute, now) { continue }
    standing = job.standing(state, substitute, now)
    if standing is :preferred { _ = board.own.add(teacher) }
    if standing is not :kept_out { board.jobs.push(job) }
  }

  board
}

// Whether the two are a morning and an afternoon that one person can get between.
fn Job.goes_with(self, state: State, other: Job) -> Bool {
  (@part(), other.part()) is (:morning, :afternoon) | (:afternoon, :morning)
    and @lessons.all(((_, ours)) => other.lessons.all(((_, theirs)) => {
      stints.clash(state.travel, ours.stint(), theirs.stint()) is none
    }))
}

fn Job.must_combine(self, state: State, now: Now) -> Bool {
  @part() is not :whole and @stage(state, now) is :combined
}

// Returns the nearest of the jobs that makes a whole day with this one.
fn Job.partner(self, state: State, among: [Job]) -> Job? {
  among.filter(other => @goes_with(state, other)).min_by(other => {
    if other.school() == @school() { return 0 }
    state.travel.get((@school(), other.school())) else panic("they go together, so there's a way")
  })
}

pub data Offer { part: Part, had_class: Bool, teachers: List<Text>, lessons: List<(Slot, Lesson)> }

// `jobs` is one job, or a morning and then an afternoon.
fn offer_of(jobs: [Job], own: Set<Text>) -> Offer {
  Offer {
    part: if jobs is [job] { job.part() } else { :whole },
    had_class: jobs.any(job => own.has(job.teacher)),
    teachers: jobs.map(job => job.teacher),
    lessons: jobs.flat_map(job => job.lessons),
  }
}

// The substitute's own classes come first, and then whole days. Halves are combined for each
// substitute apart, so that nobody is offered a pair of which only one half suits them.
pub fn offers(state: State, substitute: Str, date: Date, now: Now) -> List<Offer> {
  Board { jobs, own } = board_for(state, substitute, date, now)
  var found = List<Offer>(), listed = Set<List<Text>>()
  for job in jobs {
    var together: List<Job> = [job]
    if job.must_combine(state, now) and job.partner(state, jobs) is some(partner) {
      together.insert(if job.part() is :morning { 1 } else { 0 }, partner)
    }

    offer = offer_of(together, own)
    if listed.add(offer.teachers) { found.push(offer) }
  }

  found.sorted_by(offer => (not offer.had_class, offer.part is not :whole))
}

// Gives a substitute the teachers' jobs on that date. If it fails, its change has to be discarded.
pub fn claim_day(edit state: State, substitute: Str, date: Date, teachers: [Text], now: Now) {
  jobs = teachers.filter_map(teacher => job_to_claim(state, substitute, date, teacher, now))
  if jobs.any(job => job.standing(state, substitute, now) is :kept_out) {
    fail error.conflict("it's held for whoever had the class yesterday", code: "held")
  }

  // Any partner will do, since the one on offer changes as other substitutes claim theirs.
  for job in jobs.filter(
    each => each.must_combine(state, now) and each.partner(state, jobs) is none
  ) {
    if job.suits(state, substitute, now)
        and job.partner(state, board_for(state, substitute, date, now).jobs) is not none {
      fail error.conflict("this half day is now offered as part of a whole one", code: "combined")
    }
  }

  for job in jobs {
    for (slot, _) in job.lessons { cover.book(edit state, substitute, slot, now) }
  }
}

// Returns none if there's nothing to do, since the teacher has no lessons or they're already
// theirs.
fn job_to_claim(state: State, substitute: Str, date: Date, teacher: Str, now: Now) -> Job? {
  if job_for(state, date, teacher, now) is some(job) { return job }
  missed = lessons.of_absence(state, date, teacher)
  if missed.is_empty() or missed.any(((_, lesson)) => lesson.cover?.person == substitute) {
    return none
  }

  if missed.any(((_, lesson)) => lesson.cover is not none) { fail cover.taken() }
  fail error.conflict("the last period has begun", code: "too_late")
}

// Ends someone's preference for a teacher's day, and takes back and returns those of its lessons
// that they hold and that haven't begun.
pub fn decline_day(edit state: State, id: Str, date: Date, teacher: Str, now: Now) -> List<Slot> {
  // A teacher has no preference, and the time taken to save one would show them who is out.
  if state.person(id).role is :substitute {
    _ = state.absences.update((teacher, date), absence => { _ = absence.declined.push_unique(id) })
  }

  var released = List<Slot>()
  for (slot, lesson) in lessons.of_absence(state, date, teacher) {
    if lesson.cover?.person != id or now.has_reached(date, lesson.bell.starts) { continue }
    cover.release(edit state, slot)
    released.push(slot)
  }

  released
}
