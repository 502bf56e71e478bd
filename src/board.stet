// The job board: what a substitute is offered, and what they may claim. It's worked out from the
// lessons and the time whenever it's asked for, so there's nothing to catch up on after a restart.
import error
import time { Date }
import ./cover
import ./lessons
import ./stages { Stage }
import ./state { Lesson, Part, Slot, State }
import ./wall { Now }

// What's left of one teacher's absence on one day: its uncovered lessons that haven't begun. A
// substitute takes all of it or none.
data Job { date: Date, teacher: Text, lessons: List<(Slot, Lesson)> } where not lessons.is_empty()

fn job_for(state: State, date: Date, teacher: Str, now: Now) -> Job? {
  open = lessons.of_absence(state, date, teacher).filter(((_, lesson)) => {
    lesson.cover is none and not now.has_reached(date, lesson.bell.starts)
  })

  if open.is_empty() { none } else { Job { date, teacher, lessons: open } }
}

fn Job.part(self) -> Part {
  half = @lessons[0].1.bell.half()
  if @lessons.all(((_, lesson)) => lesson.bell.half() == half) { half } else { :whole }
}

fn Job.suits(self, state: State, substitute: Str) -> Bool {
  @lessons.all(((slot, lesson)) => cover.refusal(state, substitute, slot, lesson) is none)
}

fn Job.stage(self, state: State, now: Now) -> Stage {
  stages.stage(state, @lessons[0].1.school, @date, now)
}

// Returns the substitutes who had the class yesterday or have part of its day, and who could still
// take this job. Holding it for anyone else would only leave it unfilled.
fn Job.preferred(self, state: State) -> List<Text> {
  var familiar = lessons.substitutes(state, @date, @teacher)
  if lessons.previous_teaching_day(state, @teacher, @date) is some(yesterday) {
    familiar.add_all(lessons.substitutes(state, yesterday, @teacher))
  }

  declined = state.absences.get((@teacher, @date))?.declined else []
  familiar.keys().filter(id => {
    state.person(id).role is :substitute and not declined.has(id) and @suits(state, id)
  })
}

fn Job.is_held_from(self, state: State, substitute: Str, now: Now) -> Bool {
  if @stage(state, now) is not :held { return false }
  preferred = @preferred(state)
  not preferred.is_empty() and not preferred.has(substitute)
}

fn jobs_open_to(state: State, substitute: Str, date: Date, now: Now) -> List<Job> {
  var teachers =
    state.lessons.all_with_key(it => it.uncovered, date).keys().map(slot => slot.teacher)
  teachers.dedup()
  jobs = teachers.filter_map(teacher => job_for(state, date, teacher, now))
  jobs.filter(job => job.suits(state, substitute) and not job.is_held_from(state, substitute, now))
}

pub data Offer { part: Part, had_class: Bool, teachers: List<Text>, lessons: List<(Slot, Lesson)> }

// The substitute's own classes come first, and then whole days.
pub fn offers(state: State, substitute: Str, date: Date, now: Now) -> List<Offer> {
  found = jobs_open_to(state, substitute, date, now).map(job => {
    had_class = job.preferred(state).has(substitute)
    Offer { part: job.part(), had_class, teachers: [job.teacher], lessons: job.lessons }
  })

  found.sorted_by(offer => (not offer.had_class, offer.part is not :whole))
}

// Gives a substitute the teachers' jobs on that date. If it fails, its change has to be discarded.
pub fn claim_day(edit state: State, substitute: Str, date: Date, teachers: [Text], now: Now) {
  jobs = teachers.filter_map(teacher => job_to_claim(state, substitute, date, teacher, now))
  if jobs.any(job => job.is_held_from(state, substitute, now)) {
    fail error.conflict("it's held for whoever had the class yesterday", code: "held")
  }

  for job in jobs {
    for (slot, _) in job.lessons { cover.book(edit state, substitute, slot) }
  }
}

// Returns none if there's nothing to do, since the teacher has no lessons or they're already
// theirs.
fn job_to_claim(state: State, substitute: Str, date: Date, teacher: Str, now: Now) -> Job? {
  if job_for(state, date, teacher, now) is some(job) { return job }
  missed = lessons.of_absence(state, date, teacher)
  if missed.is_empty() or missed.any(((_, lesson)) => lesson.cover?.person == substitute) {
    return none
  }

  if missed.any(((_, lesson)) => lesson.cover is not none) { fail cover.taken() }
  fail error.conflict("the last period has begun", code: "too_late")
}

// Ends someone's preference for a teacher's day, and takes back and returns those of its lessons
// that they hold and that haven't begun.
pub fn decline_day(edit state: State, id: Str, date: Date, teacher: Str, now: Now) -> List<Slot> {
  _ = state.absences.update((teacher, date), absence => { _ = absence.declined.push_unique(id) })
  var released = List<Slot>()
  for (slot, lesson) in lessons.of_absence(state, date, teacher) {
    if lesson.cover?.person != id or now.has_reached(date, lesson.bell.starts) { continue }
    cover.release(edit state, slot)
    released.push(slot)
  }

  released
}
