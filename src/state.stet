// The stored data. rules.stet, pay_rules.stet and settlement_rules.stet say how it may change.
part ledger, pay_rules, settlement_rules

import error
import json { Json }
import time { Date }
import tzdata
import server/http { SignedIn }
import server/saved_state { Tx }
import server/store
import ./access
import ./assignments
import ./cover
import ./pay { Line, Rates, Reason, SignedCents, WorkDay }
import ./payroll
import ./rates
import ./rules
import ./stints { Stint }
import ./wall { midnight, Minutes, Now, Time }

pub type Name = Text where 1 <= it.size <= 200

// A short name that the district chooses. It has one spelling, so labels can be compared as they
// are.
pub type Label = Text
  where 1 <= it.size <= 40 and it.bytes.all(b => b is 'a'..='z' | '0'..='9' | '-'),
    "must be 1 to 40 lower-case letters, digits and hyphens"

pub type Credentials = List<Label> where it.size <= 100

pub type Role = office | payroll | principal | teacher | substitute

pub data Person {
  name: Name,
  role: Role,
  school: Label? = none,          // a principal's
  credentials: Credentials = [],  // a substitute's
  has_left: Bool = false,
}

pub fn Person.is_in_office(self) -> Bool { @role is :office and not @has_left }

// What someone was until the office changed it. It's none for the time before they had an account.
pub data Former { until: Now, person: Person? }

// The accounts library keeps the code itself.
pub data UnusedCode { maker: Text }
pub data CodeIndexes { maker: store.Index<Text> }

pub CodeIndexes is store.Indexes<Text, UnusedCode> {
  fn add_keys(edit self, _invitee: Text, code: UnusedCode) { @maker.add(code.maker) }
}

// The three spans count back from a school's first bell.
pub data District {
  time_zone: Name,
  hold_minutes: Minutes = 90,     // Until then, a class is held for whoever had it yesterday.
  combine_minutes: Minutes = 60,  // From then, half days are combined.
  split_minutes: Minutes = 30,    // From then, what's left is offered to teachers by the period.
}
  where hold_minutes >= combine_minutes >= split_minutes,
    "must have hold_minutes >= combine_minutes >= split_minutes"

pub District is Json

pub data Bell { starts: Time, ends: Time }
  where starts.minute < ends.minute, "must start before it ends"

pub Bell is Json

pub const max_periods = 20

// Period 1 is the first.
pub type Bells = List<Bell>
  where 1 <= it.size <= max_periods
      and every i in 1..it.size { it[i - 1].ends.minute <= it[i].starts.minute },
    "must be 1 to 20 periods, in order and not overlapping"

pub data School { name: Name, periods: Bells }

// By the school left and the school reached.
pub type TravelTimes = store.Table<(Label, Label), Minutes>

// What's closed on one day.
pub data Closure { whole_district: Bool = false, schools: List<Label> = [] }

pub type Period = Int where 1 <= it <= max_periods
pub type Weekday = Int where 1 <= it <= 5  // Monday to Friday

// `needs` is the credential that a substitute must have.
pub data Class { weekday: Weekday, period: Period, name: Name, room: Name, needs: Label? = none }
pub Class is Json

// The classes are in order of time, and no two are at the same one.
pub data Timetable { school: Label, classes: List<Class> }
pub data TimetableIndexes { school: store.Index<Text> }

pub TimetableIndexes is store.Indexes<(Text, Date), Timetable> {
  fn add_keys(edit self, _key: (Text, Date), timetable: Timetable) { @school.add(timetable.school) }
}

// One period of a teacher's day as it ran, and their class in it if they had one.
pub data Sitting { school: Label, period: Period, bell: Bell, class: Class? }

// A teacher's school until their day changed. It's none for the time before they had a timetable.
pub data Posting { school: Label?, until: Time }

// What had begun when a teacher's day last changed. Each list answers a question of its own.
// Earlier releases didn't keep the last two, and legacy_days.stet guesses those.
pub data DaySoFar {
  until: Time,

  // When was the teacher in a room? `sittings` says that too, but every release has saved these,
  // so the check for two rooms at once never rests on a guess.
  classes: List<Stint>,

  // What does a late absence cover? It needs the free periods too, and each class's details.
  sittings: List<Sitting>? = none,

  // Where could they stand in? One who changes school has the periods of both, so `sittings` can't
  // say which was theirs at a given bell. The oldest is first.
  postings: List<Posting>? = none,
}

pub type Part = whole | morning | afternoon

// A period that starts before noon is in the morning.
pub fn Bell.half(self) -> Part {
  if @starts.minute < 12 * 60 { :morning } else { :afternoon }
}

pub fn Bell.overlaps(self, other: Bell) -> Bool {
  @starts.minute < other.ends.minute and other.starts.minute < @ends.minute
}

pub fn Part.includes(self, bell: Bell) -> Bool { self is :whole or self == bell.half() }

// A time out of school that can't be taken back. Either it ended after a class in its half of the
// day had been missed, or it's a period of a late absence. It includes the minute `until`, so a
// teacher who is back just as a period begins has missed that too.
pub data Spell { half: Part, since: Time, until: Time, is_late: Bool = false }

pub fn Spell.includes(self, bell: Bell) -> Bool {
  @half == bell.half() and @since.minute < bell.ends.minute and bell.starts.minute <= @until.minute
}

pub data Absence {
  part: Part?,                // what has been reported, and not taken back
  declined: List<Text> = [],  // the substitutes for whom it isn't to be held

  // When each half of `part` was reported, if that was on the day itself.
  morning_since: Time = midnight,
  afternoon_since: Time = midnight,

  spells: List<Spell> = [],
}

// The spells are saved under the name that they had before there were late absences.
pub Absence is store.Row { spells as "ended" }

pub fn Absence.since(self, half: Part) -> Time {
  if half is :morning { @morning_since } else { @afternoon_since }
}

// It leaves out a period that was over when its half was reported, or began after the return.
pub fn Absence.includes(self, bell: Bell) -> Bool {
  (@part?.includes(bell) == true and @since(bell.half()).minute < bell.ends.minute)
    or @spells.any(spell => spell.includes(bell))
}

pub data AbsenceIndexes { date: store.Index<Date> }

pub AbsenceIndexes is store.Indexes<(Text, Date), Absence> {
  fn add_keys(edit self, key: (Text, Date), _absence: Absence) { @date.add(key.1) }
}

// Which period of whose day a lesson is.
pub data Slot { date: Date, teacher: Text, period: Period }
pub Slot is Ordered

pub type CoverKind = substitute | colleague
pub data Cover { person: Text, kind: CoverKind }

// A period that its teacher is out for. It has room for one cover, so it can't be given out twice.
pub data Lesson { school: Label, bell: Bell, class: Name, room: Name, needs: Label?, cover: Cover? }

pub fn Lesson.stint(self) -> Stint { Stint { school: @school, bell: @bell } }

pub data LessonIndexes {
  school: store.Index<(Text, Date)>,
  cover: store.Index<(Text, Date)>,
  uncovered: store.Index<Date>,
}

pub LessonIndexes is store.Indexes<Slot, Lesson> {
  fn add_keys(edit self, slot: Slot, lesson: Lesson) {
    @school.add((lesson.school, slot.date))
    match lesson.cover {
      some(given) => @cover.add((given.person, slot.date))
      none => @uncovered.add(slot.date)
    }
  }
}

pub type Note = Text where 1 <= it.char_count() <= 200, "must be 1 to 200 characters"
pub type CorrectionKind = late_absence | recorded | removed | rates

// One entry on the trail. One for rates has no teacher, periods, person or schools.
pub data Correction {
  kind: CorrectionKind,
  date: Date,
  teacher: Text?,
  periods: List<Period>,
  person: Text?,         // whoever was recorded or removed
  schools: List<Label>,  // There's only one, unless the teacher changed school that day.
  by: Text,
  at: Moment,
  note: Note,
}

// The periods of a teacher's day that one person covers.
pub data Share { as_substitute: List<Period> = [], as_colleague: List<Period> = [] }

pub data Run { started_at: Moment, next_batch: Moment? }
pub data RunIndexes { next_batch: store.Due }

pub fn Run.is_finished(self) -> Bool { @next_batch is none }

pub RunIndexes is store.Indexes<Date, Run> {
  fn add_keys(edit self, _through: Date, run: Run) { @next_batch.add(run.next_batch) }
}

// One line of a statement.
pub data Payment { run: Date, person: Text, reason: Reason, cents: SignedCents }
pub data PaymentIndexes { statement: store.Index<(Date, Text)> }

pub PaymentIndexes is store.Indexes<Slot, Payment> {
  fn add_keys(edit self, _slot: Slot, payment: Payment) {
    @statement.add((payment.run, payment.person))
  }
}

// The key is the lesson's, so there's no room for a second wage.
pub type Wages = store.Table<Slot, Payment, store.InMemory, PaymentIndexes>

pub data AmendmentIndexes { statement: store.Index<(Date, Text)> }

pub AmendmentIndexes is store.Indexes<(Slot, Int), Payment> {
  fn add_keys(edit self, _key: (Slot, Int), payment: Payment) {
    @statement.add((payment.run, payment.person))
  }
}

// Payments for a lesson of an earlier day, by the lesson and how many came before them. Corrections
// can bring any number.
pub type Amendments = store.Table<(Slot, Int), Payment, store.InMemory, AmendmentIndexes>

pub data Statement { wages_cents: Int = 0, back_pay_cents: Int = 0, adjustment_cents: Int = 0 }

pub type State {
  pub district: District? = none,
  pub schools: store.Table<Label, School> = store.Table(),
  pub old_bells: store.Table<(Label, Date), Bells> = store.Table(),  // by school and last day
  pub travel: TravelTimes = store.Table(),
  pub closures: store.Table<Date, Closure> = store.Table(),

  // What was closed when a day ended, if that was changed afterward.
  pub old_closures: store.Table<Date, Closure> = store.Table(),

  pub people: store.Table<Text, Person> = store.Table(),           // by the id of their account
  pub histories: store.Table<Text, List<Former>> = store.Table(),  // by person, oldest first

  // by the person whose password it sets
  pub codes: store.Table<Text, UnusedCode, store.InMemory, CodeIndexes> = store.Table(),

  // by teacher and first day
  pub timetables: store.Table<(Text, Date), Timetable, store.InMemory, TimetableIndexes> =
    store.Table(),

  pub days_so_far: store.Table<(Text, Date), DaySoFar> = store.Table(),  // by teacher and day

  // by teacher and day
  pub absences: store.Table<(Text, Date), Absence, store.InMemory, AbsenceIndexes> = store.Table(),

  pub lessons: store.Table<Slot, Lesson, store.InMemory, LessonIndexes> = store.Table(),
  pub corrections: store.Table<Text, Correction> = store.Table(),  // by an id, in the order made

  pub rates: store.Table<Date, Rates> = store.Table(),  // by first day
  pub runs: store.Table<Date, Run, store.InMemory, RunIndexes> = store.Table(),  // by last day
  pub paid_to: Slot? = none,  // The runs have dealt with every lesson up to here.

  // What someone had of a paid day before it was corrected, by teacher, person and day. The next
  // run settles the difference, and removes the row.
  pub unsettled: store.Table<(Text, Text, Date), Share> = store.Table(),

  // The paid days whose rates have been corrected. The next run goes through each one's absences,
  // and then removes the row. It has the last teacher that the run has dealt with, or "".
  pub repriced: store.Table<Date, Text> = store.Table(),

  // Only this module can reach these five, and ledger.stet says who may read them.
  wages: Wages = store.Table(),
  back_pay: Amendments = store.Table(),
  adjustments: Amendments = store.Table(),
  statements: store.Table<(Date, Text), Statement> = store.Table(),  // by run and person

  // Whether a day's assignment was long when it was last settled, by teacher, substitute and day.
  settled_as_long: store.Table<(Text, Text, Date), Bool> = store.Table(),

  // A copy of the latest assignment's paid days, by teacher and substitute. assignments.stet says
  // what it has to hold.
  pub assignments: store.Table<(Text, Text), List<WorkDay>> = store.Table(),
}

pub State is store.Tables { back_pay as store.key_version(2, by: first_for) }

// A lesson used to have room for one back pay.
fn first_for(slot: Slot) -> (Slot, Int)? { (slot, 0) }

pub fn State.new() -> State { State {} }

pub const database = saved_state.Database<State>.new()

fn not_set_up() -> error.Error {
  error.conflict("the district has no time zone yet", code: "not_set_up")
}

pub fn State.settings(self) -> District { @district else fail not_set_up() }

// Returns none until the district is set up. It has no schools or lessons before that.
pub fn State.clock(self, moment: Moment) -> Now? {
  zone = tzdata.load(try @district?.time_zone) else panic("a saved time zone is a known one")
  Now.of(zone.to_local(moment))
}

pub fn State.now(self, moment: Moment) -> Now { @clock(moment) else fail not_set_up() }

// A day counts as paid from the moment that a pay run covers it, even if that hasn't finished.
pub fn State.is_paid(self, date: Date) -> Bool { @runs.all().from(date).count() > 0 }

// Whether a pay run that hasn't finished covers that day, or may be settling it.
pub fn State.is_being_paid(self, date: Date) -> Bool {
  @runs.all().from(date).values().any(run => not run.is_finished())
}

// Whether a correction to a paid day has yet to be settled.
pub fn State.has_unsettled(self) -> Bool { @unsettled.size() > 0 or @repriced.size() > 0 }

// Returns the first of a run's own days. It can't be the first run.
pub fn State.first_day_of(self, run: Date) -> Date {
  last_paid = @runs.all().before(run).reversed().limit(1).keys().first()
  last_paid?.plus_days(1) else panic("only a run that follows another has anything to settle")
}

pub fn State.check_unpaid(self, date: Date) {
  if @is_paid(date) {
    fail error.conflict("that day is in a pay run", code: "day_paid")
  }
}

pub fn State.person(self, id: Str) -> Person {
  @people.get(id) else panic("every account has a person, who is never deleted")
}

// Returns what someone was at that time, if they have changed since and it's known. A change in
// that very minute comes after it.
pub fn State.former(self, id: Str, date: Date, at: Time) -> Person? {
  history = try @histories.get(id)
  history.first_where(former => former.until.has_reached(date, at))?.person
}

pub fn State.school(self, id: Label) -> School {
  @schools.get(id) else panic("schools are never deleted")
}

// For a school that a request's body or query names.
pub fn State.named_school(self, id: Label) -> School {
  error.check_field("school", @schools.get(id), "isn't a known school")
}

pub State is saved_state.Stored {
  keeps_members = true

  fn rules(before: State, after: State, edit tx: Tx) {
    // A new table won't compile until it's listed here, so that its rules aren't forgotten.
    State {
      district: _,
      schools: _,
      old_bells: _,
      travel: _,
      closures: _,
      old_closures: _,
      people: _,
      histories: _,
      codes: _,
      timetables: _,
      days_so_far: _,
      absences: _,
      lessons: _,
      corrections,
      rates: _,
      runs: _,
      paid_to: _,
      unsettled: _,
      repriced: _,
      wages,
      back_pay,
      adjustments,
      statements: _,
      settled_as_long: _,
      assignments: _,
    } = after

    // These three are also proved of every route and job, which takes stating them here.
    is_final = wages.all_old_rows(before.wages, _ => false)
      and back_pay.all_old_rows(before.back_pay, _ => false)
      and adjustments.all_old_rows(before.adjustments, _ => false)
    kept_is_final = tx.keeps_rule("a payment is never changed or removed", is_final)
    proved require kept_is_final

    stay_on_trail = corrections.all_old_rows(before.corrections, _ => false)
    kept_stay_on_trail = tx.keeps_rule("a correction is never changed or removed", stay_on_trail)
    proved require kept_stay_on_trail

    // pay_rules.stet guards this one.
    if not tx.skips_proof {
      proved require keeps_totals(before, after)
    }

    check_pay(before, after, edit tx)
    check_settlement(before, after, edit tx)
    rules.check(before, after, edit tx)
  }
}
