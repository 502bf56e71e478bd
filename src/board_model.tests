// Compares the job board with a plain model of NOTES.md, on generated Tuesday mornings.
import ./board
import ./changes { march }
import ./state { Absence, Bell, Class, Cover, Lesson, Person, School, Slot, State, Timetable }
import ./wall { Now, Time }

type Substitute = sue | sid | sam

// South's bells are a quarter of an hour before north's, so they can be at different stages.
table Place | first_bell: Int {
  north     | 480
  south     | 465
}

// Periods 1 and 2 are in the morning, and 3 and 4 in the afternoon.
table Missed | periods: List<Int> {
  early      | [1]
  morning    | [1, 2]
  afternoon  | [3, 4]
  late       | [4]
  midday     | [2, 3]
}

// From the end of period 2 to period 3 at the other school is 45 minutes one way and 75 the other.
table Journey | minutes: Int? {
  short       | 45
  long        | 46
  longest     | 76
  unknown     | none
}

// `has_first` has already taken the first of the periods.
data Teacher {
  place: Place,
  missed: Missed,
  needs_art: Bool,
  had_monday: Substitute?,
  has_first: Substitute?,
  declined: Substitute?,
}

// Only Sam can't teach art. `before_bell` picks the time, from either side of each stage's start.
type TimeIndex = Int where 0 <= it < 9
data World { teachers: [Teacher; 4], journey: Journey, before_bell: TimeIndex }

fn World.minute(self) -> Int { 480 - [200, 91, 90, 61, 60, 46, 31, 30, 0][@before_bell] }

// ## The model

data Visit { place: Place, period: Int }

fn Visit.starts(self) -> Int { @place.first_bell + [0, 150, 270, 360][@period - 1] }
fn Visit.ends(self) -> Int { @starts() + 60 }

fn World.can_do_both(self, ours: [Visit], theirs: [Visit]) -> Bool {
  ours.all(a => theirs.all(b => {
    minutes = if a.place == b.place { 0 } else { @journey.minutes else return false }
    a.ends() + minutes <= b.starts() or b.ends() + minutes <= a.starts()
  }))
}

fn Teacher.visits(self) -> List<Visit> {
  @missed.periods.map(period => Visit { place: @place, period })
}

fn World.held_by(self, who: Substitute) -> List<Visit> {
  @teachers.filter(teacher => teacher.has_first == who).map(teacher => teacher.visits()[0])
}

fn World.left(self, at: Int) -> List<Visit> {
  taken = if @teachers[at].has_first is none { 0 } else { 1 }
  @teachers[at].visits()[taken..].filter(visit => visit.starts() > @minute())
}

fn World.suits(self, who: Substitute, at: Int) -> Bool {
  not @left(at).is_empty()
    and not (@teachers[at].needs_art and who is :sam)
    and @can_do_both(@held_by(who), @left(at))
}

fn World.is_preferred(self, who: Substitute, at: Int) -> Bool {
  teacher = @teachers[at]
  (teacher.had_monday == who or teacher.has_first == who)
    and teacher.declined != who
    and @suits(who, at)
}

fn World.until_bell(self, at: Int) -> Int { @teachers[at].place.first_bell - @minute() }

fn World.is_open(self, who: Substitute, at: Int) -> Bool {
  is_held = @until_bell(at) > 90 and Substitute.all.any(other => @is_preferred(other, at))
  @suits(who, at) and (not is_held or @is_preferred(who, at))
}

fn World.is_morning(self, at: Int) -> Bool { @left(at).all(visit => visit.period <= 2) }
fn World.is_afternoon(self, at: Int) -> Bool { @left(at).all(visit => visit.period > 2) }

fn World.make_a_day(self, a: Int, b: Int) -> Bool {
  ((@is_morning(a) and @is_afternoon(b)) or (@is_afternoon(a) and @is_morning(b)))
    and @can_do_both(@left(a), @left(b))
}

fn World.partners(self, who: Substitute, at: Int) -> List<Int> {
  everyone.filter(other => @is_open(who, other) and @make_a_day(at, other))
}

fn World.needs_partner(self, who: Substitute, at: Int) -> Bool {
  30 < @until_bell(at) <= 60 and not @partners(who, at).is_empty()
}

fn World.may_claim(self, who: Substitute, wanted: [Int]) -> Bool {
  if not wanted.all(at => @is_open(who, at)) { return false }
  if wanted is [a, b] {
    if @make_a_day(a, b) { return true }
    if not @can_do_both(@left(a), @left(b)) { return false }
  }

  not wanted.any(at => @needs_partner(who, at))
}

// ## The real thing

const everyone: List<Int> = [0, 1, 2, 3]

fn Visit.bell(self) -> Bell {
  Bell { starts: Time { minute: @starts() }, ends: Time { minute: @ends() } }
}

fn World.now(self) -> Now { Now { date: march(2), time: Time { minute: @minute() } } }

fn World.state(self) -> State {
  var state = changes.empty_district()
  for place in Place.all {
    periods = List.filled_by(4, at => Visit { place, period: at + 1 }.bell())
    state.schools.put(place.name, School { name: place.name, periods })
  }

  if @journey.minutes is some(minutes) {
    state.travel.put(("north", "south"), minutes)
    state.travel.put(("south", "north"), minutes)
  }

  for who in Substitute.all {
    state.people.put(who.name, Person {
      name: who.name,
      role: :substitute,
      credentials: if who is :sam { [] } else { ["art"] },
    })
  }

  for at, teacher in @teachers { add_teacher(edit state, "{at}", teacher) }
  state
}

fn add_teacher(edit state: State, id: Str, teacher: Teacher) {
  school = teacher.place.name
  classes = List.filled_by(2, at => Class { weekday: at + 1, period: 1, name: "A", room: "1" })
  state.timetables.put((id, march(1)), Timetable { school, classes })
  declined = [teacher.declined].filter_map(who => Text(try who?.name))
  state.absences.put((id, march(2)), Absence { part: :whole, declined })
  for index, visit in teacher.visits() {
    for (day, holder) in [(1, teacher.had_monday), (2, teacher.has_first)] {
      state.lessons.put(
        Slot { date: march(day), teacher: id, period: visit.period },
        Lesson {
          school,
          bell: visit.bell(),
          class: "A",
          room: "1",
          needs: if teacher.needs_art { "art" } else { none },
          cover: if index == 0 and holder is some(who) {
            Cover { person: who.name, kind: :substitute }
          } else {
            none
          },
        },
      )
    }
  }
}

// Returns how many lessons they then hold that day, or none if the claim is refused.
fn held_after_claim(world: World, take state: State, who: Substitute, wanted: [Int]) -> Int? {
  board.claim_day(edit state, who.name, march(2), wanted.map(at => "{at}"), world.now()) catch _ {
    return none
  }

  state.lessons.count_by(it => it.cover, (who.name, march(2)))
}

test "a claim is accepted just when the model allows it, and takes all that's left" (
  world: World,
  who: Substitute,
) {
  state = world.state()
  jobs = everyone.filter(at => not world.left(at).is_empty())
  for a in jobs {
    for b in jobs {
      wanted: List<Int> = if a == b { [a] } else { [a, b] }
      expected = world.held_by(who).size + wanted.sum(at => world.left(at).size)
      expect held_after_claim(world, copy state, who, wanted)
        == if world.may_claim(who, wanted) { some(expected) } else { none }
    }
  }
}

test "the board lists each open job, in a form that can be claimed, and the best first" (
  world: World,
  who: Substitute,
) {
  offers = board.offers(world.state(), who.name, march(2), world.now())
  listed = offers.map(offer => offer.teachers.map(id => id.to_int() else panic("it's a number")))
  expect Set.of(listed).size == listed.size
  for index, jobs in listed {
    expect world.may_claim(who, jobs)
    expect offers[index].had_class == jobs.any(at => world.is_preferred(who, at))
    expect offers[index].lessons.size == jobs.sum(at => world.left(at).size)
    expect (offers[index].part is :whole)
      == not (jobs.all(at => world.is_morning(at)) or jobs.all(at => world.is_afternoon(at)))
    if jobs is [a, b] {
      expect world.is_morning(a)
        and world.make_a_day(a, b)
        and jobs.any(at => world.needs_partner(who, at))
    }
  }

  for at in everyone.filter(at => world.is_open(who, at)) {
    if not world.needs_partner(who, at) {
      expect listed.has([at])
      continue
    }

    // It goes with a half at the same school, if there is one.
    partners = world.partners(who, at)
    nearby = partners.filter(other => world.teachers[other].place == world.teachers[at].place)
    best = if nearby.is_empty() { partners } else { nearby }
    expect listed.any(jobs => jobs.has(at) and jobs.any(other => best.has(other)))
  }

  expect offers.map(offer => (not offer.had_class, offer.part is not :whole)).is_sorted()
}
