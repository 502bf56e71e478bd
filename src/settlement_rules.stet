// The rules about adjustments that every change has to pass. They find assignments from the cover's
// own lessons, going forward, where settlement.stet goes back through the teacher's days.
part of state

fn check_settlement(before: State, after: State, edit tx: Tx) {
  are_queued = after.lessons.all_changes(before.lessons, (slot, was, new) => {
    not before.is_paid(slot.date) or [was?.cover, new?.cover].all(given => {
      after.unsettled.has((slot.teacher, given?.person else return true, slot.date))
    })
  }) and repriced_days(before, after).all(date => after.repriced.get(date) == "")

  has_paid = not rules.changed_keys(before.wages, after.wages).is_empty()
  has_finished = not after.runs.all_changes(before.runs, (_, _, run) => run?.is_finished() != true)
  comes_first =
    not (has_paid and before.has_unsettled()) and not (has_finished and after.has_unsettled())
  tx.guard_rule("the next run begins by settling each correction", are_queued and comes_first)

  tx.guard_rule(
    "adjustments bring each period that a correction affects to just what it earns",
    settles_exactly(before, after),
  )
}

fn settles_exactly(before: State, after: State) -> Bool {
  var corrected = Map<(Text, Text), Map<Date, Share>>()
  for key in rules.changed_keys(before.unsettled, after.unsettled) {
    had = before.unsettled.get(key) else continue
    if after.unsettled.has(key) or not before.is_being_paid(key.2) { return false }
    corrected.get_or_insert((key.0, key.1), Map())[key.2] = had
  }

  var due = Map<(Slot, Text), Int>()
  for (teacher, person), days in corrected {
    for slot, cents in earnings(before, teacher, person, days) { due[(slot, person)] = cents }
  }

  var repriced = Map<(Text, Cover), List<Slot>>()
  for date in rules.changed_keys(before.repriced, after.repriced) {
    done = before.repriced.get(date) else continue
    if before.unsettled.size() > 0 or not before.is_being_paid(date) { return false }
    reached = after.repriced.get(date)
    for row in before.lessons.all().after(Slot { date, teacher: done, period: max_periods }) {
      slot = row.key()
      if slot.date != date or (reached is some(last) and slot.teacher > last) { break }
      repriced.get_or_insert((slot.teacher, row.value().cover else continue), []).push(slot)
    }
  }

  for (teacher, given), slots in repriced {
    for (slot, cents) in at_new_rates(before, teacher, given, slots) {
      due[(slot, given.person)] = cents
    }
  }

  made = after.adjustments.get_all(rules.changed_keys(before.adjustments, after.adjustments))
  differences = due.count(((slot, person), cents) => before.paid_for(slot, person) != cents)
  made.size == differences
    and due.all(((slot, person), cents) => after.paid_for(slot, person) == cents)
}

// Returns what someone earns for each of a teacher's periods that the corrections affect.
// `corrected` has what they had of each day before.
fn earnings(
  state: State,
  teacher: Str,
  person: Str,
  corrected: Map<Date, Share>,
) -> Map<Slot, Int> {
  var due = Map<Slot, Int>()
  for date, had in corrected {
    for period in had.as_substitute + had.as_colleague { due[Slot { date, teacher, period }] = 0 }
  }

  var slots_by_day = Map<Date, List<Slot>>(), repriced = List<Slot>()
  for (slot, lesson) in held_on_paid_days(state, teacher, person) {
    is_substitute = lesson.cover?.kind == :substitute
    if is_substitute { slots_by_day.get_or_insert(slot.date, []).push(slot) }
    had = corrected.get(slot.date) else continue
    if not is_substitute {
      due[slot] = paid_rates(state, slot.date).colleague_cents
    } else if state.repriced.has(slot.date) {
      repriced.push(slot)
    } else if had.as_substitute.last() is some(period) {
      due[slot] = state.paid_for(Slot { ..slot, period }, person)
    }
  }

  for (slot, cents) in at_new_rates(state, teacher, Cover { person, kind: :substitute }, repriced) {
    due[slot] = cents
  }

  // Each day that was gained or lost, and the one before it.
  turns = corrected.filter_map((date, had) => {
    if had.as_substitute.is_empty() != slots_by_day.has(date) { return none }
    (date, assignments.previous_day_for(state, teacher, person, date))
  })

  for (start, dates) in in_rows(state, teacher, person, slots_by_day.keys()) {
    last = dates[dates.size - 1]
    if not turns.any(((date, previous)) => (start else date) <= date <= last or previous == last) {
      continue
    }

    is_long = reaches_threshold(state, dates)
    for date in dates {
      in_force = paid_rates(state, date)
      rate = if is_long { in_force.long_assignment_cents } else { in_force.substitute_cents }
      for slot in slots_by_day.get(date) else [] { due[slot] = rate }
    }
  }

  due
}

fn held_on_paid_days(state: State, teacher: Str, person: Str) -> List<(Slot, Lesson)> {
  run = state.runs.all().reversed().limit(1).keys().first() else panic("a run is settling them")
  held =
    state.lessons.all_by(it => it.cover).under(person).before((person, state.first_day_of(run)))
  held.to_list().filter(((each, _)) => each.teacher == teacher)
}

// Returns what each of these lessons earns its cover, if its day stays ordinary or long.
fn at_new_rates(state: State, teacher: Str, given: Cover, slots: [Slot]) -> List<(Slot, Int)> {
  Cover { person, kind } = given
  if kind is :colleague {
    return slots.map(slot => (slot, Int(paid_rates(state, slot.date).colleague_cents)))
  }

  var long = Set<Date>()
  if slots.any(slot => state.has_long_rate(teacher, person, slot.date) is none) {
    held = held_on_paid_days(state, teacher, person).filter(((_, each)) => each.cover == given)
    for (_, dates) in in_rows(
      state,
      teacher,
      person,
      Set.of(held.map(each => each.0.date)).keys(),
    ) {
      if reaches_threshold(state, dates) { long.extend(dates) }
    }
  }

  slots.map(slot => {
    in_force = paid_rates(state, slot.date)
    is_long = state.has_long_rate(teacher, person, slot.date) else long.has(slot.date)
    (slot, Int(if is_long { in_force.long_assignment_cents } else { in_force.substitute_cents }))
  })
}

fn paid_rates(state: State, date: Date) -> Rates {
  rates.on(state, date) else panic("a paid day is only covered if it has rates")
}

// Splits a substitute's days into assignments, each with the day that counts before its first.
fn in_rows(
  state: State,
  teacher: Str,
  substitute: Str,
  dates: [Date],
) -> List<(Date?, List<Date>)> {
  var rows = List<(Date?, List<Date>)>()
  for at, date in dates {
    previous = assignments.previous_day_for(state, teacher, substitute, date)
    if at == 0 or previous != dates[at - 1] { rows.push((previous, [])) }
    rows[rows.size - 1].1.push(date)
  }

  rows
}
