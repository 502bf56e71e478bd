// The rules about adjustments that every change has to pass. They find assignments from the cover's
// own lessons, going forward, where settlement.stet goes back through the teacher's days.
part of state

fn check_settlement(before: State, after: State, edit tx: Tx) {
  are_queued = after.lessons.all_changes(before.lessons, (slot, was, new) => {
    not before.is_closed(slot.date) or [was?.cover, new?.cover].all(given => {
      after.unsettled.has((slot.teacher, given?.person else return true, slot.date))
    })
  })

  has_paid = not rules.changed_keys(before.wages, after.wages).is_empty()
  has_finished = not after.runs.all_changes(before.runs, (_, _, run) => run?.is_finished() != true)
  comes_first = not (has_paid and before.unsettled.size() > 0)
    and not (has_finished and after.unsettled.size() > 0)
  tx.guard_rule("the next run begins by settling each correction", are_queued and comes_first)

  tx.guard_rule(
    "adjustments bring each period that a correction affects to just what it earns",
    settles_exactly(before, after),
  )
}

fn settles_exactly(before: State, after: State) -> Bool {
  var corrected = Map<(Text, Text), Map<Date, Share>>()
  for key in rules.changed_keys(before.unsettled, after.unsettled) {
    had = before.unsettled.get(key) else continue
    if after.unsettled.has(key) or not before.is_being_paid(key.2) { return false }
    corrected.get_or_insert((key.0, key.1), Map())[key.2] = had
  }

  var due = Map<(Slot, Text), Int>()
  for (teacher, person), days in corrected {
    for slot, cents in earnings(before, teacher, person, days) { due[(slot, person)] = cents }
  }

  made = after.adjustments.get_all(rules.changed_keys(before.adjustments, after.adjustments))
  differences = due.count(((slot, person), cents) => before.paid_for(slot, person) != cents)
  made.size == differences
    and due.all(((slot, person), cents) => after.paid_for(slot, person) == cents)
}

// Returns what someone earns for each of a teacher's periods that the corrections affect.
// `corrected` has what they had of each day before.
fn earnings(
  state: State,
  teacher: Str,
  person: Str,
  corrected: Map<Date, Share>,
) -> Map<Slot, Int> {
  var due = Map<Slot, Int>()
  for date, had in corrected {
    for period in had.as_substitute + had.as_colleague { due[Slot { date, teacher, period }] = 0 }
  }

  run = state.runs.all().reversed().limit(1).keys().first() else panic("a run is settling them")
  held =
    state.lessons.all_by(it => it.cover).under(person).before((person, state.first_day_of(run)))
  var slots_by_day = Map<Date, List<Slot>>()
  for (slot, lesson) in held.to_list().filter(((each, _)) => each.teacher == teacher) {
    is_substitute = lesson.cover?.kind == :substitute
    if is_substitute { slots_by_day.get_or_insert(slot.date, []).push(slot) }
    had = corrected.get(slot.date) else continue
    if not is_substitute {
      due[slot] = paid_rates(state, slot.date).colleague_cents
    } else if had.as_substitute.last() is some(period) {
      due[slot] = state.paid_for(Slot { ..slot, period }, person)
    }
  }

  // Each day that was gained or lost, and the one before it.
  turns = corrected.filter_map((date, had) => {
    if had.as_substitute.is_empty() != slots_by_day.has(date) { return none }
    (date, lessons.previous_day_for(state, teacher, person, date))
  })

  for (start, dates) in in_rows(state, teacher, person, slots_by_day.keys()) {
    last = dates[dates.size - 1]
    if not turns.any(((date, previous)) => (start else date) <= date <= last or previous == last) {
      continue
    }

    is_long = reaches_threshold(state, dates)
    for date in dates {
      in_force = paid_rates(state, date)
      rate = if is_long { in_force.long_assignment_cents } else { in_force.substitute_cents }
      for slot in slots_by_day.get(date) else [] { due[slot] = rate }
    }
  }

  due
}

fn paid_rates(state: State, date: Date) -> Rates {
  rates.on(state, date) else panic("a paid day is only covered if it has rates")
}

// Splits a substitute's days into assignments, each with the day that counts before its first.
fn in_rows(
  state: State,
  teacher: Str,
  substitute: Str,
  dates: [Date],
) -> List<(Date?, List<Date>)> {
  var rows = List<(Date?, List<Date>)>()
  for at, date in dates {
    previous = lessons.previous_day_for(state, teacher, substitute, date)
    if at == 0 or previous != dates[at - 1] { rows.push((previous, [])) }
    rows[rows.size - 1].1.push(date)
  }

  rows
}
