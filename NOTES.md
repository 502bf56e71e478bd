# Notes

## Open questions
These were decided here. The owner may want them otherwise.

- **Should a new time zone reopen a day that the wrong one let a run pay?** No, by rule 6. A class
  that was left out of that day stays out, so a correction could book its teacher, despite rule 1.
- **What if a teacher came back, or a late absence was entered, later than the new clock?** The return
  counts as made at that moment, so its half goes unless one of its lessons has begun. The late
  absence stays, since it's on the trail.

## Rules that must always hold
1. Nobody covers two rooms at once, even by a correction. A teacher's own class counts as a room,
   whatever the time zone has been.
2. Nobody is sent between schools without the time to travel, even by a correction.
3. A substitute is only given classes that suit their credentials.
4. Each period is paid once, to whoever covered it, at the rate that the district's rules give. After
   each run, what each person has been paid for each period adds up to exactly what the corrected
   record earns them, however often it was corrected.
5. Reaching the long assignment threshold adds the exact back pay for its earlier days.
6. An issued statement never changes, and a paid day changes only by a correction that stays on the
   trail.
7. Only the pay office and the person paid can see a statement.
8. A closure never breaks a substitute's assignment, and their back pay is exact.
9. Once a teacher has missed a class, that absence stays on record, and nobody is booked for a time
   when they were out.
10. A code works only while the person who made it is still in the office.
11. Arrears are paid once, however often the rates are entered.
12. New rates change nobody's pay for a day that they don't apply to.
13. No write is carried out with one of its options ignored.
14. A closure that's entered late pays everyone what it would have if entered in that day's last
    minute.

## Other rules
- School is Monday to Friday, and a period that starts before noon is in the morning. A school has one
  set of bells for every day.
- Bells can't change for one day, so a late start changes every later day too. If it's entered after
  a period has begun, that period's second sitting isn't listed as uncovered.
- The time zone can always be changed. Every class that isn't over by the new clock then counts,
  whenever it was entered. It's a lesson if its teacher is reported out for that half, and they're
  `away` for the half's remaining periods. A class that hasn't begun goes by the timetable, bells and
  closures as they stand. Cover that then clashes, and hasn't begun, goes back on the board.
- A change of role, credential, school, bells or closure that's later than a new zone's clock counts as
  made at that moment. But bells keep their first day if they drop a period that's taught before it.
- Two schools with no travel time can't be worked on the same day. A travel time holds both ways.
- A report is for today or up to 366 days ahead, and leaves out periods that are already over, so a
  teacher who stood in before going home can still be recorded. A second report adds to the first. A
  range is at most 366 days.
- Once a lesson in a half of today has begun, taking that half back only ends it at that minute,
  whoever asks. It stays listed, with the lessons that had begun. The teacher is `away` for its
  periods that had begun by then, except those that were over when it was reported, and may cover
  later ones. A new report leaves out the periods wholly between the return and itself. A half with
  no lesson begun goes altogether.
- Someone who reports out during a period that they're covering keeps it, and is paid for it unless
  their principal removes it.
- A substitute claims all the uncovered periods of an absence that haven't begun, and needs every
  credential that they ask for. A claim on two teachers or several days takes them all or none.
- A colleague needs no credential. Any free teacher of the same school may cover a period.
- "Yesterday" is the teacher's last teaching day. Every substitute who had one of its periods, or has
  part of the day in question, shares the preference, unless they declined or can't take the job.
- If yesterday has no substitute and is still held, those for whom it's held have the preference too.
  So a hold runs through unclaimed days in a row, up to the first that its substitute declined or
  can't take. When the first day's hold ends, the later days open, and lose their `had_class`.
- While halves are being combined, a substitute can't claim one alone if another that suits them
  would make a whole day. After the split they can, and they may still take what teachers haven't.
- A period can be claimed, accepted or declined until it begins. A principal can record its cover
  from the split, and remove its cover at any time. Once it's paid, both take a note.
- Whoever is recorded for a period that has begun is judged and paid by their role and credentials
  when it began, even if they have left. If they had no account then, or those don't qualify them,
  their present ones count, and give the reason for a refusal. A change in the minute that a period
  begins comes after it.
- When a new timetable, bells, travel time, closure, absence, role or credential makes cover
  impossible, the periods that haven't begun go back on the board. Of two that clash, the later goes,
  unless the earlier has to go anyway. Any change but a new zone is refused if it gives someone a
  class that clashes with cover that they've begun today.
- Undoing a closure, a cancellation, a timetable, bells or a change to a person doesn't bring cover
  back. The periods have to be claimed again, and the reply doesn't say who lost them.
- A substitute follows a class to another school if it fits the rest of their day, even a minute
  before the bell.
- The service sends no mail or messages. People ask it about offers, and about periods they've lost.
- Substitutes can find out who will be away. Other teachers only can at their own school, from the
  split, and a principal only for their own school.
- A period that a new timetable adds to a claimed day is left uncovered, to be claimed.
- A closure, new bells or a travel time is saved whole or not at all, and other writes wait for it.
  That's some seconds for a year of a large district. One that's still too large is refused, and a
  closure can then be entered in shorter ranges.
- Timetables can't be set for the past, and bells can't drop a period that's taught.
- A closure may be set or undone for a day up to 366 days ago. It needs no note, and isn't on the
  trail. It counts as if entered in that day's last minute, so the day's classes, lessons and cover
  stay as they are. If a pay run covers any weekday of its range, finished or not, it gets `day_paid`.
- A timetable, bells or a closure for today applies from that minute. A teacher's class that had begun
  still counts, as a room and toward a teaching day, and one that would be over isn't added.
- Once one of a teacher's classes has begun today, whether or not they were there, a timetable from
  today at another school gets `day_begun`. Days that were saved with classes at two schools stay.
- Cover for a past period is checked against the bells of its own day, but against the travel times in
  force when it's recorded.
- A school's closure and the district's are separate, so a school is open only when neither is set.
- Someone who leaves can't log in, but is paid for what they covered. Their absences stay, since their
  classes still need cover. Nobody in the office can change or remove their own account.
- When someone is removed from the office or given another role, their unused codes stop working for
  good, and get `bad_code` as an unknown one does. The office can invite those people again. Passwords
  that are set stay. A code from before makers were recorded lasts until it expires, within a week.
- Pay is by the period, so a whole day is worth the periods taught in it.
- A substitute's assignment is the teacher's teaching days in a row on which they took at least one
  period. Weekends and days on which the teacher has no classes neither count nor break it.
  Half days count. One missed day starts it again.
- A day that ends with the teacher's school or the district closed is passed over for a substitute
  who has none of its periods. It doesn't count toward their assignment, break it, or end their
  preference. For one who has a period, it counts. A day that's opened again is an ordinary one.
- Back pay tops each earlier day up to the long rate of that day.
- Everyone may see the rates. So the office and principals, who see who covered what, can work out
  someone's pay, though they can't see a statement.
- A pay run covers every day since the last one, up to yesterday at the latest. One runs at a time,
  and its statements can be read once it has finished. They show people's present names.
- Back pay is on the statement of the run that covers the threshold day. An assignment is long once a
  day reaches the threshold in force on that day, and stays long. Colleagues have no long rate.
- If an earlier release split an assignment at a closure, it's whole again from its next day that's
  paid. That day's statement has any overdue back pay, for the days since the last one that was paid
  at the long rate. Other paid days stay as they are, and so does an assignment that has ended,
  unless a correction reaches it.
- A lower threshold for unpaid days may bring back pay for earlier days, with a note or without. The
  amounts are those days' own, and rule 12 is about the amounts.
- The long rate can't be below the ordinary one, so back pay is never negative.

### Corrections
- A correction is a late absence, or a change of cover or of rates that has a note. It's for a day
  from 366 days ago through today, paid or not, and its note is 1 to 200 characters. While a run is
  unfinished, one to any day through its last gets `still_running`.
- A late absence is for periods that have begun, on a weekday. Each class that the teacher had in
  them becomes an uncovered lesson, and existing lessons stay. The teacher is `away` for them, their
  halves are listed, and taking back never removes them. It gets `covering` if the teacher covered a
  lesson during one.
- It goes by the day as it ran. A class that had begun keeps its bell, room and credential through a
  later closure, timetable or bells, and a closed school's periods have no classes. If the teacher
  changed school that day, they have the periods of both, and each principal enters their own
  school's. A bell that the new school rang and then moved before they came isn't among them.
- An earlier release kept only the times of the classes on a day that changed as it went. Their other
  details come from the timetable of the day before, or else of that day, or are "Unknown".
- For a period that has begun, a teacher qualifies if its school was theirs when it began, or is their
  last that day. On a day that an earlier release saved, that goes by the periods that it kept.
- Before someone's history was kept, they count as what they were at that upgrade. Someone who had
  left by then can't be recorded.
- Cover can't be recorded for a paid day that has no rates, until a correction gives it some.
- A run first settles the paid days, as if the last run had known the corrected record. Each person's
  difference for each period is one `adjustment`, unless it's zero, and a total may be negative. That
  reaches every day of an assignment that a correction joins, breaks, lengthens or shortens, each at
  its own rates. So one statement can take a period down to the ordinary rate, and give it back pay.
- An assignment that an earlier release split at a closure is reopened only if a correction gives the
  substitute a day of it or takes one away, or a day next to it. Then all of it is settled by today's
  rule. Otherwise each day stays ordinary or long as it was paid, even under new rates, and a period
  that's added to one of its days gets what that day's others get.
- With a note, the pay office may set rates from a paid day. They replace a set of the same date, and
  hold until the next set. Amounts may go down, but the threshold has to be the one in force on that
  day, or it gets `threshold_paid`. Paid days that had no rates may be given any, which then stays.
- The next run pays the arrears, even to someone who has left. Each paid period of those days gets one
  `adjustment` for the difference, unless it's zero, and still one for each person if its cover was
  corrected too. Back pay that comes later is at the new rates.
- The trail has each correction that changed something. A late absence changes nothing if it adds no
  lesson, and the teacher was already out for its periods in a way that couldn't be taken back. Its
  entry has all the periods that it was for.
- An entry for rates has only `kind`, `date`, `by`, `at` and `note`. Its date is `from`, even at a
  weekend, and principals don't see it. A set that's already there adds no entry, but the same values
  from another date are a new set, and do.
