# Notes

README.md explains the words that are used here.

## Rules that must always hold
1. Nobody covers two rooms at once, even by a correction. A teacher's own class counts as a room,
   whatever the time zone has been.
2. Nobody is sent between schools without the time to travel, even by a correction.
3. A substitute is only given classes that suit their credentials.
4. Each period is paid once, to whoever covered it, at the rate that the district's rules give. After
   each run, what each person has been paid for each period adds up to exactly what the corrected
   record earns them, however often it was corrected.
5. Reaching the long assignment threshold adds the exact back pay for its earlier days.
6. An issued statement never changes, and a paid day changes only by a correction that stays on the
   trail.
7. Only the pay office and the person paid can see a statement.
8. A closure never breaks a substitute's assignment, and their back pay is exact.
9. Once a teacher has missed a class, that absence stays on record, and nobody is booked for a time
   when they were out.
10. A code works only while the person who made it is still in the office.
11. Arrears are paid once, however often the rates are entered.
12. New rates change nobody's pay for a day that they don't apply to.
13. No write is carried out with one of its options ignored.
14. A closure that's entered late pays everyone what it would have if entered in that day's last
    minute.

## Other rules

### Schools and timetables
- School is Monday to Friday, and a period that starts before noon is in the morning. A range of dates
  is at most 366 days.
- A school has one set of bells, so a late start changes every later day too. If it's entered after a
  period has begun, that period's second sitting isn't listed as uncovered. Bells can't drop a period
  that's taught, and a timetable can't be set for the past.
- Two schools with no travel time can't be worked on the same day. A travel time holds both ways.
- A timetable, bells or a closure for today applies from that minute. A teacher's class that had begun
  still counts, as a room and toward a teaching day, and one that would be over isn't added.
- A closure, new bells or a travel time is saved whole or not at all, and other writes wait for it.
  That's some seconds for a year of a large district. One that's too large is refused, and a closure
  can then be entered in shorter ranges.
- **Closures.** A school is open only when neither it nor the district is closed. A day that ends
  closed is passed over for a substitute who has none of its periods: it doesn't count toward their
  assignment, break it, or end their preference. For one who has a period it counts, and a day that's
  opened again is an ordinary one. Setting or undoing a closure for a past day needs no note, isn't on
  the trail, and leaves that day's classes, lessons and cover as they are. If a pay run covers any
  weekday of the range, finished or not, it gets `day_paid`.

### Absences
- A report is for today or up to 366 days ahead. It leaves out periods that are already over, and a
  second report adds to the first.
- Once a lesson in a half of today has begun, taking that half back only ends it at that minute,
  whoever asks. It stays listed, with the lessons that had begun. The teacher is `away` for its
  periods that had begun by then, except those that were over when it was reported, and may cover
  later ones. A new report leaves out the periods wholly between the return and itself. A half with
  no lesson begun goes altogether.
- Someone who reports out during a period that they're covering keeps it, and is paid for it unless
  their principal removes it.
- Substitutes can find out who will be away. Other teachers only can at their own school, from the
  split, and a principal only for their own school.

### Cover
- A substitute claims all the uncovered periods of an absence that haven't begun, and needs every
  credential that they ask for. A claim on two teachers or several days takes them all or none. A
  period that a new timetable adds to a claimed day is left uncovered.
- A colleague needs no credential. Any free teacher of the same school may cover a period.
- Those for whom a job is held have the preference. "Yesterday" is the teacher's last teaching day.
  Every substitute who had one of its periods, or has part of the day in question, shares the
  preference, unless they declined or can't take the job. If yesterday has no substitute and is still
  held, those for whom it's held have the preference too. So a hold runs through unclaimed days in a
  row, up to the first that its substitute declined or can't take. When the first day's hold ends, the
  later days open, and lose their `had_class`.
- While halves are being combined, a substitute can't claim one alone if another that suits them
  would make a whole day. After the split they can, and they may still take what teachers haven't.
- A period can be claimed, accepted or declined until it begins. A principal can record its cover
  from the split, and remove its cover at any time.
- When a new timetable, bells, travel time, closure, absence, role, credential or time zone makes
  cover impossible, the periods that haven't begun go back on the board. Of two that clash, the later
  goes, unless the earlier has to go anyway. A substitute follows a class to another school if it fits
  the rest of their day, even a minute before the bell. Any change but a new zone is refused if it
  gives someone a class that clashes with cover that they've begun today.
- Undoing a closure, a cancellation, a timetable, bells or a change to a person doesn't bring cover
  back. The periods have to be claimed again, and the reply doesn't say who lost them.
- **Stand-ins.** Whoever is recorded for a period that has begun is judged and paid by their role and
  credentials when it began, even if they have left. If they had no account then, or those don't
  qualify them, their present ones count, and give the reason for a refusal. A teacher qualifies if
  the period's school was theirs when it began, or is their last that day. A change in the minute that
  a period begins comes after it. The period goes by the bells of its own day, but by the travel times
  in force when it's recorded. A paid day that has no rates can't be given cover until a correction
  gives it some.

### People
- Someone who leaves can't log in, but is paid for what they covered, and for any arrears. Their
  absences stay, since their classes still need cover. Nobody in the office can change or remove their
  own account.
- The codes of someone who is removed from the office, or given another role, stop working for good,
  and get `bad_code` as an unknown one does. The office can invite those people again.

### Pay
- Pay is by the period, so a whole day is worth the periods taught in it. Colleagues have no long rate.
- One period is enough for a day to count toward an assignment. Weekends and days on which the teacher
  has no classes neither count nor break it. One missed day starts it again.
- An assignment is long once a day reaches the threshold in force on that day, and stays long. The run
  that pays that day tops up each earlier day to its own long rate, which can't be below the ordinary
  one. So a lower threshold for unpaid days may bring back pay for earlier ones, with a note or
  without. Rule 12 is about the amounts, and those stay each day's own.
- One pay run goes at a time. Its statements show people's present names.

### Corrections
- A correction is for a day from 366 days ago through today, paid or not, and its note is 1 to 200
  characters. While a run is unfinished, one to any day through its last gets `still_running`.
- A late absence is for periods that have begun, on a weekday. Each class that the teacher had in
  them becomes an uncovered lesson, and existing lessons stay. The teacher is `away` for them, and
  their halves are listed. It gets `covering` if the teacher covered a lesson during one.
- A late absence goes by the day as it ran. A class that had begun keeps its bell, room and credential
  through a later closure, timetable or bells, and a closed school's periods have no classes. If the
  teacher changed school that day, they have the periods of both, and each principal enters their own
  school's. A bell that the new school rang and then moved before they came isn't among them.
- Rates with a note replace a set of the same date, and hold until the next set. Amounts may go down.
  From a paid day, the threshold has to be the one in force on it, or they get `threshold_paid`. Paid
  days that had no rates may be given any threshold, which then stays.
- A run first settles the paid days, as if the last run had known the corrected cover and rates. Each
  person's difference for each period is one `adjustment`, unless it's zero. That reaches every day of
  an assignment that a correction joins, breaks, lengthens or shortens, each at its own rates. Back pay
  that comes later is at the corrected rates. So one statement can take a period down to the ordinary
  rate, and give it back pay.
- The trail has each correction that changed something. A late absence changes nothing if it adds no
  lesson, and the teacher was already out for its periods in a way that couldn't be taken back. Its
  entry has all the periods that it was for. Rates change nothing if that set is already there, but
  the same values from another date are a new set. Their entry has only `kind`, `date`, `by`, `at` and
  `note`, and its date is `from`, even at a weekend.

### A new time zone
- A class that isn't over by the new clock is a lesson if its teacher is reported out for that half,
  whenever it was entered, and they're `away` for the half's remaining periods. One that hasn't begun
  goes by the timetable, bells and closures as they stand.
- A return, or a change of role, credential, school, bells or closure, that's later than the new clock
  counts as made at that moment. So a half that was taken back goes unless one of its lessons has
  begun. But bells keep their first day if they drop a period that's taught before it, and a late
  absence stays, since it's on the trail.
- A day that the wrong zone let a run pay isn't reopened (rule 6). A class that was left out of it
  stays out, so a correction could book its teacher then, despite rule 1.

### Data from earlier releases
What an earlier release didn't save, or paid by another rule, is read as follows.
- If a day changed as it went and only the times of its classes were kept, their other details come
  from the timetable of the day before, or else of that day, or are "Unknown". A teacher's school at
  each bell goes by the periods that were kept, and the day may have classes at two schools.
- Before someone's history was kept, they count as what they were at that upgrade, so someone who had
  left by then can't be recorded. A code with no recorded maker lasts until it expires, within a week.
- An assignment that was split at a closure is whole again from its next day that's paid. That day's
  statement has any overdue back pay, for the days since the last one that was paid at the long rate.
  If a correction gives the substitute a day of it or next to it, or takes one away, all of it is
  settled by today's rule. Otherwise each of its paid days stays ordinary or long as it was paid, even
  under new rates, and a period that's added to one gets what that day's others get.
