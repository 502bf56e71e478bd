# Reviews

## 2027-01-09, of commit 99d9da9

One bug was found, on a day when a teacher changes school. None was found in the pay.

The cases use the tickets' district. North's periods last 50 minutes, from 08:00, 09:00, 10:00, 11:00
and 13:00. Tom teaches periods 1 and 5, and Tia 2 and 3. A period pays 2,000 cents, or 2,600 from the
fourth day. The district is in New York.

### Bug: a class at a teacher's new school is lost if it has the number of one they missed that day

**Input.** South's periods are 10:00 to 10:50 and 11:00 to 11:50, and it's 10 minutes from North. Tom
is reported out for all of Monday. On Monday at 09:00, the office gives him a timetable from today at
South, with classes in periods 1 and 2.

**The right answer.** South has two uncovered lessons, at 10:00 and 11:00. Both are offered, and
whoever takes them is paid. SPEC.md says that principals see uncovered classes and that each period is
paid. NOTES.md says that a teacher who changed school has "the periods of both", and that each class
they had in a late absence's periods "becomes an uncovered lesson". Its exception for a period's second
sitting is about new bells, and no bell changed here.

**What it did.** The timetable got 200, with no warning.
- `GET /schools/south/uncovered` and Sue's `GET /jobs` had only period 2. The 10:00 class was nowhere,
  so it has no teacher and nobody is told.
- At 15:00, South's principal entered a late absence for period 1. It got 201, and added no lesson.
- Recording Sue for period 1 got 403 `not_allowed` for that principal. For the office it got 200, but
  booked her for North's 08:00 class. So there's no way to pay her for the class that she took.

The 10:00 class is also missing if Tom wasn't reported, and the office enters the whole day as a late
absence.

### For the owner to decide

Each of these was seen. NOTES.md or README.md allows it, or could be read to, but it can hurt someone.

1. **Should a new time zone be able to undo a class that has begun?** Sue has Tom's Monday. At 09:30
   the office changes the zone to Los Angeles, and Tom takes his day back. Nothing is listed, nothing
   is on the trail, and Sue isn't paid for the period that she taught, despite rules 4 and 9.
2. **Should it be able to close today?** On Monday at 06:00 the zone is set to Pacific/Kiritimati, and
   a run through Monday pays Sue 4,000 for classes that haven't begun. With the zone put back, Tia's
   report for that day gets 409.
3. **Should a late start list the period that had begun?** Tom is out, and at 08:05 the bells move two
   hours later. Period 1 stays listed at 08:00, and its 10:00 sitting isn't listed as uncovered.
4. **Should undoing a closure bring cover back?** Tuesday to Friday is closed by mistake, and opened at
   once. Sue has lost all four days, and the reply to the opening doesn't name her.
5. **Should past cover be judged by that day's travel time?** Sue had 70 minutes between two schools
   on Monday, when the journey took 60. Once it's set to 90, recording her for Monday gets
   `no_time_to_travel`, so she can't be paid for it until the time is put back.
6. **Should a stand-in's school be taken as it was?** Tia takes Tom's 08:00 class, and is moved to
   South at 08:55. Recording her gets `not_eligible`, so she isn't paid.
7. **May a lower threshold change earlier days' pay?** This is the open question in NOTES.md. Sue has
   Monday to Wednesday, and is paid through Tuesday. Rates from Wednesday with a threshold of 3 bring
   her 2,400 of back pay for Monday and Tuesday, though rule 12 says that those days' pay stays.
8. **May a principal see a teacher's lessons at their other school that day?** In the bug's case,
   South's principal gets North's 08:00 lesson, with its class and room, among Tom's absences.

### What was tried

The bug and items 1 to 6 and 8 were seen in scenario tests on the committed source, and the accounts
were tried on the built server. The rest ran on scratch builds that differed only in a settable clock.
- 700 random histories of 26 or 45 days, against a separately written model of pay. They mixed
  reports, claims, late absences, corrected cover, backdated rates, and closures, bells and timetables
  that changed during the day. After each of about 7,000 runs, everyone's pay for each period was
  exact, and nobody was in two rooms. No run stuck, and no reply was a 500. 200 of the histories began
  two releases ago, and were upgraded twice, each time after a kill.
- The limits of a rate, a note and a date; odd notes, logins, cursors and time zones; strangers and
  wrong roles; used, replaced and canceled codes; and a restart after the first account was removed.
- The same raise sent 32 times, 16 at once. It made one entry on the trail, and was paid once.
- 188,100 periods in 150 assignments, which were paid in 8 s. Their arrears were exact, and took 6 s
  with three kills on the way. A year of 20 periods a day was paid, broken and repriced in under 2 s
  each, and 1,000 half days were combined in under 1 s.
