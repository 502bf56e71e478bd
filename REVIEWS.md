# Reviews

## 2027-01-09, of commit 99d9da9

One bug was found, on a day when a teacher changes school. None was found in the pay.

The cases use the tickets' district. North's periods last 50 minutes, from 08:00, 09:00, 10:00, 11:00
and 13:00. Tom teaches periods 1 and 5, and Tia 2 and 3. A period pays 2,000 cents, or 2,600 from the
fourth day. The district is in New York.

### Bug: a class at a teacher's new school is lost if it has the number of one they missed that day

**Input.** South's periods are 10:00 to 10:50 and 11:00 to 11:50, and it's 10 minutes from North. Tom
is reported out for all of Monday. On Monday at 09:00, the office gives him a timetable from today at
South, with classes in periods 1 and 2.

**The right answer.** South has two uncovered lessons, at 10:00 and 11:00. Both are offered, and
whoever takes them is paid. SPEC.md says that principals see uncovered classes and that each period is
paid. NOTES.md says that a teacher who changed school has "the periods of both", and that each class
they had in a late absence's periods "becomes an uncovered lesson". Its exception for a period's second
sitting is about new bells, and no bell changed here.

**What it did.** The timetable got 200, with no warning.
- `GET /schools/south/uncovered` and Sue's `GET /jobs` had only period 2. The 10:00 class was nowhere,
  so it has no teacher and nobody is told.
- At 15:00, South's principal entered a late absence for period 1. It got 201, and added no lesson.
- Recording Sue for period 1 got 403 `not_allowed` for that principal. For the office it got 200, but
  booked her for North's 08:00 class. So there's no way to pay her for the class that she took.

The 10:00 class is also missing if Tom wasn't reported, and the office enters the whole day as a late
absence.

### For the owner to decide

Each of these was seen. NOTES.md or README.md allows it, or could be read to, but it can hurt someone.

1. **Should a new time zone be able to undo a class that has begun?** Sue has Tom's Monday. At 09:30
   the office changes the zone to Los Angeles, and Tom takes his day back. Nothing is listed, nothing
   is on the trail, and Sue isn't paid for the period that she taught, despite rules 4 and 9.
2. **Should it be able to close today?** On Monday at 06:00 the zone is set to Pacific/Kiritimati, and
   a run through Monday pays Sue 4,000 for classes that haven't begun. With the zone put back, Tia's
   report for that day gets 409.
3. **Should a late start list the period that had begun?** Tom is out, and at 08:05 the bells move two
   hours later. Period 1 stays listed at 08:00, and its 10:00 sitting isn't listed as uncovered.
4. **Should undoing a closure bring cover back?** Tuesday to Friday is closed by mistake, and opened at
   once. Sue has lost all four days, and the reply to the opening doesn't name her.
5. **Should past cover be judged by that day's travel time?** Sue had 70 minutes between two schools
   on Monday, when the journey took 60. Once it's set to 90, recording her for Monday gets
   `no_time_to_travel`, so she can't be paid for it until the time is put back.
6. **Should a stand-in's school be taken as it was?** Tia takes Tom's 08:00 class, and is moved to
   South at 08:55. Recording her gets `not_eligible`, so she isn't paid.
7. **May a lower threshold change earlier days' pay?** This is the open question in NOTES.md. Sue has
   Monday to Wednesday, and is paid through Tuesday. Rates from Wednesday with a threshold of 3 bring
   her 2,400 of back pay for Monday and Tuesday, though rule 12 says that those days' pay stays.
8. **May a principal see a teacher's lessons at their other school that day?** In the bug's case,
   South's principal gets North's 08:00 lesson, with its class and room, among Tom's absences.

### What was tried

The bug and items 1 to 6 and 8 were seen in scenario tests on the committed source, and the accounts
were tried on the built server. The rest ran on scratch builds that differed only in a settable clock.
- 700 random histories of 26 or 45 days, against a separately written model of pay. They mixed
  reports, claims, late absences, corrected cover, backdated rates, and closures, bells and timetables
  that changed during the day. After each of about 7,000 runs, everyone's pay for each period was
  exact, and nobody was in two rooms. No run stuck, and no reply was a 500. 200 of the histories began
  two releases ago, and were upgraded twice, each time after a kill.
- The limits of a rate, a note and a date; odd notes, logins, cursors and time zones; strangers and
  wrong roles; used, replaced and canceled codes; and a restart after the first account was removed.
- The same raise sent 32 times, 16 at once. It made one entry on the trail, and was paid once.
- 188,100 periods in 150 assignments, which were paid in 8 s. Their arrears were exact, and took 6 s
  with three kills on the way. A year of 20 periods a day was paid, broken and repriced in under 2 s
  each, and 1,000 half days were combined in under 1 s.

## 2027-01-09, a second review, of commit 6fcbfef

One more bug was found, on a day when the time zone is put right. None was found in the pay. The code
hasn't changed since the review above, so its bug and its questions are still open. The district is
the same, and a colleague's period pays 3,500 cents.

### Bug: once a wrong time zone is put right, a teacher can be booked into two rooms at once

**Input.** On Monday at 06:00 in New York, the office sets the district up with the zone `UTC`, where
it's 11:00. It enters North and the timetables, with Ted teaching period 1 as Tom does. At 06:10 it
changes the zone to `America/New_York`. Tom then reports out for the day. At 07:35, Ted lists his
offers and accepts Tom's period 1.

**The right answer.** Ted is offered only period 5, and accepting period 1 gets 409 `same_time`, since
his own class is at 08:00 too. SPEC.md says that nobody covers two rooms at once, and rule 1 that a
teacher's own class counts as a room. That's what happens if the zone is right from the start. NOTES.md
says that a new timetable doesn't add a class that would be over. But Ted's wasn't over, and Tom's,
which was entered with it for the same hour, is listed as still to come.

**What it did.** Every reply was a success, with no warning.
- Ted was offered periods 1 and 5, and was booked for period 1. The next run paid him 3,500 for it.
- At 15:00, a late absence for Tia's periods 2 and 3 got 201, and added no lesson. Recording Sue for
  period 2 got 404, so she can't be paid for it. With the right zone from the start, she gets 2,000.

The double booking also happens in a district that's already running, to a teacher whose timetable is
entered while the zone is wrong. The zone can be put right the evening before, as when it was
Asia/Tokyo on Sunday at 21:00. README.md warns only that a new zone can make a missed class count as
not yet begun.

### For the owner to decide

Each of these was seen. NOTES.md or README.md allows it, or doesn't say, but it can hurt someone. The
numbers go on from the list above.

9. **Should a closure be possible to enter a day late?** Sue has Tom's week, Wednesday is a snow day,
   and her cover for it is removed. If the closure is entered by Wednesday night, she's paid 20,800. On
   Thursday it gets 400, so her assignment breaks and she's paid 16,000, despite rule 8.
10. **Should a late absence be possible to withdraw?** One is entered for Tia's Monday by mistake.
    Nothing removes it, and recording her for the period of Tom's that she took gets `away`.
11. **Should someone who was removed be able to come back?** Sue has Tom's week, and is removed by
    mistake on Wednesday evening. Changing her gets `has_left`, and inviting her login gets `taken`.
    She finishes the week on a new account, and is paid 20,000 in all where she earned 26,000.
12. **Should the classes of a teacher who has left be listed?** Tom is removed, with no absence
    reported. His timetable stays, but on Monday North has nothing uncovered and Sue has no jobs.
13. **Should a free half of a missed day stay on record?** Tia is out all Monday, and takes it back at
    20:00. She has no afternoon class, so that half goes. She's then recorded and paid for Tom's 13:00
    class, when she was at home, despite rule 9.
14. **Should a teacher's own move need travel time?** Tom is teaching at North at 08:30, and is given a
    timetable from today with classes at South at 08:00 and 10:00. It gets 200, though South is two
    hours away.
15. **Should an option in the wrong place be refused?** A body's unknown field gets 400, but a query's
    is ignored, and so is the body of a `DELETE`. `POST /closures?school=north` closes the whole
    district. `DELETE /teachers/:id/absences?from=…` with the body `{"part": "afternoon"}` takes back
    the whole day, and Sue loses her morning too. README.md doesn't say that this `part` is in the query.

### What was tried

The bug and items 9 to 14 were seen in scenario tests on the committed source. The first two points
below ran on a scratch build that differed only in a settable clock, and the rest on the built server.
- 500 random histories of 24 days, against a separately written model. They had three schools, and
  added changes of role, credential, travel time and threshold, people who leave, days without rates,
  declines and returns. After each of about 6,000 runs, everyone's pay for each period was exact.
  Nobody was in two rooms, or kept a future lesson that they couldn't reach or weren't qualified for.
  Each job or offer that was picked from a list could be taken, and no reply was a 500. The zone
  stayed the same, and the list of an absent teacher's classes was checked only for later days.
- 3,000 teachers, with 100 substitutes racing for combined halves and 100 teachers for periods. Nobody
  was booked twice, and the pay added up. With 1,500 half days to combine, a board took 1.4 s, and 4
  of 144 got 504 when 20 asked at once. A trail of 42,000 entries was paged in 0.2 s. With a threshold
  of 366, two weeks of 300 assignments that were seven months old were paid in 6 s.
- A year of 20 periods a day with the longest names, through a report, a claim, a new room, a new
  school and a removal. The slowest took 0.18 s. Dates in the years 0 and 9999.
- Repeated `Idempotency-Key`s, also after a change of role; sessions and codes after a reset or a
  removal; two in the office removing each other at once; and a restart with another `ADMIN_NAME`.
- Each data file cut short, emptied, removed or altered. The server either had all its people or
  refused to start. A second server on the folder was refused, and a link to it worked. When the folder
  was replaced in use, one more write went to the old one, and later ones got 503.
