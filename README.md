# Covering an Absent Teacher

A substitute job board for one school district, as an HTTP service that stores its own data. It
offers whole days first, breaks what's left into periods for colleagues, and works out the pay.
The record and the rates can be put right for a year afterward, and the next statement settles the
difference.

| Before a school's first bell | An unfilled absence is |
|-|-|
| Until 90 minutes | held for whoever had the class yesterday or has yesterday held for them, or else open to every substitute it suits |
| From 90 minutes | open to every substitute it suits |
| From 60 minutes | combined, if it's half a day, with another half that the substitute can reach |
| From 30 minutes | also offered by the period to the school's free teachers |

## Running it

    stet build
    ADMIN_NAME=office ADMIN_PASSWORD='a long password' tmp/main

It listens on 127.0.0.1:8080 (`HOST`, `PORT`), and keeps its data in data/ (`DATA`). The two
settings above make the first account. In another shell, this takes one absence to its substitute:

```sh
api() { curl -s -X "$2" "127.0.0.1:8080$3" -H "Authorization: Bearer $1" ${4:+--json "$4"}; echo; }
field() { python3 -c "import json, sys; print(json.load(sys.stdin)['$1'])"; }
log_in() { curl -s 127.0.0.1:8080/login -d "name=$1&password=a+long+password" | field token; }
day=$(date -d 'next monday' +%F)

office=$(log_in office)
api $office PUT /district '{"time_zone": "America/New_York"}'
api $office PUT /schools/north '{"name": "North High", "periods": [{"starts": "08:00", "ends": "08:50"}]}'
tom=$(api $office POST /people '{"login": "tom", "name": "Tom", "role": "teacher"}' | field id)
api $office POST /teachers/$tom/timetables '{"school": "north", "classes":
  [{"weekday": 1, "period": 1, "name": "Algebra", "room": "12", "needs": "math"}]}'
api $office POST /teachers/$tom/absences "{\"from\": \"$day\"}"

code=$(api $office POST /people '{"login": "sue", "name": "Sue", "role": "substitute",
  "credentials": ["math"]}' | field code)
curl -s 127.0.0.1:8080/activate -d "code=$code&password=a+long+password"
sue=$(log_in sue)
api $sue GET "/jobs?date=$day"
api $sue POST /claims "{\"teachers\": [\"$tom\"], \"from\": \"$day\"}"
```

## Routes

Bodies are JSON, and `?` marks what may be left out. Dates and times are the district's own. A range
is `from` and `through?`, and `date` defaults to today. A failure is `{"error": code, "message": …}`.
A list that has `next` goes on with `?cursor=`. A write may have an `Idempotency-Key`.

The options of a `GET` or a `DELETE` go in its query, and those of a `POST` or a `PUT` in its body. So
the only writes with a query are these:
- `DELETE /closures?from=&through=&school=`
- `DELETE /teachers/:id/absences?from=&through=&part=`
- `DELETE /lessons/:date/:teacher/:period/cover?note=`

A write that's given any other name, or one in the wrong place, gets 400 `unknown_name` and changes
nothing. One that takes no body accepts an empty one, or `{}`. A read ignores what it doesn't know.

| Who | Route | Takes |
|-|-|-|
| anyone | `POST /activate`, `POST /login` | `code` or `name`, and `password` |
| signed in | `POST /logout`; `GET /me`, `/district`, `/schools`, `/rates`, `/me/statements` | |
| | `GET /closures`, `/me/lessons` | a range |
| office | `PUT /district` | `time_zone`, `hold_minutes?`, `combine_minutes?`, `split_minutes?` |
| | `PUT /schools/:id` | `name`, `periods` (`starts`, `ends`) |
| | `PUT /schools/:id/travel/:to` | `minutes` |
| | `POST /closures`; `DELETE /closures`, by its query | a range, which may go back 366 days if they're unpaid; `school?` |
| | `POST /people`, which returns a code for `/activate` | `login`, `name`, `role`, `school?`, `credentials?` |
| | `PUT /people/:id` | the same, without `login` |
| | `DELETE /people/:id`; `POST /people/:id/invitation`, for a forgotten password | |
| | `POST /teachers/:id/timetables`; the teacher may also `GET` them | `from?`, `school`, `classes` (`weekday`, `period`, `name`, `room`, `needs?`) |
| office, principal, payroll | `GET /people` | |
| the teacher, their principal, office | `GET`, `POST`, `DELETE /teachers/:id/absences` | a range, and to change it `part?`: `whole`, `morning` or `afternoon` |
| substitute | `GET /jobs`, whose `next` is the next day with anything uncovered | `date?` |
| | `POST /claims` | a job's `teachers`, a range |
| teacher | `GET /offers` | `date?` |
| | `POST /lessons/:date/:teacher/:period/accept` | |
| substitute, teacher | `POST /declines`, which gives back periods and ends a preference | `teacher`, a range |
| the school's principal, office | `GET /schools/:id/uncovered`, `/schools/:id/lessons` | `date?` |
| | `PUT`, `DELETE /lessons/:date/:teacher/:period/cover`, for a stand-in or a no-show | `person`, to `PUT`; `note?`, which a paid day needs, and `DELETE` takes in its query |
| | `POST /teachers/:id/late-absences` | `date`, `periods?`, `note` |
| office, payroll, a principal for their school | `GET /corrections`, the trail of late absences, and of cover and rates changed with a note. Principals don't see those of rates | a range |
| payroll | `PUT /rates/:from` | `substitute_cents`, `long_assignment_cents`, `colleague_cents`, `long_assignment_days`; `note?`, which a paid day needs |
| | `POST /pay-runs`, which finishes in the background; `GET /pay-runs` | `through`, to `POST` |
| | `GET /pay-runs/:through/statements` | |
| payroll, the person paid | `GET /pay-runs/:through/statements/:person` | |

A teacher's classes on one day are all at one school. Once one of them has begun, whether or not the
teacher was there, a timetable from today at another school gets 409 `day_begun`. Start it from
tomorrow.

A statement's `total_cents` is its `wages_cents`, `back_pay_cents` and `adjustment_cents`. An
adjustment is what a correction to a paid day adds or takes back, so a total may be negative. That
includes the arrears of backdated rates, which can change a paid day's amounts but not its threshold.

The roles are `office`, `payroll`, `principal`, `teacher` and `substitute`. The office hands out the
codes that set passwords, so it has to be trusted not to use them. Someone's unused codes end when
they leave the office. NOTES.md has the finer rules.

## A wrong time zone

The zone can always be changed, and every class that isn't over by the new clock then counts. Do it
before the first bell if you can, because it can't put these right:
- A class that's over by the new clock stays as it was saved. If it seemed to be over when it was
  entered, it doesn't count, so its teacher can be recorded for that time, and a late absence adds no
  lesson for it.
- Cover that has begun stays, even if it now clashes. Its principal can remove it.
- A zone that's a day ahead lets a run pay today. That day stays as it was paid, with the
  classes that it had then, and changes only by a correction.
- Dates stay as they are, so a timetable that was entered without `from` may start on the wrong day.
  And what was entered in a zone that was behind keeps its earlier time.

The new clock is believed, even if it's the wrong one. A class that really was missed can then count
as not yet begun, and lose its lesson or its cover. Those have to be entered again.

## What's proved, checked and tested

The numbers are those of the rules in NOTES.md. Every proof takes the store's word for its tables,
and is about calls that return. Whether a period has begun goes by the district's clock, which is only
tested.

**Proved for every route and job**
- A saved wage, back pay, adjustment or entry on the trail is never replaced or removed (4, 6).
- A statement's saved totals of wages, back pay and adjustments are always the sums of its lines.

**Proved of the function that decides it**

These proofs don't cover what a route or a pay run hands to that function, or how its answer is saved
and shown. That's checked where the next list says so, and is otherwise only tested.

- **Booking (1, 2, 3).** A booking is accepted exactly when the period is uncovered and the person
  fits it. They have no other cover or class then, have time to travel, and aren't out. A substitute
  has the credential, a teacher is at their own school, and neither has left. A route may refuse
  first, as when the class is held.
- **Stand-ins.** For a period that has begun, someone is judged as they were then if that qualifies
  them, and otherwise as they are now. A teacher's own school is the one that they had then, or their
  last that day. Finding what they were, and where, is only tested. A booking changes just that
  period's cover, and marks it as a substitute's or a colleague's by that role.
- **Absences (9).** A teacher who takes back a half day after missing a class in it stays out for its
  periods so far, and is free for the later ones. A new report drops no period, and adds none that's
  over. It's only tested that a report adds the periods that it should.
- **Late absences.** A late absence puts the teacher out for that period, and any in the same half day
  that overlap it, and for no others. Taking back never removes it.
- **Classes.** A teacher's own classes on a day are just those that the timetables, bells and closures
  give, with those saved as begun when the day changed. A day goes by the closure that it ran with, if
  a late one has kept that. It's only tested that each class of an absent teacher is listed for cover.
  If new bells give a period a second sitting, that one isn't.
- **A new time zone (1).** Once a teacher's day is turned back to the new clock, each of their classes
  that isn't over counts. Once an absence is, the teacher is out for what's left of each half that's
  reported, and no late absence is removed. It's only tested that a new zone does both for every
  teacher and day that it should, and brings the bells, closures and lessons into line.
- **Assignments (8).** A day extends a substitute's assignment just when that ended on the teacher's
  previous teaching day. A day that ended closed is passed over, unless they had a period on it.
- **Pay (4, 5).** Each period of an assignment's newest day gets one wage. With any back pay, that
  brings the assignment's total to exactly what it has earned. That's each day's long rate once the
  threshold is reached, and its ordinary rate before. A corrected assignment is priced at the same
  total. That each period ends up with its own share is checked, below.
- **Rates.** A day's rates are the latest set that starts by then. A set with a note holds until the
  next one, and every other day keeps its rates. From a paid day, it's refused for its threshold just
  when that differs from the one in force, and no day that had a threshold gets another.
- **Arrears (11, 12).** Given whether a day is ordinary or long, each of its periods is priced at that
  rate. Paying the difference once, and for no other day, is checked, below. A lower threshold from an
  unpaid day can still bring back pay for earlier days.
- **Statements (7).** Only the pay office and the person paid can read a statement, and they can once
  its run has finished, unless they have left. Anyone else gets the same refusal whether or not it
  exists. It has every payment that was saved for it, and no other. A person's own list has all of
  their statements, and only the pay office gets a run's list. The compiler keeps routes from reading
  payments in any other way. It's only tested that no line is shown twice, that a run's list is right,
  and that no other reply depends on someone's pay. The rates are public, so anyone who knows who
  covered what can work pay out.

**Checked on every change,** which is refused if it fails
- Nobody is given a lesson that they can't cover, or keeps a future one (1, 2, 3). That uses the
  proved test above. Overlaps and travel between lessons are checked again by separate code. A new
  time zone leaves the cover of a paid day as it is.
- A new timetable, bells or closure doesn't change an earlier day's classes, or one that has begun.
- A teacher stays out for each class of theirs that they have missed (9).
- A late absence adds only classes that the teacher had, and no time at which they covered (1, 9).
- The recorded maker of each unused code is in the office (10).
- A wage goes to whoever covered the period, at that day's rate for its place in the assignment (4).
  The check finds the assignment again from the lessons. A run skips nothing.
- Back pay comes with the day that reaches the threshold, for each earlier period and no other, and
  tops it up to exactly the long rate (5). If an earlier release split the assignment and has paid
  that day, it comes with the next.
- Finished runs stay as they are. So do paid days, apart from a change that puts a matching entry on
  the trail while no run is under way (6). A paid day's threshold never changes.
- A run settles every change to a paid day's cover before it pays its own days. It brings each period
  that those affect to exactly what it earns, in one line, and adjusts no other (4). Separate code
  works that out from the lessons. If a substitute neither gained nor lost the day, it takes the
  day's rate from what they were paid for it, unless its rates were corrected too.
- Before its own days, a run also goes through every paid day whose rates were corrected. It brings
  each of their periods to exactly the new rate, counting all that has been paid for it, and adjusts
  no other (11, 12). The check shares the run's code for reading from the payments whether a day is
  ordinary or long, so that is only tested.

**Only tested**
- Against plain models, on generated cases: the preference, the combining and what can be claimed;
  days on which timetables, bells, closures and absences change; that a change takes away no more
  cover than it must; pay runs, also after days that were paid when a closure could break an
  assignment; that each person's pay for each period adds up after any corrections, backdated
  rates and runs (4, 11, 12); that late rates end up paying what timely ones would have; the lessons
  of a late absence; stand-ins whose roles change; that a code's maker is recorded, and that a
  canceled code doesn't work (10); what's listed and who can be booked after a new time zone (1); and
  requests that race.
- By playing generated weeks twice: that a late closure leaves the same classes, lessons and pay as
  one in its day's last minute (14).
- On every route that writes, with each name that the service knows: that one in the wrong place is
  refused, and changes nothing (13).
- By playing a scene with and without a secret, and comparing what outsiders get: that no reply gives
  away someone's pay, or tells another school of an absence. The writes to a single period, a
  travel time or a closure get only a few chosen inputs.
- On chosen cases: the offers to teachers, the list of the trail and who sees it, the other
  permissions, and crashes and disk faults.
- test/district.py runs the built server with 3,000 teachers and 350 long assignments, changes its
  zone, and closes it for a year. It can't move the clock, so it doesn't run the pay or correct a day.
  test/long_absences.py lists and claims 300 absences that are held for a year. Listing their last
  day takes a second or two.
