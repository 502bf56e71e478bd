# Covering an Absent Teacher

This is a substitute job board for one school district. Teachers report that they'll be out, the
service finds someone for each of their classes, and the pay office gets statements of what everyone
has earned. It's an HTTP service that stores its own data, and it has no web page.

## How it works

A school's day is a list of **periods**, whose times are its **bells**. A teacher's timetable says in
which of them they have a class. When a teacher is out, each class that they'll miss becomes a
**lesson**. Whoever takes a lesson is its **cover**, and until someone does, it's uncovered.

A **job** is the uncovered lessons that a teacher has left on one day, and a substitute claims them all
together. As the school's first bell gets nearer, they're offered more widely. The office can change
these times.

| Before the first bell | A job is |
|-|-|
| Until 90 minutes | held for the substitute who had the class yesterday, if there is one, and otherwise open |
| From 90 minutes | open to every substitute who has the credentials and can get there |
| From 60 minutes | combined, if it's half a day, with another half that the substitute can reach |
| From 30 minutes | also **split** into single lessons, which the school's free teachers may accept as **colleagues** |

Cover is paid by the period. An **assignment** is a teacher's teaching days in a row on which the same
substitute covers for them. Once it reaches a number of days, called the **threshold**, it earns a
higher rate, and its earlier days get the difference as **back pay**. A **pay run** pays every day since
the last run, and gives each person whom it pays a **statement**.

Mistakes can be put right for a year. A principal can enter a **late absence** that nobody reported,
record a **stand-in** who covered without using the board, or remove someone who didn't come. The pay
office can backdate the rates. Such a change with a note is a **correction**. It's kept on a list called
the **trail**, and if its day has been paid, the next statement settles the difference.

## Running it

    stet build
    ADMIN_NAME=office ADMIN_PASSWORD='a long password' tmp/main

The build takes a few minutes. The server prints `ready 8080`, listens on 127.0.0.1:8080, and keeps its
data in data/. You can change those with `HOST`, `PORT` and `DATA`. The two settings above make the
first account, which belongs to the district office.

### From an absence to its substitute

Paste this into a second shell, while the server has no data yet. It needs Python 3, and curl 7.82 or
later. The office sets up a school, and reports that Tom will be out next Monday. Sue then finds his
job and claims it.

```sh
api() { curl -s -X "$2" "127.0.0.1:8080$3" -H "Authorization: Bearer $1" ${4:+--json} ${4:+"$4"}; echo; }
field() { python3 -c "import json, sys; print(json.load(sys.stdin)['$1'])"; }
activate() { curl -s 127.0.0.1:8080/activate -d "code=$1&password=a+long+password"; }
log_in() { curl -s 127.0.0.1:8080/login -d "name=$1&password=a+long+password" | field token; }
day=$(python3 -c "import datetime as d; t = d.date.today(); print(t + d.timedelta(7 - t.weekday()))")

office=$(log_in office)
api $office PUT /district '{"time_zone": "America/New_York"}'
api $office PUT /schools/north '{"name": "North High", "periods": [{"starts": "08:00", "ends": "08:50"}]}'
tom=$(api $office POST /people '{"login": "tom", "name": "Tom", "role": "teacher"}' | field id)
api $office POST /teachers/$tom/timetables '{"school": "north", "classes":
  [{"weekday": 1, "period": 1, "name": "Algebra", "room": "12", "needs": "math"}]}'
api $office POST /teachers/$tom/absences "{\"from\": \"$day\"}"

activate $(api $office POST /people '{"login": "sue", "name": "Sue", "role": "substitute",
  "credentials": ["math"]}' | field code)
sue=$(log_in sue)
api $sue GET "/jobs?date=$day"
api $sue POST /claims "{\"teachers\": [\"$tom\"], \"from\": \"$day\"}"
```

It prints six lines of JSON. The first three are the district's settings, the school and the timetable.
The fourth is Tom's absence, with its one lesson, and the fifth is Sue's list of jobs, which has that
lesson. The last is the same lesson with Sue as its cover, though your date and ids will differ:

```json
{"lessons":[{"date":"2027-01-11","teacher":{"id":"…","name":"Tom"},"period":1,"school":"north",
  "starts":"08:00","ends":"08:50","class":"Algebra","room":"12","needs":"math",
  "cover":{"id":"…","name":"Sue"}}]}
```

### From there to a statement

The office invites someone to the pay office, who sets the rates. Here a period pays a substitute 2,000
cents, or 2,600 once an assignment reaches four days, and it pays a colleague 3,500.

```sh
activate $(api $office POST /people '{"login": "pam", "name": "Pam", "role": "payroll"}' | field code)
pam=$(log_in pam)
api $pam PUT /rates/$day '{"substitute_cents": 2000, "long_assignment_cents": 2600,
  "colleague_cents": 3500, "long_assignment_days": 4}'
```

A run can only pay days that are over, so **the rest has to wait until that Monday has ended** in New
York. Until then, the run is refused with "only days that are over can be paid". In a new shell, first
define the functions again, and set `day` to that Monday.

```sh
pam=$(log_in pam)
api $pam POST /pay-runs "{\"through\": \"$day\"}"
sleep 1
api $pam GET /pay-runs/$day/statements
api $pam GET /pay-runs/$day/statements/$(api $(log_in sue) GET /me | field id)
```

The run finishes in the background, and until it has, asking for its statements gets `still_running`.
The second reply lists each person's totals. The third is Sue's statement, which she can read too:

```json
{"totals":{"through":"2027-01-11","person":{"id":"…","name":"Sue"},"wages_cents":2000,
  "back_pay_cents":0,"adjustment_cents":0,"total_cents":2000},
 "lines":[{"date":"2027-01-11","teacher":{"id":"…","name":"Tom"},"period":1,"school":"north",
  "reason":"substitute","cents":2000}]}
```

## Limits to know about

- **Removing someone is for good.** Changing them or inviting them again gets `has_left`, and their
  login stays taken. If they come back, they need a new account, and any assignment starts again.
- **The classes of a teacher who has left aren't listed** as uncovered until the office or their
  principal reports an absence for them.
- **A late absence can't be withdrawn,** even if it was a mistake. The teacher stays out for those
  periods, so they can't be recorded or paid as cover during them.
- **The service sends no mail or messages.** People have to ask it about offers, and about lessons that
  they've lost.
- **Everyone can see the rates.** So the office and principals, who see who covered what, can work out
  someone's pay, though they can't see the statement.

## Routes

Bodies are JSON, and `?` marks what may be left out. Dates and times are the district's own. A range
is `from` and `through?`, and `date` defaults to today. A failure is `{"error": code, "message": …}`.
If a list has `next`, send that as `?cursor=` to get its next page. A write that's sent again with the
same `Idempotency-Key` header gets its first reply.

The options of a `GET` or a `DELETE` go in its query, and those of a `POST` or a `PUT` in its body. So
the only writes with a query are these:
- `DELETE /closures?from=&through=&school=`
- `DELETE /teachers/:id/absences?from=&through=&part=`
- `DELETE /lessons/:date/:teacher/:period/cover?note=`

A write that's given any other name, or one in the wrong place, gets 400 `unknown_name` and changes
nothing. One that takes no body accepts an empty one, or `{}`. A read ignores what it doesn't know.

| Who | Route | Takes |
|-|-|-|
| anyone | `POST /activate`, `POST /login` | `code` or `name`, and `password` |
| signed in | `POST /logout`; `GET /me`, `/district`, `/schools`, `/rates`, `/me/statements` | |
| | `GET /closures`, `/me/lessons` | a range |
| office | `PUT /district` | `time_zone`, `hold_minutes?`, `combine_minutes?`, `split_minutes?` |
| | `PUT /schools/:id` | `name`, `periods` (`starts`, `ends`) |
| | `PUT /schools/:id/travel/:to` | `minutes` |
| | `POST /closures`; `DELETE /closures`, by its query | a range, which may go back 366 days if they're unpaid; `school?` |
| | `POST /people`, which returns a code for `/activate` | `login`, `name`, `role`, `school?`, `credentials?` |
| | `PUT /people/:id` | the same, without `login` |
| | `DELETE /people/:id`; `POST /people/:id/invitation`, for a forgotten password | |
| | `POST /teachers/:id/timetables`; the teacher may also `GET` them | `from?`, `school`, `classes` (`weekday`, `period`, `name`, `room`, `needs?`) |
| office, principal, payroll | `GET /people` | |
| the teacher, their principal, office | `GET`, `POST`, `DELETE /teachers/:id/absences` | a range, and to change it `part?`: `whole`, `morning` or `afternoon` |
| substitute | `GET /jobs`, whose `next` is the next day with anything uncovered | `date?` |
| | `POST /claims` | a job's `teachers`, a range |
| teacher | `GET /offers` | `date?` |
| | `POST /lessons/:date/:teacher/:period/accept` | |
| substitute, teacher | `POST /declines`, which gives back lessons and ends a hold | `teacher`, a range |
| the school's principal, office | `GET /schools/:id/uncovered`, `/schools/:id/lessons` | `date?` |
| | `PUT`, `DELETE /lessons/:date/:teacher/:period/cover`, for a stand-in or a no-show | `person`, to `PUT`; `note?`, which a paid day needs, and `DELETE` takes in its query |
| | `POST /teachers/:id/late-absences` | `date`, `periods?`, `note` |
| office, payroll, a principal for their school | `GET /corrections`, the trail of late absences, and of cover and rates changed with a note. Principals don't see those of rates | a range |
| payroll | `PUT /rates/:from` | `substitute_cents`, `long_assignment_cents`, `colleague_cents`, `long_assignment_days`; `note?`, which a paid day needs |
| | `POST /pay-runs`, which finishes in the background; `GET /pay-runs` | `through`, to `POST` |
| | `GET /pay-runs/:through/statements` | |
| payroll, the person paid | `GET /pay-runs/:through/statements/:person` | |

A teacher's classes on one day are all at one school. Once one of them has begun, whether or not the
teacher was there, a timetable from today at another school gets 409 `day_begun`. Start it from
tomorrow.

A statement's `total_cents` is its `wages_cents`, `back_pay_cents` and `adjustment_cents`. An
adjustment is what a correction to a paid day adds or takes back, so a total may be negative. That
includes the arrears, which are what backdated rates add or take back. Those rates can change a paid
day's amounts but not its threshold.

The roles are `office`, `payroll`, `principal`, `teacher` and `substitute`. The office hands out the
codes that set passwords, so it has to be trusted not to use them. Someone's unused codes end when
they leave the office. NOTES.md has the finer rules.

## A wrong time zone

The zone can always be changed, and every class that isn't over by the new clock then counts. Do it
before the first bell if you can, because it can't put these right:
- A class that's over by the new clock stays as it was saved. If it seemed to be over when it was
  entered, it doesn't count, so its teacher can be recorded for that time, and a late absence adds no
  lesson for it.
- Cover that has begun stays, even if it now clashes. Its principal can remove it.
- A zone that's a day ahead lets a run pay today. That day stays as it was paid, with the
  classes that it had then, and changes only by a correction.
- Dates stay as they are, so a timetable that was entered without `from` may start on the wrong day.
  And what was entered in a zone that was behind keeps its earlier time.

The new clock is believed, even if it's the wrong one. A class that really was missed can then count
as not yet begun, and lose its lesson or its cover. Those have to be entered again.

## What's proved, and what's only tested

`stet prove --thorough` makes the proofs, and `stet test --thorough --scripts` runs the tests. The
proofs trust Stet's store, and say nothing about a request that crashes.

**Proved of the whole service**
- A payment or an entry on the trail is never changed or removed.
- A statement's saved totals are always the sums of its lines.

**Proved of the function that decides it.** What the rest of the service gives that function, and does
with its answer, isn't proved.
- An uncovered lesson can be booked for exactly those who fit it. They aren't out or in another room,
  they have time to travel, and they have the credential or teach at that school. Finding a stand-in's
  earlier role and school is only tested.
- A teacher who takes back an absence stays out for any class that they have already missed.
- Given an assignment's days and rates, its wages and back pay add up to exactly what it has earned.
- Backdated rates apply until the next set, and change no other day's rates.
- Only the pay office and the person paid can read a statement. It has every payment that was saved for
  it, and no other.

**Checked as the service runs.** These aren't proved, but a change that would break one is refused.
- Nobody is given a lesson that they don't fit, or keeps a future one on an unpaid day.
- Each wage goes to whoever covered the period, at the right rate, and a run skips no covered lesson.
- Back pay and adjustments bring each period to exactly what it has earned. For backdated rates, finding
  whether a day had the higher rate is only tested.
- A finished run never changes, and a paid day changes only by a correction on the trail.

**Only tested.** Everything else is, including these:
- Who is offered which job and when, and that each class of an absent teacher is listed.
- The district's clock, late closures, and the day as a whole after a new time zone.
- The other permissions, the invitation codes, and that no other reply gives away someone's pay.
- Requests that race, crashes and disk faults.
- A district of 3,000 teachers, in test/. Those scripts can't move the clock, so they run no pay.
