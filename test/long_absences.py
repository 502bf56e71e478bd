#!/usr/bin/env python3
# Runs the built server for the district of district.py, with hundreds of year-long absences of which
# only the first day is claimed. So each of their other days is held because of the one before it.
import datetime

import district
from district import LONG_ASSIGNMENTS, call, hire, in_parallel, timed

first = datetime.date.fromisoformat(district.monday)
last = first + datetime.timedelta(7 * 50)
year = {"from": str(first), "through": str(last)}


def begin_assignment(teacher):
    days = len(call(district.office, "POST", f"/teachers/{teacher}/absences", year)["absences"])
    assert days == 5 * 50 + 1
    substitute = hire(f"for-{teacher}", "substitute", credentials=["math"])
    call(substitute, "POST", "/claims", {"teachers": [teacher], "from": str(first)})
    return substitute


def last_jobs(substitute):
    return [(job["teachers"], job["had_class"]) for job in call(substitute, "GET", f"/jobs?date={last}")["jobs"]]


server = district.start()
try:
    district.office = district.log_in("office")
    teachers = district.set_up_district()[:LONG_ASSIGNMENTS]
    others = [hire(f"sub{n}", "substitute", credentials=["math"]) for n in range(4)]
    with timed(f"report {LONG_ASSIGNMENTS} absences of nearly a year"):
        regulars = in_parallel(begin_assignment, teachers, at_once=4)
    with timed("list their last day"):
        assert last_jobs(regulars[0]) == [([teachers[0]], True)]
    with timed(f"list it for {len(others)} others at once"):
        assert in_parallel(last_jobs, others) == [[]] * len(others)
    with timed("refuse one of them that day"):
        claim = {"teachers": teachers[:2], "from": str(last)}
        assert call(others[0], "POST", "/claims", claim, expect=(409,))["error"] == "held"
    with timed("claim the rest of an absence"):
        claimed = call(regulars[0], "POST", "/claims", {"teachers": teachers[:1], **year})
        assert len(claimed["lessons"]) == (5 * 50 + 1) * 6

    call(regulars[1], "POST", "/declines", {"teacher": teachers[1], "from": str(first + datetime.timedelta(1))})
    assert last_jobs(others[0]) == [([teachers[1]], False)]
finally:
    server.kill()
