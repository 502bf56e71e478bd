#!/usr/bin/env python3
# Runs the built server for a large district, and with the largest requests that it allows. It needs
# the program's path in PROGRAM and a free port in PORT, and prints how long each step took.
import datetime
import http.client
import json
import os
import subprocess
import time
from concurrent.futures import ThreadPoolExecutor
from contextlib import contextmanager

SCHOOLS, TEACHERS, ABSENT, SUBSTITUTES, LONG_ASSIGNMENTS = 50, 3000, 400, 20, 300
PASSWORD = "a long password"


def call(token, method, path, body=None, expect=(200, 201, 204)):
    headers = {"Content-Type": "application/json"}
    if token:
        headers["Authorization"] = f"Bearer {token}"
    connection = http.client.HTTPConnection("127.0.0.1", int(os.environ["PORT"]), timeout=60)
    connection.request(method, path, None if body is None else json.dumps(body), headers)
    reply = connection.getresponse()
    text = reply.read()
    connection.close()
    assert reply.status in expect, (method, path, reply.status, text[:300])
    return json.loads(text) if text else None


def start():
    env = {**os.environ, "DATA": "data", "ADMIN_NAME": "office", "ADMIN_PASSWORD": PASSWORD}
    with open("server.log", "a") as log:
        server = subprocess.Popen([os.environ["PROGRAM"]], env=env, stdout=subprocess.PIPE, stderr=log)
    assert server.stdout.readline().startswith(b"ready"), "the server didn't start"
    return server


@contextmanager
def timed(step):
    began = time.monotonic()
    yield
    print(f"{time.monotonic() - began:6.2f} s  {step}")


def in_parallel(work, items, at_once=16):
    with ThreadPoolExecutor(at_once) as pool:
        return list(pool.map(work, items))


def log_in(login):
    return call(None, "POST", "/login", {"name": login, "password": PASSWORD})["token"]


def invite(login, role, **details):
    return call(office, "POST", "/people", {"login": login, "name": login, "role": role, **details})


def hire(login, role, **details):
    call(None, "POST", "/activate", {"code": invite(login, role, **details)["code"], "password": PASSWORD})
    return log_in(login)


def set_school(school, periods, first_hour, minute=0):
    hours = range(first_hour, first_hour + periods)
    bells = [{"starts": f"{hour:02}:{minute:02}", "ends": f"{hour:02}:50"} for hour in hours]
    call(office, "PUT", f"/schools/{school}", {"name": school, "periods": bells})


def hire_teacher(login, school, periods):
    teacher = invite(login, "teacher")["id"]
    classes = [
        {"weekday": weekday, "period": period, "name": "Algebra", "room": "12", "needs": "math"}
        for weekday in range(1, 6)
        for period in periods
    ]
    call(office, "POST", f"/teachers/{teacher}/timetables", {"school": school, "classes": classes})
    return teacher


def set_up_district():
    call(office, "PUT", "/district", {"time_zone": "UTC"})
    for number in range(SCHOOLS):
        set_school(f"s{number}", 8, 8)
    pairs = [(a, b) for a in range(SCHOOLS) for b in range(a)]
    in_parallel(lambda p: call(office, "PUT", f"/schools/s{p[0]}/travel/s{p[1]}", {"minutes": 10}), pairs)
    return in_parallel(lambda n: hire_teacher(f"t{n}", f"s{n % SCHOOLS}", [1, 2, 3, 5, 6, 8]), range(TEACHERS))


def claim_until_busy(substitute):
    """Goes for the first job on the board, as everyone else does, until there's none that fits."""
    while jobs := call(substitute, "GET", f"/jobs?date={monday}")["jobs"]:
        claim = {"teachers": jobs[0]["teachers"], "from": monday}
        reply = call(substitute, "POST", "/claims", claim, expect=(201, 409))
        assert reply.get("error", "taken") == "taken", reply


def check_monday():
    held = [call(each, "GET", f"/me/lessons?from={monday}")["lessons"] for each in substitutes]
    for lessons in held:
        assert [lesson["period"] for lesson in lessons] == [1, 2, 3, 5, 6, 8], lessons
    uncovered = [call(office, "GET", f"/schools/s{n}/uncovered?date={monday}") for n in range(SCHOOLS)]
    assert sum(len(each["lessons"]) for each in uncovered) == (ABSENT - SUBSTITUTES) * 6


def check_longest_absence():
    set_school("longest", 20, 2)
    teacher = hire_teacher("longest", "longest", range(1, 21))
    substitute = hire("stand-in", "substitute", credentials=["math"])
    first, last = today + datetime.timedelta(2), today + datetime.timedelta(366)
    year = {"from": str(first), "through": str(last)}
    query = f"from={first}&through={last}"
    with timed("report a year of 20 periods a day"):
        days = len(call(office, "POST", f"/teachers/{teacher}/absences", year)["absences"])
    with timed("claim it"):
        assert len(call(substitute, "POST", "/claims", {"teachers": [teacher], **year})["lessons"]) == days * 20
    with timed("move its bells"):
        set_school("longest", 20, 2, minute=5)
    with timed("change a journey to its school"):
        call(office, "PUT", "/schools/longest/travel/s0", {"minutes": 5})
    assert len(call(substitute, "GET", f"/me/lessons?{query}")["lessons"]) == days * 20
    with timed("decline it"):
        assert len(call(substitute, "POST", "/declines", {"teacher": teacher, **year})["lessons"]) == days * 20
    with timed("close the district for the year"):
        call(office, "POST", "/closures", year)
    with timed("open it again"):
        call(office, "DELETE", f"/closures?{query}")
    with timed("cancel the absence"):
        assert call(office, "DELETE", f"/teachers/{teacher}/absences?{query}")["absences"] == []


def check_changing_a_busy_district():
    """Every school has long assignments booked, and the office makes each change that reaches many."""
    first = datetime.date.fromisoformat(monday) + datetime.timedelta(7)
    year = {"from": str(first), "through": str(today + datetime.timedelta(366))}

    def book(teacher):
        call(office, "POST", f"/teachers/{teacher}/absences", year)
        substitute = hire(f"for-{teacher}", "substitute", credentials=["math"])
        call(substitute, "POST", "/claims", {"teachers": [teacher], **year})

    with timed(f"book {LONG_ASSIGNMENTS} assignments of nearly a year"):
        in_parallel(book, teachers[:LONG_ASSIGNMENTS], at_once=4)
    with timed("book the rest of one school's teachers"):
        in_parallel(book, teachers[LONG_ASSIGNMENTS + 3 :: SCHOOLS], at_once=4)

    def count(school, which="lessons"):
        return len(call(office, "GET", f"/schools/{school}/{which}?date={first}")["lessons"])

    with timed("move that school's bells"):
        set_school("s3", 8, 8, minute=5)
    with timed("change a journey to it"):
        call(office, "PUT", "/schools/s3/travel/s2", {"minutes": 20})
    assert (count("s3"), count("s3", "uncovered")) == (TEACHERS // SCHOOLS * 6, 0)

    each_school = LONG_ASSIGNMENTS // SCHOOLS * 6
    with timed("close one school for a day"):
        call(office, "POST", "/closures", {"from": str(first), "school": "s0"})
    assert (count("s0"), count("s1"), count("s1", "uncovered")) == (0, each_school, 0)
    with timed("open it again"):
        call(office, "DELETE", f"/closures?from={first}&school=s0")
    assert count("s0", "uncovered") == each_school
    with timed("close one school for the year"):
        call(office, "POST", "/closures", {**year, "school": "s1"})
    assert (count("s1"), count("s2"), count("s2", "uncovered")) == (0, each_school, 0)
    with timed("move the time zone ahead, and change most schools' bells"):
        call(office, "PUT", "/district", {"time_zone": "Pacific/Kiritimati"})
        for number in range(4, SCHOOLS):
            set_school(f"s{number}", 8, 8, minute=1)
    with timed("move the time zone back by 26 hours"):
        call(office, "PUT", "/district", {"time_zone": "Etc/GMT+12"})
    call(office, "PUT", "/district", {"time_zone": "UTC"})
    past = {"from": str(today - datetime.timedelta(365)), "through": str(today)}
    with timed("close the district for the past year"):
        call(office, "POST", "/closures", past)
    with timed("open it again"):
        call(office, "DELETE", f"/closures?from={past['from']}&through={past['through']}")
    assert (count("s2"), count("s2", "uncovered")) == (each_school, 0)
    with timed("close the district today"):
        call(office, "POST", "/closures", {"from": str(today)})
    with timed("close the district for a day of those assignments"):
        call(office, "POST", "/closures", {"from": str(first)})
    assert count("s2") == 0
    summer = {"from": str(first + datetime.timedelta(140)), "through": str(first + datetime.timedelta(230))}
    with timed("close the district for the summer"):
        call(office, "POST", "/closures", summer)
    call(office, "DELETE", f"/closures?from={summer['from']}&through={summer['through']}")
    with timed("close the district for the year"):
        call(office, "POST", "/closures", year)
    with timed("open it again"):
        call(office, "DELETE", f"/closures?from={year['from']}&through={year['through']}")
    assert (count("s1"), count("s2", "uncovered")) == (0, each_school)


def check_removing_the_office():
    """The first account made every teacher's code, and none has been used."""
    kept = invite("last", "payroll")["code"]
    successor, leaver = hire("successor", "office"), call(office, "GET", "/me")["id"]
    with timed(f"remove the maker of {TEACHERS} codes"):
        call(successor, "DELETE", f"/people/{leaver}")
    assert call(None, "POST", "/activate", {"code": kept, "password": PASSWORD}, expect=(403,))["error"] == "bad_code"


today = datetime.datetime.now(datetime.timezone.utc).date()
monday = str(today + datetime.timedelta(14 - today.weekday()))
if __name__ == "__main__":
    server = start()
    try:
        office = log_in("office")
        with timed(f"set up {SCHOOLS} schools and {TEACHERS} teachers"):
            teachers = set_up_district()
        substitutes = [hire(f"sub{n}", "substitute", credentials=["math"]) for n in range(SUBSTITUTES)]
        with timed(f"report {ABSENT} absences"):
            in_parallel(lambda id: call(office, "POST", f"/teachers/{id}/absences", {"from": monday}), teachers[:ABSENT])
        with timed("list them"):
            assert len(call(substitutes[0], "GET", f"/jobs?date={monday}")["jobs"]) == ABSENT
        with timed(f"{SUBSTITUTES} substitutes race for them"):
            in_parallel(claim_until_busy, substitutes)

        server.kill()
        server.wait()
        with timed("start again after a kill"):
            server = start()
        check_monday()
        check_longest_absence()
        check_changing_a_busy_district()
        check_removing_the_office()

        server.terminate()
        assert server.wait(30) == 0, "the server didn't stop cleanly"
    finally:
        server.kill()
