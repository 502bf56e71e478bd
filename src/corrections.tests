import server/scenarios
import ./scenes {
  Week, at, claim_job, friday, hire_principal, monday, out, plan_week, record, strike_off, trail,
  tuesday, wednesday, with_server,
}

with scenarios

test "each change of cover that has a note is on the trail, in the order made" {
  with_server(() => {
    Week { office, tom, tia, sue, sam, .. } = plan_week()
    pat = hire_principal(office)
    out(tom, monday, wednesday)
    _ = claim_job(sue, [tom], monday, wednesday)
    at(wednesday, "09:00")
    expect strike_off(pat, tom, 5, wednesday, note: "No show") == "tom 5"
      and strike_off(pat, tom, 1, monday, note: "No show") == "tom 1"
    expect record(office, tom, 1, tia, monday, note: "Stood in") == "tom 1"

    // These have no note, change nothing or are refused.
    expect strike_off(pat, tom, 1, tuesday) == "tom 1"
    expect record(pat, tom, 1, sam, tuesday) == "tom 1"
    expect strike_off(pat, tom, 5, wednesday, note: "No show") == "tom 5"
      and record(pat, tom, 1, tia, monday, note: "Stood in") == "tom 1"
    expect record(pat, tom, 1, sam, monday, note: "Stood in") == "taken"

    expect trail(pat, monday, friday)
      == "removed 10 tom [5] sue, removed 8 tom [1] sue, recorded 8 tom [1] tia"
    expect trail(pat, tuesday) == "" and trail(pat, wednesday) == "removed 10 tom [5] sue"
    entry = pat.api.get("/corrections?from={monday}")
    expect entry.text_at("corrections.0.by.id") == pat.id
      and entry.text_at("corrections.1.by.id") == office.id
    expect entry.text_at("corrections.0.at").starts_with("2027-03-10T14:00")
    expect entry.text_at("corrections.0.note") == "No show" and not entry.contains("cents")
  })
}

test "the office and the pay office see the whole trail, a principal their school's, and others none" {
  with_server(() => {
    Week { office, clerk, tom, sue, .. } = plan_week()
    out(tom, monday)
    at(tuesday, "09:00")
    _ = record(office, tom, 1, sue, monday, note: "Stood in")
    for reader in [office, clerk, hire_principal(office)] {
      expect trail(reader, monday) == "recorded 8 tom [1] sue"
    }

    expect trail(hire_principal(office, "south"), monday) == ""
    expect trail(tom, monday) == "not_allowed" and trail(sue, monday) == "not_allowed"
    expect trail(office, tuesday, monday) == "bad_request"
  })
}

test "a long trail comes in pages" {
  with_server(() => {
    Week { office, tom, sue, .. } = plan_week()
    out(tom, monday, tuesday)
    at(wednesday, "09:00")
    for _ in 0..101 {
      for date in [monday, tuesday] {
        _ = record(office, tom, 1, sue, date, note: "Stood in")
        _ = strike_off(office, tom, 1, date, note: "No show")
      }
    }

    first = office.api.get("/corrections?from={monday}")
    last = office.api.get("/corrections?from={monday}&cursor={first.text_at("next")}")
    expect first.int_at("corrections.size") == 200 and last.int_at("corrections.size") == 2
    expect last.text_at("corrections.0.kind") == "recorded" and not last.body.contains("next")
  })
}

test "a correction is for a day from 366 days ago through today" {
  with_server(() => {
    Week { office, tom, sue, .. } = plan_week()
    out(tom, monday, wednesday)
    _ = claim_job(sue, [tom], wednesday)
    at(tuesday, "23:59")
    expect strike_off(office, tom, 1, wednesday, note: "No show") == "bad_request"
    expect record(office, tom, 1, sue, wednesday, note: "Stood in") == "bad_request"
    expect record(office, tom, 1, sue, tuesday, note: "Stood in") == "tom 1"

    at("2028-03-09", "23:59")
    pat = hire_principal(scenes.log_in("office"))
    expect strike_off(pat, tom, 1, tuesday, note: "No show") == "tom 1"
    for date in [monday, "2020-01-06"] {
      expect record(pat, tom, 1, sue, date, note: "Stood in") == "bad_request"
      expect strike_off(pat, tom, 1, date, note: "No show") == "bad_request"
    }

    // Without a note, an unpaid day has no such limit.
    expect record(pat, tom, 1, sue, monday) == "tom 1"
  })
}

test "a note is 1 to 200 characters" {
  with_server(() => {
    Week { office, tom, sue, .. } = plan_week()
    out(tom, monday)
    at(tuesday, "09:00")
    path = "/lessons/{monday}/{tom.id}/1/cover"
    for (size, status) in [(0, 400), (1, 200), (200, 200), (201, 400)] {
      note = "é".repeat(size)
      body = "\{\"person\":\"{sue.id}\",\"note\":\"{note}\"}"
      expect office.api.put(path, body).status() == status
      expect office.api.delete("{path}?note={note.percent_encode()}").status() == status
    }
  })
}

// The run has many people to settle, a batch each, so the requests find it unfinished.
test "a correction is refused for its date, then for its caller, and only then for a run" {
  with_server(() => {
    Week { office, clerk, tom, sue, .. } = plan_week()
    outsider = hire_principal(office, "south")
    out(tom, monday)
    at(wednesday, "09:00")
    _ = scenes.run_pay(clerk, monday)
    for number in 0..40 {
      _ = strike_off(office, tom, 1, monday, note: "No show")
      stand_in = scenes.hire_substitute(office, "sub{number}")
      _ = record(office, tom, 1, stand_in, monday, note: "Stood in")
    }

    expect clerk.api.post("/pay-runs", "\{\"through\":\"{tuesday}\"}").status() == 202
    for (caller, date, refusal) in [
      (outsider, "2026-03-06", "bad_request"),
      (outsider, monday, "not_allowed"),
      (office, monday, "still_running"),
    ] {
      expect record(caller, tom, 5, sue, date, note: "Stood in") == refusal
      expect scenes.late(caller, tom, date) == refusal
    }
  })
}
