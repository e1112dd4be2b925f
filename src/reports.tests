import server/scenarios { stored_rows }
import ./scenes {
  admin, check_in, new_agent, operator, put_chore, put_machine, report, report_seconds, restart,
  run_times, set_up_scans, starts, timetable_of, with_server,
}

with scenarios

test "a chore that runs long moves aside, and its neighbor stays" {
  with_server(() => {
    set_up_scans("00:00-04:00", ["a", "b"])
    expect report(new_agent("a"), "a", "2027-03-01T00:00:00Z", 90).int_at("minutes") == 90
    expect starts(["a", "b"]) == "02:00 01:00"
    expect timetable_of("a").int_at("daily.0.minutes") == 90

    _ = put_machine("a", ["scan"])
    expect operator().get("/machines/a/chores/scan/reports").int_at("reports.0.seconds") == 5_400
  })
}

test "a chore that turns out short keeps its start, and makes room for a blocked one" {
  with_server(() => {
    set_up_scans("00:00-01:30", ["a", "b"])
    expect starts(["a", "b"]) == "00:00 san"
    for day in 1..=3 { _ = report(admin(), "a", "2027-02-0{day}T00:00:00Z", 20) }
    expect starts(["a", "b"]) == "00:00 00:20"
  })
}

test "a second report of one start replaces the first, however its time is written" {
  with_server(() => {
    set_up_scans("22:00-04:00", ["a"])
    expect report_seconds(admin(), "a", "2027-02-28T22:00:00Z", 5_400).status() == 200
    expect report_seconds(admin(), "a", "2027-02-28T23:00:00+01:00", 4_200).body
      == `{"minutes":70,"reports":[{"started_at":"2027-02-28T22:00:00.000Z","seconds":4200}]}`
  })
}

test "taking a chore from a machine forgets its reports" {
  with_server(() => {
    set_up_scans("22:00-04:00", ["a"])
    expect report_seconds(admin(), "a", "2027-02-28T22:00:00Z", 5_400).status() == 200
    _ = put_machine("a", [])
    path = "/machines/a/chores/scan/reports"
    expect admin().get(path).status() == 404 and admin().delete(path).status() == 404
    _ = put_machine("a", ["scan"])
    expect admin().get(path).body == `{"minutes":60,"reports":[]}`
  })
}

test "a chore that outgrows its hours is reported, until its runs are forgotten" {
  with_server(() => {
    set_up_scans("00:00-04:00", ["a"])
    minutes = each(241, 366 * 1_440)
    for day in 1..=2 {
      _ = report(admin(), "a", "2026-02-0{day}T00:00:00Z", minutes)
    }

    expect starts(["a"]) == "too_long"
    expect admin().delete("/machines/a/chores/scan/reports").status() == 204
    expect starts(["a"]) == "00:00"
  })
}

test "one hung run doesn't cost a chore its place, and counts toward the five" {
  with_server(() => {
    set_up_scans("22:00-04:00", ["a"])
    for i, (minutes, planned) in [(600, 60), (20, 60), (20, 60), (20, 20), (30, 30)] {
      reply = report(admin(), "a", "2027-02-2{i}T22:00:00Z", minutes)
      expect reply.int_at("minutes") == planned and reply.int_at("reports.size") == i + 1
      expect starts(["a"]) == "22:00"
    }
  })
}

test "a run is taken to have hung only if it alone is longer than the hours" {
  with_server(() => {
    set_up_scans("22:00-04:00", ["a"])
    (seconds, next_minutes, planned, outcome) = each(
      (21_600, none, 360, "22:00"),
      (21_601, none, 60, "22:00"),
      (36_000, some(500), 600, "too_long"),
    )

    var reply = report_seconds(admin(), "a", "2027-02-20T22:00:00Z", seconds)
    if next_minutes is some(minutes) {
      reply = report(admin(), "a", "2027-02-21T22:00:00Z", minutes)
    }

    expect reply.int_at("minutes") == planned and starts(["a"]) == outcome
  })
}

test "whether a run hung goes by the present hours" {
  with_server(() => {
    set_up_scans("22:00-04:00", ["a"])
    _ = report(admin(), "a", "2027-02-20T22:00:00Z", 600)
    for (hours, planned) in [("20:00-08:00", 600), ("22:00-04:00", 60)] {
      expect put_chore("scan", hours).status() == 200
      expect timetable_of("a").int_at("daily.0.minutes") == planned
      expect starts(["a"]) == "22:00"
    }
  })
}

test "a hung run still uses up its cycle" {
  with_server(() => {
    set_up_scans("22:00-04:00", ["a"])
    expect report(admin(), "a", "2027-02-28T22:00:00Z", 600).status() == 200
    _ = put_chore("scan", "12:00-18:00")
    expect starts(["a"]) == "17:00" and run_times(check_in("a")) == ""
  })
}

test "a report that can't be true is refused" {
  with_server(() => {
    set_up_scans("00:00-04:00", ["a"])
    _ = put_machine("idle", [])
    expect report(admin(), "a", "2027-03-01T09:10:00Z", 1).text_at("error") == "future_run"
    expect report(admin(), "a", "2027-03-01T00:00:00Z", -1).status() == 400
    expect report(admin(), "idle", "2027-03-01T00:00:00Z", 1).status() == 404
  })
}

test "a run that has ended can't be longer than 366 days, or less than nothing" {
  with_server(() => {
    set_up_scans("00:00-04:00", ["a"])
    seconds = each(366 * 86_400 + 1, -1, Int.min_value())
    refused = report_seconds(admin(), "a", "2020-01-01T00:00:00Z", seconds)
    expect refused.status() == 400 and refused.text_at("error") == "bad_request"
    expect refused.text_at("field") == "seconds"
    expect refused.text_at("message") == "seconds: must be 0 to 31622400"
  })
}

test "a report of a run that can't have ended is refused, and saves nothing" {
  with_server(() => {
    set_up_scans("22:00-04:00", ["a"])
    (started_at, seconds, field) = each(
      ("2027-02-28T22:00:00Z", 1_500_000, "seconds"),
      ("2027-02-28T22:00:00Z", 36_000_000, "seconds"),
      ("2027-02-28T22:00:00Z", Int.max_value(), "seconds"),
      ("2027-03-01T08:00:00Z", 3_901, "seconds"),
      ("2027-03-01T09:05:00Z", 1, "seconds"),
      ("2027-03-01T09:06:00Z", 60, "started_at"),
      ("2027-03-01T09:06:00Z", 36_000_000, "started_at"),
    )

    refused = report_seconds(admin(), "a", started_at, seconds)
    expect refused.status() == 400 and refused.text_at("error") == "future_run"
    expect refused.text_at("field") == field
    expect operator().get("/machines/a/chores/scan/reports").int_at("reports.size") == 0
    expect stored_rows("unissued").is_empty()
    expect report_seconds(admin(), "a", "2027-03-01T08:00:00Z", 3_900).status() == 200
  })
}

test "nobody reports for a machine but its agent or an administrator" {
  with_server(() => {
    set_up_scans("00:00-04:00", ["a", "b"])
    agent = new_agent("a")
    expect report(agent, "b", "2027-03-01T00:00:00Z", 1).status() == 403
    expect report(operator(), "b", "2027-03-01T00:00:00Z", 1).status() == 403
    expect agent.get("/machines/b/chores/scan/reports").status() == 403
    expect agent.delete("/machines/a/chores/scan/reports").status() == 403
  })
}

test "a report with an odd time survives a restart, and still counts once" {
  with_server(() => {
    set_up_scans("00:00-04:00", ["a"])
    started_at = each("0000-01-01T00:00:00+23:00", "2027-03-01T00:00:00.123456789Z")
    expect report(admin(), "a", started_at, 90).status() == 200
    restart()
    expect timetable_of("a").int_at("daily.0.minutes") == 90
    expect report(admin(), "a", started_at, 90).int_at("reports.size") == 1
  })
}

test "a report is saved even if a removed machine of that name used its idempotency key" {
  with_server(() => {
    set_up_scans("00:00-04:00", [])
    for _ in 0..2 {
      _ = put_machine("a", ["scan"])
      agent = new_agent("a").with_header("idempotency-key", "scan-2027-03-01T00:00")
      expect report(agent, "a", "2027-03-01T00:00:00Z", 90).int_at("minutes") == 90
      expect timetable_of("a").int_at("daily.0.minutes") == 90
      expect admin().delete("/machines/a").status() == 204
    }
  })
}
