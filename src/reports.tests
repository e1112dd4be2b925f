import server/scenarios { power_loss, start }
import ./scenes {
  admin, new_agent, operator, put_machine, report, set_up_scans, starts, with_server,
}

with scenarios

test "a chore that runs long moves aside, and its neighbor stays" {
  with_server(() => {
    set_up_scans("00:00-04:00", ["a", "b"])
    expect report(new_agent("a"), "a", "2027-03-01T00:00:00Z", 90).int_at("minutes") == 90
    expect starts(["a", "b"]) == "02:00 01:00"
    expect operator().get("/machines/a/timetable").int_at("daily.0.minutes") == 90

    _ = put_machine("a", ["scan"])
    expect operator().get("/machines/a/chores/scan/reports").int_at("reports.0.seconds") == 5_400
  })
}

test "a chore that turns out short keeps its start, and makes room for a blocked one" {
  with_server(() => {
    set_up_scans("00:00-01:30", ["a", "b"])
    expect starts(["a", "b"]) == "00:00 san"
    for day in 1..=3 { _ = report(admin(), "a", "2027-02-0{day}T00:00:00Z", 20) }
    expect starts(["a", "b"]) == "00:00 00:20"
  })
}

test "a chore that outgrows its hours is reported, until its runs are forgotten" {
  with_server(() => {
    set_up_scans("00:00-04:00", ["a"])
    _ = report(admin(), "a", "2027-02-01T00:00:00Z", each(241, 366 * 1_440))
    expect starts(["a"]) == "too_long"
    expect admin().delete("/machines/a/chores/scan/reports").status() == 204
    expect starts(["a"]) == "00:00"
  })
}

test "a report that can't be true is refused" {
  with_server(() => {
    set_up_scans("00:00-04:00", ["a"])
    _ = put_machine("idle", [])
    expect report(admin(), "a", "2027-03-01T09:10:00Z", 1).text_at("error") == "future_run"
    expect report(admin(), "a", "2027-03-01T00:00:00Z", -1).status() == 400
    expect report(admin(), "idle", "2027-03-01T00:00:00Z", 1).status() == 404
  })
}

test "nobody reports for a machine but its agent or an administrator" {
  with_server(() => {
    set_up_scans("00:00-04:00", ["a", "b"])
    agent = new_agent("a")
    expect report(agent, "b", "2027-03-01T00:00:00Z", 1).status() == 403
    expect report(operator(), "b", "2027-03-01T00:00:00Z", 1).status() == 403
    expect agent.get("/machines/b/chores/scan/reports").status() == 403
    expect agent.delete("/machines/a/chores/scan/reports").status() == 403
  })
}

test "a report with an odd time survives a restart, and still counts once" {
  with_server(() => {
    set_up_scans("00:00-04:00", ["a"])
    started_at = each("0000-01-01T00:00:00+23:00", "2027-03-01T00:00:00.123456789Z")
    expect report(admin(), "a", started_at, 90).status() == 200
    power_loss()
    start([])
    expect operator().get("/machines/a/timetable").int_at("daily.0.minutes") == 90
    expect report(admin(), "a", started_at, 90).int_at("reports.size") == 1
  })
}

test "a report is saved even if a removed machine of that name used its idempotency key" {
  with_server(() => {
    set_up_scans("00:00-04:00", [])
    for _ in 0..2 {
      _ = put_machine("a", ["scan"])
      agent = new_agent("a").with_header("idempotency-key", "scan-2027-03-01T00:00")
      expect report(agent, "a", "2027-03-01T00:00:00Z", 90).int_at("minutes") == 90
      expect operator().get("/machines/a/timetable").int_at("daily.0.minutes") == 90
      expect admin().delete("/machines/a").status() == 204
    }
  })
}
