import tasks
import server/scenarios { move_clock, stored_rows }
import ./scenes {
  admin, check_in, put_chore, put_machine, put_resource, put_scan, report, restart, run_times,
  set_up_scans, starts, timetable_of, with_server,
}

with scenarios

test "a reported run that was never issued uses up its cycle" {
  with_server(() => {
    set_up_scans("08:00-12:00", ["b", "c", "a"])
    _ = report(admin(), "a", "2027-03-01T08:00:00Z", 60)
    expect starts(["a"]) == "10:00" and run_times(check_in("a")) == ""
  })
}

test "a run that starts a little late doesn't use up the next cycle" {
  with_server(() => {
    set_up_scans("22:00-23:00", ["a"])
    _ = put_chore("scan", "22:01-22:01")
    expect run_times(check_in("a")) == "01T22:00"
    move_clock(15h)
    (started_at, next) = each(("22:02", "02T22:00"), ("23:00", "02T22:00"), ("23:01", ""))
    expect report(admin(), "a", "2027-03-01T{started_at}:00Z", 1).status() == 200
    expect run_times(check_in("a")) == next
  })
}

// At 06:36 on the 2nd, machine a has a scan that starts at 07:36 and may run from 05:36.
fn set_up_morning_scan() {
  move_clock(21h + 36m)
  _ = put_resource("san", 1)
  _ = put_chore("scan", "05:36-10:36", 120)
  for machine in ["first", "a"] { _ = put_machine(machine, ["scan"]) }
  expect starts(["a"]) == "07:36"
}

fn report_early_scan() {
  expect report(admin(), "a", "2027-03-02T05:46:00Z", 40).status() == 200
}

test "a reported run's cycle stays used up when the report is gone" {
  with_server(() => {
    set_up_morning_scan()
    report_early_scan()
    expect run_times(check_in("a")) == ""
    reply = match each(0..4) {
      0 => admin().delete("/machines/a")
      1 => admin().delete("/machines/a/chores/scan/reports")
      2 => put_machine("a", [])
      else => admin().delete("/chores/scan")
    }

    expect reply.status() < 300
    restart()
    _ = put_chore("scan", "05:36-10:36", 120)
    for machine in ["first", "a"] { _ = put_machine(machine, ["scan"]) }
    expect starts(["a"]) == "07:36" and run_times(check_in("a")) == ""
    move_clock(2h)
    expect run_times(check_in("a")) == "03T07:36"
  })
}

test "new hours don't begin a new cycle after a reported run" {
  with_server(() => {
    set_up_morning_scan()
    report_early_scan()
    _ = put_chore("scan", "07:00-12:00", 120)
    expect starts(["a"]) == "07:36" and run_times(check_in("a")) == ""
  })
}

test "a report withdraws an issued run in its cycle, which then doesn't come back" {
  with_server(() => {
    set_up_morning_scan()
    _ = check_in("a")
    report_early_scan()
    expect put_resource("san", 2).status() == 200
    expect run_times(check_in("a")) == ""
    _ = put_resource("san", 0)
    expect put_resource("san", 2).status() == 200
    expect run_times(check_in("a", hours: 6)) == ""
  })
}

test "a machine that moves from its old crontab to a timetable runs once that night" {
  with_server(() => {
    set_up_scans("00:00-04:00", ["b", "c", "a"])
    move_clock(15h + 10m)

    // The crontab started a scan at midnight, which can't be reported until it ends.
    expect run_times(check_in("a")) == "02T02:00"
    move_clock(50m)
    expect report(admin(), "a", "2027-03-02T00:00:00Z", 60).status() == 200
    expect run_times(check_in("a")) == ""
    move_clock(2h)
    expect run_times(check_in("a")) == "03T02:00"
  })
}

test "hours that put an issued run in the cycle of a reported one withdraw it" {
  with_server(() => {
    set_up_morning_scan()
    _ = report(admin(), "a", "2027-03-02T05:00:00Z", 30)
    expect run_times(check_in("a")) == "02T07:36"
    expect put_chore("scan", "05:00-10:36", 120).status() == 200
    expect run_times(check_in("a")) == ""
  })
}

fn report_crontab_scan(began: Str = "09:10:00") {
  expect report(admin(), "a", "2027-03-01T{began}Z", 50).status() == 200
}

test "a reported run uses up its cycle by the hours when it began" {
  with_server(() => {
    set_up_scans("08:00-20:00", ["a"])
    move_clock(30m)
    if each(false, true) { put_scan("11:00-20:00") }
    put_scan("12:00-20:00")
    move_clock(30m)
    report_crontab_scan()
    expect run_times(check_in("a")) == ""
    move_clock(3h)
    expect run_times(check_in("a")) == "02T12:00"
  })
}

test "the hours when a run began outlast their chore, and a restart" {
  with_server(() => {
    set_up_scans("08:00-20:00", ["a"])
    move_clock(30m)
    expect admin().delete("/chores/scan").status() == 204
    put_scan("12:00-20:00")
    _ = put_machine("a", ["scan"])
    expect run_times(check_in("a")) == "01T12:00"
    restart()
    move_clock(30m)
    report_crontab_scan()
    expect run_times(timetable_of("a")) == ""
  })
}

test "hours that had been replaced when a run began don't judge it, to the second" {
  with_server(() => {
    (changed, began, next) = each(
      (5m, "09:10:00", "01T12:00"),
      (10m + 30s, "09:10:29", ""),
      (10m + 30s, "09:10:31", "01T12:00"),
    )

    set_up_scans("08:00-20:00", ["a"])
    move_clock(changed)
    put_scan("12:00-20:00")
    move_clock(1h - changed)
    report_crontab_scan(began)
    expect run_times(check_in("a")) == next
  })
}

test "a run that began while its chore wasn't declared is judged by the hours when it's reported" {
  with_server(() => {
    set_up_scans("08:00-20:00", ["a"])
    move_clock(5m)
    expect admin().delete("/chores/scan").status() == 204
    move_clock(15m)
    put_scan("08:00-20:00")
    move_clock(10m)
    put_scan("12:00-20:00")
    _ = put_machine("a", ["scan"])
    move_clock(30m)
    report_crontab_scan(each("08:30:00", "09:10:00"))
    expect run_times(check_in("a")) == "01T12:00"
  })
}

test "reported runs take a row for each cycle, and old ones are forgotten" {
  with_server(() => {
    set_up_scans("00:00-08:00", ["a"])
    for day in 1..=16 {
      for hour in [3, 1, 5] {
        _ = report(admin(), "a", "2027-03-{day.zero_pad(2)}T0{hour}:00:00Z", 30)
      }

      move_clock(24h)
    }

    expect stored_rows("unissued").size == 10
  })
}

test "a report that races with a check-in uses up the cycle either way" {
  with_server(() => {
    set_up_scans("08:00-12:00", ["b", "c", "a"])
    (_, reported) = simulate(
      () => tasks.all(() => check_in("a"), () => report(admin(), "a", "2027-03-01T08:00:00Z", 60))
    )

    if reported.end is not :status(200) {
      expect report(admin(), "a", "2027-03-01T08:00:00Z", 60).status() == 200
    }

    expect run_times(check_in("a")) == ""
  })
}

test "a report that races with new hours and a check-in uses up the cycle in any order" {
  with_server(() => {
    set_up_scans("08:00-20:00", ["a"])
    move_clock(1h)
    (_, reported, _) = simulate(
      () => tasks.all(
        () => put_chore("scan", "12:00-20:00"),
        () => report(admin(), "a", "2027-03-01T09:10:00Z", 50),
        () => check_in("a", hours: 6),
      )
    )

    put_scan("12:00-20:00")
    if reported.end is not :status(200) { report_crontab_scan() }
    expect run_times(check_in("a")) == ""
  })
}
