// Scenes about chores that run once a week. replan.tests has how edits move them.
import tasks
import server/scenarios { kill, move_clock, start, stored_rows }
import ./scenes {
  admin, check_in, put_chore, put_machine, put_resource, put_scan, report_seconds, run_times,
  set_up_scans, starts, timetable_of, with_server,
}

with scenarios

test "weekly scans are spread over the week, and only the eighth is blocked" {
  with_server(() => {
    _ = put_resource("san", 1)
    put_scan(period: "week")
    machines = ["m1", "m2", "m3", "m4", "m5", "m6", "m7", "m8"]
    for machine in machines { _ = put_machine(machine, ["scan"]) }
    expect starts(machines)
      == "22:00/mon 22:00/tue 22:00/wed 22:00/thu 22:00/fri 22:00/sat 22:00/sun san"
    expect run_times(check_in("m1")) == "01T22:00" and run_times(check_in("m2")) == ""
  })
}

test "a weekly chore that has run waits for next week on its new day, unless it turns daily" {
  with_server(() => {
    set_up_scans("22:00-23:00", ["a"], days: ["mon"], period: "week")
    expect run_times(check_in("a")) == "01T22:00"
    move_clock(24h * 4)
    if each(false, true) {
      _ = put_chore("scan")
      expect starts(["a"]) == "22:00" and run_times(check_in("a")) == "05T22:00"
      return
    }

    put_scan(days: ["fri"], period: "week")
    kill()
    start([])
    expect starts(["a"]) == "22:00/fri" and run_times(check_in("a")) == ""
    move_clock(24h * 7)
    expect run_times(check_in("a")) == "12T22:00"
  })
}

test "a reported run uses up the week from when the hours opened on Monday" {
  with_server(() => {
    set_up_scans("22:00-23:00", ["a"], days: ["sat"], period: "week")
    move_clock(24h * 5)
    expect run_times(check_in("a")) == "06T22:00"
    (began, left) = each(("22:30", ""), ("21:00", "06T22:00"))
    expect report_seconds(admin(), "a", "2027-03-01T{began}:00Z", 600).status() == 200
    expect run_times(timetable_of("a")) == left
  })
}

test "a weekly chore that's moved to make room doesn't run again that week" {
  with_server(() => {
    set_up_scans("22:00-23:00", ["a"], period: "week")
    expect run_times(check_in("a")) == "01T22:00"
    move_clock(24h)
    _ = put_chore("dump", days: ["mon"])
    _ = put_machine("b", ["dump"])
    expect starts(["a", "b"]) == "22:00/tue 22:00/mon"
    for date in 2..=14 {
      expect run_times(check_in("a")) == if date == 9 { "09T22:00" } else { "" }
      move_clock(24h)
    }
  })
}

test "a chore that turns weekly after a daily run loses its next, until it's daily again" {
  with_server(() => {
    set_up_scans("22:00-23:00", ["a"])
    _ = check_in("a")
    move_clock(24h * 6)
    expect run_times(check_in("a")) == "07T22:00"
    put_scan(period: "week")
    expect run_times(check_in("a")) == ""
    _ = put_chore("scan")
    expect run_times(timetable_of("a")) == "07T22:00"
  })
}

test "two daily runs that share a week by their earlier hours are one too many for a weekly chore" {
  with_server(() => {
    set_up_scans("22:00-23:00", ["a"], days: ["sat"])
    move_clock(24h * 5)
    expect run_times(check_in("a")) == "06T22:00"
    move_clock(48h)
    _ = put_chore("scan", "10:00-11:00")
    expect run_times(check_in("a")) == "08T10:00"
    put_scan("10:00-11:00", period: "week")
    expect run_times(check_in("a")) == ""
  })
}

test "removing a weekly chore or its machine and declaring it again doesn't begin a new week" {
  with_server(() => {
    set_up_scans("22:00-23:00", ["a"], days: ["mon"], period: "week")
    _ = check_in("a")
    move_clock(24h * 6)
    expect admin().delete(each("/machines/a", "/chores/scan")).status() == 204
    put_scan(days: ["sun"], period: "week")
    _ = put_machine("a", ["scan"])
    expect starts(["a"]) == "22:00/sun" and run_times(check_in("a")) == ""
  })
}

test "a run that's reported days later uses up its week by the hours when it began" {
  with_server(() => {
    set_up_scans("10:00-23:00", ["a"], days: ["sun"], period: "week")
    move_clock(24h)
    put_scan(days: ["sun"], period: "week")
    move_clock(24h * 5)
    expect run_times(check_in("a")) == "07T22:00"
    expect report_seconds(admin(), "a", "2027-03-01T12:00:00Z", 600).status() == 200
    expect run_times(check_in("a")) == ""
  })
}

test "whatever fails while a weekly chore's day is moved, its agent is told of one run that week" {
  with_server(() => {
    set_up_scans("22:00-23:00", ["a"], days: ["mon"], period: "week")
    (monday, _) = simulate(
      () => tasks.all(() => check_in("a"), () => put_chore("scan", days: ["fri"], period: "week"))
    )

    put_scan(days: ["fri"], period: "week")
    move_clock(24h * 4)
    friday = run_times(check_in("a"))
    expect friday is "" | "05T22:00"
    if monday.end is :status(200) { expect (run_times(monday) == "") != (friday == "") }
    expect stored_rows("runs").size == 1
  })
}
