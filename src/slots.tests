import json
import tasks
import server/scenarios { kill, move_clock, start, stored_rows }
import ./scenes {
  admin, check_in, operator, put_chore, put_machine, put_resource, put_scan, report_seconds,
  run_times, set_up_scans, starts, timetable_of, with_server,
}

with scenarios

// The minutes of the day that have any load.
fn loaded_minutes(path: Str) -> List<Int> {
  used = json.decode<List<Int>>(operator().get(path).json_at("load_by_minute")) catch _ {
    panic("bad load")
  }

  expect used.size == 1_440 and used.all(amount => amount <= 1)
  minutes_from(0, 1_440).filter(minute => used[minute] == 1)
}

fn minutes_from(first: Int, count: Size) -> List<Int> { List.filled_by(count, i => first + i) }

test "a chore on some days shows those of the calendar, and runs on just those" {
  with_server(() => {
    _ = put_resource("san", 1)
    declared = put_chore("scan", "23:00-01:00", days: ["sun", "fri", "fri"])
    expect declared.json_at("days") == `["fri","sun"]`
    for machine in ["a", "b"] { _ = put_machine(machine, ["scan"]) }
    expect starts(["a", "b"]) == "23:00/fri/sun 00:00/mon/sat"

    expect operator().get("/resources").json_at("resources.0")
      == `{"name":"san","limit":1,"peak":1,"peak_at":"00:00","peak_day":"mon"}`
    expect loaded_minutes("/resources/san") == minutes_from(0, 60) + minutes_from(1_380, 60)
    expect loaded_minutes("/resources/san?day=sat") == minutes_from(0, 60)
    expect operator().get("/resources/san?day=tue").contains(`"peak":0,"load_by_minute"`)
    expect operator().get("/resources/san?day=fri").contains(`"peak_at":"23:00","peak_day":"fri"`)

    expect run_times(check_in("b")) == ""
    move_clock(24h * 4)
    expect run_times(check_in("b")) == "06T00:00"
  })
}

test "Sunday night's chore blocks Monday morning's, but not Tuesday's" {
  with_server(() => {
    _ = put_resource("san", 1)
    _ = put_chore("late", "23:30-00:30", days: ["sun"])
    _ = put_chore("early", "00:00-01:00", days: ["mon"])
    _ = put_machine("a", ["late"])
    _ = put_machine("b", ["early"])
    expect starts(["a", "b"]) == "23:30/sun san"
    _ = put_chore("early", "00:00-01:00", days: ["tue"])
    expect starts(["a", "b"]) == "23:30/sun 00:00/tue"
  })
}

test "new days withdraw a run, and bring it back" {
  with_server(() => {
    set_up_scans("22:00-23:00", ["a"])
    expect run_times(check_in("a")) == "01T22:00"
    _ = put_chore("scan", days: ["tue"])
    expect run_times(check_in("a")) == ""
    _ = put_chore("scan", days: ["mon"])
    expect run_times(timetable_of("a")) == "01T22:00"
  })
}

test "weekly scans are spread over the week, and only the eighth is blocked" {
  with_server(() => {
    _ = put_resource("san", 1)
    put_scan(period: "week")
    machines = ["m1", "m2", "m3", "m4", "m5", "m6", "m7", "m8"]
    for machine in machines { _ = put_machine(machine, ["scan"]) }
    expect starts(machines)
      == "22:00/mon 22:00/tue 22:00/wed 22:00/thu 22:00/fri 22:00/sat 22:00/sun san"
    expect run_times(check_in("m1")) == "01T22:00" and run_times(check_in("m2")) == ""
  })
}

test "a weekly chore that has run waits for next week on its new day, unless it turns daily" {
  with_server(() => {
    set_up_scans("22:00-23:00", ["a"], days: ["mon"], period: "week")
    expect run_times(check_in("a")) == "01T22:00"
    move_clock(24h * 4)
    if each(false, true) {
      _ = put_chore("scan")
      expect starts(["a"]) == "22:00" and run_times(check_in("a")) == "05T22:00"
      return
    }

    put_scan(days: ["fri"], period: "week")
    kill()
    start([])
    expect starts(["a"]) == "22:00/fri" and run_times(check_in("a")) == ""
    move_clock(24h * 7)
    expect run_times(check_in("a")) == "12T22:00"
  })
}

test "a reported run uses up the week from when the hours opened on Monday" {
  with_server(() => {
    set_up_scans("22:00-23:00", ["a"], days: ["sat"], period: "week")
    move_clock(24h * 5)
    expect run_times(check_in("a")) == "06T22:00"
    (began, left) = each(("22:30", ""), ("21:00", "06T22:00"))
    expect report_seconds(admin(), "a", "2027-03-01T{began}:00Z", 600).status() == 200
    expect run_times(timetable_of("a")) == left
  })
}

test "a chore that turns weekly keeps its time, and its day then moves only forward, when it must" {
  with_server(() => {
    _ = put_resource("san", 2)
    _ = put_chore("scan")
    for machine in ["a", "b"] { _ = put_machine(machine, ["scan"]) }
    expect starts(["a", "b"]) == "22:00 22:00"
    put_scan(period: "week")
    expect starts(["a", "b"]) == "22:00/mon 22:00/tue"
    put_scan(days: ["wed"], period: "week")
    expect starts(["a", "b"]) == "22:00/wed 22:00/wed"
    put_scan(days: ["tue", "sat"], period: "week")
    expect starts(["a", "b"]) == "22:00/sat 22:00/sat"
    put_scan(period: "week")
    expect starts(["a", "b"]) == "22:00/sat 22:00/sat"
  })
}

test "a weekly chore that's moved to make room doesn't run again that week" {
  with_server(() => {
    set_up_scans("22:00-23:00", ["a"], period: "week")
    expect run_times(check_in("a")) == "01T22:00"
    move_clock(24h)
    _ = put_chore("dump", days: ["mon"])
    _ = put_machine("b", ["dump"])
    expect starts(["a", "b"]) == "22:00/tue 22:00/mon"
    for date in 2..=14 {
      expect run_times(check_in("a")) == if date == 9 { "09T22:00" } else { "" }
      move_clock(24h)
    }
  })
}

test "an all-day chore goes on into Sunday only once that's one of its days" {
  with_server(() => {
    _ = put_resource("san", 1)
    _ = put_chore("hold", "00:00-23:30", 1_410, days: ["sat"])
    _ = put_machine("b", ["hold"])
    put_scan("00:00-24:00", days: ["sat"], period: "week")
    _ = put_machine("a", ["scan"])
    expect starts(["a"]) == "san"
    put_scan("00:00-24:00", days: ["sat", "sun"], period: "week")
    expect starts(["a"]) == "23:30/sat"
  })
}

test "a chore that turns weekly after a daily run loses its next, until it's daily again" {
  with_server(() => {
    set_up_scans("22:00-23:00", ["a"])
    _ = check_in("a")
    move_clock(24h * 6)
    expect run_times(check_in("a")) == "07T22:00"
    put_scan(period: "week")
    expect run_times(check_in("a")) == ""
    _ = put_chore("scan")
    expect run_times(timetable_of("a")) == "07T22:00"
  })
}

test "two daily runs that share a week by their earlier hours are one too many for a weekly chore" {
  with_server(() => {
    set_up_scans("22:00-23:00", ["a"], days: ["sat"])
    move_clock(24h * 5)
    expect run_times(check_in("a")) == "06T22:00"
    move_clock(48h)
    _ = put_chore("scan", "10:00-11:00")
    expect run_times(check_in("a")) == "08T10:00"
    put_scan("10:00-11:00", period: "week")
    expect run_times(check_in("a")) == ""
  })
}

test "removing a weekly chore or its machine and declaring it again doesn't begin a new week" {
  with_server(() => {
    set_up_scans("22:00-23:00", ["a"], days: ["mon"], period: "week")
    _ = check_in("a")
    move_clock(24h * 6)
    expect admin().delete(each("/machines/a", "/chores/scan")).status() == 204
    put_scan(days: ["sun"], period: "week")
    _ = put_machine("a", ["scan"])
    expect starts(["a"]) == "22:00/sun" and run_times(check_in("a")) == ""
  })
}

test "a run that's reported days later uses up its week by the hours when it began" {
  with_server(() => {
    set_up_scans("10:00-23:00", ["a"], days: ["sun"], period: "week")
    move_clock(24h)
    put_scan(days: ["sun"], period: "week")
    move_clock(24h * 5)
    expect run_times(check_in("a")) == "07T22:00"
    expect report_seconds(admin(), "a", "2027-03-01T12:00:00Z", 600).status() == 200
    expect run_times(check_in("a")) == ""
  })
}

// Machine a gets a weekly scan at 01:00 on Saturday, in Friday's hours, since b holds the rest.
fn set_up_scan_after_midnight() {
  _ = put_resource("san", 1)
  _ = put_chore("hold", "22:00-01:00", 180)
  _ = put_machine("b", ["hold"])
  put_scan("22:00-04:00", days: ["fri"], period: "week")
  _ = put_machine("a", ["scan"])
  expect starts(["a"]) == "01:00/sat"
}

test "a weekly chore after midnight keeps its place on the calendar, or else the day that it had" {
  with_server(() => {
    set_up_scan_after_midnight()
    (hours, moved) = each(("00:00-04:00", "01:00/sat"), ("02:00-05:00", "02:00/fri"))
    put_scan(hours, period: "week")
    expect starts(["a"]) == moved
  })
}

test "whatever fails while a weekly chore's day is moved, its agent is told of one run that week" {
  with_server(() => {
    set_up_scans("22:00-23:00", ["a"], days: ["mon"], period: "week")
    (monday, _) = simulate(
      () => tasks.all(() => check_in("a"), () => put_chore("scan", days: ["fri"], period: "week"))
    )

    put_scan(days: ["fri"], period: "week")
    move_clock(24h * 4)
    friday = run_times(check_in("a"))
    expect friday is "" | "05T22:00"
    if monday.end is :status(200) { expect (run_times(monday) == "") != (friday == "") }
    expect stored_rows("runs").size == 1
  })
}

test "a weekly chore keeps its day when its hours and estimate are edited together" {
  with_server(() => {
    _ = put_resource("san", 1)
    _ = put_chore("scan", "22:00-04:00", 180, days: ["thu", "fri"], period: "week")
    for machine in ["a", "b"] { _ = put_machine(machine, ["scan"]) }
    expect starts(["a", "b"]) == "22:00/thu 01:00/fri"
    move_clock(24h * 3)
    put_scan("00:00-03:00", days: ["thu", "fri"], period: "week")
    expect starts(["b"]) == "01:00/fri" and run_times(check_in("b")) == "05T01:00"
  })
}

test "so it does when the hours come to open on the day before" {
  with_server(() => {
    _ = put_resource("san", 1)
    _ = put_chore("scan", "00:00-04:00", 180, period: "week")
    for machine in ["a", "b", "c"] { _ = put_machine(machine, ["scan"]) }
    expect starts(["a", "b", "c"]) == "00:00/mon 00:00/tue 00:00/wed"
    put_scan("22:00-02:00", period: "week")
    expect starts(["a", "b", "c"]) == "00:00/mon 00:00/tue 00:00/wed"
  })
}

test "one that has outgrown its place in the new hours has the day that it had, in one edit or two" {
  with_server(() => {
    set_up_scan_after_midnight()
    if each(false, true) {
      _ = put_chore("scan", "22:00-04:00", 120, days: ["fri"], period: "week")
    }

    _ = admin().delete("/machines/b")
    expect put_chore("scan", "00:00-02:00", 120, period: "week").status() == 200
    expect starts(["a"]) == "00:00/fri"
  })
}
