// Scenes about chores that are declared for some days of the week.
import json
import server/scenarios { move_clock }
import ./scenes {
  check_in, operator, put_chore, put_machine, put_resource, put_scan, run_times, set_up_scans,
  starts, timetable_of, with_server,
}

with scenarios

// The minutes of the day that have any load.
fn loaded_minutes(path: Str) -> List<Int> {
  used = json.decode<List<Int>>(operator().get(path).json_at("load_by_minute")) catch _ {
    panic("bad load")
  }

  expect used.size == 1_440 and used.all(amount => amount <= 1)
  minutes_from(0, 1_440).filter(minute => used[minute] == 1)
}

fn minutes_from(first: Int, count: Size) -> List<Int> { List.filled_by(count, i => first + i) }

test "a chore on some days shows those of the calendar, and runs on just those" {
  with_server(() => {
    _ = put_resource("san", 1)
    declared = put_chore("scan", "23:00-01:00", days: ["sun", "fri", "fri"])
    expect declared.json_at("days") == `["fri","sun"]`
    for machine in ["a", "b"] { _ = put_machine(machine, ["scan"]) }
    expect starts(["a", "b"]) == "23:00/fri/sun 00:00/mon/sat"

    expect operator().get("/resources").json_at("resources.0")
      == `{"name":"san","limit":1,"peak":1,"peak_at":"00:00","peak_day":"mon"}`
    expect loaded_minutes("/resources/san") == minutes_from(0, 60) + minutes_from(1_380, 60)
    expect loaded_minutes("/resources/san?day=sat") == minutes_from(0, 60)
    expect operator().get("/resources/san?day=tue").contains(`"peak":0,"load_by_minute"`)
    expect operator().get("/resources/san?day=fri").contains(`"peak_at":"23:00","peak_day":"fri"`)

    expect run_times(check_in("b")) == ""
    move_clock(24h * 4)
    expect run_times(check_in("b")) == "06T00:00"
  })
}

test "Sunday night's chore blocks Monday morning's, but not Tuesday's" {
  with_server(() => {
    _ = put_resource("san", 1)
    _ = put_chore("late", "23:30-00:30", days: ["sun"])
    _ = put_chore("early", "00:00-01:00", days: ["mon"])
    _ = put_machine("a", ["late"])
    _ = put_machine("b", ["early"])
    expect starts(["a", "b"]) == "23:30/sun san"
    _ = put_chore("early", "00:00-01:00", days: ["tue"])
    expect starts(["a", "b"]) == "23:30/sun 00:00/tue"
  })
}

test "new days withdraw a run, and bring it back" {
  with_server(() => {
    set_up_scans("22:00-23:00", ["a"])
    expect run_times(check_in("a")) == "01T22:00"
    _ = put_chore("scan", days: ["tue"])
    expect run_times(check_in("a")) == ""
    _ = put_chore("scan", days: ["mon"])
    expect run_times(timetable_of("a")) == "01T22:00"
  })
}

test "an all-day chore goes on into Sunday only once that's one of its days" {
  with_server(() => {
    _ = put_resource("san", 1)
    _ = put_chore("hold", "00:00-23:30", 1_410, days: ["sat"])
    _ = put_machine("b", ["hold"])
    put_scan("00:00-24:00", days: ["sat"], period: "week")
    _ = put_machine("a", ["scan"])
    expect starts(["a"]) == "san"
    put_scan("00:00-24:00", days: ["sat", "sun"], period: "week")
    expect starts(["a"]) == "23:30/sat"
  })
}
