import json
import server/scenarios { move_clock }
import ./scenes {
  check_in, operator, put_chore_on, put_machine, put_resource, run_times, starts, with_server,
}

with scenarios

// The minutes of the day that have any load.
fn loaded_minutes(path: Str) -> List<Int> {
  used = json.decode<List<Int>>(operator().get(path).json_at("load_by_minute")) catch _ {
    panic("bad load")
  }

  expect used.size == 1_440 and used.all(amount => amount <= 1)
  minutes_from(0, 1_440).filter(minute => used[minute] == 1)
}

fn minutes_from(first: Int, count: Size) -> List<Int> { List.filled_by(count, i => first + i) }

test "a chore on some days shows those of the calendar, and runs on just those" {
  with_server(() => {
    _ = put_resource("san", 1)
    declared = put_chore_on("scan", ["sun", "fri", "fri"], hours: "23:00-01:00")
    expect declared.json_at("days") == `["fri","sun"]`
    for machine in ["a", "b"] { _ = put_machine(machine, ["scan"]) }
    expect starts(["a", "b"]) == "23:00/fri/sun 00:00/mon/sat"

    expect operator().get("/resources").json_at("resources.0")
      == `{"name":"san","limit":1,"peak":1,"peak_at":"00:00","peak_day":"mon"}`
    expect loaded_minutes("/resources/san") == minutes_from(0, 60) + minutes_from(1_380, 60)
    expect loaded_minutes("/resources/san?day=sat") == minutes_from(0, 60)
    expect operator().get("/resources/san?day=tue").contains(`"peak":0,"load_by_minute"`)
    expect operator().get("/resources/san?day=fri").contains(`"peak_at":"23:00","peak_day":"fri"`)

    expect run_times(check_in("b")) == ""
    move_clock(24h * 4)
    expect run_times(check_in("b")) == "06T00:00"
  })
}

test "Sunday night's chore blocks Monday morning's, but not Tuesday's" {
  with_server(() => {
    _ = put_resource("san", 1)
    _ = put_chore_on("late", ["sun"], hours: "23:30-00:30")
    _ = put_chore_on("early", ["mon"], hours: "00:00-01:00")
    _ = put_machine("a", ["late"])
    _ = put_machine("b", ["early"])
    expect starts(["a", "b"]) == "23:30/sun san"
    _ = put_chore_on("early", ["tue"], hours: "00:00-01:00")
    expect starts(["a", "b"]) == "23:30/sun 00:00/tue"
  })
}

test "a chore whose days are edited gives way to the others" {
  with_server(() => {
    _ = put_resource("san", 1)
    _ = put_chore_on("scan", ["mon"])
    _ = put_chore_on("dump", ["tue"], hours: "22:00-23:30")
    _ = put_machine("a", ["scan"])
    _ = put_machine("b", ["dump"])
    _ = put_chore_on("scan", ["mon", "tue"])
    expect starts(["a", "b"]) == "san 22:00/tue"
  })
}

test "new days withdraw a run, and bring it back" {
  with_server(() => {
    _ = put_resource("san", 1)
    _ = put_chore_on("scan", none)
    _ = put_machine("a", ["scan"])
    expect run_times(check_in("a")) == "01T22:00"
    _ = put_chore_on("scan", ["tue"])
    expect run_times(check_in("a")) == ""
    _ = put_chore_on("scan", ["mon"])
    expect run_times(operator().get("/machines/a/timetable")) == "01T22:00"
  })
}
