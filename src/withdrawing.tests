import server/scenarios { move_clock }
import ./scenes {
  admin, check_in, operator, put_chore, put_machine, put_resource, put_scan, restart, run_times,
  set_up_scans, starts, timetable_of, with_server,
}

with scenarios

test "a lower limit withdraws the runs that don't fit, and a higher one brings them back" {
  with_server(() => {
    set_up_scans("22:00-23:00", ["a", "b"])
    _ = put_resource("san", 2)
    expect run_times(check_in("a")) == "01T22:00" and run_times(check_in("b")) == "01T22:00"
    _ = put_resource("san", 1)
    expect run_times(check_in("a")) == "01T22:00" and run_times(check_in("b")) == ""
    _ = put_resource("san", 2)
    expect run_times(check_in("b")) == "01T22:00"
  })
}

test "the run that stays under a lower limit, or comes back, is the one that the plan agrees with" {
  with_server(() => {
    _ = put_resource("san", 2)
    _ = put_chore("scan", "22:00-02:00")
    _ = put_chore("backup", "22:00-23:00")
    _ = put_machine("a", ["scan"])
    _ = put_machine("z", ["backup"])
    expect run_times(check_in("a")) == "01T22:00" and run_times(check_in("z")) == "01T22:00"
    if each(false, true) { expect put_resource("san", 0).status() == 200 }
    expect put_resource("san", 1).status() == 200
    (moved, stayed) = (check_in("a"), check_in("z"))
    expect starts(["a", "z"]) == "23:00 22:00" and run_times(stayed) == "01T22:00"
    expect run_times(moved) == "" and moved.int_at("held_back.size") == 0
  })
}

// Has this many machines check in for a scan, of which the storage can bear `limit` at a time.
fn issue_scans(count: Size, limit: Int, hours: Str = "22:00-23:00") -> List<Text> {
  set_up_scans(hours, [])
  _ = put_resource("san", limit)
  machines = List.filled_by(count, i => "m{i}")
  for machine in machines { _ = put_machine(machine, ["scan"]) }
  for machine in machines { expect check_in(machine).int_at("runs.size") == 1 }
  machines
}

fn with_tonights_run(machines: [Text]) -> Int {
  machines.count(name => run_times(timetable_of(name)) == "01T22:00")
}

test "reopening a resource lower keeps as many runs as going straight there" {
  with_server(() => {
    machines = issue_scans(10, limit: 10)
    on_the_way = each(0, 5)
    expect put_resource("san", on_the_way).status() == 200
    expect with_tonights_run(machines) == on_the_way
    restart()
    expect put_resource("san", 9).status() == 200 and with_tonights_run(machines) == 9
    expect operator().get("/unplaced").int_at("unplaced.size") == 1
    expect put_resource("san", 10).status() == 200 and with_tonights_run(machines) == 10
  })
}

test "reopening a resource lower brings back as many runs as fit at each time of the night" {
  with_server(() => {
    machines = issue_scans(200, limit: 50, hours: "22:00-02:00")
    for limit in [0, 40] { expect put_resource("san", limit).status() == 200 }
    expect machines.sum(machine => check_in(machine).int_at("runs.size")) == 160
  })
}

test "correcting a strain brings back as many runs as fit" {
  with_server(() => {
    machines = issue_scans(10, limit: 10)
    for (strain, kept) in [(11, 0), (2, 5)] {
      expect put_chore("scan", "22:00-23:00", 60, [("san", strain)]).status() == 200
      expect with_tonights_run(machines) == kept
    }
  })
}

test "a removed machine's run holds its room when a resource is reopened" {
  with_server(() => {
    machines = issue_scans(3, limit: 3)
    _ = put_resource("san", 0)
    expect admin().delete("/machines/m2").status() == 204
    expect put_resource("san", 2).status() == 200
    for machine in machines[..2] { _ = check_in(machine) }
    expect with_tonights_run(machines[..2]) == 1
  })
}

test "a withdrawn run whose start has passed holds its room, since its agent may be making it" {
  with_server(() => {
    _ = issue_scans(1, limit: 2)
    _ = put_chore("backup", "22:30-23:30")
    _ = put_machine("a", ["backup"])
    expect run_times(check_in("a")) == "01T22:30"
    _ = put_resource("san", 0)
    move_clock(13h + 10m)
    (limit, kept) = each((1, ""), (2, "01T22:30"))
    expect put_resource("san", limit).status() == 200 and run_times(check_in("a")) == kept
  })
}

test "runs come back when their hours are put right after a resource is reopened" {
  with_server(() => {
    machines = issue_scans(3, limit: 3)
    _ = put_resource("san", 0)
    put_scan("02:00-03:00")
    expect put_resource("san", 2).status() == 200 and with_tonights_run(machines) == 0
    put_scan("22:00-23:00")
    expect with_tonights_run(machines) == 2
  })
}

test "a withdrawn run doesn't come back into room that another agent may still use" {
  with_server(() => {
    set_up_scans("22:00-23:00", ["a", "b"])
    _ = put_resource("san", 2)
    for machine in ["a", "b"] { _ = check_in(machine) }
    _ = put_resource("san", 1)
    expect run_times(check_in("a")) == "01T22:00" and run_times(check_in("b")) == ""

    // Its agent can't check in any more, so it keeps to the list that it has.
    expect admin().delete("/machines/a").status() == 204
    expect run_times(check_in("b")) == ""
    _ = put_resource("san", 2)
    expect run_times(check_in("b")) == "01T22:00"
  })
}

test "a removed machine's run holds as much room as its chore now takes" {
  with_server(() => {
    set_up_scans("22:00-23:00", ["a", "b"])
    _ = check_in("a")
    expect admin().delete("/machines/a").status() == 204
    expect put_resource("san", 3).status() == 200
    expect put_chore("scan", "22:00-23:00", 60, [("san", 2)]).status() == 200
    tonight = check_in("b")
    expect run_times(tonight) == "" and tonight.text_at("held_back.0.blocked_by") == "san"
  })
}

test "a run that's under way counts against a lower limit" {
  with_server(() => {
    set_up_scans("22:00-23:00", ["b"])
    _ = put_resource("san", 2)
    _ = put_chore("backup", "22:30-23:30")
    _ = put_machine("a", ["backup"])
    expect run_times(check_in("a")) == "01T22:30" and run_times(check_in("b")) == "01T22:00"
    move_clock(13h + 10m)
    _ = put_resource("san", 1)
    expect starts(["a"]) == "22:30" and run_times(check_in("a")) == ""
  })
}

test "a run is withdrawn if its chore is taken away, has other hours or has become too heavy" {
  with_server(() => {
    set_up_scans("22:00-04:00", ["a"])
    _ = check_in("a")
    _ = match each(0..3) {
      0 => put_machine("a", [])
      1 => put_chore("scan", "23:00-04:00")
      else => put_chore("scan", "22:00-04:00", 60, [("san", 2)])
    }

    expect run_times(check_in("a")) == ""
  })
}

test "runs that were issued by a clock that was far ahead don't stop today's" {
  with_server(() => {
    set_up_scans("22:00-04:00", ["a"])
    move_clock(24h * 20)
    _ = check_in("a")
    move_clock(-24h * 20)
    _ = put_resource("san", 2)
    expect run_times(check_in("a")) == "01T22:00"
  })
}

test "hours that put two issued runs in one cycle leave only the first" {
  with_server(() => {
    move_clock(21h + 36m)
    _ = put_chore("scan", "07:36-08:06", 30, [])
    _ = put_machine("a", ["scan"])
    _ = put_chore("scan", "08:36-08:36", 30, [])
    expect run_times(check_in("a")) == "02T07:36"
    _ = put_chore("scan", "09:36-10:06", 30, [])
    expect run_times(check_in("a")) == "02T09:36"
    expect put_chore("scan", "07:06-11:36", 30, []).status() == 200
    expect run_times(check_in("a")) == "02T07:36"
    move_clock(2h)
    expect run_times(check_in("a")) == ""
    move_clock(2h)
    expect run_times(check_in("a")) == "03T09:36"
  })
}

test "hours that put an issued run in the cycle of one that has begun withdraw it" {
  with_server(() => {
    set_up_scans("10:00-11:00", ["a"])
    _ = put_chore("scan", "11:00-11:00")
    expect run_times(check_in("a")) == "01T10:00"

    // An agent that missed the withdrawal of the first run may have made it all the same.
    if each(false, true) { _ = put_resource("san", 0) }
    move_clock(90m)
    _ = put_resource("san", 1)
    _ = put_chore("scan", "12:00-13:00")
    expect run_times(check_in("a")) == "01T12:00"
    expect put_chore("scan", "10:00-13:00").status() == 200
    expect run_times(check_in("a")) == ""
    _ = put_chore("scan", "12:00-13:00")
    expect run_times(check_in("a")) == "01T12:00"
  })
}
