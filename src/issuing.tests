import tasks
import server/scenarios { move_clock, stored_rows }
import ./scenes {
  admin, check_in, new_agent, operator, put_chore, put_machine, report, restart, run_times,
  set_up_scans, starts, timetable_of, with_server,
}

with scenarios

test "an agent is issued each run once it's near, and the same one until it begins" {
  with_server(() => {
    set_up_scans("22:00-04:00", ["a"])
    agent = new_agent("a")
    expect run_times(agent.post("/machines/a/check-in", "")) == ""
    move_clock(7h)
    expect run_times(agent.post("/machines/a/check-in", "")) == "01T22:00"
    expect run_times(check_in("a")) == "01T22:00"
    expect run_times(timetable_of("a")) == "01T22:00"
    move_clock(6h)
    expect run_times(check_in("a")) == "02T22:00"
  })
}

test "a check-in is refused for another's machine, an unknown one or too many hours" {
  with_server(() => {
    set_up_scans("22:00-04:00", ["a", "b"])
    expect new_agent("a").post("/machines/b/check-in", "").status() == 403
    expect operator().post("/machines/b/check-in", "").status() == 403
    expect check_in("nobody").status() == 404
    expect check_in("a", each(0, 25)).status() == 400
  })
}

test "a chore that's moved past midnight after it ran waits for the next night" {
  with_server(() => {
    set_up_scans("22:00-04:00", ["a", "b"])
    expect run_times(check_in("a")) == "01T22:00"
    move_clock(14h + 30m)
    _ = report(admin(), "a", "2027-03-01T22:00:00Z", 90)
    expect starts(["a"]) == "00:00"
    expect run_times(check_in("a")) == ""
    move_clock(1h)
    expect run_times(check_in("a")) == "03T00:00"
  })
}

test "removing a machine or a chore and declaring it again doesn't begin a new cycle" {
  with_server(() => {
    set_up_scans("22:00-04:00", ["a"])
    _ = check_in("a")
    move_clock(14h)
    expect admin().delete(each("/machines/a", "/chores/scan")).status() == 204
    _ = put_chore("scan", "01:00-03:00")
    _ = put_machine("a", ["scan"])
    expect starts(["a"]) == "01:00" and run_times(check_in("a")) == ""
  })
}

test "room that an issued run still holds isn't issued again" {
  with_server(() => {
    set_up_scans("22:00-23:00", ["a", "b"])
    _ = check_in("a")
    _ = admin().delete("/machines/a")
    expect starts(["b"]) == "22:00"
    tonight = check_in("b")
    expect run_times(tonight) == "" and tonight.text_at("held_back.0.blocked_by") == "san"
    move_clock(14h)
    expect run_times(check_in("b")) == "02T22:00"
  })
}

test "an issued run on a resource that has been removed is no obstacle" {
  with_server(() => {
    set_up_scans("22:00-23:00", ["a", "b"])
    _ = check_in("a")
    _ = put_chore("scan", "22:00-23:00", 60, [])
    expect admin().delete("/resources/san").status() == 204
    expect run_times(check_in("b")) == "01T22:00"
  })
}

test "old runs are forgotten" {
  with_server(() => {
    set_up_scans("22:00-04:00", ["a"])
    for _ in 0..17 {
      expect check_in("a").int_at("runs.size") == 1
      move_clock(24h)
    }

    expect stored_rows("runs").size == 11
  })
}

test "whatever fails while a start is moved, the agent is told of one run for the night" {
  with_server(() => {
    set_up_scans("22:00-04:00", ["a", "b"])
    (first, _) = simulate(
      () => tasks.all(() => check_in("a"), () => report(admin(), "a", "2027-02-28T22:00:00Z", 90))
    )

    _ = report(admin(), "a", "2027-02-28T22:00:00Z", 90)
    second = run_times(check_in("a"))
    expect second is "01T22:00" | "02T00:00"
    if first.end is :status(200) { expect run_times(first) == second }

    restart()
    expect run_times(check_in("a")) == second
  })
}

test "agents that check in while the plan changes under them never share the storage" {
  with_server(() => {
    set_up_scans("22:00-23:00", ["a", "b"])
    (first, _, second) = simulate(
      () => tasks.all(() => check_in("a"), () => put_machine("a", []), () => check_in("b"))
    )

    _ = put_machine("a", [])
    restart()
    last = check_in("b")
    if first.end is :status(200) and run_times(first) != "" {
      expect run_times(last) == "" and last.text_at("held_back.0.blocked_by") == "san"
    }

    if second.end is :status(200) and run_times(second) != "" {
      expect run_times(last) == "01T22:00"
    }

    expect stored_rows("runs").size == 1
  })
}
