import tasks
import server/scenarios { power_loss, start }
import ./scenes {
  admin, operator, put_chore, put_machine, put_resource, set_up_scans, starts, with_server,
}

with scenarios

test "machines are staggered across midnight, and one too many is blocked by the storage" {
  with_server(() => {
    set_up_scans("23:30-01:30", ["a", "b", "c"])
    power_loss()
    start([])
    expect starts(["a", "b", "c"]) == "23:30 00:30 san"
    expect operator().get("/machines").int_at("machines.size") == 3
    expect operator().get("/machines/c").text_at("chores.0") == "scan"
  })
}

test "a blocked chore takes the room that another gives up, and nothing else moves" {
  with_server(() => {
    set_up_scans("23:30-01:30", ["a", "b", "c"])
    _ = if each(true, false) { admin().delete("/machines/a") } else { put_machine("a", []) }
    expect starts(["b", "c"]) == "00:30 23:30"
  })
}

test "the plan follows a limit up and down" {
  with_server(() => {
    set_up_scans("23:30-01:30", ["a", "b", "c"])
    _ = put_resource("san", 2)
    expect starts(["a", "b", "c"]) == "23:30 00:30 23:30"
    _ = put_resource("san", 1)
    expect starts(["a", "b", "c"]) == "23:30 00:30 san"
    _ = put_resource("san", 0)
    expect starts(["a", "b", "c"]) == "san san san"
  })
}

test "new hours move only the starts that are outside them" {
  with_server(() => {
    set_up_scans("23:30-01:30", ["a", "b"])
    _ = put_chore("scan", "00:00-05:00", 60, [("san", 1)])
    expect starts(["a", "b"]) == "01:30 00:30"
    _ = put_chore("scan", "00:00-00:59", 60, [("san", 1)])
    expect starts(["a", "b"]) == "too_long too_long"
  })
}

test "a chore that comes to strain a resource gives way to those that already did" {
  with_server(() => {
    set_up_scans("00:00-04:00", ["b"])
    _ = put_chore("rotate", "00:00-04:00", 60, [])
    _ = put_machine("a", ["rotate"])
    expect starts(["a", "b"]) == "00:00 00:00"
    _ = put_chore("rotate", "00:00-04:00", 60, [("san", 1)])
    expect starts(["a", "b"]) == "01:00 00:00"
  })
}

test "an unknown chore is refused, and a removed one leaves every machine" {
  with_server(() => {
    set_up_scans("00:00-04:00", ["a"])
    expect put_machine("b", ["scan", "mop"]).text_at("error") == "unknown_chore"
    expect operator().get("/machines/b/timetable").status() == 404
    expect admin().delete("/chores/scan").status() == 204
    expect operator().get("/machines/a/timetable").int_at("daily.size") == 0
  })
}

test "of two machines that are declared at once, only one gets the last place" {
  with_server(() => {
    set_up_scans("00:00-01:00", [])
    _ = simulate(only: [], () => tasks.map_index(2, i => put_machine("m{i}", ["scan"])))
    expect starts(["m0", "m1"]) is "00:00 san" | "san 00:00"
  })
}
