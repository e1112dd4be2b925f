import tasks
import server/scenarios
import ./scenes {
  admin, check_in, operator, put_chore, put_machine, put_resource, restart, run_times, set_up_scans,
  starts, timetable_of, with_server,
}

with scenarios

test "machines are staggered across midnight, and one too many is blocked by the storage" {
  with_server(() => {
    set_up_scans("23:30-01:30", ["a", "b", "c"])
    restart()
    expect starts(["a", "b", "c"]) == "23:30 00:30 san"
    expect operator().get("/machines").int_at("machines.size") == 3
    expect operator().get("/machines/c").text_at("chores.0") == "scan"
  })
}

test "a blocked chore takes the room that another gives up, and nothing else moves" {
  with_server(() => {
    set_up_scans("23:30-01:30", ["a", "b", "c"])
    _ = if each(true, false) { admin().delete("/machines/a") } else { put_machine("a", []) }
    expect starts(["b", "c"]) == "00:30 23:30"
  })
}

test "the plan follows a limit up and down" {
  with_server(() => {
    set_up_scans("23:30-01:30", ["a", "b", "c"])
    _ = put_resource("san", 2)
    expect starts(["a", "b", "c"]) == "23:30 00:30 23:30"
    _ = put_resource("san", 1)
    expect starts(["a", "b", "c"]) == "23:30 00:30 san"
    _ = put_resource("san", 0)
    expect starts(["a", "b", "c"]) == "san san san"
  })
}

test "new hours move only the starts that are outside them" {
  with_server(() => {
    set_up_scans("23:30-01:30", ["a", "b"])
    _ = put_chore("scan", "00:00-05:00")
    expect starts(["a", "b"]) == "01:30 00:30"
    _ = put_chore("scan", "00:00-00:59")
    expect starts(["a", "b"]) == "too_long too_long"
  })
}

test "an unknown chore is refused, and a removed one leaves every machine" {
  with_server(() => {
    set_up_scans("00:00-04:00", ["a"])
    expect put_machine("b", ["scan", "mop"]).text_at("error") == "unknown_chore"
    expect timetable_of("b").status() == 404
    expect admin().delete("/chores/scan").status() == 204
    expect timetable_of("a").int_at("daily.size") == 0
  })
}

fn declare_backup_and_scan() {
  _ = put_resource("san", 1)
  _ = put_chore("backup", "01:00-02:00")
  _ = put_chore("scan", "22:00-23:00")
}

test "a machine's chores are listed once each by name, and its runs by their starts" {
  with_server(() => {
    declare_backup_and_scan()
    declared = put_machine("a", ["scan", "backup", "scan"])
    expect declared.status() == 201 and declared.json_at("chores") == `["backup","scan"]`
    reply = check_in("a")
    expect reply.int_at("daily.size") == 2 and run_times(reply) == "01T22:00 02T01:00"
    expect reply.text_at("daily.0.chore") == "backup" and reply.text_at("daily.1.chore") == "scan"
    expect reply.text_at("runs.0.chore") == "scan" and reply.text_at("runs.1.chore") == "backup"
  })
}

test "a list with an unknown or invalid chore is refused by position, and changes nothing" {
  with_server(() => {
    declare_backup_and_scan()
    _ = put_machine("a", ["scan"])
    for (chore, status, code) in [("mop", 409, "unknown_chore"), ("..", 400, "bad_request")] {
      refused = put_machine("a", ["backup", chore])
      expect refused.status() == status and refused.text_at("error") == code
      expect refused.text_at("field") == "chores[1]"
      expect operator().get("/machines/a").json_at("chores") == `["scan"]`
      expect starts(["a"]) == "22:00"
    }
  })
}

test "a machine has at most a hundred chores" {
  with_server(() => {
    chores = List.filled_by(101, i => "c{i}")
    for chore in chores {
      expect put_chore(chore, "22:00-23:00", 60, []).status() == 201
    }

    refused = put_machine("a", chores)
    expect refused.status() == 400 and refused.text_at("field") == "chores"
    expect put_machine("a", chores[..100]).status() == 201
  })
}

test "of two machines that are declared at once, only one gets the last place" {
  with_server(() => {
    set_up_scans("00:00-01:00", [])
    _ = simulate(only: [], () => tasks.map_index(2, i => put_machine("m{i}", ["scan"])))
    expect starts(["m0", "m1"]) is "00:00 san" | "san 00:00"
  })
}
