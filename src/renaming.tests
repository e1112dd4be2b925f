import tasks
import server/scenarios { anonymous, move_clock, start, stored_rows, wait }
import ./scenes {
  admin, check_in, new_agent, operator, put_chore, put_machine, put_resource, rename_machine,
  report, report_seconds, restart, run_times, set_up_scans, starts, timetable_of, with_server,
}

with scenarios

// Machines a, b and c scan at 22:00, 23:00 and 00:00, and d is blocked.
fn with_four_machines(scene: fn()) {
  with_server(() => {
    set_up_scans("22:00-01:00", ["a", "b", "c", "d"])
    scene()
  })
}

fn machine_names() -> Text {
  reply = operator().get("/machines")
  List.filled_by(reply.int_at("machines.size"), i => reply.text_at("machines.{i}.name")).join(" ")
}

test "a renamed machine keeps its start, and is listed in its new name's place" {
  with_four_machines(() => {
    reply = rename_machine("a", "z")
    expect reply.status() == 200 and reply.body == `{"name":"z","chores":["scan"]}`
    expect operator().get("/machines/z").body == reply.body
    expect machine_names() == "b c d z" and operator().get("/machines/a").status() == 404
    expect starts(["z", "b", "c", "d"]) == "22:00 23:00 00:00 san"
    expect run_times(check_in("z")) == "01T22:00"
  })
}

test "a blocked machine stays so under its new name, until there's room" {
  with_four_machines(() => {
    expect rename_machine("d", "0d").status() == 200
    unplaced = operator().get("/unplaced")
    expect unplaced.int_at("unplaced.size") == 1 and unplaced.text_at("unplaced.0.machine") == "0d"
    expect unplaced.text_at("unplaced.0.blocked_by") == "san"
    expect starts(["a", "b", "c"]) == "22:00 23:00 00:00"
    _ = admin().delete("/machines/b")
    expect starts(["0d"]) == "23:00"
  })
}

test "reports follow a rename through a restart, and the old name starts afresh" {
  with_four_machines(() => {
    for day in 1..=3 {
      _ = report_seconds(admin(), "b", "2027-02-0{day}T23:00:00Z", 1_800)
    }

    learned = operator().get("/machines/b/chores/scan/reports")
    expect rename_machine("b", "x").status() == 200
    restart()
    expect starts(["x"]) == "23:00"
    expect timetable_of("x").int_at("daily.0.minutes") == 30
    expect learned.int_at("reports.size") == 3
    expect operator().get("/machines/x/chores/scan/reports").body == learned.body

    expect put_machine("b", ["scan"]).status() == 201 and starts(["b"]) == "san"
    expect operator().get("/machines/b/chores/scan/reports").int_at("reports.size") == 0
    expect timetable_of("b").int_at("daily.0.minutes") == 60
  })
}

test "an agent's key follows a rename, which only an administrator may ask for" {
  with_four_machines(() => {
    agent = new_agent("a")
    _ = rename_machine("a", "z")
    if each(false, true) { _ = rename_machine("b", "a") }
    expect agent.get("/machines/z/timetable").status() == 200
    expect agent.get("/machines/a/timetable").status() == 403
    expect agent.post("/machines/z/check-in", "").status() == 200
    expect agent.post("/machines/a/check-in", "").status() == 403
    for (client, status) in [(agent, 403), (operator(), 403), (anonymous(), 401)] {
      expect client.post("/machines/z/rename", `{"to":"y"}`).status() == status
    }
  })
}

fn everything_shown() -> List<Text> {
  replies = [operator().get("/machines")] + ["a", "b", "c", "d"].map(name => timetable_of(name))
  replies.map(reply => reply.body)
}

test "a refused rename changes nothing, and nor does one to the same name" {
  with_four_machines(() => {
    _ = check_in("a")
    before = everything_shown()
    taken = rename_machine("a", "b")
    expect taken.status() == 409 and taken.text_at("error") == "name_taken"
    too_long = "\{\"to\":\"{"x".repeat(254)}\"}"
    for body in [`{"to":"Web9"}`, `{}`, `{"to":""}`, `{"to":null}`, `{"to":9}`, too_long] {
      for machine in ["a", "nobody"] {
        refused = admin().post("/machines/{machine}/rename", body)
        expect refused.status() == 400 and refused.text_at("field") == "to"
      }
    }

    for to in ["b", "nobody", "z"] { expect rename_machine("nobody", to).status() == 404 }
    same = rename_machine("a", "a")
    expect same.status() == 200 and same.body == `{"name":"a","chores":["scan"]}`
    expect everything_shown() == before
  })
}

test "a machine can't be renamed to one dot or two, but can to three" {
  with_server(() => {
    set_up_scans("22:00-23:00", ["a", "b"])
    refused = rename_machine(each("a", "nobody"), each(".", ".."))
    expect refused.status() == 400 and refused.text_at("field") == "to"
    expect starts(["a", "b"]) == "22:00 san"
    expect rename_machine("a", "...").status() == 200 and starts(["..."]) == "22:00"
  })
}

test "a rename is either refused, or leaves the machine in reach of its agent and administrators" {
  parts = ["", ".", "..", "-", "_", "0", "/", "%2e", "git", ".".repeat(251)]
  (first, second) = (parts[each(0..parts.size)], parts[each(0..parts.size)])
  to = first + second
  with_server(() => {
    set_up_scans("22:00-23:00", ["a"])
    agent = new_agent("a")
    reply = rename_machine("a", to)
    expect reply.status() == 200 or (reply.status() == 400 and reply.text_at("field") == "to")
    name = if reply.status() == 200 { to } else { "a" }
    expect agent.post("/machines/{name}/check-in", "").status() == 200
    expect report(agent, name, "2027-02-28T22:00:00Z", 60).status() == 200
    expect admin().delete("/machines/{name}").status() == 204 and machine_names() == ""
  })
}

test "two machines that trade names keep their days" {
  with_server(() => {
    set_up_scans("22:00-23:00", ["a", "b"], period: "week")
    expect starts(["a", "b"]) == "22:00/mon 22:00/tue"
    for (from, to) in [("a", "spare"), ("b", "a"), ("spare", "b")] {
      expect rename_machine(from, to).status() == 200
    }

    expect starts(["a", "b"]) == "22:00/tue 22:00/mon"
  })
}

test "a chore that's too long stays so, and a machine whose name begins the same is left alone" {
  with_server(() => {
    set_up_scans("22:00-01:00", ["a", "a1"])
    _ = check_in("a1")
    for day in 1..=2 { _ = report(admin(), "a", "2027-02-0{day}T22:00:00Z", 181) }
    expect rename_machine("a", "z").status() == 200
    expect starts(["z", "a1"]) == "too_long 23:00"
    expect run_times(timetable_of("a1")) == "01T23:00"
  })
}

test "an issued run stays in the timetable, and its report is taken under the new name" {
  with_four_machines(() => {
    _ = check_in("a")
    _ = rename_machine("a", "z")
    restart()
    expect run_times(timetable_of("z")) == "01T22:00"
    again = check_in("z")
    expect run_times(again) == "01T22:00" and again.int_at("held_back.size") == 0
    move_clock(14h)
    expect report(admin(), "z", "2027-03-01T22:00:00Z", 60).status() == 200
    expect stored_rows("unissued").is_empty()
  })
}

test "a used cycle goes with the machine, and doesn't stay with its old name" {
  with_server(() => {
    set_up_scans("22:00-04:00", ["a"])
    is_issued = each(false, true)
    if is_issued { _ = check_in("a") }
    move_clock(14h)
    if not is_issued { _ = report(admin(), "a", "2027-03-01T22:00:00Z", 60) }
    _ = put_chore("scan", "01:00-03:00")
    if each(false, true) { _ = put_machine("a", []) }
    expect rename_machine("a", "z").status() == 200
    if each(false, true) { _ = admin().delete("/machines/z") }
    for machine in ["z", "a"] { _ = put_machine(machine, ["scan"]) }
    expect starts(["z", "a"]) == "01:00 02:00"
    expect run_times(check_in("z")) == "" and run_times(check_in("a")) == "02T02:00"
  })
}

test "a renamed machine's weekly chore doesn't run again that week" {
  with_server(() => {
    set_up_scans("22:00-23:00", ["a"], period: "week")
    expect run_times(check_in("a")) == "01T22:00"
    move_clock(24h * 3)
    _ = rename_machine("a", "z")
    _ = put_chore("scan", days: ["thu"], period: "week")
    expect starts(["z"]) == "22:00/thu" and run_times(check_in("z")) == ""
    move_clock(24h * 7)
    expect run_times(check_in("z")) == "11T22:00"
  })
}

test "of two machines that are given one name at once, only one gets it" {
  with_four_machines(() => {
    replies = simulate(only: [], () => tasks.map_index(2, i => rename_machine(["a", "b"][i], "z")))
    expect replies.map(reply => reply.status()).sorted() == [200, 409]
    expect starts(if replies[0].status() == 200 { ["z", "b"] } else { ["a", "z"] }) == "22:00 23:00"
  })
}

test "a machine that takes a removed one's name isn't stopped by its runs, or given them" {
  with_server(() => {
    set_up_scans("22:00-01:00", ["a", "b"])
    _ = check_in("a")
    if each(false, true) { _ = check_in("b") }
    _ = admin().delete("/machines/a")
    expect rename_machine("b", "a").status() == 200
    restart()
    expect run_times(check_in("a")) == "01T23:00"
  })
}

test "a machine that takes a removed one's name isn't stopped by a run that was only reported" {
  with_server(() => {
    set_up_scans("08:00-12:00", ["a", "c", "b"])
    _ = report(admin(), "a", "2027-03-01T08:00:00Z", 60)
    _ = admin().delete("/machines/a")
    expect rename_machine("b", "a").status() == 200
    expect run_times(check_in("a")) == "01T10:00"
  })
}

test "a removed machine's run holds its room after its name is taken, even at the same start" {
  with_server(() => {
    set_up_scans("22:00-23:00", ["a", "b", "c"])
    _ = put_resource("san", 2)
    expect run_times(check_in("a")) == "01T22:00" and run_times(check_in("b")) == "01T22:00"
    _ = admin().delete("/machines/a")
    expect rename_machine("b", "a").status() == 200
    restart()
    expect starts(["a", "c"]) == "22:00 22:00" and run_times(check_in("a")) == "01T22:00"
    held = check_in("c")
    expect run_times(held) == "" and held.text_at("held_back.0.blocked_by") == "san"
  })
}

test "a removed machine doesn't run twice if it's declared again after its name was lent" {
  with_server(() => {
    set_up_scans("22:00-04:00", ["a", "b"])
    is_issued = each(false, true)
    if is_issued { _ = check_in("a") }
    move_clock(14h)
    if not is_issued { _ = report(admin(), "a", "2027-03-01T22:00:00Z", 60) }
    _ = put_chore("scan", "01:00-03:00")
    _ = admin().delete("/machines/a")
    expect rename_machine("b", "a").status() == 200
    restart()
    expect rename_machine("a", "b").status() == 200
    _ = put_machine("a", ["scan"])
    expect starts(["a", "b"]) == "01:00 02:00"
    expect run_times(check_in("a")) == "" and run_times(check_in("b")) == "02T02:00"
  })
}

test "removed machines that had one name come back from the latest to the earliest" {
  with_server(() => {
    set_up_scans("22:00-01:00", ["a", "b", "c"])
    for machine in ["a", "b", "c"] { _ = check_in(machine) }
    for machine in ["b", "c"] {
      _ = admin().delete("/machines/a")
      expect rename_machine(machine, "a").status() == 200
    }

    _ = admin().delete("/machines/a")
    for i, run in ["02T00:00", "01T23:00", "01T22:00"] {
      _ = put_machine("a", ["scan"])
      expect run_times(check_in("a")) == run
      expect rename_machine("a", "a{i}").status() == 200
    }
  })
}

test "runs that were set aside are forgotten like any others" {
  with_server(() => {
    set_up_scans("22:00-01:00", ["a", "b"])
    _ = check_in("a")
    _ = report(admin(), "a", "2027-02-28T22:00:00Z", 60)
    _ = admin().delete("/machines/a")
    _ = rename_machine("b", "a")
    move_clock(24h * 11)
    _ = check_in("a", 1)
    expect stored_rows("runs").is_empty() and stored_rows("unissued").is_empty()
  })
}

test "an agent's request that's under way doesn't reach the next machine with its name" {
  with_four_machines(() => {
    // The library signs a caller in again if that was long ago, and has a renamed one retry.
    (sending, status) = each((400ms, 403), (10s, 503))
    agent = new_agent("a").with_slow_body(sending)
    (method, path) = each(
      ("POST", "/machines/a/chores/scan/reports"),
      ("POST", "/machines/a/check-in?hours=24"),
      ("GET", "/machines/a/chores/scan/reports"),
      ("GET", "/machines/a/timetable"),
    )

    body = `{"started_at":"2027-02-28T22:00:00Z","seconds":60}`
    (reply, _) = tasks.all(
      () => agent.call(method, path, body),
      () => {
        wait(sending / 4)
        expect rename_machine("a", "z").status() == 200 and rename_machine("b", "a").status() == 200
      },
    )

    expect reply.status() == status
    expect operator().get("/machines/a/chores/scan/reports").int_at("reports.size") == 0
    expect run_times(timetable_of("a")) == ""
  })
}
