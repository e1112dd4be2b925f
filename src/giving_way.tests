import server/scenarios
import ./board { Task }
import ./day { Hours, Length }
import ./scenes {
  admin, operator, put_chore, put_machine, put_resource, set_up_scans, starts, with_server,
}
import ./week { Schedule }

with scenarios

fn wish(change: Change, minutes: Length, slack: Int) -> Wish {
  schedule = Schedule { hours: Hours { opens: 0, closes: minutes + slack } }
  Wish { task: Task { schedule, minutes, strains: Map() }, change }
}

test "a start on new days is kept last, but only new needs put off placing a task" {
  wishes = [
    wish(:new_needs_and_days, 60, slack: 0),
    wish(:new_days, 60, slack: 1),
    wish(:new_needs, 60, slack: 2),
    wish(:unchanged, 60, slack: 3),
  ]

  expect keeping_order(wishes) == [3, 2, 1, 0] and placing_order(wishes) == [1, 3, 0, 2]
}

test "within a turn, the task with the least slack goes first, and then the longest" {
  wishes = [(90, 10), (30, 0), (60, 0), (30, 0)].map(((minutes, slack)) => {
    wish(:unchanged, minutes, slack)
  })

  expect keeping_order(wishes) == [2, 1, 3, 0] and placing_order(wishes) == [2, 1, 3, 0]
}

test "a chore that comes to strain a resource gives way to those that already did" {
  with_server(() => {
    set_up_scans("00:00-04:00", ["b"])
    _ = put_chore("rotate", "00:00-04:00", 60, [])
    _ = put_machine("a", ["rotate"])
    expect starts(["a", "b"]) == "00:00 00:00"
    _ = put_chore("rotate", "00:00-04:00")
    expect starts(["a", "b"]) == "01:00 00:00"
  })
}

test "a chore whose days are edited gives way to the others" {
  with_server(() => {
    _ = put_resource("san", 1)
    _ = put_chore("scan", days: ["mon"])
    _ = put_chore("dump", "22:00-23:30", days: ["tue"])
    _ = put_machine("a", ["scan"])
    _ = put_machine("b", ["dump"])
    _ = put_chore("scan", days: ["mon", "tue"])
    expect starts(["a", "b"]) == "san 22:00/tue"
  })
}

// Leaves machine b a scan at 00:00 on Saturday, in Friday's hours.
fn set_up_late_scan(period: Str, backup_hours: Str, databases: [Str]) {
  _ = put_resource("san", 1)
  _ = put_chore("backup", backup_hours, days: ["fri"])
  for machine in databases { _ = put_machine(machine, ["backup"]) }
  _ = put_chore("scan", "23:00-01:00", days: ["fri"], period: period)
  for machine in ["a", "b"] { _ = put_machine(machine, ["scan"]) }
  expect starts(["a", "b"]) == "23:00/fri 00:00/sat"
  expect admin().delete("/machines/a").status() == 204
}

test "a chore whose new hours put its time on another day doesn't take another's place" {
  with_server(() => {
    period = each("day", "week")
    set_up_late_scan(period, "00:00-02:00", ["db1", "db2"])
    expect starts(["db1", "db2"]) == "00:00/fri 01:00/fri"
    expect put_chore("scan", "00:00-01:00", days: ["fri"], period: period).status() == 200
    expect starts(["db1", "db2", "b"]) == "00:00/fri 01:00/fri san"
    unplaced = operator().get("/unplaced")
    expect unplaced.int_at("unplaced.size") == 1 and unplaced.text_at("unplaced.0.machine") == "b"
  })
}

test "a chore whose new hours put its time on another day moves no other, if it has a free start" {
  with_server(() => {
    period = each("day", "week")
    set_up_late_scan(period, "00:00-06:00", ["db1"])
    expect put_chore("scan", "00:00-05:00", days: ["fri"], period: period).status() == 200
    expect starts(["db1", "b"]) == "00:00/fri 01:00/fri"
  })
}
