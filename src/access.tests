import server/scenarios { anonymous }
import ./scenes { admin, bearer, new_agent, operator, put_machine, set_up_scans, with_server }

with scenarios

test "an agent reads its own timetable, and no other" {
  with_server(() => {
    set_up_scans("00:00-04:00", ["a", "b"])
    agent = new_agent("a")
    expect agent.get("/machines/a/timetable").status() == 200
    for path in [
      "/machines/b/timetable", "/machines/nobody/timetable", "/machines", "/machines/b", "/chores",
      "/chores/scan", "/resources", "/resources/san", "/unplaced",
    ] {
      expect agent.get(path).status() == 403
      expect anonymous().get(path).status() == 401
      expect bearer("guesser", "a-key-that-was-never-issued").get(path).status() == 401
    }
  })
}

test "only an administrator declares or removes anything, or issues a key" {
  with_server(() => {
    set_up_scans("00:00-04:00", ["a"])
    for client in [new_agent("a"), operator()] {
      expect client.post("/machines/a/key", "").status() == 403
      for path in ["/resources/san", "/chores/scan", "/machines/a"] {
        expect client.put(path, `{}`).status() == 403 and client.delete(path).status() == 403
      }
    }
  })
}

test "a key lasts until it's replaced or its machine is removed" {
  with_server(() => {
    set_up_scans("00:00-04:00", ["a"])
    (first, second) = (new_agent("a"), new_agent("a"))
    _ = put_machine("a", [])
    expect first.get("/machines/a/timetable").status() == 401
    expect second.get("/machines/a/timetable").status() == 200

    _ = admin().delete("/machines/a")
    expect admin().post("/machines/a/key", "").status() == 404
    _ = put_machine("a", [])
    expect second.get("/machines/a/timetable").status() == 401
  })
}
