import server/access_test { Customer }
import server/request_search
import server/scenarios { anonymous }
import server/two_worlds
import ./scenes {
  admin, bearer, check_in, new_agent, operator, put_chore, put_machine, put_resource, report,
  set_up_scans, with_server,
}

with scenarios

test "an agent reads its own timetable, and no other" {
  with_server(() => {
    set_up_scans("00:00-04:00", ["a", "b"])
    agent = new_agent("a")
    expect agent.get("/machines/a/timetable").status() == 200
    for path in [
      "/machines/b/timetable", "/machines/nobody/timetable", "/machines", "/machines/b", "/chores",
      "/chores/scan", "/resources", "/resources/san", "/unplaced",
    ] {
      expect agent.get(path).status() == 403
      expect anonymous().get(path).status() == 401
      expect bearer("guesser", "a-key-that-was-never-issued").get(path).status() == 401
    }
  })
}

test "only an administrator declares or removes anything, or issues a key" {
  with_server(() => {
    set_up_scans("00:00-04:00", ["a"])
    for client in [new_agent("a"), operator()] {
      expect client.post("/machines/a/key", "").status() == 403
      for path in ["/resources/san", "/chores/scan", "/machines/a"] {
        expect client.put(path, `{}`).status() == 403 and client.delete(path).status() == 403
      }
    }
  })
}

test "a key lasts until it's replaced or its machine is removed" {
  with_server(() => {
    set_up_scans("00:00-04:00", ["a"])
    (first, second) = (new_agent("a"), new_agent("a"))
    _ = put_machine("a", [])
    expect first.get("/machines/a/timetable").status() == 401
    expect second.get("/machines/a/timetable").status() == 200

    _ = admin().delete("/machines/a")
    expect admin().post("/machines/a/key", "").status() == 404
    _ = put_machine("a", [])
    expect second.get("/machines/a/timetable").status() == 401
  })
}

// A customer is a machine's agent. Each has storage of its own, since a shared one moves starts.
fn set_up_machine(name: Str) -> Customer {
  for resource in ["san", "net"] { _ = put_resource("{name}-{resource}", 2) }
  _ = put_chore("scan", "22:00-04:00", 60, [])
  _ = put_chore("{name}-backup", "08:00-11:00", 60, [("{name}-san", 1), ("{name}-net", 2)])
  _ = put_machine(name, ["scan", "{name}-backup"])
  agent = new_agent(name)
  _ = report(agent, name, "2027-03-01T01:00:00Z", 70)
  _ = agent.post("/machines/{name}/check-in?hours=24", "")
  Customer {
    people: [agent],
    staff: [admin(), operator()],
    staff_only: [
      "/* except /healthz /machines/:name/timetable /machines/:name/check-in /machines/:name/chores/:chore/reports",
      "DELETE /machines/:name/chores/:chore/reports",
    ],
    refused: [(operator(), "POST PUT PATCH DELETE /*")],
  }
}

test "each route keeps agents to their own machines, and operators from changing anything" {
  set_time_limit(5m)
  access_test.run(with_server, set_up_machine)
}

test "no sequence of requests breaks a rule" (seed: request_search.Seed) {
  set_time_limit(5m)
  request_search.run(with_server, seed, set_up_machine)
}

// It can tell what's done to a resource that it shares, as that moves its starts.
test "an agent can't tell that another machine exists, has a key, or has run" {
  set_time_limit(5m)
  secret = each(0..4)
  two_worlds.run(with_server, worlds => {
    set_up_scans("22:00-04:00", ["a"])
    _ = put_chore("rotate", "22:00-04:00", 10, [])
    _ = put_machine("b", ["rotate"])
    (agent, other) = (new_agent("a"), new_agent("b"))
    _ = worlds.secretly(
      owner: if secret == 1 { other } else { operator() },
      outsiders: [agent, anonymous()],
      () => match secret {
        0 => put_machine("c", ["rotate"])
        1 => admin().post("/machines/b/key", "")
        2 => check_in("b")
        else => other.post(
          "/machines/b/chores/rotate/reports",
          `{"started_at":"2027-03-01T01:00:00Z","seconds":4321}`,
        )
      },
    )
  })
}
