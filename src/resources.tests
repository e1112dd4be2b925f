import server/scenarios { anonymous }
import ./scenes {
  admin, operator, put_chore, put_machine, put_resource, restart, set_up_scans, with_server,
}

with scenarios

test "a resource is declared, changed, kept through a power failure and removed" {
  with_server(() => {
    expect put_resource("san", 3).status() == 201
    expect put_resource("san", 5).status() == 200
    restart()
    expect operator().get("/resources").int_at("resources.0.limit") == 5
    expect admin().delete("/resources/san").status() == 204
    expect admin().delete("/resources/san").status() == 404
    expect operator().get("/resources").int_at("resources.size") == 0
  })
}

test "a bad limit or name is refused" {
  with_server(() => {
    expect put_resource("san", each(-1, 1_000_000_001)).status() == 400
    expect put_resource("SAN", 1).status() == 404
  })
}

test "only an administrator declares a resource" {
  with_server(() => {
    expect operator().put("/resources/san", `{"limit":1}`).status() == 403
    expect anonymous().get("/resources").status() == 401
  })
}

test "operators see the peak, and the load in each minute" {
  with_server(() => {
    _ = put_resource("san", 10)
    _ = put_resource("uplink", 10)
    _ = put_chore("scan", "23:30-00:30", 60, [("san", 3)])
    _ = put_chore("rotate", "00:20-00:40", 20, [("san", 4)])
    _ = put_machine("a", ["scan", "rotate"])
    expect operator().get("/resources").json_at("resources")
      == `[{"name":"san","limit":10,"peak":7,"peak_at":"00:20","peak_day":"mon"},{"name":"uplink","limit":10,"peak":0}]`

    san = operator().get("/resources/san")
    expect san.int_at("peak") == 7 and san.int_at("load_by_minute.size") == 1_440
    for (minute, used) in [(1_409, 0), (1_410, 3), (0, 3), (29, 7), (30, 4), (40, 0)] {
      expect san.int_at("load_by_minute.{minute}") == used
    }

    expect operator().get("/resources/nas").status() == 404
  })
}

test "operators can ask for one day, by its name" {
  with_server(() => {
    set_up_scans("22:00-23:00", ["a"])
    expect operator()
      .get("/resources/san?day=sat").body
      .starts_with(
        `{"name":"san","limit":1,"peak":1,"peak_at":"22:00","peak_day":"sat","load_by_minute":[0,`
      )

    for unknown in ["saturday", "Sat", "5", ""] {
      refused = operator().get("/resources/san?day={unknown}")
      expect refused.status() == 400 and refused.text_at("field") == "day"
    }
  })
}
