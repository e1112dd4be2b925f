import server/scenarios { anonymous, power_loss, start }
import ./scenes { admin, operator, put_resource, with_server }

with scenarios

test "a resource is declared, changed, kept through a power failure and removed" {
  with_server(() => {
    expect put_resource("san", 3).status() == 201
    expect put_resource("san", 5).status() == 200
    power_loss()
    start([])
    expect operator().get("/resources").int_at("resources.0.limit") == 5
    expect admin().delete("/resources/san").status() == 204
    expect admin().delete("/resources/san").status() == 404
    expect operator().get("/resources").int_at("resources.size") == 0
  })
}

test "a bad limit or name is refused" {
  with_server(() => {
    expect put_resource("san", each(-1, 1_000_000_001)).status() == 400
    expect put_resource("SAN", 1).status() == 404
  })
}

test "only an administrator declares a resource" {
  with_server(() => {
    expect operator().put("/resources/san", `{"limit":1}`).status() == 403
    expect anonymous().get("/resources").status() == 401
  })
}
