import server/scenarios
import ./scenes { admin, operator, put_chore, put_resource, with_server }

with scenarios

test "a chore is declared, changed and removed" {
  with_server(() => {
    _ = put_resource("san", 3)
    expect put_chore("scan", "22:00-04:00", 30).status() == 201
    expect put_chore("scan", "23:00-24:00", 45, [("san", 2)]).status() == 200
    expect operator().get("/chores/scan").body
      == `{"name":"scan","hours":"23:00-00:00","minutes":45,"strains":{"san":2},"days":["mon","tue","wed","thu","fri","sat","sun"],"every":"day"}`
    expect operator().get("/chores").int_at("chores.size") == 1
    expect admin().delete("/chores/scan").status() == 204
    expect operator().get("/chores/scan").status() == 404
  })
}

test "a chore strains only declared resources" {
  with_server(() => {
    unknown = each("san", "x".repeat(10_000))
    refused = put_chore("scan", "22:00-04:00", 30, [(unknown, 1)])
    expect refused.status() == 409 and refused.text_at("error") == "unknown_resource"

    _ = put_resource("san", 3)
    _ = put_chore("scan", "22:00-04:00", 30)
    expect admin().delete("/resources/san").text_at("error") == "resource_in_use"
  })
}

test "a chore strains at most eight resources" {
  with_server(() => {
    strains = List.filled_by(9, i => ("r{i}", 1))
    for (resource, _) in strains { expect put_resource(resource, 1).status() == 201 }
    refused = put_chore("scan", "22:00-04:00", 60, strains)
    expect refused.status() == 400 and refused.text_at("field") == "strains"
    expect put_chore("scan", "22:00-04:00", 60, strains[..8]).status() == 201
  })
}

test "bad hours, minutes and amounts are refused" {
  with_server(() => {
    _ = put_resource("san", 3)
    expect put_chore("scan", "22:00", 30).status() == 400
    expect put_chore("scan", "22:00-04:00", 0).status() == 400
    expect put_chore("scan", "22:00-04:00", 1_441).status() == 400
    expect put_chore("scan", "22:00-04:00", 30, [("san", 0)]).status() == 400
  })
}

test "bad days and periods are refused by name, and change nothing" {
  with_server(() => {
    good = `{"hours":"22:00-23:00","minutes":5,"strains":{},"every":"week"}`
    declared = admin().put("/chores/scan", good)
    expect declared.text_at("every") == "week"
    for (field, bad) in [
      ("days", `[]`),
      ("days", `["monday"]`),
      ("days", `["mon","Tue"]`),
      ("days", `"mon"`),
      ("days", `null`),
      ("every", `"month"`),
      ("every", `7`),
      ("every", `null`),
    ] {
      body = `{"hours":"22:00-23:00","minutes":9,"strains":{},` + "\"{field}\":{bad}}"
      refused = admin().put("/chores/scan", body)
      expect refused.status() == 400 and refused.text_at("field") == field
    }

    expect operator().get("/chores/scan").body == declared.body
  })
}
