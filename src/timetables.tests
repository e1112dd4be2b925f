import server/scenarios
import ./scenes { operator, put_chore, put_machine, set_up_scans, with_server }

with scenarios

test "operators see each chore that couldn't be fitted, and why" {
  with_server(() => {
    set_up_scans("00:00-01:00", ["a", "b"])
    _ = put_chore("backup", "00:00-01:00", 90, [("san", 1)])
    _ = put_machine("c", ["backup"])
    reply = operator().get("/unplaced")
    expect reply.int_at("unplaced.size") == 2
    expect reply.json_at("unplaced.0")
      == `{"machine":"b","chore":"scan","status":"blocked","minutes":60,"blocked_by":"san"}`
    expect reply.json_at("unplaced.1")
      == `{"machine":"c","chore":"backup","status":"too_long","minutes":90}`
  })
}
