// Helpers for the tests that run the whole server. Each scene starts on 2027-03-01 at 09:00 UTC.
import json
import server/scenarios { Reply, TestClient, as_user, power_loss, start }
import ./main

const admin_token = "admin-token-for-the-tests"
const operator_token = "operator-token-for-the-tests"

pub fn token_settings() -> List<Text> {
  ["ADMIN_TOKENS=ada:{admin_token}", "OPERATOR_TOKENS=otto:{operator_token}"]
}

pub fn with_server(scene: fn()) { scenarios.run(main.main, settings: token_settings(), scene) }

// Cuts the power, so that only what was synced is left, and starts the server again.
pub fn restart() {
  power_loss()
  start([])
}

pub fn bearer(name: Str, token: Str) -> TestClient {
  as_user(name).with_header("authorization", "Bearer {token}")
}

pub fn admin() -> TestClient { bearer("ada", admin_token) }
pub fn operator() -> TestClient { bearer("otto", operator_token) }

pub fn put_resource(name: Str, limit: Int) -> Reply {
  admin().put("/resources/{name}", json.object().put("limit", limit).finish())
}

// `days` and `period` are left out of the request if they're none.
pub fn put_chore(
  name: Str,
  hours: Str = "22:00-23:00",
  minutes: Int = 60,
  strains: [(Text, Int)] = [("san", 1)],
  days: List<Text>? = none,
  period: Str? = none,
) -> Reply {
  var body = json.object().put("hours", hours).put("minutes", minutes)
  if days is some(listed) { body = body.put("days", listed) }
  if period is some(word) { body = body.put("every", word) }
  admin().put("/chores/{name}", body.put("strains", Map.of_pairs(strains)).finish())
}

pub fn put_machine(name: Str, chores: List<Text>) -> Reply {
  admin().put("/machines/{name}", json.object().put("chores", chores).finish())
}

pub fn rename_machine(name: Str, to: Str) -> Reply {
  admin().post("/machines/{name}/rename", json.object().put("to", to).finish())
}

// Reads a timetable as an operator, which issues no runs.
pub fn timetable_of(machine: Str) -> Reply { operator().get("/machines/{machine}/timetable") }

// For each machine, the start of its first chore and any days, as in "22:00/mon/fri", or else the
// resource that blocks it.
pub fn starts(machines: [Str]) -> Text {
  outcomes = machines.map(machine => {
    reply = timetable_of(machine)
    match reply.text_at("daily.0.status") {
      "placed" => reply.text_at("daily.0.start") + days_in(reply)
      "blocked" => reply.text_at("daily.0.blocked_by")
      else => reply.text_at("daily.0.status")
    }
  })

  outcomes.join(" ")
}

fn days_in(timetable: Reply) -> Text {
  if not timetable.json_at("daily.0").contains(`"days":`) { return "" }
  count = timetable.int_at("daily.0.days.size")
  List.filled_by(count, i => "/" + timetable.text_at("daily.0.days.{i}")).join("")
}

// Declares or edits an hour's scan, which has to be accepted.
pub fn put_scan(hours: Str = "22:00-23:00", days: List<Text>? = none, period: Str? = none) {
  expect put_chore("scan", hours, days: days, period: period).status() < 300
}

// Gives each machine an hour's scan, of which the storage can bear one at a time.
pub fn set_up_scans(hours: Str, machines: [Str], days: List<Text>? = none, period: Str? = none) {
  expect put_resource("san", 1).status() == 201
  expect put_chore("scan", hours, days: days, period: period).status() == 201
  for machine in machines { expect put_machine(machine, ["scan"]).status() == 201 }
}

// Issues a new key, and returns the agent that holds it.
pub fn new_agent(machine: Str) -> TestClient {
  bearer(machine, admin().post("/machines/{machine}/key", "").text_at("key"))
}

pub fn report(agent: TestClient, machine: Str, started_at: Str, minutes: Int) -> Reply {
  report_seconds(agent, machine, started_at, minutes * 60)
}

pub fn report_seconds(agent: TestClient, machine: Str, started_at: Str, seconds: Int) -> Reply {
  body = json.object().put("started_at", started_at).put("seconds", seconds)
  agent.post("/machines/{machine}/chores/scan/reports", body.finish())
}

pub fn check_in(machine: Str, hours: Int = 24) -> Reply {
  admin().post("/machines/{machine}/check-in?hours={hours}", "")
}

// The day of the month and the time of each run in a timetable, as in "01T23:00".
pub fn run_times(timetable: Reply) -> Text {
  List
    .filled_by(timetable.int_at("runs.size"), i => {
      Text(timetable.text_at("runs.{i}.starts_at")[8..16])
    })
    .join(" ")
}
