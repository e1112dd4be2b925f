// Helpers for the tests that run the whole server. Each scene starts on 2027-03-01 at 09:00 UTC.
import json
import server/scenarios { Reply, TestClient, as_user }
import ./main

const admin_token = "admin-token-for-the-tests"
const operator_token = "operator-token-for-the-tests"

pub fn with_server(scene: fn()) {
  settings: List<Text> = ["ADMIN_TOKENS=ada:{admin_token}", "OPERATOR_TOKENS=otto:{operator_token}"]
  scenarios.run(main.main, settings: settings, scene)
}

pub fn bearer(name: Str, token: Str) -> TestClient {
  as_user(name).with_header("authorization", "Bearer {token}")
}

pub fn admin() -> TestClient { bearer("ada", admin_token) }
pub fn operator() -> TestClient { bearer("otto", operator_token) }

pub fn put_resource(name: Str, limit: Int) -> Reply {
  admin().put("/resources/{name}", json.object().put("limit", limit).finish())
}

pub fn put_chore(name: Str, hours: Str, minutes: Int, strains: [(Text, Int)]) -> Reply {
  body =
    json.object().put("hours", hours).put("minutes", minutes).put("strains", Map.of_pairs(strains))
  admin().put("/chores/{name}", body.finish())
}
