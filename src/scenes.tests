// Helpers for the tests that run the real server beside an empty database, on a simulated network.
// The clock starts on 2027-03-01, at 09:00 UTC.
import json
import server/db { Schema }
import server/scenarios { Reply, TestClient, as_user }
import server/test_db
import ./database
import ./main

const admin_token: Str = "the admin's token for tests"

pub fn with_server(scene: fn()) {
  test_db.run(main.main, database.Migrations.steps, settings: ["ADMIN_TOKEN={admin_token}"], scene)
}

fn with_token(name: Str, token: Str) -> TestClient {
  as_user(name).with_header("authorization", "Bearer {token}")
}

pub fn admin() -> TestClient { with_token("admin", admin_token) }

pub fn add_customer(name: Str) -> TestClient {
  body = json.object().put("name", name).put("role", "customer").finish()
  id = admin().post("/accounts", body).int_at("id")
  with_token(name, admin().post("/accounts/{id}/token", "").text_at("token"))
}

// Adds an estate and its 2026 wine, at 50.01 a bottle and 12 bottles to a case. Returns the wine's
// id.
pub fn new_wine(name: Str = "Lune") -> Int {
  estate = admin().post("/estates", json.object().put("name", name).finish()).int_at("id")
  wine = json.object().put("estate_id", estate).put("name", name).put("vintage", 2026)
  admin().post("/wines", wine.put("bottle_price_cents", 5001).finish()).int_at("id")
}

// Returns the code of a 409, and fails the test on any other reply.
pub fn conflict(reply: Reply) -> Text {
  expect reply.status() == 409
  reply.text_at("code")
}
