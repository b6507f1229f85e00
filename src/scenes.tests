// Helpers for the tests that run the real server beside an empty database, on a simulated network.
// The clock starts on 2027-03-01, at 09:00 UTC.
import json
import sql
import server/db { Schema }
import server/scenarios { Reply, TestClient, as_user }
import server/test_db
import ./database
import ./main
import ./sizes { BottleSize, CaseSizes, Packing }

// ## The server and its database

const admin_token: Str = "the admin's token for tests"

pub fn with_server(scene: fn()) {
  test_db.run(main.main, database.Migrations.steps, settings: ["ADMIN_TOKEN={admin_token}"], scene)
}

// Each database that an older build left, named for the first step that it lacks. Code can't read a
// step's name, but steps are only ever added at the end, so each position is fixed.
pub table OldDatabase       | steps_run: Size {
  before_create_draw        | 39
  before_add_accepted_sizes | 52
  before_note_counts_once   | 65
}

// Starts the server on an old database that holds these rows.
pub fn with_old_database(database_was: OldDatabase, rows: Sql, scene: fn()) {
  steps = database.Migrations.steps[..database_was.steps_run]
  test_db.run(main.main, steps, settings: ["ADMIN_TOKEN={admin_token}"], inserts: [rows], scene)
}

// Sends a write straight to the database, as a faulty route might. Returns why it was refused,
// which names the constraint or the rule, or "" if it was saved.
pub fn refusal_of(statement: Sql) -> Text {
  with db.Pool = db.new_pool(), db.Db = test_db.of_scene() {
    _ = db.execute(db.unchecked(statement)) catch e { return e.operator_message() }
  }

  ""
}

// Returns the code of a 409, and fails the test on any other reply.
pub fn conflict(reply: Reply) -> Text {
  expect reply.status() == 409
  reply.text_at("code")
}

// ## Accounts

// An account, and a client that's signed in to it.
pub data Person { id: Int, client: TestClient }

pub fn Person.get(self, path: Str) -> Reply { @client.get(path) }
pub fn Person.post(self, path: Str, body: Str) -> Reply { @client.post(path, body) }
pub fn Person.put(self, path: Str, body: Str) -> Reply { @client.put(path, body) }
pub fn Person.delete(self, path: Str) -> Reply { @client.delete(path) }

// Returns how many items the first page of a list has.
pub fn Person.list_size(self, path: Str) -> Int { @get(path).int_at("items.size") }

pub fn Person.with_idempotency_key(self, key: Str) -> Person {
  Person { id: @id, client: @client.with_header("idempotency-key", key) }
}

fn signed_in(id: Int, name: Str, token: Str) -> Person {
  Person { id, client: as_user(name).with_header("authorization", "Bearer {token}") }
}

pub fn admin() -> Person { signed_in(1, "admin", admin_token) }

pub fn add_customer(name: Str) -> Person {
  body = json.object().put("name", name).put("role", "customer").finish()
  id = admin().post("/accounts", body).int_at("id")
  signed_in(id, name, admin().post("/accounts/{id}/token", "").text_at("token"))
}

pub fn set_priority(customer_id: Int, priority: Int) {
  body = json.object().put("priority", priority).finish()
  expect admin().put("/accounts/{customer_id}/priority", body).status() == 204
}

// ## Wines and lots

// Adds an estate and its 2026 wine. Returns the wine's id.
pub fn new_wine(name: Str = "Lune", per_case: CaseSizes = CaseSizes {}, price: Int = 5001) -> Int {
  estate = admin().post("/estates", json.object().put("name", name).finish()).int_at("id")
  wine = json.object()
    .put("estate_id", estate)
    .put("name", name)
    .put("vintage", 2026)
    .put("per_case", per_case)
  admin().post("/wines", wine.put("bottle_price_cents", price).finish()).int_at("id")
}

pub fn change_price(wine: Int, cents: Int) -> Reply {
  admin().put("/wines/{wine}/price", json.object().put("bottle_price_cents", cents).finish())
}

// Sets the deadline of the wine's estate and vintage.
pub fn set_deadline(wine: Int, last_day: Str) -> Reply {
  shown = admin().get("/wines/{wine}")
  path = "/estates/{shown.int_at("estate_id")}/deadlines/{shown.int_at("vintage")}"
  admin().put(path, json.object().put("last_day", last_day).finish())
}

pub fn add_unconfirmed_lot(wine: Int, bottles: Int) -> Reply {
  path = "/wines/{wine}/purchases"
  reference = "lot {admin().list_size(path) + 1}"
  admin().post(path, json.object().put("reference", reference).put("bottles", bottles).finish())
}

// Adds a confirmed lot, and returns its id.
pub fn buy(wine: Int, bottles: Int) -> Int {
  lot = add_unconfirmed_lot(wine, bottles).int_at("id")
  admin().post("/purchases/{lot}/confirmation", "").int_at("id")
}

// Has the estate cut a lot down to this many standard bottles.
pub fn release(lot: Int, bottles: Int) -> Reply { release_ml(lot, bottles * 750) }

pub fn release_ml(lot: Int, volume_ml: Int) -> Reply {
  admin().put("/purchases/{lot}/release", json.object().put("released_ml", volume_ml).finish())
}

pub fn cover_of(wine: Int) -> Reply { admin().get("/wines/{wine}/cover") }

// ## Orders

// Places one order, with a line for each wine and number of bottles.
pub fn order_lines(customer: Person, wanted: [(Int, Int)], packing: Packing) -> Reply {
  lines = wanted.map(((wine, bottles)) => {
    json.object().put("wine_id", wine).put("bottles", bottles).put("packing", packing).finish()
  })

  customer.post("/orders", "\{\"lines\":[{lines.join(",")}]}")
}

pub fn order(customer: Person, wine: Int, bottles: Int, packing: Packing) -> Reply {
  order_lines(customer, [(wine, bottles)], packing)
}

pub fn order_a_case_of_each(customer: Person, wines: [Int]) -> Reply {
  order_lines(customer, wines.map(wine => (wine, 12)), :cases)
}

pub fn pay_order(order_id: Int) -> Reply { admin().post("/orders/{order_id}/payment", "") }

// Places an order and records its payment. Returns the id of its line.
pub fn paid_line(customer: Person, wine: Int, bottles: Int, packing: Packing) -> Int {
  pay_order(order(customer, wine, bottles, packing).int_at("id")).int_at("lines.0.id")
}

pub fn resize(caller: Person, line: Int, count: Int, from: BottleSize, to: BottleSize) -> Reply {
  body = json.object().put("from", from).put("to", to).put("count", count).finish()
  caller.post("/lines/{line}/size-changes", body)
}

pub fn agree_to_loose(caller: Person, line: Int, agrees: Bool = true) -> Reply {
  caller.put("/lines/{line}/loose-agreement", json.object().put("agrees", agrees).finish())
}

pub fn accept(caller: Person, line: Int, sizes: [BottleSize]) -> Reply {
  caller.put("/lines/{line}/accepted-sizes", json.object().put("sizes", sizes).finish())
}

pub fn pass_order(order_id: Int, customer_id: Int) -> Reply {
  admin().put("/orders/{order_id}/customer", json.object().put("customer_id", customer_id).finish())
}

// ## Bottling and deliveries

pub fn instruct(wine: Int) -> Reply { admin().post("/wines/{wine}/instructions", "") }

pub fn confirm_instruction(id: Int) -> Reply { admin().post("/instructions/{id}/confirmation", "") }

pub fn deliver(
  lot: Int,
  size: BottleSize,
  sealed_cases: Int = 0,
  broken_cases: Int = 0,
  loose_bottles: Int = 0,
  broken_bottles: Int = 0,
  rest_from: [Int] = [],
  reference: Text? = none,
) -> Reply {
  var body = json.object()
    .put("reference", reference else "note {Random.below(1 << 40)}")
    .put("size", size)
    .put("sealed_cases", sealed_cases)
    .put("broken_cases", broken_cases)
    .put("loose_bottles", loose_bottles)
    .put("broken_bottles", broken_bottles)
  if not rest_from.is_empty() { body = body.put("rest_from", rest_from) }
  admin().post("/purchases/{lot}/deliveries", body.finish())
}

pub fn find_broken(wine: Int, size: BottleSize, cases: Int = 0, bottles: Int = 0) -> Reply {
  body = json.object().put("size", size).put("broken_cases", cases).put("broken_bottles", bottles)
  admin().post("/wines/{wine}/breakages", body.finish())
}

// Returns the stock of one size, as JSON.
pub fn stock_of(wine: Int, size: BottleSize) -> Text {
  admin().get("/wines/{wine}/stock").json_at(size.name)
}

// ## Assigning and settling

// Holding back is the server's default, so it isn't spelled out.
fn hold_back_query(hold_back: Bool) -> Str {
  if hold_back { "" } else { "?hold_back=false" }
}

pub fn assignment_plan(wine: Int, hold_back: Bool = true) -> Reply {
  admin().get("/wines/{wine}/assignment-plan{hold_back_query(hold_back)}")
}

pub fn assign(wine: Int, hold_back: Bool = true) -> Reply {
  admin().post("/wines/{wine}/assignments{hold_back_query(hold_back)}", "")
}

pub fn settlement_plan(wine: Int) -> Reply { admin().get("/wines/{wine}/settlement-plan") }

pub fn settle(wine: Int) -> Reply { admin().post("/wines/{wine}/settlement", "") }

pub fn pay_refund(id: Int) -> Reply { admin().post("/refunds/{id}/payment", "") }
