// Steps that the scenes share. A scene runs the real server beside an empty database, on a
// simulated network and clock, which starts on day 0 of src/days.tests.
import json
import keys { FakeKeys }
import sql
import server/db { Schema }
import server/scenarios { Reply, TestClient, as_user }
import server/test_db
import ./database
import ./days { date_of }
import ./main as program

const admin_token: Str = "the admin's token for tests"

// The test database accepts any client, so its password is empty.
pub fn fake_keys() -> FakeKeys {
  FakeKeys.with_keys([("DATABASE_URL", "".bytes), ("ADMIN_TOKEN", admin_token.bytes)])
}

pub fn with_server(scene: fn()) { test_db.run(program.main, database.Migrations.steps, scene) }

// The earlier builds that upgrades are tested from. Each has this many of the migrations in
// src/database.stet, and the comment names the first that it lacks.
pub table Build       | migrations: Size {
  before_trading_days | 19  // create_trading_day
  before_other_prices | 20  // add_other_price
  before_forecasts    | 26  // create_forecast
  before_undoing      | 28  // add_lots_before
  before_overtaking   | 39  // drop_notice_by_product, and then add_lot_overtaken
}

// Starts with the tables of an earlier build, and `old_rows` in them. The server then migrates
// them.
pub fn with_upgrade_from(build: Build, old_rows: [Sql], scene: fn()) {
  steps = database.Migrations.steps[..build.migrations]
  test_db.run(program.main, steps, inserts: old_rows, scene)
}

pub fn with_token(name: Str, token: Str) -> TestClient {
  as_user(name).with_header("authorization", "Bearer {token}")
}

pub fn admin() -> TestClient { with_token("admin", admin_token) }

pub fn add_account(name: Str, role: Str) -> TestClient {
  body = json.object().put("name", name).put("role", role).finish()
  id = admin().post("/accounts", body).int_at("id")
  with_token(name, admin().post("/accounts/{id}/token", "").text_at("token"))
}

// A pallet of this holds 100 units, and costs 50 cents a day to keep.
pub fn product_body(sku: Str) -> Text {
  json.object()
    .put("sku", sku)
    .put("name", "Tins of {sku}")
    .put("units_per_pallet", 100)
    .put("storage_cents_per_pallet_day", 50)
    .finish()
}

pub fn add_product(sku: Str) -> Int { admin().post("/products", product_body(sku)).int_at("id") }

pub fn add_order(product: Int, units: Int, due_on: Int) -> Int {
  body = json.object().put("units", units).put("due_on", "{date_of(due_on)}").finish()
  admin().post("/products/{product}/orders", body).int_at("id")
}

pub fn movement(kind: Str, units: Int, day: Int, lot_id: Int? = none) -> Text {
  var fields = json.object().put("kind", kind).put("units", units).put("day", "{date_of(day)}")
  if lot_id is some(id) { fields = fields.put("lot_id", id) }
  fields.finish()
}

pub fn record(product: Int, movements: [Text]) -> Reply {
  admin().post("/products/{product}/movements", "\{\"movements\":[{movements.join(",")}]}")
}

pub fn undo(movement_id: Int) -> Reply { admin().post("/movements/{movement_id}/undo", "") }

// A notice, with its dates as days. As it stands, it's README.md's, for the first product. The
// server has its own defaults for the fields that are none.
pub data Rise {
  product: Int = 1,
  supplier: Text = "Acme",
  old_price: Int = 200,
  new_price: Int = 220,
  rises_on: Int = 10,
  arrives_on: Int? = none,
  expires_on: Int? = none,
  max_pallets: Int? = none,
}

pub fn Rise.body(self) -> Text {
  var fields = json.object()
    .put("product_id", @product)
    .put("supplier", @supplier)
    .put("old_price_cents", @old_price)
    .put("new_price_cents", @new_price)
    .put("rises_on", "{date_of(@rises_on)}")

  if @arrives_on is some(day) { fields = fields.put("arrives_on", "{date_of(day)}") }
  if @expires_on is some(day) { fields = fields.put("expires_on", "{date_of(day)}") }
  if @max_pallets is some(most) { fields = fields.put("max_pallets", most) }
  fields.finish()
}

pub fn add_notice(rise: Rise) -> Int {
  reply = admin().post("/notices", rise.body())
  expect reply.status() == 201
  reply.int_at("id")
}

pub fn withdraw(notice: Int) {
  expect admin().post("/notices/{notice}/withdraw", "").status() == 200
}

pub fn set_actual_price(notice: Int, cents: Int) {
  body = json.object().put("cents", cents).finish()
  expect admin().put("/notices/{notice}/actual-price", body).status() == 200
}

// Adds a product that sold 10 units a day for the last four weeks, and has `left` on hand. Of a
// notice at 220 cents, a pallet then saves 2,000 cents, which pays for 40 days, and takes 10 days
// to sell.
pub fn add_steady_seller(sku: Str, left: Int = 90) -> Int {
  product = add_product(sku)
  history = [movement("receipt", 280 + left, -28), movement("sale", 280, -1)]
  expect record(product, history).status() == 201
  product
}

// Each period is its first day, its last day and its units a week.
pub fn forecast_body(periods: [(Int, Int, Int)]) -> Text {
  items = periods.map(((first, last, units)) => {
    json.object()
      .put("first_day", "{date_of(first)}")
      .put("last_day", "{date_of(last)}")
      .put("units_per_week", units)
      .finish()
  })

  "\{\"periods\":[{items.join(",")}]}"
}

pub fn set_forecast(product: Int, periods: [(Int, Int, Int)]) {
  expect admin().put("/products/{product}/forecast", forecast_body(periods)).status() == 200
}

pub fn set_limits(budget_cents: Int, pallet_spaces: Int) -> Reply {
  body = json.object().put("budget_cents", budget_cents).put("pallet_spaces", pallet_spaces)
  admin().put("/limits", body.finish())
}

pub fn make_plan() -> Int { admin().post("/plans", "").int_at("id") }
pub fn approve(plan: Int) -> Reply { admin().post("/plans/{plan}/approve", "") }

// Sets up README.md's peas, notice and limits, on an empty database. Returns the product's id and
// the notice's.
pub fn set_up_peas(
  rise: Rise = Rise {},
  left: Int = 90,
  budget: Int = 100_000,
  spaces: Int = 10,
) -> (Int, Int) {
  (peas, notice) = (add_steady_seller("peas", left), add_notice(rise))
  expect set_limits(budget, spaces).status() == 200
  (peas, notice)
}

// Approves the plan, or a new one, and returns its purchases' lots.
pub fn buy_all(plan: Int? = none) -> List<Int> {
  ints_in(approve(plan else make_plan()), "purchases", "lot_id")
}

// The same, for a plan that buys under just one notice.
pub fn buy(plan: Int? = none) -> Int {
  lots = buy_all(plan)
  expect lots.size == 1
  lots[0]
}

// One field of each item in a reply's list.
pub fn ints_in(reply: Reply, list: Str, field: Str) -> List<Int> {
  List.filled_by(reply.int_at("{list}.size"), i => reply.int_at("{list}.{i}.{field}"))
}

// The units on hand in each of the product's lots.
pub fn on_hand(product: Int) -> List<Int> {
  ints_in(admin().get("/products/{product}/lots"), "items", "on_hand")
}

pub fn outlook_json(unsold: Int, sold_out_on: Int?, net: Int, is_at_risk: Bool) -> Text {
  date: Text = if sold_out_on is some(day) { json.quote("{date_of(day)}") } else { "null" }
  counts = "\"units_unsold\":{unsold},\"sold_out_on\":{date},\"net_cents\":{net}"
  "\{{counts},\"is_at_risk\":{is_at_risk}}"
}
