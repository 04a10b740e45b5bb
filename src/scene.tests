// Helpers for tests that run the real server beside an empty database, on a simulated network and
// clock. The clock starts on 2027-03-01.
import json
import keys { FakeKeys }
import sql
import time { Date }
import server/db { Schema }
import server/scenarios { Reply, TestClient, as_user }
import server/test_db
import ./access { Role }
import ./database
import ./main
import ./samples { on }

const admin_token: Str = "the admin's token for tests"

// The test database accepts any client, so its password is empty.
pub fn test_keys() -> FakeKeys {
  FakeKeys.with_keys([("DATABASE_URL", "".bytes), ("ADMIN_TOKEN", admin_token.bytes)])
}

pub fn with_server(scene: fn()) { test_db.run(main.main, database.Migrations.steps, scene) }

pub fn with_token(name: Str, token: Str) -> TestClient {
  as_user(name).with_header("authorization", "Bearer {token}")
}

pub fn manager() -> TestClient { with_token("admin", admin_token) }

pub fn new_account(name: Str, role: Role = :technician) -> TestClient {
  body = json.object().text("name", name).text("role", role.name).finish()
  id = manager().post("/accounts", body).int_at("id")
  with_token(name, manager().post("/accounts/{id}/token", "").text_at("token"))
}

pub fn added(reply: Reply) { expect reply.status() == 201 }

pub fn conflict(reply: Reply) -> Text {
  expect reply.status() == 409
  reply.text_at("code")
}

pub fn bad_field(reply: Reply) -> Text {
  expect reply.status() == 400
  reply.text_at("field")
}

// Model 1 has a screen, which is part 1, and a battery, which is part 2. Model 2 has part 3.
pub fn with_catalog(scene: fn()) {
  with_server(() => {
    added(manager().post("/models", `{"name":"Finch"}`))
    added(manager().post("/models/1/parts", `{"name":"screen"}`))
    lives = `{"shelf_life_months":12,"salvage_life_months":3}`
    added(manager().post("/models/1/parts", `{"name":"battery","assumptions":` + lives + "}"))
    added(manager().post("/models", `{"name":"Heron"}`))
    added(manager().post("/models/2/parts", `{"name":"screen"}`))
    scene()
  })
}

// The limit is given as JSON.
pub fn set_limit(part_id: Int, limit: Str, caller: TestClient = manager()) -> Reply {
  caller.patch("/parts/{part_id}", `{"assumptions":{"max_risk_percent":` + limit + "}}")
}

// A handset of model 1.
pub fn add_handset(serial: Str, since: Str = "2026-03-02", until: Str = "2028-02-29") -> Reply {
  body = json.object().int("model_id", 1).text("serial", serial).text("in_service_on", since)
  manager().post("/handsets", body.text("planned_retirement", until).finish())
}

pub fn retire_on(id: Int, day: Str) -> Reply {
  manager().post("/handsets/{id}/retirement", json.object().text("retired_on", day).finish())
}

pub fn correct_retirement(id: Int, day: Str, caller: TestClient) -> Reply {
  caller.patch("/handsets/{id}/retirement", json.object().text("retired_on", day).finish())
}

pub fn salvage_from(handset_id: Int, part_id: Int, day: Str = "2027-03-01") -> Reply {
  body = json.object().int("part_id", part_id).text("salvaged_on", day).finish()
  manager().post("/handsets/{handset_id}/salvage", body)
}

pub fn buy(part_id: Int, quantity: Int, day: Str = "2027-03-01") -> Reply {
  body = json.object().int("quantity", quantity).text("received_on", day).finish()
  manager().post("/parts/{part_id}/lots", body)
}

// Whether the database itself refuses a write that goes around the routes.
pub fn database_refuses(write: sql.Statement) -> Bool {
  with db.Pool = db.new_pool(), db.Db = test_db.of_scene() {
    db.transaction(tx => tx.execute(write)) catch _ { return true }
  }

  false
}

// For more rows than are worth a request each.
pub fn write_directly(write: sql.Statement) { expect not database_refuses(write) }

pub fn repair_body(part_id: Int, lot_id: Int?, day: Str = "2027-03-01") -> Text {
  lot = lot_id.map(id => "{id}") else "null"
  "\{\"part_id\":{part_id},\"lot_id\":{lot},\"fitted_on\":\"{day}\"}"
}

pub fn fit(handset_id: Int, part_id: Int, lot_id: Int?, day: Str = "2027-03-01") -> Reply {
  manager().post("/handsets/{handset_id}/repairs", repair_body(part_id, lot_id, day))
}

// The deadline is 2027-03-15.
pub fn discontinue(part_id: Int, pack_size: Int, delivery_on: Str = "2027-04-01") -> Reply {
  terms = json.object().text("deadline", "2027-03-15").text("delivery_on", delivery_on)
  manager().put("/parts/{part_id}/last-order", terms.int("pack_size", pack_size).finish())
}

pub fn order_packs(part_id: Int, packs: Int) -> Reply {
  manager().put("/parts/{part_id}/last-order/packs", json.object().int("packs", packs).finish())
}

pub fn take_delivery(part_id: Int, quantity: Int) -> Reply {
  body = json.object().int("quantity", quantity).finish()
  manager().post("/parts/{part_id}/last-order/delivery", body)
}

// Time passes quickest while the server is off.
pub fn let_days_pass(days: Int) {
  scenarios.kill()
  scenarios.wait(scenarios.day * days)
  scenarios.start([])
}

// For a scene in which no time has passed yet.
pub fn set_today(day: Date) {
  scenarios.move_clock(scenarios.day * time.days_between(Date.of(2027, 3, 1) else never, day))
}

pub fn set_terms(part_id: Int, deadline: Str, delivery_on: Str) {
  terms = json.object().text("deadline", deadline).text("delivery_on", delivery_on)
  expect manager().put("/parts/{part_id}/last-order", terms.int("pack_size", 5).finish()).status()
    == 200
}

// Model 1 has just a battery, and one handset, which needs four of them a year until December. The
// last order is open, for delivery today in packs of 5. The scene is given today's date.
pub fn with_open_order(scene: fn(Str)) {
  today = each("2027-01-08", "2027-03-01")
  with_server(() => {
    set_today(on(today))
    added(manager().post("/models", `{"name":"Finch 4"}`))
    added(manager().post("/models/1/parts", `{"name":"battery"}`))
    added(add_handset("A", since: "2026-01-09", until: "2027-12-31"))
    for month in ["03", "06", "09", "12"] { added(fit(1, 1, none, "2026-{month}-01")) }
    set_terms(1, deadline: "2027-03-01", delivery_on: today)
    scene(today)
  })
}

// ## Whole fleets, and their chances

pub fn add_phones(model_id: Int, count: Int, since: Str = "2026-01-09", until: Str = "2028-01-07") {
  write_directly("""
    insert into handset (model_id, serial, in_service_on, planned_retirement)
    select {model_id}, 'S' || (n + (select count(*) from handset)), {on(since)}, {on(until)}
    from generate_series(1, {count}::int) n
    """)
}

// They're all of the first phone of the part's model.
pub fn add_repairs(part_id: Int, count: Int, day: Str = "2026-06-01") {
  write_directly("""
    insert into repair (handset_id, part_id, fitted_on)
    select (select min(id) from handset where model_id = part.model_id), part.id, {on(day)}
    from part, generate_series(1, {count}::int) where part.id = {part_id}
    """)
}

pub fn assume(assumptions: Str, part_id: Int = 1) {
  expect manager().patch("/parts/{part_id}", `{"assumptions":` + assumptions + "}").status() == 200
}

pub fn risk(packs: Int, part_id: Int = 1) -> Reply {
  manager().get("/parts/{part_id}/risk?packs={packs}")
}

// Whether that field has one decimal place, and is as near the true chance as it has to be.
pub fn shows(reply: Reply, field: Str, true_chance: F64) -> Bool {
  text = reply.json_at(field)
  shown = text.to_float() else return false
  text == shown.to_fixed(1)
    and (shown - true_chance).abs() <= if true_chance < 10.0 { 1.0 } else { 2.0 }
}

pub fn runs_out(reply: Reply, true_chance: F64) -> Bool {
  shows(reply, "run_out_percent", true_chance)
}

pub fn is_too_few(reply: Reply, true_chance: F64) -> Bool {
  shows(reply, "too_few_percent", true_chance)
}
