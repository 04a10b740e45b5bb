// Helpers for tests that run the real server beside an empty database, on a simulated network and
// clock. The clock starts on 2027-03-01.
import json
import keys { FakeKeys }
import sql
import time { Date }
import server/db { Schema }
import server/scenarios { Reply, TestClient, as_user }
import server/test_db
import ./access { Role }
import ./database
import ./main
import ./requests { add_handset, fit, put_terms }
import ./samples { on }

const admin_token: Str = "the admin's token for tests"

// The test database accepts any client, so its password is empty.
pub fn test_keys() -> FakeKeys {
  FakeKeys.with_keys([("DATABASE_URL", "".bytes), ("ADMIN_TOKEN", admin_token.bytes)])
}

pub fn with_server(scene: fn()) { test_db.run(main.main, database.Migrations.steps, scene) }

pub fn with_token(name: Str, token: Str) -> TestClient {
  as_user(name).with_header("authorization", "Bearer {token}")
}

pub fn manager() -> TestClient { with_token("admin", admin_token) }

pub fn new_account(name: Str, role: Role = :technician) -> TestClient {
  body = json.object().text("name", name).text("role", role.name).finish()
  id = manager().post("/accounts", body).int_at("id")
  with_token(name, manager().post("/accounts/{id}/token", "").text_at("token"))
}

pub fn ok(reply: Reply) { expect reply.status() == 200 }

pub fn added(reply: Reply) { expect reply.status() == 201 }

pub fn conflict(reply: Reply) -> Text {
  expect reply.status() == 409
  reply.text_at("code")
}

pub fn bad_field(reply: Reply) -> Text {
  expect reply.status() == 400
  reply.text_at("field")
}

// Model 1 has a screen, which is part 1, and a battery, which is part 2. Model 2 has part 3.
pub fn with_catalog(scene: fn()) {
  with_server(() => {
    added(manager().post("/models", `{"name":"Finch"}`))
    added(manager().post("/models/1/parts", `{"name":"screen"}`))
    lives = `{"shelf_life_months":12,"salvage_life_months":3}`
    added(manager().post("/models/1/parts", `{"name":"battery","assumptions":` + lives + "}"))
    added(manager().post("/models", `{"name":"Heron"}`))
    added(manager().post("/models/2/parts", `{"name":"screen"}`))
    scene()
  })
}

// Whether the database itself refuses a write that goes around the routes.
pub fn database_refuses(write: sql.Statement) -> Bool {
  with db.Pool = db.new_pool(), db.Db = test_db.of_scene() {
    db.transaction(tx => tx.execute(write)) catch _ { return true }
  }

  false
}

// For more rows than are worth a request each.
pub fn write_directly(write: sql.Statement) { expect not database_refuses(write) }

// Time passes quickest while the server is off.
pub fn let_days_pass(days: Int) {
  scenarios.kill()
  scenarios.wait(scenarios.day * days)
  scenarios.start([])
}

// For a scene in which no time has passed yet.
pub fn set_today(day: Date) {
  scenarios.move_clock(scenarios.day * time.days_between(Date.of(2027, 3, 1) else never, day))
}

// Model 1 has just a battery, and one handset, which needs four of them a year until December. The
// last order is open, for delivery today in packs of 5. The scene is given today's date.
pub fn with_open_order(scene: fn(Str)) {
  today = each("2027-01-08", "2027-03-01")
  with_server(() => {
    set_today(on(today))
    added(manager().post("/models", `{"name":"Finch 4"}`))
    added(manager().post("/models/1/parts", `{"name":"battery"}`))
    added(add_handset("A", since: "2026-01-09", until: "2027-12-31"))
    for month in ["03", "06", "09", "12"] { added(fit(1, 1, none, "2026-{month}-01")) }
    ok(put_terms(1, deadline: "2027-03-01", delivery_on: today, pack_size: 5))
    scene(today)
  })
}

// ## Whole fleets, and their chances

pub fn add_phones(model_id: Int, count: Int, since: Str = "2026-01-09", until: Str = "2028-01-07") {
  write_directly("""
    insert into handset (model_id, serial, in_service_on, planned_retirement)
    select {model_id}, 'S' || (n + (select count(*) from handset)), {on(since)}, {on(until)}
    from generate_series(1, {count}::int) n
    """)
}

// They're all of the first phone of the part's model.
pub fn add_repairs(part_id: Int, count: Int, day: Str = "2026-06-01") {
  write_directly("""
    insert into repair (handset_id, part_id, fitted_on)
    select (select min(id) from handset where model_id = part.model_id), part.id, {on(day)}
    from part, generate_series(1, {count}::int) where part.id = {part_id}
    """)
}

// Whether that field has one decimal place, and is as near the true chance as it has to be.
pub fn shows(reply: Reply, field: Str, true_chance: F64) -> Bool {
  text = reply.json_at(field)
  shown = text.to_float() else return false
  text == shown.to_fixed(1)
    and (shown - true_chance).abs() <= if true_chance < 10.0 { 1.0 } else { 2.0 }
}

pub fn runs_out(reply: Reply, true_chance: F64) -> Bool {
  shows(reply, "run_out_percent", true_chance)
}

pub fn is_too_few(reply: Reply, true_chance: F64) -> Bool {
  shows(reply, "too_few_percent", true_chance)
}
