// Helpers for tests that run the real server beside an empty database, on a simulated network and
// clock. The clock starts on 2027-03-01. starts.tests has the records that tests start from, and
// requests.tests has what they send.
import json
import keys { FakeKeys }
import sql
import time { Date }
import server/db { Schema }
import server/scenarios { Reply, TestClient, as_user }
import server/test_db
import ./access { Role }
import ./database
import ./main
import ./samples { on }

const admin_token: Str = "the admin's token for tests"

// The test database accepts any client, so its password is empty.
pub fn test_keys() -> FakeKeys {
  FakeKeys.with_keys([("DATABASE_URL", "".bytes), ("ADMIN_TOKEN", admin_token.bytes)])
}

pub fn with_server(scene: fn()) { test_db.run(main.main, database.Migrations.steps, scene) }

pub fn with_token(name: Str, token: Str) -> TestClient {
  as_user(name).with_header("authorization", "Bearer {token}")
}

pub fn manager() -> TestClient { with_token("admin", admin_token) }

pub fn new_account(name: Str, role: Role = :technician) -> TestClient {
  body = json.object().text("name", name).text("role", role.name).finish()
  id = manager().post("/accounts", body).int_at("id")
  with_token(name, manager().post("/accounts/{id}/token", "").text_at("token"))
}

pub fn ok(reply: Reply) { expect reply.status() == 200 }

pub fn added(reply: Reply) { expect reply.status() == 201 }

pub fn conflict(reply: Reply) -> Text {
  expect reply.status() == 409
  reply.text_at("code")
}

pub fn bad_field(reply: Reply) -> Text {
  expect reply.status() == 400
  reply.text_at("field")
}

// Whether the database itself refuses a write that goes around the routes.
pub fn database_refuses(write: sql.Statement) -> Bool {
  with db.Pool = db.new_pool(), db.Db = test_db.of_scene() {
    db.transaction(tx => tx.execute(write)) catch _ { return true }
  }

  false
}

// Whether it refuses a repair of handset 1 on that day, with a spare from the lot.
pub fn refuses_fitting(lot_id: Int, day: Str) -> Bool {
  database_refuses("""
    with taken as (update lot set remaining = remaining - 1 where id = {lot_id})
    insert into repair (handset_id, part_id, lot_id, fitted_on)
    values (1, (select part_id from lot where id = {lot_id}), {lot_id}, {on(day)})
    """)
}

pub fn write_directly(write: sql.Statement) { expect not database_refuses(write) }

// Time passes quickest while the server is off.
pub fn let_days_pass(days: Int) {
  scenarios.kill()
  scenarios.wait(scenarios.day * days)
  scenarios.start([])
}

// For a scene in which no time has passed yet.
pub fn set_today(day: Date) {
  scenarios.move_clock(scenarios.day * time.days_between(Date.of(2027, 3, 1) else never, day))
}

// ## Reading the advice

// That field of each of a projection's months.
pub fn column(projection: Reply, field: Str) -> List<F64> {
  json.parse(projection.body).at("months").items().map(month => month.at(field).float())
}

// Whether that field has one decimal place, and is as near the true chance as it has to be.
pub fn shows_chance(reply: Reply, field: Str, true_chance: F64) -> Bool {
  text = reply.json_at(field)
  shown = text.to_float() else return false
  text == shown.to_fixed(1)
    and (shown - true_chance).abs() <= if true_chance < 10.0 { 1.0 } else { 2.0 }
}

pub fn runs_out(reply: Reply, true_chance: F64) -> Bool {
  shows_chance(reply, "run_out_percent", true_chance)
}

pub fn is_too_few(reply: Reply, true_chance: F64) -> Bool {
  shows_chance(reply, "too_few_percent", true_chance)
}
