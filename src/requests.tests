// One helper for each request that tests send. Each returns the reply, for the test to check.
import json
import server/scenarios { Reply, TestClient }
import ./scene { manager }

// The limit is given as JSON.
pub fn set_limit(part_id: Int, limit: Str, caller: TestClient = manager()) -> Reply {
  caller.patch("/parts/{part_id}", `{"assumptions":{"max_risk_percent":` + limit + "}}")
}

// A handset of model 1.
pub fn add_handset(serial: Str, since: Str = "2026-03-02", until: Str = "2028-02-29") -> Reply {
  body = json.object().int("model_id", 1).text("serial", serial).text("in_service_on", since)
  manager().post("/handsets", body.text("planned_retirement", until).finish())
}

pub fn retire_on(id: Int, day: Str) -> Reply {
  manager().post("/handsets/{id}/retirement", json.object().text("retired_on", day).finish())
}

pub fn correct_retirement(id: Int, day: Str, caller: TestClient) -> Reply {
  caller.patch("/handsets/{id}/retirement", json.object().text("retired_on", day).finish())
}

pub fn salvage_from(handset_id: Int, part_id: Int, day: Str = "2027-03-01") -> Reply {
  body = json.object().int("part_id", part_id).text("salvaged_on", day).finish()
  manager().post("/handsets/{handset_id}/salvage", body)
}

pub fn buy(part_id: Int, quantity: Int, day: Str = "2027-03-01") -> Reply {
  body = json.object().int("quantity", quantity).text("received_on", day).finish()
  manager().post("/parts/{part_id}/lots", body)
}

pub fn repair_body(part_id: Int, lot_id: Int?, day: Str = "2027-03-01") -> Text {
  lot = lot_id.map(id => "{id}") else "null"
  "\{\"part_id\":{part_id},\"lot_id\":{lot},\"fitted_on\":\"{day}\"}"
}

pub fn fit(handset_id: Int, part_id: Int, lot_id: Int?, day: Str = "2027-03-01") -> Reply {
  manager().post("/handsets/{handset_id}/repairs", repair_body(part_id, lot_id, day))
}

// ## The last order

pub fn put_terms(part_id: Int, deadline: Str, delivery_on: Str, pack_size: Int) -> Reply {
  terms = json.object().text("deadline", deadline).text("delivery_on", delivery_on)
  manager().put("/parts/{part_id}/last-order", terms.int("pack_size", pack_size).finish())
}

pub fn order_packs(part_id: Int, packs: Int, ordered_on: Str? = none) -> Reply {
  var body = json.object().int("packs", packs)
  if ordered_on is some(day) { body = body.text("ordered_on", day) }
  manager().put("/parts/{part_id}/last-order/packs", body.finish())
}

pub fn take_delivery(part_id: Int, quantity: Int) -> Reply {
  body = json.object().int("quantity", quantity).finish()
  manager().post("/parts/{part_id}/last-order/delivery", body)
}

pub fn assume(assumptions: Str, part_id: Int = 1) {
  expect manager().patch("/parts/{part_id}", `{"assumptions":` + assumptions + "}").status() == 200
}

pub fn risk(packs: Int, part_id: Int = 1) -> Reply {
  manager().get("/parts/{part_id}/risk?packs={packs}")
}
