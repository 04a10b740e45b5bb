// One helper for each request that tests send. Each returns the reply, for the test to check.
import json
import server/scenarios { Reply, TestClient }
import ./scene { manager }

// ## Parts
// A patch, some assumptions and a limit are each given as JSON.

pub fn add_part(model_id: Int, name: Str) -> Reply {
  manager().post("/models/{model_id}/parts", json.object().text("name", name).finish())
}

pub fn change_part(part_id: Int, patch: Str, caller: TestClient = manager()) -> Reply {
  caller.patch("/parts/{part_id}", patch)
}

pub fn assume(part_id: Int, assumptions: Str, caller: TestClient = manager()) -> Reply {
  change_part(part_id, `{"assumptions":` + assumptions + "}", caller)
}

pub fn set_limit(part_id: Int, limit: Str, caller: TestClient = manager()) -> Reply {
  assume(part_id, `{"max_risk_percent":` + limit + "}", caller)
}

// ## Handsets

// The default dates are for a test that only needs a phone in service.
pub fn add_handset(
  serial: Str,
  since: Str = "2026-03-02",
  until: Str = "2028-02-29",
  model_id: Int = 1,
  caller: TestClient = manager(),
) -> Reply {
  body = json.object().int("model_id", model_id).text("serial", serial).text("in_service_on", since)
  caller.post("/handsets", body.text("planned_retirement", until).finish())
}

pub fn retire_on(id: Int, day: Str) -> Reply {
  manager().post("/handsets/{id}/retirement", json.object().text("retired_on", day).finish())
}

pub fn correct_retirement(id: Int, day: Str, caller: TestClient) -> Reply {
  caller.patch("/handsets/{id}/retirement", json.object().text("retired_on", day).finish())
}

// ## Stock and repairs
// The default day is the one on which the clock starts.

pub fn salvage_from(handset_id: Int, part_id: Int, day: Str = "2027-03-01") -> Reply {
  body = json.object().int("part_id", part_id).text("salvaged_on", day).finish()
  manager().post("/handsets/{handset_id}/salvage", body)
}

pub fn buy(part_id: Int, quantity: Int, day: Str = "2027-03-01", use_by: Str? = none) -> Reply {
  var body = json.object().int("quantity", quantity).text("received_on", day)
  if use_by is some(last_day) { body = body.text("use_by", last_day) }
  manager().post("/parts/{part_id}/lots", body.finish())
}

pub fn state_use_by(lot_id: Int, day: Str, caller: TestClient = manager()) -> Reply {
  caller.put("/lots/{lot_id}/use-by", json.object().text("use_by", day).finish())
}

pub fn repair_body(part_id: Int, lot_id: Int?, day: Str = "2027-03-01") -> Text {
  lot = lot_id.map(id => "{id}") else "null"
  "\{\"part_id\":{part_id},\"lot_id\":{lot},\"fitted_on\":\"{day}\"}"
}

pub fn fit(handset_id: Int, part_id: Int, lot_id: Int?, day: Str = "2027-03-01") -> Reply {
  manager().post("/handsets/{handset_id}/repairs", repair_body(part_id, lot_id, day))
}

// ## The last order

pub fn put_terms(part_id: Int, deadline: Str, delivery_on: Str, pack_size: Int) -> Reply {
  terms = json.object().text("deadline", deadline).text("delivery_on", delivery_on)
  manager().put("/parts/{part_id}/last-order", terms.int("pack_size", pack_size).finish())
}

pub fn order_packs(part_id: Int, packs: Int, ordered_on: Str? = none) -> Reply {
  var body = json.object().int("packs", packs)
  if ordered_on is some(day) { body = body.text("ordered_on", day) }
  manager().put("/parts/{part_id}/last-order/packs", body.finish())
}

pub fn take_delivery(part_id: Int, quantity: Int) -> Reply {
  body = json.object().int("quantity", quantity).finish()
  manager().post("/parts/{part_id}/last-order/delivery", body)
}

// ## Advice

pub fn get_recommendation(part_id: Int) -> Reply {
  manager().get("/parts/{part_id}/recommendation")
}

pub fn get_warnings(model_id: Int) -> Reply { manager().get("/models/{model_id}/warnings") }

pub fn get_projection(part_id: Int, packs: Int? = none) -> Reply {
  manager().get("/parts/{part_id}/projection{trial_query(packs)}")
}

pub fn get_risk(part_id: Int, packs: Int? = none) -> Reply {
  manager().get("/parts/{part_id}/risk{trial_query(packs)}")
}

// With no `packs`, the figures are for those that are on order.
fn trial_query(packs: Int?) -> Text { packs.map(count => "?packs={count}") else "" }
