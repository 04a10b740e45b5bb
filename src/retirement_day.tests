// Correcting the day that a phone retired, and all that's worked out from it.
import json
import keys
import tasks
import server/scenarios { Reply, TestClient }
import ./requests {
  add_handset, add_part, assume, correct_retirement, fit, get_warnings, order_packs, put_terms,
  retire_on, salvage_from, set_limit, state_use_by,
}
import ./scene { added, bad_field, conflict, database_refuses, manager, new_account, ok, test_keys }
import ./starts { add_phones, with_one_part }

with scenarios
with Keys, keys.KeyChecks = test_keys()

const today: Str = "2027-01-08"

// Its salvage keeps for six months, like part 1's.
fn add_part_with_salvage_life(model_id: Int, name: Str) {
  ok(assume(add_part(model_id, name).int_at("id"), `{"salvage_life_months":6}`))
}

// Model 1 has part 1, whose salvage keeps for six months. The scene is given a technician.
fn with_technician(scene: fn(TestClient)) {
  with_one_part(today, () => {
    ok(assume(1, `{"salvage_life_months":6}`))
    scene(new_account("ann"))
  })
}

fn retire_with_no_day(id: Int) { added(manager().post("/handsets/{id}/retirement", "\{}")) }

// Phone 1 was recorded as retired today, and lot 1 came from it.
fn with_stripped_phone(scene: fn(TestClient)) {
  with_technician(ann => {
    added(add_handset("A", since: "2026-01-09", until: "2028-01-07"))
    retire_with_no_day(1)
    expect salvage_from(1, 1, today).text_at("use_by") == "2027-07-08"
    scene(ann)
  })
}

// Phone 1 was repaired on 2026-06-01, and retired on 2026-06-30.
fn with_repaired_phone(scene: fn(TestClient)) {
  with_technician(ann => {
    added(add_handset("A", since: "2026-01-09", until: "2028-01-07"))
    added(fit(1, 1, none, "2026-06-01"))
    added(retire_on(1, "2026-06-30"))
    scene(ann)
  })
}

fn retired_on() -> Text { manager().get("/handsets/1").text_at("retired_on") }

fn use_by(part_id: Int = 1) -> Text {
  manager().get("/parts/{part_id}/lots").text_at("items.0.use_by")
}

fn handset_days() -> Int {
  manager().get("/parts/1/failure-rates").int_at("rates.0.handset_days")
}

fn records() -> List<Text> {
  ["/handsets", "/parts/1/lots", "/repairs"].map(path => manager().get(path).body)
}

// ## What follows the day

test "a stripped phone's spare ages from the corrected day" {
  with_stripped_phone(ann => {
    reply = correct_retirement(1, "2026-08-31", ann)
    expect reply.status() == 200 and reply.body == ann.get("/handsets/1").body
    expect reply.text_at("retired_on") == "2026-08-31"
    expect reply.text_at("planned_retirement") == "2028-01-07"
    lots = ann.get("/parts/1/lots?usable=true")
    expect lots.text_at("items.0.use_by") == "2027-02-28"
    expect lots.text_at("items.0.received_on") == today and lots.int_at("items.0.remaining") == 1

    ok(correct_retirement(1, "2026-03-31", ann))
    expect use_by() == "2026-09-30"
    expect ann.get("/parts/1/lots?usable=true").int_at("items.size") == 0
    added(add_handset("B"))
    expect conflict(fit(2, 1, 1, today)) == "expired"
    before = records()
    ok(correct_retirement(1, "2026-03-31", ann))
    expect records() == before
  })
}

test "a later day lengthens the phone's service, in which it can then have a repair" {
  with_repaired_phone(ann => {
    expect handset_days() == 173
    expect conflict(fit(1, 1, none, "2026-08-01")) == "not_in_service"
    ok(correct_retirement(1, "2026-09-30", ann))
    expect handset_days() == 265
    added(fit(1, 1, none, "2026-08-01"))
  })
}

test "a stated date doesn't follow the retirement, whichever way a technician moves that" {
  with_stripped_phone(ann => {
    ok(state_use_by(1, "2027-03-01", ann))
    for day in ["2026-03-31", today] {
      ok(correct_retirement(1, day, ann))
      expect use_by() == "2027-03-01"
    }
  })
}

test "a repair with the phone's spare stands, even if the spare turns out to have been too old" {
  with_stripped_phone(ann => {
    added(add_handset("B"))
    repair = fit(2, 1, 1, today).body
    ok(correct_retirement(1, "2026-03-31", ann))
    expect use_by() == today
    expect ann.get("/repairs").json_at("items") == "[{repair}]"
    expect ann.delete("/repairs/1").status() == 204 and use_by() == "2026-09-30"
  })
}

// The model gets 100 phones in service, and ten more that are stripped today, which are returned.
// Its one part has the same id as it does.
fn add_fleet(model_id: Int, retire: fn(Int)) -> List<Int> {
  (since, until) = ("2026-01-09", "2028-01-07")
  add_phones(model_id, 99, since, until)
  repaired = add_handset("R{model_id}", since, until, model_id).int_at("id")
  for _ in 0..18 { added(fit(repaired, model_id, none, "2026-06-01")) }
  ok(put_terms(model_id, deadline: "2027-03-01", delivery_on: today, pack_size: 5))

  donors = List.filled_by(10, number => {
    add_handset("D{model_id}{number}", since, until, model_id).int_at("id")
  })

  for id in donors {
    retire(id)
    added(salvage_from(id, model_id, today))
  }

  donors
}

fn failure_rate() -> Text {
  manager().get("/parts/1/failure-rates").json_at("rates.0.repairs_per_handset_year")
}

// The model's one warning and one alert, without the ids of their part and phones.
fn warning_and_alert(model_id: Int) -> List<Text> {
  expect set_limit(model_id, "5").status() == 200
  ok(order_packs(model_id, 2))
  reply = get_warnings(model_id)
  expect reply.int_at("warnings.size") == 1 and reply.int_at("at_risk.size") == 1
  figures = [
    "warnings.0.first_shortage", "warnings.0.shortage", "warnings.0.unavoidable_shortage",
    "at_risk.0.run_out_percent", "at_risk.0.from",
  ]
  retirements = json.parse(reply.json_at("warnings.0.retirements"))
  figures.map(field => reply.json_at(field))
    + retirements.root().items().map(phone => phone.at("retire_on").json())
}

test "once ten phones are corrected, the advice is as if their days had been right at first" {
  with_technician(ann => {
    donors = add_fleet(1, id => retire_with_no_day(id))
    expect handset_days() == 40150 and failure_rate() == "0.163637"
    expect ann.get("/parts/1/recommendation").int_at("packs") == 2

    for id in donors {
      expect correct_retirement(id, "2026-03-31", ann).status() == 200
    }

    expect handset_days() == 37320 and failure_rate() == "0.176046"
    advice = ann.get("/parts/1/recommendation")
    expect advice.int_at("packs") == 4 and advice.text_at("projection.months.0.month") == "2027-01"
    expect advice.json_at("projection.months.0.expired").to_float() == 10.0

    added(manager().post("/models", `{"name":"Heron"}`))
    add_part_with_salvage_life(2, "battery")
    _ = add_fleet(2, id => added(retire_on(id, "2026-03-31")))
    for report in ["failure-rates", "projection", "risk?packs=4", "recommendation"] {
      reply = ann.get("/parts/1/{report}")
      expect reply.status() == 200 and reply.body == ann.get("/parts/2/{report}").body
    }

    expect warning_and_alert(1) == warning_and_alert(2)
  })
}

// ## Refusals

test "a corrected day has to be one on which the phone could have retired" {
  with_repaired_phone(ann => {
    before = records()
    too_early = correct_retirement(1, "2026-05-31", ann)
    expect too_early.status() == 409
    expect too_early.text_at("error") == "The handset was repaired after that day."
    for day in ["2027-01-09", "2026-01-08"] {
      expect bad_field(correct_retirement(1, day, ann)) == "retired_on"
    }

    for body in [`{"retired_on":null}`, `{}`] {
      expect bad_field(ann.patch("/handsets/1/retirement", body)) == "retired_on"
    }

    expect retired_on() == "2026-06-30" and records() == before
    ok(correct_retirement(1, "2026-06-01", ann))
    expect handset_days() == 144
  })
}

test "only a retirement that's on record can be corrected, and only with an account" {
  with_technician(ann => {
    added(add_handset("A"))
    retire_with_no_day(1)
    expect manager().delete("/handsets/1/retirement").status() == 204
    added(add_handset("B"))
    for id in [1, 2] {
      expect conflict(correct_retirement(id, "2026-08-31", ann)) == "not_retired"
      expect ann.get("/handsets/{id}").json_at("retired_on") == "null"
    }

    expect correct_retirement(3, "2026-08-31", ann).status() == 404
    expect correct_retirement(1, "2026-08-31", scenarios.anonymous()).status() == 401
  })
}

test "a phone in service is refused as not retired, even for a day in the future" {
  with_one_part("2027-01-09", () => {
    added(add_handset("A"))
    expect conflict(correct_retirement(1, "2027-01-10", manager())) == "not_retired"
  })
}

test "nobody can move a retirement past the first day that the phone yielded a part" {
  with_repaired_phone(ann => {
    add_part_with_salvage_life(1, "seal")
    added(salvage_from(1, 1, "2026-10-01"))
    added(salvage_from(1, 2, "2026-09-01"))
    before = records()
    for caller in [ann, manager()] {
      expect conflict(correct_retirement(1, "2026-09-02", caller)) == "salvaged_earlier"
    }

    expect database_refuses("update handset set retired_on = '2026-09-02'")
    expect records() == before
    ok(correct_retirement(1, "2026-09-01", manager()))
  })
}

test "only a manager's correction of a retirement can revive a spare" {
  with_stripped_phone(ann => {
    ok(correct_retirement(1, "2026-03-15", ann))
    before = records()
    for day in ["2026-03-16", today] { expect correct_retirement(1, day, ann).status() == 403 }
    expect records() == before
    ok(correct_retirement(1, today, manager()))
    expect use_by() == "2027-07-08"
  })
}

test "a technician is refused if any of the phone's lots would keep longer, even an empty one" {
  with_stripped_phone(ann => {
    add_part_with_salvage_life(1, "seal")
    added(salvage_from(1, 2, today))
    added(add_handset("B"))
    added(fit(2, 2, 2, today))
    ok(state_use_by(1, "2027-03-01", ann))
    ok(correct_retirement(1, "2026-12-01", ann))
    expect correct_retirement(1, "2026-12-02", ann).status() == 403 and use_by(2) == "2027-06-01"
  })
}

test "a technician may give a stripped phone a later day if no lot's date moves" {
  with_stripped_phone(ann => {
    for day in ["2026-08-28", "2026-08-31"] {
      ok(correct_retirement(1, day, ann))
      expect use_by() == "2027-02-28"
    }

    added(add_handset("B"))
    added(fit(2, 1, 1, today))
    for day in ["2026-03-31", "2026-07-08"] {
      ok(correct_retirement(1, day, ann))
      expect use_by() == today
    }

    expect correct_retirement(1, "2026-07-09", ann).status() == 403

    ok(assume(1, `{"salvage_life_months":null}`))
    ok(correct_retirement(1, today, ann))
    expect retired_on() == today
  })
}

// ## Races

// Sends two requests at once, and returns their statuses.
fn race(one: fn() -> Reply, other: fn() -> Reply, one_starts: Bool) -> List<Int> {
  replies = tasks.map_index(2, turn => if (turn == 0) == one_starts { one() } else { other() })
  statuses = replies.map(reply => reply.status())
  if one_starts { statuses } else { statuses.reversed() }
}

test "an earlier day and a repair after it can't both be recorded at once" {
  starts = each(true, false)
  with_repaired_phone(ann => {
    statuses = race(
      () => correct_retirement(1, "2026-06-10", ann),
      () => fit(1, 1, none, "2026-06-20"),
      starts,
    )
    expect statuses == if retired_on() == "2026-06-10" { [200, 409] } else { [409, 201] }
  })
}

test "a later day and a salvage before it can't both be recorded at once" {
  starts = each(true, false)
  with_repaired_phone(ann => {
    statuses = race(
      () => correct_retirement(1, "2026-09-30", ann),
      () => salvage_from(1, 1, "2026-08-01"),
      starts,
    )
    expect statuses == if retired_on() == "2026-09-30" { [200, 409] } else { [409, 201] }
  })
}

test "a correction doesn't retire a phone that's returned to service at the same time" {
  starts = each(true, false)
  with_repaired_phone(ann => {
    statuses = race(
      () => correct_retirement(1, "2026-09-30", ann),
      () => manager().delete("/handsets/1/retirement"),
      starts,
    )
    expect statuses == [200, 204] or statuses == [409, 204]
    expect ann.get("/handsets/1").json_at("retired_on") == "null"
  })
}

test "a technician can't revive a spare that another's correction ends at the same time" {
  starts = each(true, false)
  with_stripped_phone(ann => {
    bo = new_account("bo")
    statuses = race(
      () => correct_retirement(1, "2026-03-31", ann),
      () => correct_retirement(1, "2026-08-31", bo),
      starts,
    )
    expect statuses == [200, 200] or statuses == [200, 403]
    expect use_by() == "2026-09-30"
  })
}
