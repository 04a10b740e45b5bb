// The chances that the routes show. Each expected percentage is the true chance.
import keys
import server/scenarios { Reply }
import ./requests { add_part, assume, buy, order_packs, put_terms, risk, set_limit, take_delivery }
import ./samples { on }
import ./scene {
  add_phones, add_repairs, added, bad_field, conflict, is_too_few, manager, new_account, ok,
  runs_out, set_today, shows, test_keys, with_server,
}

with scenarios
with Keys, keys.KeyChecks = test_keys()

// It's 2027-01-08. Model 1 has part 1, whose last order is open, for today in packs of 5.
fn with_part(scene: fn()) {
  with_server(() => {
    set_today(on("2027-01-08"))
    added(manager().post("/models", `{"name":"Finch"}`))
    added(add_part(1, "screen"))
    ok(put_terms(1, deadline: "2027-03-01", delivery_on: "2027-01-08", pack_size: 5))
    scene()
  })
}

// A hundred phones needed 18 repairs in their first year, and have a year to go.
fn with_fleet(scene: fn()) {
  with_part(() => {
    add_phones(1, 100)
    add_repairs(1, 18)
    scene()
  })
}

// ## The risk route

test "any account can see the chance of running out, and how it grows by month" {
  with_fleet(() => {
    reply = new_account("tess").get("/parts/1/risk?packs=4")
    expect reply.text_at("as_of") == "2027-01-08" and reply.int_at("packs") == 4
    expect reply.json_at("cautions") == "[]" and reply.int_at("months.size") == 13
    for (at, month, chance) in [(0, "2027-01", 0.0), (8, "2027-09", 7.1), (12, "2028-01", 31.4)] {
      expect reply.text_at("months.{at}.month") == month
      expect shows(reply, "months.{at}.run_out_percent", chance)
    }

    for (packs, chance) in [(4, 31.4), (5, 11.1), (6, 3.0)] {
      tried = risk(packs)
      expect runs_out(tried, chance) and is_too_few(tried, chance)
    }

    ok(order_packs(1, 4))
    expect manager().get("/parts/1/risk").body == reply.body
  })
}

test "the margin adds to the chance" {
  with_fleet(() => {
    ok(assume(1, `{"margin_percent":50}`))
    expect runs_out(risk(6), 31.1)
  })
}

test "a rate that rests on four repairs is that much less sure" {
  with_part(() => {
    add_phones(1, 1)
    add_repairs(1, 4)
    expect runs_out(risk(1), 25.4) and runs_out(risk(2), 2.9)
  })
}

test "ages past the record are as unsure as the last year on it" {
  with_part(() => {
    add_phones(1, 100, since: "2025-01-09")
    add_repairs(1, 40, "2025-06-01")
    add_repairs(1, 6, "2026-06-01")
    expect runs_out(risk(1), 51.7) and runs_out(risk(2), 8.5)
  })
}

// Forty of the phones go at the end of February.
fn add_two_cohorts(model_id: Int, is_reversed: Bool = false) {
  cohorts = [(40, "2027-02-28"), (60, "2028-01-07")]
  for at in 0..2 {
    (count, until) = cohorts[if is_reversed { 1 - at } else { at }]
    add_phones(model_id, count, until: until)
  }
}

test "salvage is left to chance too" {
  with_part(() => {
    add_two_cohorts(1)
    add_repairs(1, 18)
    ok(assume(1, `{"salvage_percent":25}`))
    expect manager().get("/parts/1/recommendation").int_at("packs") == 1
    expect runs_out(risk(1), 25.0) and runs_out(risk(2), 5.5)
  })
}

test "an expired lot changes nothing" {
  with_fleet(() => {
    before = risk(4).body
    added(buy(1, 50, "2026-01-09", use_by: "2027-01-07"))
    expect risk(4).body == before
  })
}

test "like records give the same chances all day, whichever were entered first" {
  with_part(() => {
    add_two_cohorts(1)
    add_phones(1, 7, since: "2024-08-19")
    add_repairs(1, 18)
    added(buy(1, 3, "2026-01-09", use_by: "2027-05-31"))
    added(buy(1, 2, "2026-01-09", use_by: "2027-10-15"))
    ok(assume(1, `{"salvage_percent":25,"salvage_life_months":4}`))
    first = risk(2).body

    added(manager().post("/models", `{"name":"Heron"}`))
    added(add_part(2, "screen"))
    ok(assume(2, `{"salvage_percent":25,"salvage_life_months":4}`))
    added(buy(2, 2, "2026-01-09", use_by: "2027-10-15"))
    for _ in 0..3 { added(buy(2, 1, "2026-01-09", use_by: "2027-05-31")) }
    add_two_cohorts(2, is_reversed: true)
    add_repairs(2, 18)
    add_phones(2, 7, since: "2024-08-19")
    ok(put_terms(2, deadline: "2027-03-01", delivery_on: "2027-01-08", pack_size: 5))
    expect risk(2, part_id: 2).body == first

    scenarios.kill()
    scenarios.wait(14h)
    scenarios.start([])
    expect risk(2).body == first
  })
}

test "a risk has the projection's cautions" {
  with_fleet(() => {
    change = `{"retirements":[{"handset_id":7,"retire_on":"2027-01-07"}]}`
    expect manager().patch("/retirement-plan", change).status() == 204
    expect risk(4).json_at("cautions") == `[{"code":"plan_overdue","handsets":1}]`
  })
}

test "a risk needs some history, and a trial needs an order that's to come" {
  with_fleet(() => {
    expect manager().get("/parts/9/risk").status() == 404
    for packs in [-1, 1_000_001] { expect bad_field(risk(packs)) == "packs" }

    added(add_part(1, "battery"))
    expect conflict(risk(1, part_id: 2)) == "no_offer"
    expect conflict(manager().get("/parts/2/risk")) == "no_history"

    add_repairs(2, 18)
    reply = manager().get("/parts/2/risk")
    expect runs_out(reply, 100.0) and reply.json_at("too_few_percent") == "null"
  })
}

// ## The safe order

fn recommended() -> Reply { manager().get("/parts/1/recommendation") }

test "a recommendation has its risk, and with a limit, a safe order that changes no figure" {
  with_fleet(() => {
    plain = recommended()
    expect plain.int_at("packs") == 4 and plain.json_at("safe_order") == "null"
    expect plain.json_at("risk") == risk(4).body

    ok(set_limit(1, "5"))
    limited = recommended()
    for field in ["packs", "quantity", "first_shortage", "projection.months", "risk"] {
      expect limited.json_at(field) == plain.json_at(field)
    }

    expect limited.int_at("safe_order.packs") == 6 and limited.int_at("safe_order.quantity") == 30
    expect limited.json_at("safe_order.risk") == risk(6).body
    expect manager().get("/parts/1/last-order").json_at("packs") == "null"

    ok(order_packs(1, 9))
    expect recommended().body == limited.body
  })
}

test "a loose limit doesn't take the safe order under the recommendation" {
  with_fleet(() => {
    ok(put_terms(1, deadline: "2027-03-01", delivery_on: "2027-01-08", pack_size: 1))
    ok(set_limit(1, "50"))
    reply = recommended()
    expect reply.int_at("packs") == 19 and reply.int_at("safe_order.packs") == 19
    expect is_too_few(risk(18), 43.4)
  })
}

test "there's a safe order even if it will expire too soon" {
  with_fleet(() => {
    ok(assume(1, `{"shelf_life_months":6,"max_risk_percent":5}`))
    reply = recommended()
    expect reply.json_at("packs") == "null" and reply.int_at("projection.packs") == 2
    expect shows(reply, "risk.too_few_percent", 27.3)
    expect reply.int_at("safe_order.packs") == 3
    expect shows(reply, "safe_order.risk.too_few_percent", 3.8)
    expect shows(reply, "safe_order.risk.run_out_percent", 100.0)
  })
}

test "the safe order leaves out the chance of running out before it arrives" {
  with_fleet(() => {
    added(buy(1, 4, "2027-01-08"))
    ok(put_terms(1, deadline: "2027-03-01", delivery_on: "2027-03-01", pack_size: 5))
    ok(set_limit(1, "5"))
    reply = recommended()
    expect reply.int_at("packs") == 3 and reply.int_at("safe_order.packs") == 5
    expect shows(reply, "safe_order.risk.run_out_percent", 15.1)
    expect shows(reply, "safe_order.risk.too_few_percent", 3.1)

    four = risk(4)
    expect runs_out(four, 21.9) and is_too_few(four, 12.6)
    expect four.text_at("months.1.month") == "2027-02"
    expect shows(four, "months.1.run_out_percent", 13.0)
    for packs in [0, 1_000_000] {
      expect risk(packs).json_at("months.1") == four.json_at("months.1")
    }
  })
}

test "an overdue order's caution is in both of a recommendation's risks, even one with no packs" {
  with_fleet(() => {
    added(buy(1, 20, "2027-01-08"))
    ok(put_terms(1, deadline: "2027-03-01", delivery_on: "2027-01-07", pack_size: 5))
    ok(set_limit(1, "5"))
    reply = recommended()
    expect reply.int_at("packs") == 0 and reply.int_at("safe_order.packs") > 0
    for field in ["risk.cautions", "safe_order.risk.cautions"] {
      expect reply.json_at(field) == `[{"code":"order_overdue","part_id":1}]`
    }
  })
}

// ## Alerts

fn warnings() -> Reply { manager().get("/models/1/warnings") }

test "a settled order that's over the limit brings an alert, before there's any warning" {
  with_fleet(() => {
    ok(set_limit(1, "5"))
    expect warnings().json_at("at_risk") == "[]"
    ok(order_packs(1, 6))
    expect warnings().json_at("at_risk") == "[]"

    ok(order_packs(1, 4))
    reply = warnings()
    chance = risk(4).json_at("run_out_percent")
    expect reply.json_at("warnings") == "[]" and shows(reply, "at_risk.0.run_out_percent", 31.4)
    expect reply.json_at("at_risk")
      == `[{"part_id":1,"part":"screen","run_out_percent":` + chance + `,"from":"2027-09"}]`

    added(take_delivery(1, 20))
    expect warnings().json_at("at_risk") == reply.json_at("at_risk")
    expect manager().get("/parts/1/risk").json_at("too_few_percent") == "null"
    expect conflict(risk(5)) == "no_offer"

    ok(set_limit(1, "null"))
    expect warnings().json_at("at_risk") == "[]"
  })
}

test "a deadline that passes brings an alert, and the limit leaves the warning as it was" {
  with_fleet(() => {
    ok(put_terms(1, deadline: "2027-01-07", delivery_on: "2027-01-08", pack_size: 5))
    plain = warnings()
    ok(set_limit(1, "50"))
    reply = warnings()
    expect reply.int_at("warnings.size") == 1
      and reply.json_at("warnings") == plain.json_at("warnings")
    expect reply.text_at("at_risk.0.from") == "2027-01"
  })
}

test "a part with no history gets a caution, and no alert" {
  with_fleet(() => {
    added(add_part(1, "battery"))
    ok(set_limit(2, "5"))
    ok(put_terms(2, deadline: "2027-03-01", delivery_on: "2027-01-08", pack_size: 5))
    ok(order_packs(2, 0))
    expect conflict(manager().get("/parts/2/risk")) == "no_history"
    expect warnings().json_at("at_risk") == "[]"
    undecided = `{"code":"order_undecided","part_id":1,"deadline":"2027-03-01"}`
    expect warnings().json_at("cautions") == "[{undecided}," + `{"code":"no_history","part_id":2}]`
  })
}
