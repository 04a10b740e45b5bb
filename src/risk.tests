// The chances that the routes show. Each expected percentage is the true chance.
import keys
import server/scenarios
import ./requests {
  add_part, assume, buy, change_part, get_recommendation, get_risk, get_warnings, order_packs,
  put_terms, set_limit, take_delivery,
}
import ./scene {
  added, bad_field, conflict, is_too_few, manager, new_account, ok, runs_out, shows, test_keys,
}
import ./starts {
  add_phones, add_repairs, with_fleet_and_open_order, with_hundred_phones, with_one_part,
}

with scenarios
with Keys, keys.KeyChecks = test_keys()

// ## The risk route

test "any account can see the chance of running out, and how it grows by month" {
  with_fleet_and_open_order(() => {
    reply = new_account("tess").get("/parts/1/risk?packs=4")
    expect reply.text_at("as_of") == "2027-01-08" and reply.int_at("packs") == 4
    expect reply.json_at("cautions") == "[]" and reply.int_at("months.size") == 13
    for (at, month, chance) in [(0, "2027-01", 0.0), (8, "2027-09", 7.1), (12, "2028-01", 31.4)] {
      expect reply.text_at("months.{at}.month") == month
      expect shows(reply, "months.{at}.run_out_percent", chance)
    }

    for (packs, chance) in [(4, 31.4), (5, 11.1), (6, 3.0)] {
      tried = get_risk(1, packs: packs)
      expect runs_out(tried, chance) and is_too_few(tried, chance)
    }

    ok(order_packs(1, 4))
    expect get_risk(1).body == reply.body
  })
}

test "the margin adds to the chance" {
  with_fleet_and_open_order(() => {
    ok(assume(1, `{"margin_percent":50}`))
    expect runs_out(get_risk(1, packs: 6), 31.1)
  })
}

test "a rate that rests on four repairs is that much less sure" {
  with_one_part("2027-01-08", () => {
    ok(put_terms(1, deadline: "2027-03-01", delivery_on: "2027-01-08", pack_size: 5))
    add_phones(1, 1, since: "2026-01-09", until: "2028-01-07")
    add_repairs(1, 4, "2026-06-01")
    expect runs_out(get_risk(1, packs: 1), 25.4) and runs_out(get_risk(1, packs: 2), 2.9)
  })
}

test "ages past the record are as unsure as the last year on it" {
  with_one_part("2027-01-08", () => {
    ok(put_terms(1, deadline: "2027-03-01", delivery_on: "2027-01-08", pack_size: 5))
    add_phones(1, 100, since: "2025-01-09", until: "2028-01-07")
    add_repairs(1, 40, "2025-06-01")
    add_repairs(1, 6, "2026-06-01")
    expect runs_out(get_risk(1, packs: 1), 51.7) and runs_out(get_risk(1, packs: 2), 8.5)
  })
}

test "one old phone doesn't make the others' rate look surer" {
  (since, chance) = each(("2026-07-01", 15.7), ("2022-07-01", 16.0))
  with_one_part("2027-01-09", () => {
    ok(change_part(1, `{"history_from":"2026-07-01"}`))
    ok(assume(1, `{"max_risk_percent":5}`))
    add_phones(1, 199, since: "2026-07-01", until: "2030-12-31")
    add_phones(1, 1, since, until: "2030-12-31")
    add_repairs(1, 10, "2026-10-01")
    ok(put_terms(1, deadline: "2027-01-20", delivery_on: "2027-01-09", pack_size: 25))
    expect get_recommendation(1).int_at("safe_order.packs") == 5
    expect is_too_few(get_risk(1, packs: 4), chance)
  })
}

// Forty of the phones go at the end of February.
fn add_two_cohorts(model_id: Int, is_reversed: Bool = false) {
  cohorts = [(40, "2027-02-28"), (60, "2028-01-07")]
  for at in 0..2 {
    (count, until) = cohorts[if is_reversed { 1 - at } else { at }]
    add_phones(model_id, count, since: "2026-01-09", until: until)
  }
}

test "salvage is left to chance too" {
  with_one_part("2027-01-08", () => {
    ok(put_terms(1, deadline: "2027-03-01", delivery_on: "2027-01-08", pack_size: 5))
    add_two_cohorts(1)
    add_repairs(1, 18, "2026-06-01")
    ok(assume(1, `{"salvage_percent":25}`))
    expect get_recommendation(1).int_at("packs") == 1
    expect runs_out(get_risk(1, packs: 1), 25.0) and runs_out(get_risk(1, packs: 2), 5.5)
  })
}

test "an expired lot changes nothing" {
  with_fleet_and_open_order(() => {
    before = get_risk(1, packs: 4).body
    added(buy(1, 50, "2026-01-09", use_by: "2027-01-07"))
    expect get_risk(1, packs: 4).body == before
  })
}

test "like records give the same chances all day, whichever were entered first" {
  with_one_part("2027-01-08", () => {
    ok(put_terms(1, deadline: "2027-03-01", delivery_on: "2027-01-08", pack_size: 5))
    add_two_cohorts(1)
    add_phones(1, 7, since: "2024-08-19", until: "2028-01-07")
    add_repairs(1, 18, "2026-06-01")
    added(buy(1, 3, "2026-01-09", use_by: "2027-05-31"))
    added(buy(1, 2, "2026-01-09", use_by: "2027-10-15"))
    ok(assume(1, `{"salvage_percent":25,"salvage_life_months":4}`))
    first = get_risk(1, packs: 2).body

    added(manager().post("/models", `{"name":"Heron"}`))
    added(add_part(2, "screen"))
    ok(assume(2, `{"salvage_percent":25,"salvage_life_months":4}`))
    added(buy(2, 2, "2026-01-09", use_by: "2027-10-15"))
    for _ in 0..3 { added(buy(2, 1, "2026-01-09", use_by: "2027-05-31")) }
    add_two_cohorts(2, is_reversed: true)
    add_repairs(2, 18, "2026-06-01")
    add_phones(2, 7, since: "2024-08-19", until: "2028-01-07")
    ok(put_terms(2, deadline: "2027-03-01", delivery_on: "2027-01-08", pack_size: 5))
    expect get_risk(2, packs: 2).body == first

    scenarios.kill()
    scenarios.wait(14h)
    scenarios.start([])
    expect get_risk(1, packs: 2).body == first
  })
}

test "a risk needs some history, and a trial needs an order that's to come" {
  with_fleet_and_open_order(() => {
    expect get_risk(9).status() == 404
    for packs in [-1, 1_000_001] { expect bad_field(get_risk(1, packs: packs)) == "packs" }

    added(add_part(1, "screen"))
    expect conflict(get_risk(2, packs: 1)) == "no_offer"
    expect conflict(get_risk(2)) == "no_history"

    add_repairs(2, 18, "2026-06-01")
    reply = get_risk(2)
    expect runs_out(reply, 100.0) and reply.json_at("too_few_percent") == "null"
  })
}

test "an order that was never placed still has a chance of being too few" {
  with_hundred_phones(repairs: 50, () => {
    added(buy(1, 55, "2027-01-09"))
    ok(put_terms(1, deadline: "2027-01-08", delivery_on: "2027-01-09", pack_size: 10))
    reply = get_risk(1)
    expect reply.int_at("packs") == 0 and runs_out(reply, 24.2)
    expect reply.json_at("too_few_percent") == reply.json_at("run_out_percent")
  })
}

// ## The safe order

test "a recommendation has its risk, and with a limit, a safe order that changes no figure" {
  with_fleet_and_open_order(() => {
    plain = get_recommendation(1)
    expect plain.int_at("packs") == 4 and plain.json_at("safe_order") == "null"
    expect plain.json_at("risk") == get_risk(1, packs: 4).body

    ok(set_limit(1, "5"))
    limited = get_recommendation(1)
    for field in ["packs", "quantity", "first_shortage", "projection.months", "risk"] {
      expect limited.json_at(field) == plain.json_at(field)
    }

    expect limited.int_at("safe_order.packs") == 6 and limited.int_at("safe_order.quantity") == 30
    expect limited.json_at("safe_order.risk") == get_risk(1, packs: 6).body
    expect manager().get("/parts/1/last-order").json_at("packs") == "null"

    ok(order_packs(1, 9))
    expect get_recommendation(1).body == limited.body
  })
}

test "a loose limit doesn't take the safe order under the recommendation" {
  with_fleet_and_open_order(() => {
    ok(put_terms(1, deadline: "2027-03-01", delivery_on: "2027-01-08", pack_size: 1))
    ok(set_limit(1, "50"))
    reply = get_recommendation(1)
    expect reply.int_at("packs") == 19 and reply.int_at("safe_order.packs") == 19
    expect is_too_few(get_risk(1, packs: 18), 43.4)
  })
}

test "there's a safe order even if it will expire too soon" {
  with_fleet_and_open_order(() => {
    ok(assume(1, `{"shelf_life_months":6,"max_risk_percent":5}`))
    reply = get_recommendation(1)
    expect reply.json_at("packs") == "null" and reply.int_at("projection.packs") == 2
    expect shows(reply, "risk.too_few_percent", 27.3)
    expect reply.int_at("safe_order.packs") == 3
    expect shows(reply, "safe_order.risk.too_few_percent", 3.8)
    expect shows(reply, "safe_order.risk.run_out_percent", 100.0)
  })
}

test "the safe order leaves out the chance of running out before it arrives" {
  with_fleet_and_open_order(() => {
    added(buy(1, 4, "2027-01-08"))
    ok(put_terms(1, deadline: "2027-03-01", delivery_on: "2027-03-01", pack_size: 5))
    ok(set_limit(1, "5"))
    reply = get_recommendation(1)
    expect reply.int_at("packs") == 3 and reply.int_at("safe_order.packs") == 5
    expect shows(reply, "safe_order.risk.run_out_percent", 15.1)
    expect shows(reply, "safe_order.risk.too_few_percent", 3.1)

    four = get_risk(1, packs: 4)
    expect runs_out(four, 21.9) and is_too_few(four, 12.6)
    expect four.text_at("months.1.month") == "2027-02"
    expect shows(four, "months.1.run_out_percent", 13.0)
    for packs in [0, 1_000_000] {
      expect get_risk(1, packs: packs).json_at("months.1") == four.json_at("months.1")
    }
  })
}

test "a pack is of use if it comes on the phones' last day, and not if it comes after that" {
  with_hundred_phones(repairs: 50, () => {
    ok(set_limit(1, "5"))
    ok(put_terms(1, deadline: "2027-01-20", delivery_on: "2027-12-31", pack_size: 10))
    advice = get_recommendation(1)
    expect advice.json_at("packs") == "null" and advice.text_at("first_shortage") == "2027-01"
    expect advice.int_at("projection.packs") == 1 and advice.int_at("safe_order.packs") == 1

    ok(put_terms(1, deadline: "2027-01-20", delivery_on: "2028-01-15", pack_size: 10))
    too_late = get_recommendation(1)
    expect too_late.int_at("projection.packs") == 0 and too_late.int_at("safe_order.packs") == 0
    expect too_late.json_at("safe_order.risk.too_few_percent") == "0.0"
    expect too_late.json_at("safe_order.risk.run_out_percent") == "100.0"
  })
}

test "a recommendation and a safe order are given even if they're more than an order may have" {
  with_one_part("2027-01-09", () => {
    add_phones(1, 1, since: "2027-01-09", until: "2046-12-31")
    add_repairs(1, 20, "2027-01-09")
    ok(assume(1, `{"margin_percent":1000,"max_risk_percent":5}`))
    ok(put_terms(1, deadline: "2027-01-20", delivery_on: "2027-01-09", pack_size: 100_000))
    advice = get_recommendation(1)
    expect advice.int_at("packs") == 17 and advice.int_at("safe_order.packs") > 17
    expect bad_field(order_packs(1, 17)) == "packs"
  })
}

// ## Alerts

test "a settled order that's over the limit brings an alert, before there's any warning" {
  with_fleet_and_open_order(() => {
    ok(set_limit(1, "5"))
    expect get_warnings(1).json_at("at_risk") == "[]"
    ok(order_packs(1, 6))
    expect get_warnings(1).json_at("at_risk") == "[]"

    ok(order_packs(1, 4))
    reply = get_warnings(1)
    chance = get_risk(1, packs: 4).json_at("run_out_percent")
    expect reply.json_at("warnings") == "[]" and shows(reply, "at_risk.0.run_out_percent", 31.4)
    expect reply.json_at("at_risk")
      == `[{"part_id":1,"part":"battery","run_out_percent":` + chance + `,"from":"2027-09"}]`

    added(take_delivery(1, 20))
    expect get_warnings(1).json_at("at_risk") == reply.json_at("at_risk")
    expect get_risk(1).json_at("too_few_percent") == "null"
    expect conflict(get_risk(1, packs: 5)) == "no_offer"

    ok(set_limit(1, "null"))
    expect get_warnings(1).json_at("at_risk") == "[]"
  })
}

test "a deadline that passes brings an alert, and the limit leaves the warning as it was" {
  with_fleet_and_open_order(() => {
    ok(put_terms(1, deadline: "2027-01-07", delivery_on: "2027-01-08", pack_size: 5))
    plain = get_warnings(1)
    ok(set_limit(1, "50"))
    reply = get_warnings(1)
    expect reply.int_at("warnings.size") == 1
      and reply.json_at("warnings") == plain.json_at("warnings")
    expect reply.text_at("at_risk.0.from") == "2027-01"
  })
}
