// The chances that the routes show. Each expected percentage is the true chance.
import keys
import server/scenarios
import ../requests {
  add_part, assume, buy, change_part, get_recommendation, get_risk, order_packs, put_terms,
}
import ../scene {
  added, bad_field, conflict, is_too_few, manager, new_account, ok, runs_out, shows_chance,
  test_keys,
}
import ../starts {
  add_phones, add_repairs, with_fleet_and_open_order, with_hundred_phones, with_one_part,
}

with scenarios
with Keys, keys.KeyChecks = test_keys()

test "any account can see the chance of running out, and how it grows by month" {
  with_fleet_and_open_order(() => {
    reply = new_account("tess").get("/parts/1/risk?packs=4")
    expect reply.text_at("as_of") == "2027-01-08" and reply.int_at("packs") == 4
    expect reply.json_at("cautions") == "[]" and reply.int_at("months.size") == 13
    for (at, month, chance) in [(0, "2027-01", 0.0), (8, "2027-09", 7.1), (12, "2028-01", 31.4)] {
      expect reply.text_at("months.{at}.month") == month
      expect shows_chance(reply, "months.{at}.run_out_percent", chance)
    }

    for (packs, chance) in [(4, 31.4), (5, 11.1), (6, 3.0)] {
      tried = get_risk(1, packs: packs)
      expect runs_out(tried, chance) and is_too_few(tried, chance)
    }

    ok(order_packs(1, 4))
    expect get_risk(1).body == reply.body
  })
}

test "the margin adds to the chance" {
  with_fleet_and_open_order(() => {
    ok(assume(1, `{"margin_percent":50}`))
    expect runs_out(get_risk(1, packs: 6), 31.1)
  })
}

test "a rate that rests on four repairs is that much less sure" {
  with_one_part("2027-01-08", () => {
    ok(put_terms(1, deadline: "2027-03-01", delivery_on: "2027-01-08", pack_size: 5))
    add_phones(1, 1, since: "2026-01-09", until: "2028-01-07")
    add_repairs(1, 4, "2026-06-01")
    expect runs_out(get_risk(1, packs: 1), 25.4) and runs_out(get_risk(1, packs: 2), 2.9)
  })
}

test "ages past the record are as unsure as the last year on it" {
  with_one_part("2027-01-08", () => {
    ok(put_terms(1, deadline: "2027-03-01", delivery_on: "2027-01-08", pack_size: 5))
    add_phones(1, 100, since: "2025-01-09", until: "2028-01-07")
    add_repairs(1, 40, "2025-06-01")
    add_repairs(1, 6, "2026-06-01")
    expect runs_out(get_risk(1, packs: 1), 51.7) and runs_out(get_risk(1, packs: 2), 8.5)
  })
}

test "one old phone doesn't make the others' rate look surer" {
  (since, chance) = each(("2026-07-01", 15.7), ("2022-07-01", 16.0))
  with_one_part("2027-01-09", () => {
    ok(change_part(1, `{"history_from":"2026-07-01"}`))
    ok(assume(1, `{"max_risk_percent":5}`))
    add_phones(1, 199, since: "2026-07-01", until: "2030-12-31")
    add_phones(1, 1, since, until: "2030-12-31")
    add_repairs(1, 10, "2026-10-01")
    ok(put_terms(1, deadline: "2027-01-20", delivery_on: "2027-01-09", pack_size: 25))
    expect get_recommendation(1).int_at("safe_order.packs") == 5
    expect is_too_few(get_risk(1, packs: 4), chance)
  })
}

// Forty of the phones go at the end of February.
fn add_two_cohorts(model_id: Int, is_reversed: Bool = false) {
  cohorts = [(40, "2027-02-28"), (60, "2028-01-07")]
  for at in 0..2 {
    (count, until) = cohorts[if is_reversed { 1 - at } else { at }]
    add_phones(model_id, count, since: "2026-01-09", until: until)
  }
}

test "salvage is left to chance too" {
  with_one_part("2027-01-08", () => {
    ok(put_terms(1, deadline: "2027-03-01", delivery_on: "2027-01-08", pack_size: 5))
    add_two_cohorts(1)
    add_repairs(1, 18, "2026-06-01")
    ok(assume(1, `{"salvage_percent":25}`))
    expect get_recommendation(1).int_at("packs") == 1
    expect runs_out(get_risk(1, packs: 1), 25.0) and runs_out(get_risk(1, packs: 2), 5.5)
  })
}

test "an expired lot changes nothing" {
  with_fleet_and_open_order(() => {
    before = get_risk(1, packs: 4).body
    added(buy(1, 50, "2026-01-09", use_by: "2027-01-07"))
    expect get_risk(1, packs: 4).body == before
  })
}

test "like records give the same chances all day, whichever were entered first" {
  with_one_part("2027-01-08", () => {
    ok(put_terms(1, deadline: "2027-03-01", delivery_on: "2027-01-08", pack_size: 5))
    add_two_cohorts(1)
    add_phones(1, 7, since: "2024-08-19", until: "2028-01-07")
    add_repairs(1, 18, "2026-06-01")
    added(buy(1, 3, "2026-01-09", use_by: "2027-05-31"))
    added(buy(1, 2, "2026-01-09", use_by: "2027-10-15"))
    ok(assume(1, `{"salvage_percent":25,"salvage_life_months":4}`))
    first = get_risk(1, packs: 2).body

    added(manager().post("/models", `{"name":"Heron"}`))
    added(add_part(2, "screen"))
    ok(assume(2, `{"salvage_percent":25,"salvage_life_months":4}`))
    added(buy(2, 2, "2026-01-09", use_by: "2027-10-15"))
    for _ in 0..3 { added(buy(2, 1, "2026-01-09", use_by: "2027-05-31")) }
    add_two_cohorts(2, is_reversed: true)
    add_repairs(2, 18, "2026-06-01")
    add_phones(2, 7, since: "2024-08-19", until: "2028-01-07")
    ok(put_terms(2, deadline: "2027-03-01", delivery_on: "2027-01-08", pack_size: 5))
    expect get_risk(2, packs: 2).body == first

    scenarios.kill()
    scenarios.wait(14h)
    scenarios.start([])
    expect get_risk(1, packs: 2).body == first
  })
}

test "a risk needs some history, and a trial needs an order that's to come" {
  with_fleet_and_open_order(() => {
    expect get_risk(9).status() == 404
    for packs in [-1, 1_000_001] { expect bad_field(get_risk(1, packs: packs)) == "packs" }

    added(add_part(1, "screen"))
    expect conflict(get_risk(2, packs: 1)) == "no_offer"
    expect conflict(get_risk(2)) == "no_history"

    add_repairs(2, 18, "2026-06-01")
    reply = get_risk(2)
    expect runs_out(reply, 100.0) and reply.json_at("too_few_percent") == "null"
  })
}

test "an order that was never placed still has a chance of being too few" {
  with_hundred_phones(repairs: 50, () => {
    added(buy(1, 55, "2027-01-09"))
    ok(put_terms(1, deadline: "2027-01-08", delivery_on: "2027-01-09", pack_size: 10))
    reply = get_risk(1)
    expect reply.int_at("packs") == 0 and runs_out(reply, 24.2)
    expect reply.json_at("too_few_percent") == reply.json_at("run_out_percent")
  })
}
