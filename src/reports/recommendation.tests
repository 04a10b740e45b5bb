// Each expected percentage is the true chance.
import keys
import server/scenarios
import ../requests {
  assume, buy, get_projection, get_recommendation, get_risk, order_packs, put_terms, set_limit,
}
import ../scene {
  added, bad_field, column, conflict, is_too_few, let_days_pass, manager, ok, runs_out,
  shows_chance, test_keys,
}
import ../starts {
  add_phones, add_repairs, with_fleet_and_open_order, with_hundred_phones, with_one_part,
  with_two_phones,
}

with scenarios
with Keys, keys.KeyChecks = test_keys()

test "the recommendation avoids a shortage, and one pack fewer doesn't" {
  with_two_phones(() => {
    added(buy(2, 6))
    ok(put_terms(2, deadline: "2027-03-15", delivery_on: "2027-04-01", pack_size: 3))
    expect get_recommendation(2).int_at("packs") == 2
      and get_recommendation(2).int_at("quantity") == 6
    expect get_recommendation(2).json_at("projection") == get_projection(2, packs: 2).body
    expect column(get_projection(2, packs: 2), "shortage") == [0, 0, 0, 0]
    expect column(get_projection(2, packs: 1), "shortage") == [0, 0, 0, 0.15]

    ok(order_packs(2, 7))
    expect get_recommendation(2).int_at("packs") == 2
    ok(assume(2, `{"salvage_percent":15}`))
    expect get_recommendation(2).int_at("packs") == 1
    added(buy(2, 3))
    expect get_recommendation(2).int_at("packs") == 0
  })
}

test "nothing is recommended if the batteries would expire before the last phone retires" {
  with_two_phones(() => {
    added(manager().post("/parts/2/lots", `{"quantity":4,"use_by":"2028-03-01"}`))
    ok(assume(2, `{"shelf_life_months":2}`))
    ok(put_terms(2, deadline: "2027-03-15", delivery_on: "2027-04-01", pack_size: 1))
    reply = get_recommendation(2)
    expect reply.json_at("packs") == "null" and reply.text_at("first_shortage") == "2027-06"
    expect reply.int_at("projection.packs") == 5
  })
}

test "a recommendation needs some history and an offer that's still open" {
  with_two_phones(() => {
    expect conflict(get_recommendation(2)) == "no_offer"
    for part_id in [1, 2] {
      ok(put_terms(part_id, deadline: "2027-03-15", delivery_on: "2027-04-01", pack_size: 3))
    }

    expect conflict(get_recommendation(1)) == "no_history"
    let_days_pass(15)
    expect conflict(get_recommendation(2)) == "too_late"
  })
}

// ## The safe order

test "a recommendation has its risk, and with a limit, a safe order that changes no figure" {
  with_fleet_and_open_order(() => {
    plain = get_recommendation(1)
    expect plain.int_at("packs") == 4 and plain.json_at("safe_order") == "null"
    expect plain.json_at("risk") == get_risk(1, packs: 4).body

    ok(set_limit(1, "5"))
    limited = get_recommendation(1)
    for field in ["packs", "quantity", "first_shortage", "projection.months", "risk"] {
      expect limited.json_at(field) == plain.json_at(field)
    }

    expect limited.int_at("safe_order.packs") == 6 and limited.int_at("safe_order.quantity") == 30
    expect limited.json_at("safe_order.risk") == get_risk(1, packs: 6).body
    expect manager().get("/parts/1/last-order").json_at("packs") == "null"

    ok(order_packs(1, 9))
    expect get_recommendation(1).body == limited.body
  })
}

test "a loose limit doesn't take the safe order under the recommendation" {
  with_fleet_and_open_order(() => {
    ok(put_terms(1, deadline: "2027-03-01", delivery_on: "2027-01-08", pack_size: 1))
    ok(set_limit(1, "50"))
    reply = get_recommendation(1)
    expect reply.int_at("packs") == 19 and reply.int_at("safe_order.packs") == 19
    expect is_too_few(get_risk(1, packs: 18), 43.4)
  })
}

test "there's a safe order even if it will expire too soon" {
  with_fleet_and_open_order(() => {
    ok(assume(1, `{"shelf_life_months":6,"max_risk_percent":5}`))
    reply = get_recommendation(1)
    expect reply.json_at("packs") == "null" and reply.int_at("projection.packs") == 2
    expect shows_chance(reply, "risk.too_few_percent", 27.3)
    expect reply.int_at("safe_order.packs") == 3
    expect shows_chance(reply, "safe_order.risk.too_few_percent", 3.8)
    expect shows_chance(reply, "safe_order.risk.run_out_percent", 100.0)
  })
}

test "the safe order leaves out the chance of running out before it arrives" {
  with_fleet_and_open_order(() => {
    added(buy(1, 4, "2027-01-08"))
    ok(put_terms(1, deadline: "2027-03-01", delivery_on: "2027-03-01", pack_size: 5))
    ok(set_limit(1, "5"))
    reply = get_recommendation(1)
    expect reply.int_at("packs") == 3 and reply.int_at("safe_order.packs") == 5
    expect shows_chance(reply, "safe_order.risk.run_out_percent", 15.1)
    expect shows_chance(reply, "safe_order.risk.too_few_percent", 3.1)

    four = get_risk(1, packs: 4)
    expect runs_out(four, 21.9) and is_too_few(four, 12.6)
    expect four.text_at("months.1.month") == "2027-02"
    expect shows_chance(four, "months.1.run_out_percent", 13.0)
    for packs in [0, 1_000_000] {
      expect get_risk(1, packs: packs).json_at("months.1") == four.json_at("months.1")
    }
  })
}

test "a pack is of use if it comes on the phones' last day, and not if it comes after that" {
  with_hundred_phones(repairs: 50, () => {
    ok(set_limit(1, "5"))
    ok(put_terms(1, deadline: "2027-01-20", delivery_on: "2027-12-31", pack_size: 10))
    advice = get_recommendation(1)
    expect advice.json_at("packs") == "null" and advice.text_at("first_shortage") == "2027-01"
    expect advice.int_at("projection.packs") == 1 and advice.int_at("safe_order.packs") == 1

    ok(put_terms(1, deadline: "2027-01-20", delivery_on: "2028-01-15", pack_size: 10))
    too_late = get_recommendation(1)
    expect too_late.int_at("projection.packs") == 0 and too_late.int_at("safe_order.packs") == 0
    expect too_late.json_at("safe_order.risk.too_few_percent") == "0.0"
    expect too_late.json_at("safe_order.risk.run_out_percent") == "100.0"
  })
}

test "a recommendation and a safe order are given even if they're more than an order may have" {
  with_one_part("2027-01-09", () => {
    add_phones(1, 1, since: "2027-01-09", until: "2046-12-31")
    add_repairs(1, 20, "2027-01-09")
    ok(assume(1, `{"margin_percent":1000,"max_risk_percent":5}`))
    ok(put_terms(1, deadline: "2027-01-20", delivery_on: "2027-01-09", pack_size: 100_000))
    advice = get_recommendation(1)
    expect advice.int_at("packs") == 17 and advice.int_at("safe_order.packs") > 17
    expect bad_field(order_packs(1, 17)) == "packs"
  })
}
