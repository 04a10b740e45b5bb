import keys
import server/scenarios
import ../requests {
  buy, get_projection, get_risk, get_warnings, order_packs, put_terms, set_limit, state_use_by,
  take_delivery,
}
import ../scene { added, conflict, let_days_pass, manager, ok, shows_chance, test_keys }
import ../starts {
  add_phones, add_repairs, with_fleet_and_open_order, with_hundred_phones, with_one_part,
  with_two_phones,
}

with scenarios
with Keys, keys.KeyChecks = test_keys()

test "losing spares brings a warning, and following its advice ends it" {
  with_two_phones(() => {
    ok(put_terms(2, deadline: "2027-03-15", delivery_on: "2027-04-01", pack_size: 5))
    ok(order_packs(2, 2))
    added(take_delivery(2, 10))
    expect get_warnings(1).int_at("warnings.size") == 0

    _ = manager().post("/lots/1/write-offs", `{"quantity":2}`)
    reply = get_warnings(1)
    retirements = reply.json_at("warnings.0.retirements")
    expect reply.text_at("warnings.0.first_shortage") == "2027-06"
    expect reply.json_at("warnings.0.shortage") == "1.150"
    expect reply.json_at("warnings.0.can_still_order") == "false"
    expect retirements == `[{"handset_id":2,"retire_on":"2027-05-31","instead_of":"2027-06-30"}]`

    expect manager().patch("/retirement-plan", `{"retirements":` + retirements + "}").status()
      == 204
    expect get_warnings(1).int_at("warnings.size") == 0
  })
}

test "a deadline that passes with no order brings a warning" {
  with_two_phones(() => {
    ok(put_terms(2, deadline: "2027-03-15", delivery_on: "2027-04-01", pack_size: 5))
    expect get_warnings(1).int_at("warnings.size") == 0
    let_days_pass(15)
    expect get_warnings(1).int_at("warnings.0.retirements.size") == 2
  })
}

test "a gap before the delivery is warned of, but costs no phones" {
  with_two_phones(() => {
    ok(put_terms(2, deadline: "2027-03-15", delivery_on: "2027-05-01", pack_size: 5))
    ok(order_packs(2, 1))
    reply = get_warnings(1)
    expect reply.json_at("warnings.0.unavoidable_shortage") == "6.100"
    expect reply.json_at("warnings.0.can_still_order") == "true"
    expect reply.int_at("warnings.0.retirements.size") == 0
  })
}

// ## Limits that README.md warns of

test "a part shipment that's recorded as the delivery drops the rest of the order" {
  with_hundred_phones(repairs: 50, () => {
    added(buy(1, 5, "2027-01-09"))
    ok(put_terms(1, deadline: "2027-01-20", delivery_on: "2027-02-01", pack_size: 10))
    ok(order_packs(1, 6))
    expect get_warnings(1).json_at("warnings") == "[]"

    added(take_delivery(1, 10))
    reply = get_warnings(1)
    expect reply.text_at("warnings.0.first_shortage") == "2027-04"
    expect reply.json_at("warnings.0.shortage") == "33.909"

    added(buy(1, 50, "2027-01-09"))
    expect get_warnings(1).json_at("warnings") == "[]"
  })
}

test "a shipment that's recorded as a lot counts twice" {
  with_hundred_phones(repairs: 50, () => {
    added(buy(1, 5, "2027-01-09"))
    ok(put_terms(1, deadline: "2027-01-20", delivery_on: "2027-02-01", pack_size: 10))
    ok(order_packs(1, 3))
    reply = get_warnings(1)
    expect reply.text_at("warnings.0.first_shortage") == "2027-09"
    expect reply.json_at("warnings.0.shortage") == "13.909"

    added(buy(1, 30, "2027-01-09"))
    expect get_warnings(1).json_at("warnings") == "[]"
    projection = get_projection(1)
    for at, (month, arrived) in [("2027-01", "35.000"), ("2027-02", "30.000")] {
      expect projection.text_at("months.{at}.month") == month
      expect projection.json_at("months.{at}.arrived") == arrived
    }
  })
}

test "spares that expire during the last month don't count in it, though they outlast the phones" {
  with_one_part("2027-01-09", () => {
    add_phones(1, 100, since: "2026-01-10", until: "2028-01-05")
    add_repairs(1, 50, "2026-06-01")
    added(buy(1, 100, "2027-01-09", use_by: "2028-01-30"))
    ok(put_terms(1, deadline: "2027-01-08", delivery_on: "2027-01-09", pack_size: 10))
    reply = get_warnings(1)
    expect reply.text_at("warnings.0.first_shortage") == "2028-01"
    expect reply.json_at("warnings.0.shortage") == "0.685"
    expect reply.int_at("warnings.0.retirements.size") == 100
    for at in 0..100 {
      expect reply.text_at("warnings.0.retirements.{at}.retire_on") == "2027-12-31"
    }

    ok(state_use_by(1, "2028-01-31"))
    expect get_warnings(1).json_at("warnings") == "[]"
  })
}

// ## Alerts

test "a settled order that's over the limit brings an alert, before there's any warning" {
  with_fleet_and_open_order(() => {
    ok(set_limit(1, "5"))
    expect get_warnings(1).json_at("at_risk") == "[]"
    ok(order_packs(1, 6))
    expect get_warnings(1).json_at("at_risk") == "[]"

    ok(order_packs(1, 4))
    reply = get_warnings(1)
    chance = get_risk(1, packs: 4).json_at("run_out_percent")
    expect reply.json_at("warnings") == "[]"
      and shows_chance(reply, "at_risk.0.run_out_percent", 31.4)
    expect reply.json_at("at_risk")
      == `[{"part_id":1,"part":"battery","run_out_percent":` + chance + `,"from":"2027-09"}]`

    added(take_delivery(1, 20))
    expect get_warnings(1).json_at("at_risk") == reply.json_at("at_risk")
    expect get_risk(1).json_at("too_few_percent") == "null"
    expect conflict(get_risk(1, packs: 5)) == "no_offer"

    ok(set_limit(1, "null"))
    expect get_warnings(1).json_at("at_risk") == "[]"
  })
}

test "a deadline that passes brings an alert, and the limit leaves the warning as it was" {
  with_fleet_and_open_order(() => {
    ok(put_terms(1, deadline: "2027-01-07", delivery_on: "2027-01-08", pack_size: 5))
    plain = get_warnings(1)
    ok(set_limit(1, "50"))
    reply = get_warnings(1)
    expect reply.int_at("warnings.size") == 1
      and reply.json_at("warnings") == plain.json_at("warnings")
    expect reply.text_at("at_risk.0.from") == "2027-01"
  })
}
