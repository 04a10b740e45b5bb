import json
import keys
import server/scenarios
import ./requests {
  assume, buy, get_recommendation, get_warnings, order_packs, put_terms, retire_on, salvage_from,
  state_use_by, take_delivery,
}
import ./scene { added, conflict, let_days_pass, manager, ok, test_keys }
import ./starts { add_phones, add_repairs, with_hundred_phones, with_one_part, with_two_phones }

with scenarios
with Keys, keys.KeyChecks = test_keys()

fn projected(column: Str, query: Str = "") -> List<F64> {
  reply = json.parse(manager().get("/parts/2/projection{query}").body)
  reply.at("months").items().map(month => month.at(column).float())
}

test "the projection follows the plan, the salvage and the aging of the stock" {
  with_two_phones(() => {
    ok(assume(2, `{"salvage_percent":50}`))
    added(buy(2, 100, "2026-01-01"))
    added(buy(2, 8, "2026-05-15"))
    expect projected("in_service") == [2, 2, 1, 1]
    expect projected("demand") == [3.1, 3, 1.55, 1.5]
    expect projected("arrived") == [108, 0, 0.5, 0]
    expect projected("expired") == [100, 0, 1.9, 0]
    expect projected("used") == [3.1, 3, 0.5, 0]
    expect projected("shortage") == [0, 0, 1.05, 1.5]
    expect projected("left") == [4.9, 1.9, 0, 0]
  })
}

test "a retired phone's part counts once it's salvaged, and isn't expected again" {
  with_two_phones(() => {
    ok(assume(2, `{"salvage_percent":100}`))
    added(retire_on(1, "2027-03-01"))
    expect projected("arrived") == [0, 0, 0, 0]
    added(salvage_from(1, 2))
    expect projected("arrived") == [1, 0, 0, 0]
  })
}

test "an order counts until it's delivered, and then only what arrived does" {
  with_two_phones(() => {
    expect conflict(manager().get("/parts/2/projection?packs=1")) == "no_offer"
    ok(put_terms(2, deadline: "2027-03-15", delivery_on: "2027-04-01", pack_size: 3))
    ok(order_packs(2, 2))
    expect projected("arrived") == [0, 6, 0, 0]
    expect projected("arrived", "?packs=5") == [0, 15, 0, 0]
    added(take_delivery(2, 5))
    expect projected("arrived") == [5, 0, 0, 0]
  })
}

test "the recommendation avoids a shortage, and one pack fewer doesn't" {
  with_two_phones(() => {
    added(buy(2, 6))
    ok(put_terms(2, deadline: "2027-03-15", delivery_on: "2027-04-01", pack_size: 3))
    expect get_recommendation(2).int_at("packs") == 2
      and get_recommendation(2).int_at("quantity") == 6
    expect get_recommendation(2).json_at("projection")
      == manager().get("/parts/2/projection?packs=2").body
    expect projected("shortage", "?packs=2") == [0, 0, 0, 0]
    expect projected("shortage", "?packs=1") == [0, 0, 0, 0.15]

    ok(order_packs(2, 7))
    expect get_recommendation(2).int_at("packs") == 2
    ok(assume(2, `{"salvage_percent":15}`))
    expect get_recommendation(2).int_at("packs") == 1
    added(buy(2, 3))
    expect get_recommendation(2).int_at("packs") == 0
  })
}

test "nothing is recommended if the batteries would expire before the last phone retires" {
  with_two_phones(() => {
    added(manager().post("/parts/2/lots", `{"quantity":4,"use_by":"2028-03-01"}`))
    ok(assume(2, `{"shelf_life_months":2}`))
    ok(put_terms(2, deadline: "2027-03-15", delivery_on: "2027-04-01", pack_size: 1))
    reply = get_recommendation(2)
    expect reply.json_at("packs") == "null" and reply.text_at("first_shortage") == "2027-06"
    expect reply.int_at("projection.packs") == 5
  })
}

test "a recommendation needs some history and an offer that's still open" {
  with_two_phones(() => {
    expect conflict(get_recommendation(2)) == "no_offer"
    for part_id in [1, 2] {
      ok(put_terms(part_id, deadline: "2027-03-15", delivery_on: "2027-04-01", pack_size: 3))
    }

    expect conflict(get_recommendation(1)) == "no_history"
    let_days_pass(15)
    expect conflict(get_recommendation(2)) == "too_late"
  })
}

test "losing spares brings a warning, and following its advice ends it" {
  with_two_phones(() => {
    ok(put_terms(2, deadline: "2027-03-15", delivery_on: "2027-04-01", pack_size: 5))
    ok(order_packs(2, 2))
    added(take_delivery(2, 10))
    expect get_warnings(1).int_at("warnings.size") == 0

    _ = manager().post("/lots/1/write-offs", `{"quantity":2}`)
    reply = get_warnings(1)
    retirements = reply.json_at("warnings.0.retirements")
    expect reply.text_at("warnings.0.first_shortage") == "2027-06"
    expect reply.json_at("warnings.0.shortage") == "1.150"
    expect reply.json_at("warnings.0.can_still_order") == "false"
    expect retirements == `[{"handset_id":2,"retire_on":"2027-05-31","instead_of":"2027-06-30"}]`

    expect manager().patch("/retirement-plan", `{"retirements":` + retirements + "}").status()
      == 204
    expect get_warnings(1).int_at("warnings.size") == 0
  })
}

test "a deadline that passes with no order brings a warning" {
  with_two_phones(() => {
    ok(put_terms(2, deadline: "2027-03-15", delivery_on: "2027-04-01", pack_size: 5))
    expect get_warnings(1).int_at("warnings.size") == 0
    let_days_pass(15)
    expect get_warnings(1).int_at("warnings.0.retirements.size") == 2
  })
}

test "a gap before the delivery is warned of, but costs no phones" {
  with_two_phones(() => {
    ok(put_terms(2, deadline: "2027-03-15", delivery_on: "2027-05-01", pack_size: 5))
    ok(order_packs(2, 1))
    reply = get_warnings(1)
    expect reply.json_at("warnings.0.unavoidable_shortage") == "6.100"
    expect reply.json_at("warnings.0.can_still_order") == "true"
    expect reply.int_at("warnings.0.retirements.size") == 0
  })
}

// ## Shipments and dates that mislead, as README.md says

test "a part shipment that's recorded as the delivery drops the rest of the order" {
  with_hundred_phones(repairs: 50, () => {
    added(buy(1, 5, "2027-01-09"))
    ok(put_terms(1, deadline: "2027-01-20", delivery_on: "2027-02-01", pack_size: 10))
    ok(order_packs(1, 6))
    expect get_warnings(1).json_at("warnings") == "[]"

    added(take_delivery(1, 10))
    reply = get_warnings(1)
    expect reply.text_at("warnings.0.first_shortage") == "2027-04"
    expect reply.json_at("warnings.0.shortage") == "33.909"

    added(buy(1, 50, "2027-01-09"))
    expect get_warnings(1).json_at("warnings") == "[]"
  })
}

test "a shipment that's recorded as a lot counts twice" {
  with_hundred_phones(repairs: 50, () => {
    added(buy(1, 5, "2027-01-09"))
    ok(put_terms(1, deadline: "2027-01-20", delivery_on: "2027-02-01", pack_size: 10))
    ok(order_packs(1, 3))
    reply = get_warnings(1)
    expect reply.text_at("warnings.0.first_shortage") == "2027-09"
    expect reply.json_at("warnings.0.shortage") == "13.909"

    added(buy(1, 30, "2027-01-09"))
    expect get_warnings(1).json_at("warnings") == "[]"
    projection = manager().get("/parts/1/projection")
    for at, (month, arrived) in [("2027-01", "35.000"), ("2027-02", "30.000")] {
      expect projection.text_at("months.{at}.month") == month
      expect projection.json_at("months.{at}.arrived") == arrived
    }
  })
}

test "spares that expire during the last month don't count in it, though they outlast the phones" {
  with_one_part("2027-01-09", () => {
    add_phones(1, 100, since: "2026-01-10", until: "2028-01-05")
    add_repairs(1, 50, "2026-06-01")
    added(buy(1, 100, "2027-01-09", use_by: "2028-01-30"))
    ok(put_terms(1, deadline: "2027-01-08", delivery_on: "2027-01-09", pack_size: 10))
    reply = get_warnings(1)
    expect reply.text_at("warnings.0.first_shortage") == "2028-01"
    expect reply.json_at("warnings.0.shortage") == "0.685"
    expect reply.int_at("warnings.0.retirements.size") == 100
    for at in 0..100 {
      expect reply.text_at("warnings.0.retirements.{at}.retire_on") == "2027-12-31"
    }

    ok(state_use_by(1, "2028-01-31"))
    expect get_warnings(1).json_at("warnings") == "[]"
  })
}
