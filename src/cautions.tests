// Advice that rests on stale or missing records has to say so.
import json
import keys
import server/scenarios
import ./requests {
  add_handset, add_part, assume, buy, change_part, get_recommendation, get_risk, get_warnings,
  order_packs, put_terms, retire_on, set_limit, take_delivery,
}
import ./scene { added, conflict, manager, ok, test_keys }
import ./starts { with_fleet_and_open_order, with_hundred_phones, with_open_order }

with scenarios
with Keys, keys.KeyChecks = test_keys()

fn cautions_at(path: Str) -> Text { manager().get(path).json_at("cautions") }

fn recommendation_cautions() -> Text { get_recommendation(1).json_at("projection.cautions") }

fn plan_first_handset(day: Str) {
  change = json.object().int("handset_id", 1).text("retire_on", day).finish()
  expect manager().patch("/retirement-plan", `{"retirements":[` + change + "]}").status() == 204
}

fn listed_handsets(query: Str) -> List<Int> {
  json.parse(manager().get("/handsets?{query}").body)
    .at("items")
    .items()
    .map(handset => { handset.at("id").int() })
}

const one_overdue: Str = `{"code":"plan_overdue","handsets":1}`
const order_overdue: Str = `{"code":"order_overdue","part_id":1}`

fn no_history(part_id: Int) -> Text { `{"code":"no_history","part_id":` + "{part_id}}" }

fn undecided(part_id: Int, deadline: Str) -> Text {
  caution = json.object().text("code", "order_undecided").int("part_id", part_id)
  caution.text("deadline", deadline).finish()
}

// ## Overdue phones

test "a phone that has outstayed its plan brings a caution, and can be found" {
  with_open_order(today => {
    added(buy(1, 1, today))
    plan_first_handset("2027-01-07")
    added(add_handset("B", until: "2027-01-07"))
    added(retire_on(2, "2027-01-07"))
    added(add_handset("C", until: today))

    expect cautions_at("/parts/1/projection") == "[{one_overdue}]"
    expect recommendation_cautions() == "[{one_overdue}]"
    expect cautions_at("/models/1/warnings") == "[{one_overdue},{undecided(1, "2027-03-01")}]"
    expect listed_handsets("overdue=true") == [1]
    expect listed_handsets("overdue=false") == [2, 3]
    expect listed_handsets("overdue=false&retired=false") == [3]
    expect listed_handsets("overdue=true&serial=b").is_empty()

    plan_first_handset("2027-12-31")
    expect cautions_at("/parts/1/projection") == "[]"
    expect recommendation_cautions() == "[]"
    expect cautions_at("/models/1/warnings") == "[{undecided(1, "2027-03-01")}]"
  })
}

test "a risk has the projection's cautions" {
  with_fleet_and_open_order(() => {
    change = `{"retirements":[{"handset_id":7,"retire_on":"2027-01-07"}]}`
    expect manager().patch("/retirement-plan", change).status() == 204
    expect get_risk(1, packs: 4).json_at("cautions") == `[{"code":"plan_overdue","handsets":1}]`
  })
}

// ## An overdue order

test "an overdue order brings a caution wherever a pack of it is counted" {
  with_open_order(today => {
    added(buy(1, 1, today))
    ok(put_terms(1, deadline: "2025-12-01", delivery_on: "2026-01-08", pack_size: 5))
    ok(order_packs(1, 2, ordered_on: "2025-12-01"))

    expect get_warnings(1).json_at("warnings") == "[]"
    expect cautions_at("/models/1/warnings") == "[{order_overdue}]"
    expect cautions_at("/parts/1/projection") == "[{order_overdue}]"
    expect cautions_at("/parts/1/projection?packs=0") == "[]"

    ok(put_terms(1, deadline: "2025-12-01", delivery_on: today, pack_size: 5))
    expect cautions_at("/models/1/warnings") == "[]"
    expect cautions_at("/parts/1/projection") == "[]"
  })
}

test "an order that will never come can be set to no packs after its deadline" {
  with_open_order(_ => {
    ok(put_terms(1, deadline: "2025-12-01", delivery_on: "2026-01-08", pack_size: 5))
    for packs in [2, 0] { ok(order_packs(1, packs, ordered_on: "2025-12-01")) }

    expect cautions_at("/models/1/warnings") == "[]"
    expect get_warnings(1).int_at("warnings.0.retirements.size") == 1
  })
}

// Part 1 has to have a limit, so that there's a safe order.
fn expect_in_all_figures(expected: Str) {
  advice = get_recommendation(1)
  for figures in ["projection", "risk", "safe_order.risk"] {
    expect advice.json_at("{figures}.cautions") == expected
  }

  for route in ["projection", "projection?packs=0", "risk", "risk?packs=0"] {
    expect cautions_at("/parts/1/{route}") == expected
  }
}

test "an open order that's overdue brings a caution, whatever is recommended or on order" {
  with_open_order(today => {
    ok(set_limit(1, "5"))
    added(buy(1, 1, today))
    ok(put_terms(1, deadline: "2027-03-01", delivery_on: "2027-01-07", pack_size: 5))
    expect_in_all_figures("[{order_overdue}]")

    added(buy(1, 5, today))
    advice = get_recommendation(1)
    expect advice.int_at("packs") == 0 and advice.int_at("safe_order.packs") > 0
    expect_in_all_figures("[{order_overdue}]")

    ok(order_packs(1, 2))
    expect get_recommendation(1).int_at("packs") == 0
    expect_in_all_figures("[{order_overdue}]")

    added(take_delivery(1, 10))
    expect cautions_at("/parts/1/projection") == "[]"
  })
}

test "a mistyped delivery date that makes packs look useless has a caution until the deadline" {
  with_hundred_phones(repairs: 50, () => {
    ok(assume(1, `{"shelf_life_months":12,"max_risk_percent":5}`))
    added(buy(1, 5, "2027-01-09"))
    ok(put_terms(1, deadline: "2027-01-20", delivery_on: "2026-02-01", pack_size: 5))
    advice = get_recommendation(1)
    expect advice.json_at("packs") == "null" and advice.int_at("projection.packs") == 0
    expect advice.int_at("safe_order.packs") == 0
    expect_in_all_figures("[{order_overdue}]")

    expect cautions_at("/models/1/warnings") == "[{order_overdue},{undecided(1, "2027-01-20")}]"
    ok(order_packs(1, 0))
    expect cautions_at("/models/1/warnings") == "[{order_overdue}]"
    ok(put_terms(1, deadline: "2027-01-09", delivery_on: "2026-02-01", pack_size: 5))
    expect cautions_at("/models/1/warnings") == "[{order_overdue}]"
    ok(put_terms(1, deadline: "2027-01-08", delivery_on: "2026-02-01", pack_size: 5))
    expect cautions_at("/models/1/warnings") == "[]"

    ok(put_terms(1, deadline: "2027-01-20", delivery_on: "2027-02-01", pack_size: 5))
    expect get_recommendation(1).int_at("safe_order.packs") == 12
    expect_in_all_figures("[]")
  })
}

// ## An undecided order

type Settling = buy_none | buy_some | miss_the_deadline

test "the warnings aren't an all-clear on the last day to buy, until the order is settled" {
  settling = each(Settling.all)
  with_hundred_phones(repairs: 50, () => {
    added(add_part(1, "screen"))
    ok(put_terms(1, deadline: "2027-01-09", delivery_on: "2027-02-01", pack_size: 10))
    reply = get_warnings(1)
    expect reply.json_at("warnings") == "[]" and reply.json_at("at_risk") == "[]"
    expect reply.json_at("cautions") == "[{undecided(1, "2027-01-09")}]"
    for route in ["projection", "risk"] {
      expect manager().get("/parts/1/{route}").json_at("cautions") == "[]"
      expect get_recommendation(1).json_at("{route}.cautions") == "[]"
    }

    match settling {
      :buy_none => ok(order_packs(1, 0))
      :buy_some => ok(order_packs(1, 6))
      :miss_the_deadline =>
        ok(put_terms(1, deadline: "2027-01-08", delivery_on: "2027-02-01", pack_size: 10))
    }

    expect cautions_at("/models/1/warnings") == "[]"
  })
}

// ## No history

test "a part with no history brings a caution, after the plan's and in order of id" {
  with_open_order(today => {
    plan_first_handset("2027-01-07")
    added(add_part(1, "screen"))
    added(add_part(1, "camera"))
    ok(put_terms(2, deadline: "2027-03-01", delivery_on: today, pack_size: 5))
    (first, second) = (undecided(1, "2027-03-01"), undecided(2, "2027-03-01"))
    expect cautions_at("/models/1/warnings") == "[{one_overdue},{first},{no_history(2)},{second}]"
    expect cautions_at("/parts/3/projection") == "[{one_overdue},{no_history(3)}]"

    ok(change_part(1, `{"history_from":"2026-12-02"}`))
    expect cautions_at("/models/1/warnings")
      == "[{one_overdue},{no_history(1)},{first},{no_history(2)},{second}]"
  })
}

test "a part with no history gets a caution, and no alert" {
  with_fleet_and_open_order(() => {
    added(add_part(1, "screen"))
    ok(set_limit(2, "5"))
    ok(put_terms(2, deadline: "2027-03-01", delivery_on: "2027-01-08", pack_size: 5))
    ok(order_packs(2, 0))
    expect conflict(get_risk(2)) == "no_history"
    expect get_warnings(1).json_at("at_risk") == "[]"
    expect cautions_at("/models/1/warnings") == "[{undecided(1, "2027-03-01")},{no_history(2)}]"
  })
}
