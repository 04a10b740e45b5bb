// Advice that rests on stale or missing records has to say so.
import json
import keys
import server/scenarios
import ./requests {
  add_handset, add_part, buy, change_part, get_recommendation, get_warnings, order_packs, put_terms,
  retire_on, take_delivery,
}
import ./scene { added, manager, ok, test_keys }
import ./starts { with_open_order }

with scenarios
with Keys, keys.KeyChecks = test_keys()

fn cautions_at(path: Str) -> Text { manager().get(path).json_at("cautions") }

fn recommendation_cautions() -> Text { get_recommendation(1).json_at("projection.cautions") }

fn plan_first_handset(day: Str) {
  change = json.object().int("handset_id", 1).text("retire_on", day).finish()
  expect manager().patch("/retirement-plan", `{"retirements":[` + change + "]}").status() == 204
}

fn listed_handsets(query: Str) -> List<Int> {
  json.parse(manager().get("/handsets?{query}").body)
    .at("items")
    .items()
    .map(handset => { handset.at("id").int() })
}

const one_overdue: Str = `{"code":"plan_overdue","handsets":1}`
const order_overdue: Str = `{"code":"order_overdue","part_id":1}`

fn no_history(part_id: Int) -> Text { `{"code":"no_history","part_id":` + "{part_id}}" }

fn undecided(part_id: Int) -> Text {
  `{"code":"order_undecided","part_id":` + "{part_id}" + `,"deadline":"2027-03-01"}`
}

test "a phone that has outstayed its plan brings a caution, and can be found" {
  with_open_order(today => {
    added(buy(1, 1, today))
    plan_first_handset("2027-01-07")
    added(add_handset("B", until: "2027-01-07"))
    added(retire_on(2, "2027-01-07"))
    added(add_handset("C", until: today))

    expect cautions_at("/parts/1/projection") == "[{one_overdue}]"
    expect recommendation_cautions() == "[{one_overdue}]"
    expect cautions_at("/models/1/warnings") == "[{one_overdue},{undecided(1)}]"
    expect listed_handsets("overdue=true") == [1]
    expect listed_handsets("overdue=false") == [2, 3]
    expect listed_handsets("overdue=false&retired=false") == [3]
    expect listed_handsets("overdue=true&serial=b").is_empty()

    plan_first_handset("2027-12-31")
    expect cautions_at("/parts/1/projection") == "[]"
    expect recommendation_cautions() == "[]"
    expect cautions_at("/models/1/warnings") == "[{undecided(1)}]"
  })
}

test "an overdue order brings a caution wherever a pack of it is counted" {
  with_open_order(today => {
    added(buy(1, 1, today))
    ok(put_terms(1, deadline: "2025-12-01", delivery_on: "2026-01-08", pack_size: 5))
    ok(order_packs(1, 2, ordered_on: "2025-12-01"))

    expect get_warnings(1).json_at("warnings") == "[]"
    expect cautions_at("/models/1/warnings") == "[{order_overdue}]"
    expect cautions_at("/parts/1/projection") == "[{order_overdue}]"
    expect cautions_at("/parts/1/projection?packs=0") == "[]"

    ok(put_terms(1, deadline: "2025-12-01", delivery_on: today, pack_size: 5))
    expect cautions_at("/models/1/warnings") == "[]"
    expect cautions_at("/parts/1/projection") == "[]"
  })
}

test "an order that will never come can be set to no packs after its deadline" {
  with_open_order(_ => {
    ok(put_terms(1, deadline: "2025-12-01", delivery_on: "2026-01-08", pack_size: 5))
    for packs in [2, 0] { ok(order_packs(1, packs, ordered_on: "2025-12-01")) }

    expect cautions_at("/models/1/warnings") == "[]"
    expect get_warnings(1).int_at("warnings.0.retirements.size") == 1
  })
}

test "an open order that's overdue brings a caution, whatever is recommended or on order" {
  with_open_order(today => {
    added(buy(1, 1, today))
    ok(put_terms(1, deadline: "2027-03-01", delivery_on: "2027-01-07", pack_size: 5))
    expect recommendation_cautions() == "[{order_overdue}]"
    expect cautions_at("/parts/1/projection") == "[{order_overdue}]"

    ok(order_packs(1, 2))
    added(buy(1, 5, today))
    expect get_recommendation(1).int_at("packs") == 0
    expect recommendation_cautions() == "[{order_overdue}]"

    added(take_delivery(1, 10))
    expect cautions_at("/parts/1/projection") == "[]"
  })
}

test "a part with no history brings a caution, after the plan's and in order of id" {
  with_open_order(today => {
    plan_first_handset("2027-01-07")
    added(add_part(1, "screen"))
    added(add_part(1, "camera"))
    ok(put_terms(2, deadline: "2027-03-01", delivery_on: today, pack_size: 5))
    expect cautions_at("/models/1/warnings")
      == "[{one_overdue},{undecided(1)},{no_history(2)},{undecided(2)}]"
    expect cautions_at("/parts/3/projection") == "[{one_overdue},{no_history(3)}]"

    ok(change_part(1, `{"history_from":"2026-12-02"}`))
    expect cautions_at("/models/1/warnings")
      == "[{one_overdue},{no_history(1)},{undecided(1)},{no_history(2)},{undecided(2)}]"
  })
}
