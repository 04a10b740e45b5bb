// Ordinary records that could lead a manager to buy too few spares. Each expected percentage is the
// true chance.
import json
import keys
import server/scenarios { Reply }
import ./requests {
  assume, buy, change_part, get_recommendation, get_risk, get_warnings, order_packs, put_terms,
}
import ./scene { added, is_too_few, manager, ok, runs_out, test_keys }
import ./starts { add_phones, add_repairs, with_hundred_phones, with_one_part }

with scenarios
with Keys, keys.KeyChecks = test_keys()

// ## A year of age that has hardly begun

fn rates() -> List<F64> {
  years = json.parse(manager().get("/parts/1/failure-rates").body).at("rates").items()
  years.map(year => year.at("repairs_per_handset_year").float())
}

// Two thousand phones had 600 repairs in their first year.
fn with_batch(since: Str, scene: fn()) {
  with_one_part("2027-01-09", () => {
    add_phones(1, 2000, since, until: "2028-12-31")
    add_repairs(1, 600, "2026-06-01")
    ok(put_terms(1, deadline: "2027-01-20", delivery_on: "2027-01-09", pack_size: 10))
    scene()
  })
}

test "a quiet week after a large batch's birthday hardly lowers its order" {
  (since, expected, packs): (Str, List<F64>, Int) = each(
    ("2026-01-03", [0.3, 0.288334], 115),
    ("2026-01-09", [0.3, 0.298334], 119),
    ("2026-01-10", [0.3], 119),
  )

  with_batch(since, () => {
    expect rates() == expected and get_recommendation(1).int_at("packs") == packs
  })
}

test "a fall stands by itself after 180 days, and a rise doesn't wait for that" {
  (since, repairs, day, rate, packs): (Str, Int, Str, F64, Int) = each(
    ("2025-07-14", 100, "2026-10-01", 0.101389, 41),
    ("2026-01-03", 20, "2027-01-05", 0.521429, 207),
  )

  with_batch(since, () => {
    add_repairs(1, repairs, day)
    expect rates() == [0.3, rate] and get_recommendation(1).int_at("packs") == packs
  })
}

test "a large new batch's quiet weeks don't erase the first year's rate" {
  with_one_part("2027-01-09", () => {
    ok(change_part(1, `{"history_from":"2026-01-10"}`))
    add_phones(1, 100, since: "2025-01-10", until: "2028-12-31")
    add_phones(1, 2000, since: "2026-12-21", until: "2028-12-31")
    add_repairs(1, 50, "2026-06-01")
    ok(put_terms(1, deadline: "2027-01-20", delivery_on: "2027-01-09", pack_size: 10))
    expect rates() == [0.212056, 0.5] and get_recommendation(1).int_at("packs") == 154
  })
}

// ## An order that comes in mid-month

fn february(advice: Reply) -> List<Text> {
  columns = ["demand", "arrived", "used", "shortage", "left"]
  expect advice.text_at("projection.months.1.month") == "2027-02"
  columns.map(column => advice.json_at("projection.months.1.{column}"))
}

test "an order that comes on the second serves the rest of its month" {
  with_hundred_phones(repairs: 100, () => {
    added(buy(1, 8, "2027-01-09"))
    ok(assume(1, `{"max_risk_percent":5}`))
    ok(put_terms(1, deadline: "2027-01-20", delivery_on: "2027-02-01", pack_size: 1))
    expect get_recommendation(1).int_at("packs") == 90

    ok(put_terms(1, deadline: "2027-01-20", delivery_on: "2027-02-02", pack_size: 1))
    advice = get_recommendation(1)
    expect advice.json_at("packs") == "90"
    expect february(advice) == ["7.672", "90.000", "7.672", "0.000", "84.026"]
    expect runs_out(get_risk(1, packs: 105), 30.4) and is_too_few(get_risk(1, packs: 105), 12.1)
    expect advice.int_at("safe_order.packs") >= 110
  })
}

test "the days before a delivery have only the other spares, and their shortage costs no phone" {
  with_hundred_phones(repairs: 100, () => {
    added(buy(1, 8, "2027-01-09"))
    ok(put_terms(1, deadline: "2027-01-20", delivery_on: "2027-02-15", pack_size: 1))
    advice = get_recommendation(1)
    expect advice.json_at("packs") == "null" and advice.text_at("first_shortage") == "2027-02"
    expect advice.int_at("projection.packs") == 88
    expect february(advice) == ["7.672", "88.000", "5.534", "2.138", "84.164"]
    expect runs_out(get_risk(1, packs: 105), 68.8) and is_too_few(get_risk(1, packs: 105), 8.4)

    ok(order_packs(1, 90))
    reply = get_warnings(1)
    expect reply.json_at("warnings.0.shortage") == "2.138"
    expect reply.json_at("warnings.0.unavoidable_shortage") == "2.138"
    expect reply.json_at("warnings.0.retirements") == "[]"
  })
}

test "an order that runs out in the month of its mid-month delivery costs no phone until the next" {
  with_hundred_phones(repairs: 100, () => {
    added(buy(1, 8, "2027-01-09"))
    ok(put_terms(1, deadline: "2027-01-20", delivery_on: "2027-02-15", pack_size: 1))
    ok(order_packs(1, 1))
    reply = get_warnings(1)
    expect reply.json_at("warnings.0.unavoidable_shortage") == "4.974"
    expect reply.text_at("warnings.0.retirements.0.retire_on") == "2027-02-28"

    ok(order_packs(1, 0))
    expect get_warnings(1).text_at("warnings.0.retirements.0.retire_on") == "2027-01-31"
  })
}

// ## Years of age with no repairs

test "one old phone doesn't make the others' rate look surer" {
  (since, chance) = each(("2026-07-01", 15.7), ("2022-07-01", 16.0))
  with_one_part("2027-01-09", () => {
    ok(change_part(1, `{"history_from":"2026-07-01"}`))
    ok(assume(1, `{"max_risk_percent":5}`))
    add_phones(1, 199, since: "2026-07-01", until: "2030-12-31")
    add_phones(1, 1, since, until: "2030-12-31")
    add_repairs(1, 10, "2026-10-01")
    ok(put_terms(1, deadline: "2027-01-20", delivery_on: "2027-01-09", pack_size: 25))
    expect get_recommendation(1).int_at("safe_order.packs") == 5
    expect is_too_few(get_risk(1, packs: 4), chance)
  })
}
