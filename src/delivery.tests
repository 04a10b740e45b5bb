// The advice for an order that comes in mid-month. Each expected percentage is the true chance.
import keys
import server/scenarios { Reply }
import ./requests {
  assume, buy, get_recommendation, get_risk, get_warnings, order_packs, put_terms,
}
import ./scene { added, is_too_few, ok, runs_out, test_keys }
import ./starts { with_hundred_phones }

with scenarios
with Keys, keys.KeyChecks = test_keys()

fn february(advice: Reply) -> List<Text> {
  fields = ["demand", "arrived", "used", "shortage", "left"]
  expect advice.text_at("projection.months.1.month") == "2027-02"
  fields.map(field => advice.json_at("projection.months.1.{field}"))
}

test "an order that comes on the second serves the rest of its month" {
  with_hundred_phones(repairs: 100, () => {
    added(buy(1, 8, "2027-01-09"))
    ok(assume(1, `{"max_risk_percent":5}`))
    ok(put_terms(1, deadline: "2027-01-20", delivery_on: "2027-02-01", pack_size: 1))
    expect get_recommendation(1).int_at("packs") == 90

    ok(put_terms(1, deadline: "2027-01-20", delivery_on: "2027-02-02", pack_size: 1))
    advice = get_recommendation(1)
    expect advice.json_at("packs") == "90"
    expect february(advice) == ["7.672", "90.000", "7.672", "0.000", "84.026"]
    expect runs_out(get_risk(1, packs: 105), 30.4) and is_too_few(get_risk(1, packs: 105), 12.1)
    expect advice.int_at("safe_order.packs") >= 110
  })
}

test "the days before a delivery have only the other spares, and their shortage costs no phone" {
  with_hundred_phones(repairs: 100, () => {
    added(buy(1, 8, "2027-01-09"))
    ok(put_terms(1, deadline: "2027-01-20", delivery_on: "2027-02-15", pack_size: 1))
    advice = get_recommendation(1)
    expect advice.json_at("packs") == "null" and advice.text_at("first_shortage") == "2027-02"
    expect advice.int_at("projection.packs") == 88
    expect february(advice) == ["7.672", "88.000", "5.534", "2.138", "84.164"]
    expect runs_out(get_risk(1, packs: 105), 68.8) and is_too_few(get_risk(1, packs: 105), 8.4)

    ok(order_packs(1, 90))
    reply = get_warnings(1)
    expect reply.json_at("warnings.0.shortage") == "2.138"
    expect reply.json_at("warnings.0.unavoidable_shortage") == "2.138"
    expect reply.json_at("warnings.0.retirements") == "[]"
  })
}

test "an order that runs out in the month of its mid-month delivery costs no phone until the next" {
  with_hundred_phones(repairs: 100, () => {
    added(buy(1, 8, "2027-01-09"))
    ok(put_terms(1, deadline: "2027-01-20", delivery_on: "2027-02-15", pack_size: 1))
    ok(order_packs(1, 1))
    reply = get_warnings(1)
    expect reply.json_at("warnings.0.unavoidable_shortage") == "4.974"
    expect reply.text_at("warnings.0.retirements.0.retire_on") == "2027-02-28"

    ok(order_packs(1, 0))
    expect get_warnings(1).text_at("warnings.0.retirements.0.retire_on") == "2027-01-31"
  })
}
