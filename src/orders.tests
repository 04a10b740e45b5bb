import keys
import tasks
import server/scenarios
import ./scene {
  bad_field, conflict, discontinue, let_days_pass, manager, order_packs, take_delivery, test_keys,
  with_catalog,
}

with scenarios
with Keys, keys.KeyChecks = test_keys()

test "an order can be placed and changed through the day of the deadline" {
  with_catalog(() => {
    expect order_packs(1, 3).status() == 404
    expect discontinue(1, 10).json_at("packs") == "null"
    expect bad_field(order_packs(1, 100_001)) == "packs"
    expect order_packs(1, 3).int_at("packs") == 3
    expect conflict(discontinue(1, 20)) == "already_ordered"

    let_days_pass(14)
    expect order_packs(1, 4).int_at("packs") == 4
    let_days_pass(1)
    expect conflict(order_packs(1, 5)) == "too_late"
    expect discontinue(1, 10, delivery_on: "2027-05-01").int_at("packs") == 4
    late = manager().put("/parts/1/last-order/packs", `{"packs":5,"ordered_on":"2027-03-15"}`)
    expect late.int_at("packs") == 5
  })
}

test "an order is delivered once, even if two people record it at once" {
  with_catalog(() => {
    _ = discontinue(2, 10)
    expect conflict(take_delivery(2, 30)) == "not_ordered"
    _ = order_packs(2, 3)
    expect tasks.map_index(2, _ => take_delivery(2, 29).status()).sorted() == [201, 409]
    lots = manager().get("/parts/2/lots")
    expect lots.int_at("items.size") == 1 and lots.int_at("items.0.remaining") == 29
    expect manager().get("/parts/2/last-order").int_at("lot_id") == lots.int_at("items.0.id")
    expect conflict(order_packs(2, 4)) == "already_delivered"
    expect conflict(discontinue(2, 10)) == "already_delivered"
  })
}
