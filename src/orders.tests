import json
import keys
import tasks
import server/scenarios { Reply }
import ./requests {
  add_handset, buy, fit, get_recommendation, order_packs, put_terms, take_delivery,
}
import ./scene {
  added, bad_field, conflict, database_refuses, let_days_pass, manager, new_account, ok, test_keys,
}
import ./starts { with_catalog, with_open_order }

with scenarios
with Keys, keys.KeyChecks = test_keys()

test "an order can be placed and changed through the day of the deadline" {
  deadline = "2027-03-15"
  with_catalog(() => {
    expect order_packs(1, 3).status() == 404
    offered = put_terms(1, deadline, delivery_on: "2027-04-01", pack_size: 10)
    expect offered.json_at("packs") == "null"
    expect bad_field(order_packs(1, 100_001)) == "packs"
    expect order_packs(1, 3).int_at("packs") == 3
    repacked = put_terms(1, deadline, delivery_on: "2027-04-01", pack_size: 20)
    expect conflict(repacked) == "already_ordered"

    let_days_pass(14)
    expect order_packs(1, 4).int_at("packs") == 4
    let_days_pass(1)
    expect conflict(order_packs(1, 5)) == "too_late"
    expect put_terms(1, deadline, delivery_on: "2027-05-01", pack_size: 10).int_at("packs") == 4
    expect order_packs(1, 5, ordered_on: deadline).int_at("packs") == 5
  })
}

test "an order is delivered once, even if two people record it at once" {
  with_catalog(() => {
    ok(put_terms(2, deadline: "2027-03-15", delivery_on: "2027-04-01", pack_size: 10))
    expect conflict(take_delivery(2, 30)) == "not_ordered"
    ok(order_packs(2, 3))
    expect tasks.map_index(2, _ => take_delivery(2, 29).status()).sorted() == [201, 409]
    lots = manager().get("/parts/2/lots")
    expect lots.int_at("items.size") == 1 and lots.int_at("items.0.remaining") == 29
    expect manager().get("/parts/2/last-order").int_at("lot_id") == lots.int_at("items.0.id")
    expect conflict(order_packs(2, 4)) == "already_delivered"
    again = put_terms(2, deadline: "2027-03-15", delivery_on: "2027-04-01", pack_size: 10)
    expect conflict(again) == "already_delivered"
  })
}

// ## Undoing a delivery

const delivery: Str = "/parts/1/last-order/delivery"

fn undo() -> Reply { manager().delete(delivery) }

fn remaining_in_lots() -> List<Int> {
  json.parse(manager().get("/parts/1/lots").body)
    .at("items")
    .items()
    .map(lot => lot.at("remaining").int())
}

test "a manager can undo a mistaken delivery, and the order is then as it was" {
  with_open_order(_ => {
    ann = new_account("ann")
    awaited = order_packs(1, 2).body
    added(ann.post(delivery, `{"quantity":10}`))
    expect ann.post("/lots/1/write-offs", `{"quantity":3}`).status() == 200
    expect ann.delete(delivery).status() == 403
    expect undo().status() == 204

    expect remaining_in_lots().is_empty()
    order = manager().get("/parts/1/last-order")
    expect order.int_at("packs") == 2
      and order.json_at("lot_id") == "null"
      and order.body == awaited
    expect get_recommendation(1).int_at("packs") == 1
    expect conflict(undo()) == "not_delivered"

    ok(order_packs(1, 1))
    added(take_delivery(1, 5))
    expect remaining_in_lots() == [5]
  })
}

test "a delivery can't be undone while a repair has one of its spares" {
  with_open_order(today => {
    ok(order_packs(1, 2))
    added(take_delivery(1, 10))
    repair = fit(1, 1, 1, today).int_at("id")
    expect conflict(undo()) == "lot_in_use"
    expect remaining_in_lots() == [9]
    expect manager().delete("/repairs/{repair}").status() == 204
    expect undo().status() == 204
  })
}

test "an undo takes only the order's own lot, and doesn't extend the deadline" {
  with_catalog(() => {
    expect undo().status() == 404
    ok(put_terms(1, deadline: "2027-03-15", delivery_on: "2027-04-01", pack_size: 5))
    ok(order_packs(1, 2))
    added(add_handset("A"))
    added(buy(1, 3))
    added(fit(1, 1, 1))
    added(take_delivery(1, 10))

    let_days_pass(15)
    expect undo().status() == 204
    expect remaining_in_lots() == [2]
    expect conflict(order_packs(1, 1)) == "too_late"
    added(take_delivery(1, 10))
  })
}

test "the database doesn't let a delivered order be counted twice, or not at all" {
  with_catalog(() => {
    ok(put_terms(1, deadline: "2027-03-15", delivery_on: "2027-04-01", pack_size: 5))
    ok(order_packs(1, 2))
    added(take_delivery(1, 10))
    added(buy(1, 3))
    expect database_refuses("update last_order set lot_id = null")
    expect database_refuses("update last_order set lot_id = 2")
    expect database_refuses("delete from lot where id = 1")
    expect not database_refuses(
      "with awaited as (update last_order set lot_id = null) delete from lot where id = 1"
    )
  })
}
