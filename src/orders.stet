// A discontinued part's last order: the supplier's terms, the packs ordered, and their delivery.
import error
import json { Json }
import sql { Row }
import time { Date }
import server/db { Tx }
import server/http { Created }
import server/row
import server/row_ids { Id }
import server/verbs { Verbs }
import ./access { Lots, Manager, Parts, User }
import ./catalog
import ./inputs { Day, Quantity }
import ./stock { Lot, NewLot }

pub fn add_routes(edit router: http.Router<Text>) {
  router.query("GET /parts/:id/last-order", show_order)
  router.change("PUT /parts/:id/last-order", set_terms)
  router.change("PUT /parts/:id/last-order/packs", place)
  router.change("POST /parts/:id/last-order/delivery", deliver)
  router.change("DELETE /parts/:id/last-order/delivery", undo_delivery)
}

pub type Packs = Int where 0 <= it <= 1_000_000

pub data LastOrder {
  part_id: Id<Parts>,
  deadline: Date,
  delivery_on: Date,
  pack_size: Quantity,
  packs: Packs?,      // None until the manager decides.
  lot_id: Id<Lots>?,  // None until it's delivered.
}

pub LastOrder is Json { writes_null = true }
pub LastOrder is Row { keyed_by = ["part_id"] }

pub fn LastOrder.is_delivered(self) -> Bool { @lot_id is not none }

// Whether the order can still be placed or changed on that day.
pub fn LastOrder.is_open(self, day: Date) -> Bool { not @is_delivered() and day <= @deadline }

// Whether its packs have been decided, or it's too late to decide them.
pub fn LastOrder.is_settled(self, day: Date) -> Bool { @packs is not none or not @is_open(day) }

pub fn LastOrder.check_open(self, day: Date) {
  if @is_delivered() { fail already_delivered() }
  if not @is_open(day) {
    fail error.conflict("The supplier's deadline has passed.", code: "too_late")
  }
}

fn already_delivered() -> error.Error {
  error.conflict("The last order has been delivered.", code: "already_delivered")
}

pub fn find(edit tx: Tx, part_id: Id<Parts>) -> LastOrder? {
  tx.find<LastOrder>(access.orders(), part_id)
}

fn show_order(_: User, edit tx: Tx, id: Id<Parts>) -> LastOrder { error.found(find(edit tx, id)) }

data NewTerms is Json { deadline: Day, delivery_on: Day, pack_size: Quantity }

fn set_terms(manager: Manager, edit tx: Tx, id: Id<Parts>, terms: NewTerms) -> LastOrder {
  part = catalog.find_part(edit tx, id)
  if find(edit tx, id) is some(order) {
    if order.is_delivered() { fail already_delivered() }
    if (order.packs else 0) > 0 and terms.pack_size != order.pack_size {
      fail error.conflict("Packs of the old size are on order.", code: "already_ordered")
    }
  }

  row.required(tx.execute_one<LastOrder>("""
    insert into {access.orders_to_change(manager)} (part_id, deadline, delivery_on, pack_size)
    values ({part.id}, {terms.deadline}, {terms.delivery_on}, {terms.pack_size})
    on conflict (part_id) do update set deadline = excluded.deadline,
      delivery_on = excluded.delivery_on, pack_size = excluded.pack_size
    returning *
    """))
}

// `ordered_on` is for an order that was placed in time and recorded late.
data Placing is Json { packs: Packs, ordered_on: Day? = none }

fn place(manager: Manager, edit tx: Tx, id: Id<Parts>, placing: Placing) -> LastOrder {
  order = error.found(find(edit tx, id))
  order.check_open(inputs.past_day("ordered_on", placing.ordered_on))
  inputs.check(
    "packs",
    placing.packs * order.pack_size <= inputs.max_quantity,
    "is more than a lot can hold",
  )
  placed = LastOrder { ..order, packs: placing.packs }
  tx.save(access.orders_to_change(manager), order, placed)
  placed
}

// From here on, projections count what arrived in place of what was ordered.
fn deliver(user: User, edit tx: Tx, id: Id<Parts>, arrived: NewLot) -> Created<Lot> {
  order = error.found(find(edit tx, id))
  if order.is_delivered() { fail already_delivered() }
  if (order.packs else 0) == 0 {
    fail error.conflict("Nothing was ordered.", code: "not_ordered")
  }

  part = catalog.find_part(edit tx, id)
  lot = stock.receive(user, edit tx, part, arrived)
  access.mark_delivered(user, edit tx, id, lot.id)
  Created(lot)
}

// For one that was recorded by mistake. The order is awaited again, with its terms and packs.
fn undo_delivery(manager: Manager, edit tx: Tx, id: Id<Parts>) {
  order = error.found(find(edit tx, id))
  lot_id = order.lot_id
    else fail error.conflict("The last order hasn't been delivered.", code: "not_delivered")
  tx.save(access.orders_to_change(manager), order, LastOrder { ..order, lot_id: none })
  stock.remove_lot(manager, edit tx, lot_id)
}
