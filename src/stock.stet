// The spares on the shelf. A lot is some spares of one part that came in together.
import error
import json { Json }
import sql { Row }
import time { Date }
import server/db { Page, Tx }
import server/http { Created }
import server/row
import server/row_ids { Id }
import server/verbs { Verbs }
import ./access { Handsets, Lots, Parts, User }
import ./catalog { Part }
import ./forecast
import ./handsets
import ./inputs { Day, Paging, Quantity }

pub fn add_routes(edit router: http.Router<Text>) {
  router.query("GET /parts/:id/lots", list_lots)
  router.change("POST /parts/:id/lots", add_lot)
  router.change("POST /handsets/:id/salvage", salvage)
  router.change("POST /lots/:id/write-offs", write_off)
  router.change("PUT /lots/:id/use-by", correct_use_by)
}

pub data Lot {
  id: Id<Lots>,
  part_id: Id<Parts>,
  donor_id: Id<Handsets>?,  // The handset that it was salvaged from, if it was.
  received_on: Date,
  use_by: Date?,
  quantity: Int,
  written_off: Int,
  remaining: Int,
}

pub Lot is Json { writes_null = true }
pub Lot is Row

pub fn find_lot(edit tx: Tx, id: Id<Lots>) -> Lot { error.found(tx.find<Lot>(access.lots(), id)) }

data Filter is http.Query { usable: Bool? = none }

fn list_lots(_: User, edit tx: Tx, id: Id<Parts>, filter: Filter, paging: Paging) -> Page<Lot> {
  part = catalog.find_part(edit tx, id)
  var rows = access.lots().where("part_id = {part.id}")
  if filter.usable is some(usable) {
    rows =
      rows.where("(remaining > 0 and (use_by is null or use_by >= {inputs.today()})) = {usable}")
  }

  tx.page<Lot>(rows, "id", paging.page())
}

pub data NewLot is Json { quantity: Quantity, received_on: Day? = none, use_by: Day? = none }

fn add_lot(user: User, edit tx: Tx, id: Id<Parts>, new: NewLot) -> Created<Lot> {
  part = catalog.find_part(edit tx, id)
  Created(receive(user, edit tx, part, new))
}

pub fn receive(user: User, edit tx: Tx, part: Part, new: NewLot) -> Lot {
  received_on = inputs.past_day("received_on", new.received_on)
  use_by = new.use_by else forecast.use_by(received_on, part.assumptions().shelf_life_months)
  row.required(tx.execute_one<Lot>("""
    insert into {access.lots_to_change(user)} (part_id, received_on, use_by, quantity, remaining)
    values ({part.id}, {received_on}, {use_by}, {new.quantity}, {new.quantity})
    returning *
    """))
}

data NewSalvage is Json { part_id: Id<Parts>, salvaged_on: Day? = none }

fn salvage(user: User, edit tx: Tx, id: Id<Handsets>, new: NewSalvage) -> Created<Lot> {
  (donor, part) = handsets.find_with_part(edit tx, id, new.part_id)
  day = inputs.past_day("salvaged_on", new.salvaged_on)
  not_retired = error.conflict("The handset hadn't been retired by that day.", code: "not_retired")
  retired_on = donor.retired_on else fail not_retired
  if day < retired_on { fail not_retired }

  // A battery ages in a drawer of retired phones just as it does on the shelf.
  use_by = forecast.use_by(retired_on, part.assumptions().salvage_life())
  added = tx.execute_one<Lot>("""
    insert into {access.lots_to_change(user)}
      (part_id, donor_id, received_on, use_by, quantity, remaining)
    values ({part.id}, {donor.id}, {day}, {use_by}, 1, 1)
    on conflict (donor_id, part_id) do nothing returning *
    """)
  Created(
    added else fail error.conflict("That part has already been taken.", code: "already_salvaged")
  )
}

// Fails unless the lot had a good spare of this part on that day, and still has it.
pub fn take_spare(user: User, edit tx: Tx, id: Id<Lots>, part_id: Id<Parts>, day: Date) {
  lot = find_lot(edit tx, id)
  if lot.part_id != part_id {
    fail error.conflict("That lot is of another part.", code: "wrong_part")
  }

  if day < lot.received_on {
    fail error.conflict("The lot hadn't arrived by that day.", code: "not_received")
  }

  if lot.use_by is some(use_by) and day > use_by {
    fail error.conflict("The lot had expired by that day.", code: "expired")
  }

  if lot.remaining == 0 {
    fail error.conflict("The lot has none left.", code: "out_of_stock")
  }

  tx.save(access.lots_to_change(user), lot, Lot { ..lot, remaining: lot.remaining - 1 })
}

pub fn put_back_spare(user: User, edit tx: Tx, id: Id<Lots>) {
  lot = find_lot(edit tx, id)
  tx.save(access.lots_to_change(user), lot, Lot { ..lot, remaining: lot.remaining + 1 })
}

data WriteOff is Json { quantity: Quantity }

// For spares that are broken or lost, or were entered by mistake.
fn write_off(user: User, edit tx: Tx, id: Id<Lots>, lost: WriteOff) -> Lot {
  lot = find_lot(edit tx, id)
  if lost.quantity > lot.remaining {
    fail error.conflict("The lot has only {lot.remaining} left.", code: "out_of_stock")
  }

  changed = Lot {
    ..lot,
    written_off: lot.written_off + lost.quantity,
    remaining: lot.remaining - lost.quantity,
  }

  tx.save(access.lots_to_change(user), lot, changed)
  changed
}

data UseBy is Json { use_by: Day }

fn correct_use_by(user: User, edit tx: Tx, id: Id<Lots>, new: UseBy) -> Lot {
  lot = find_lot(edit tx, id)
  changed = Lot { ..lot, use_by: new.use_by }
  tx.save(access.lots_to_change(user), lot, changed)
  changed
}
