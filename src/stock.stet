// The spares on the shelf. A lot is some spares of one part that came in together.
import error
import json { Json }
import sql { Row }
import time { Date }
import server/db { Page, Tx }
import server/http { Created }
import server/row
import server/row_ids { Id }
import server/verbs { Verbs }
import ./access { Handsets, Lots, Manager, MaybeManager, Parts, User }
import ./catalog { Part }
import ./handsets
import ./inputs { Day, Paging, Quantity }

pub fn add_routes(edit router: http.Router<Text>) {
  router.query("GET /parts/:id/lots", list_lots)
  router.change("POST /parts/:id/lots", add_lot)
  router.change("POST /handsets/:id/salvage", salvage)
  router.change("POST /lots/:id/write-offs", write_off)
  router.change("PUT /lots/:id/use-by", correct_use_by)
}

pub data Lot {
  id: Id<Lots>,
  part_id: Id<Parts>,
  donor_id: Id<Handsets>?,  // The handset that it was salvaged from, if it was.
  received_on: Date,
  use_by: Date?,
  quantity: Int,
  written_off: Int,
  remaining: Int,
}

pub Lot is Json { writes_null = true }
pub Lot is Row

// The lots, each with its use-by date. Only a stated date is stored, so no other can go stale.
// Salvage ages from its donor's retirement, since a battery ages in a drawer of retired phones just
// as it does on the shelf. Recorded repairs stand, so no assumed date comes before a fitting.
pub fn dated_lots() -> sql.Rows<Lot> {
  """
    select lot.id, lot.part_id, donor_id, received_on, quantity, written_off, remaining,
      case
        when stated_use_by is not null then stated_use_by
        when life.months is null then null
        else greatest(
          (coalesce(handset.retired_on, received_on) + life.months * interval '1 month')::date,
          (select max(fitted_on) from {access.repairs()} where repair.lot_id = lot.id))
      end as use_by
    from {access.lots()}
    join {access.parts()} on part.id = lot.part_id
    left join {access.handsets()} on handset.id = lot.donor_id
    cross join lateral (
      select case
        when lot.donor_id is null then part.shelf_life_months
        else coalesce(part.salvage_life_months, part.shelf_life_months)
      end as months) life
    """
}

pub fn find_lot(edit tx: Tx, id: Id<Lots>) -> Lot { error.found(tx.find<Lot>(dated_lots(), id)) }

pub fn salvaged_from(edit tx: Tx, donor_id: Id<Handsets>) -> List<Lot> {
  tx.all<Lot>("select * from {dated_lots()} where donor_id = {donor_id}")
}

data Filter is http.Query { usable: Bool? = none }

fn list_lots(_: User, edit tx: Tx, id: Id<Parts>, filter: Filter, paging: Paging) -> Page<Lot> {
  part = catalog.find_part(edit tx, id)
  var rows = dated_lots().where("part_id = {part.id}")
  if filter.usable is some(usable) {
    rows =
      rows.where("(remaining > 0 and (use_by is null or use_by >= {inputs.today()})) = {usable}")
  }

  tx.page<Lot>(rows, "id", paging.page())
}

pub data NewLot is Json { quantity: Quantity, received_on: Day? = none, use_by: Day? = none }

fn add_lot(user: User, edit tx: Tx, id: Id<Parts>, new: NewLot) -> Created<Lot> {
  part = catalog.find_part(edit tx, id)
  Created(receive(user, edit tx, part, new))
}

pub fn receive(user: User, edit tx: Tx, part: Part, new: NewLot) -> Lot {
  received_on = inputs.past_day("received_on", new.received_on)
  id = row.required(tx.execute_one<Id<Lots>>("""
    insert into {access.lots_to_change(user)}
      (part_id, received_on, stated_use_by, quantity, remaining)
    values ({part.id}, {received_on}, {new.use_by}, {new.quantity}, {new.quantity})
    returning id
    """))
  find_lot(edit tx, id)
}

// Its write-offs go with it. Fails while a recorded repair has one of its spares.
pub fn remove_lot(manager: Manager, edit tx: Tx, id: Id<Lots>) {
  if tx.one<Int>("select id from {access.repairs()} where lot_id = {id} limit 1") is not none {
    fail error.conflict("A repair has a spare from that lot.", code: "lot_in_use")
  }

  tx.must_change(
    "delete from {access.lots_to_change(http.caller_of_staff(manager))} where id = {id}"
  )
}

data NewSalvage is Json { part_id: Id<Parts>, salvaged_on: Day? = none }

fn salvage(user: User, edit tx: Tx, id: Id<Handsets>, new: NewSalvage) -> Created<Lot> {
  (donor, part) = handsets.find_with_part(edit tx, id, new.part_id)
  day = inputs.past_day("salvaged_on", new.salvaged_on)
  not_retired = error.conflict("The handset hadn't been retired by that day.", code: "not_retired")
  retired_on = donor.retired_on else fail not_retired
  if day < retired_on { fail not_retired }

  added = tx.execute_one<Id<Lots>>("""
    insert into {access.lots_to_change(user)} (part_id, donor_id, received_on, quantity, remaining)
    values ({part.id}, {donor.id}, {day}, 1, 1)
    on conflict (donor_id, part_id) do nothing returning id
    """)
  lot_id =
    added else fail error.conflict("That part has already been taken.", code: "already_salvaged")
  Created(find_lot(edit tx, lot_id))
}

// Fails unless the lot had a good spare of this part on that day, and still has it.
pub fn take_spare(user: User, edit tx: Tx, id: Id<Lots>, part_id: Id<Parts>, day: Date) {
  lot = find_lot(edit tx, id)
  if lot.part_id != part_id {
    fail error.conflict("That lot is of another part.", code: "wrong_part")
  }

  if day < lot.received_on {
    fail error.conflict("The lot hadn't arrived by that day.", code: "not_received")
  }

  if lot.use_by is some(use_by) and day > use_by {
    fail error.conflict("The lot had expired by that day.", code: "expired")
  }

  if lot.remaining == 0 {
    fail error.conflict("The lot has none left.", code: "out_of_stock")
  }

  tx.must_change(
    "update {access.lots_to_change(user)} set remaining = remaining - 1 where id = {id}"
  )
}

pub fn put_back_spare(user: User, edit tx: Tx, id: Id<Lots>) {
  tx.must_change(
    "update {access.lots_to_change(user)} set remaining = remaining + 1 where id = {id}"
  )
}

data WriteOff is Json { quantity: Quantity }

// For spares that are broken or lost, or were entered by mistake.
fn write_off(user: User, edit tx: Tx, id: Id<Lots>, lost: WriteOff) -> Lot {
  lot = find_lot(edit tx, id)
  if lost.quantity > lot.remaining {
    fail error.conflict("The lot has only {lot.remaining} left.", code: "out_of_stock")
  }

  tx.must_change("""
    update {access.lots_to_change(user)}
    set written_off = written_off + {lost.quantity}, remaining = remaining - {lost.quantity}
    where id = {id}
    """)
  find_lot(edit tx, id)
}

data UseBy is Json { use_by: Day }

fn correct_use_by(caller: MaybeManager, edit tx: Tx, id: Id<Lots>, new: UseBy) -> Lot {
  lot = find_lot(edit tx, id)
  access.state_use_by(caller, edit tx, id, lot.use_by, new.use_by)
  find_lot(edit tx, id)
}
