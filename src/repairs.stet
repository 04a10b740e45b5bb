// The parts that technicians have fitted. These use up the stock, and give the failure rates.
import error
import json { Json }
import sql { Row }
import time { Date }
import server/db { Page, Tx }
import server/http { Created }
import server/row
import server/row_ids { Id }
import server/verbs { Verbs }
import ./access { Handsets, Lots, Parts, User }
import ./handsets
import ./inputs { Day, Paging }
import ./stock

pub fn add_routes(edit router: http.Router<Text>) {
  router.read("GET /repairs", list_repairs)
  router.change("POST /handsets/:id/repairs", add_repair)
  router.change("DELETE /repairs/:id", remove_repair)
}

data Repair {
  id: Int,
  handset_id: Id<Handsets>,
  part_id: Id<Parts>,
  lot_id: Id<Lots>?,
  fitted_on: Date,
}

Repair is Json { writes_null = true }
Repair is Row

data Filter is http.Query { handset_id: Int? = none, part_id: Int? = none }

fn list_repairs(_: User, filter: Filter, paging: Paging) -> Page<Repair> {
  var rows = access.repairs()
  if filter.handset_id is some(id) { rows = rows.where("handset_id = {id}") }
  if filter.part_id is some(id) { rows = rows.where("part_id = {id}") }
  db.page<Repair>(rows, "id", paging.page())
}

// `lot_id` is null if the spare was never in the stock, as with old history. It has to be sent even
// then, because forgetting it would leave a fitted spare on the books.
data NewRepair is Json { part_id: Id<Parts>, lot_id: Id<Lots>??, fitted_on: Day? = none }

fn add_repair(user: User, edit tx: Tx, id: Id<Handsets>, new: NewRepair) -> Created<Repair> {
  lot_id = error.check_field("lot_id", new.lot_id, "is needed, though it may be null")
  day = inputs.past_day("fitted_on", new.fitted_on)
  (handset, part) = handsets.find_with_part(edit tx, id, new.part_id)
  if not handset.was_in_service(day) {
    fail error.conflict("The handset wasn't in service on that day.", code: "not_in_service")
  }

  if lot_id is some(source) { stock.take_spare(user, edit tx, source, part.id, day) }
  Created(row.required(tx.execute_one<Repair>("""
    insert into {access.repairs_to_change(user)} (handset_id, part_id, lot_id, fitted_on)
    values ({handset.id}, {part.id}, {lot_id}, {day})
    returning *
    """)))
}

// For a repair that was entered by mistake.
fn remove_repair(user: User, edit tx: Tx, id: Int) {
  repair = error.found(tx.find<Repair>(access.repairs(), id))
  tx.delete(access.repairs_to_change(user), repair)
  if repair.lot_id is some(source) { stock.put_back_spare(user, edit tx, source) }
}
