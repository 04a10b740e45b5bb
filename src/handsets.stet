// The fleet: which handsets there are, when each is meant to retire, and when it did.
import error
import json { Json }
import sql { Row }
import time { Date }
import server/db { Page, Tx }
import server/http { Created }
import server/row_ids { Id }
import server/verbs { Verbs }
import ./access { Handsets, Manager, MaybeManager, Models, Parts, User }
import ./catalog { Part }
import ./inputs { Day, Paging }
import ./stock

pub fn add_routes(edit router: http.Router<Text>) {
  router.read("GET /handsets", list_handsets)
  router.change("POST /handsets", add_handset)
  router.query("GET /handsets/:id", show_handset)
  router.change("DELETE /handsets/:id", remove_handset)
  router.change("POST /handsets/:id/retirement", retire)
  router.change("PATCH /handsets/:id/retirement", correct_retirement)
  router.change("DELETE /handsets/:id/retirement", return_to_service)

  // There's room for a warning's advice about 100,000 phones.
  router.with(http.Options { max_body: 10_000_000, cpu: 10s }, group => {
    group.change("PATCH /retirement-plan", change_plan)
  })
}

// This bounds the length of a projection.
const max_plan_years = 20

// A handset is in service on both `in_service_on` and `retired_on`.
pub data Handset {
  id: Id<Handsets>,
  model_id: Id<Models>,
  serial: Text,
  in_service_on: Date,
  planned_retirement: Date,
  retired_on: Date?,
}

pub Handset is Json { writes_null = true }
pub Handset is Row

pub fn Handset.was_in_service(self, day: Date) -> Bool {
  @in_service_on <= day <= (@retired_on else day)
}

pub fn find(edit tx: Tx, id: Id<Handsets>) -> Handset {
  error.found(tx.find<Handset>(access.handsets(), id))
}

// Fails unless the handset has such a part.
pub fn find_with_part(edit tx: Tx, id: Id<Handsets>, part_id: Id<Parts>) -> (Handset, Part) {
  handset = find(edit tx, id)
  part = catalog.find_part(edit tx, part_id)
  if part.model_id != handset.model_id {
    fail error.conflict("That part belongs to another model.", code: "wrong_model")
  }

  (handset, part)
}

fn show_handset(_: User, edit tx: Tx, id: Id<Handsets>) -> Handset { find(edit tx, id) }

// It's stored in capitals. A phone that got in under two spellings could yield its parts twice.
type Serial = Text
  where 1 <= it.size <= 64 and it.bytes.all(byte => byte.is_letter() or byte.is_digit()),
    "must have 1 to 64 letters and digits"

data Filter is http.Query {
  model_id: Int? = none,
  serial: Serial? = none,
  retired: Bool? = none,
  overdue: Bool? = none,
}

fn list_handsets(_: User, filter: Filter, paging: Paging) -> Page<Handset> {
  var rows = access.handsets()
  if filter.model_id is some(model_id) { rows = rows.where("model_id = {model_id}") }
  if filter.serial is some(serial) { rows = rows.where("serial = {serial.upper_ascii()}") }
  if filter.retired is some(retired) { rows = rows.where("(retired_on is not null) = {retired}") }
  if filter.overdue is some(overdue) {
    rows = rows.where("(retired_on is null and planned_retirement < {inputs.today()}) = {overdue}")
  }

  db.page<Handset>(rows, "id", paging.page())
}

data NewHandset is Json {
  model_id: Id<Models>,
  serial: Serial,
  in_service_on: Day,
  planned_retirement: Day,
}

fn add_handset(manager: Manager, edit tx: Tx, new: NewHandset) -> Created<Handset> {
  model = catalog.find_model(edit tx, new.model_id)
  in_service_on = inputs.past_day("in_service_on", new.in_service_on)
  check_plan("planned_retirement", in_service_on, new.planned_retirement)
  added = tx.execute_one<Handset>("""
    insert into {access.handsets_to_change(manager)}
      (model_id, serial, in_service_on, planned_retirement)
    values ({model.id}, {new.serial.upper_ascii()}, {in_service_on}, {new.planned_retirement})
    on conflict (serial) do nothing returning *
    """)
  Created(added else fail error.conflict("A handset has that serial.", code: "serial_taken"))
}

fn check_plan(field: Str, in_service_on: Date, retire_on: Date) {
  inputs.check(field, retire_on >= in_service_on, "can't be before the handset entered service")
  inputs.check(field, retire_on.year <= inputs.today().year + max_plan_years, "is too far ahead")
}

// For one that was entered by mistake. Foreign keys refuse this once anything refers to it.
fn remove_handset(manager: Manager, edit tx: Tx, id: Id<Handsets>) {
  tx.must_change("delete from {access.handsets_to_change(manager)} where id = {id}")
}

data NewRetirement is Json { retired_on: Day? = none }

fn retire(user: User, edit tx: Tx, id: Id<Handsets>, new: NewRetirement) -> Created<Handset> {
  handset = find(edit tx, id)
  if handset.retired_on is not none { fail already_retired() }
  day = handset.retirement_day(new.retired_on)
  access.mark_retired(user, edit tx, id, day)
  Created(Handset { ..handset, retired_on: day })
}

// The database also refuses a day that's before one of the handset's repairs.
fn Handset.retirement_day(self, given: Day?) -> Date {
  day = inputs.past_day("retired_on", given)
  inputs.check("retired_on", day >= @in_service_on, "can't be before the handset entered service")
  day
}

data CorrectedRetirement is Json { retired_on: Day }

fn correct_retirement(
  caller: MaybeManager,
  edit tx: Tx,
  id: Id<Handsets>,
  new: CorrectedRetirement,
) -> Handset {
  handset = find(edit tx, id)
  if handset.retired_on is none {
    fail error.conflict("The handset hasn't been retired.", code: "not_retired")
  }

  day = handset.retirement_day(new.retired_on)
  salvage = stock.salvaged_from(edit tx, id)
  if salvage.any(lot => lot.received_on < day) {
    fail error.conflict("A part was salvaged before that day.", code: "salvaged_earlier")
  }

  access.mark_retired(caller.caller, edit tx, id, day)

  // Salvage ages from that day, so its dates may have moved. A refusal rolls the change back.
  for lot in salvage {
    access.check_redating(caller, lot.use_by, stock.find_lot(edit tx, lot.id).use_by)
  }

  Handset { ..handset, retired_on: day }
}

fn already_retired() -> error.Error {
  error.conflict("The handset has already been retired.", code: "already_retired")
}

// The database refuses this once a part has been salvaged from the handset.
fn return_to_service(manager: Manager, edit tx: Tx, id: Id<Handsets>) {
  tx.must_change(
    "update {access.handsets_to_change(manager)} set retired_on = null where id = {id}"
  )
}

// With `instead_of`, the change is refused unless that's still the handset's date in the plan.
data PlannedRetirement { handset_id: Int, retire_on: Day, instead_of: Day? = none }
data PlanChanges is Json { retirements: List<PlannedRetirement> }

// Makes all of the changes or none.
fn change_plan(manager: Manager, edit tx: Tx, changes: PlanChanges) {
  ids = changes.retirements.map(change => change.handset_id)
  inputs.check("retirements", Set.of(ids).size == ids.size, "can't name a handset twice")
  found = tx.all<Handset>("select * from {access.handsets()} where id = any({ids})")
  by_id = Map.of(found, handset => (handset.id.value, handset))
  for change in changes.retirements {
    handset = by_id.get(change.handset_id) else fail error.not_found()
    if handset.retired_on is not none { fail already_retired() }
    check_plan("retire_on", handset.in_service_on, change.retire_on)
    if change.instead_of is some(expected) and expected != handset.planned_retirement {
      fail error.conflict("Handset {change.handset_id} has another date now.", code: "plan_changed")
    }
  }

  for day, group in changes.retirements.group_by(change => change.retire_on) {
    tx.execute("""
      update {access.handsets_to_change(manager)} set planned_retirement = {day}
      where id = any({group.map(change => change.handset_id)})
      """)
  }
}
