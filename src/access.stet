// Who is calling, and which rows they may reach. A statement takes each table from one of these
// functions, and those that allow a write ask for the caller who may make it.

import error
import json { Json }
import keys
import sql { Row }
import time { Date }
import server/auth
import server/db { Tx }
import server/http { MaybeStaff, SignedIn, Staff }
import server/row_ids { Id }
import server/tables

// ## Callers

// Anyone with an account. A manager can do all that a technician can.
pub type User = SignedIn<Text>
pub type Manager = Staff<Text>
pub type MaybeManager = MaybeStaff<Text>  // For a route where a manager may do more.

// In order of rank, since the library knows a role by its number.
pub type Role = technician | manager
pub Role is Json
pub Role is Row

// The first migration adds this account, which is a manager.
pub const admin_id = 1

data TokenOwner is Row { id: Int, role: Role }

// The admin's token is a setting. Every other is stored, as its hash.
pub fn sign_in(request: http.SignInRequest, admin_token: keys.Key) -> auth.SignIn<Text> {
  proof = auth.verify_key("ADMIN_TOKEN", request.bearer(), admin_token) catch e {
    return auth.key_unavailable(e)
  }

  if proof is not none {
    return auth.by_proof_lookup(proof, _ => :found("{admin_id}", Int(Role.manager)))
  }

  auth.by_hash(request.bearer(), hash => {
    owner = Accounts.whole().find_by_token<TokenOwner>("token_hash", hash) else return :unknown
    :found("{owner.id}", Int(owner.role))
  })
}

// ## Tables
// They are all one company's, so roles differ in what they may change, and not in what they see.

pub type Writable<T> = sql.Writable<T, sql.Everyone>

pub type Accounts {}

Accounts is tables.OfMember {
  name = "account"
  member_column = "id"
}

pub fn accounts(manager: Manager) -> Writable<Accounts> { Accounts.whole().for_staff(manager) }

pub type Models {}
Models is tables.Shared { name = "model" }

pub Models is row_ids.Table {
  Key = Int
  fn column() -> row_ids.Column { Models.whole().ids_in("id") }
}

pub fn models() -> sql.Rows<Models> { Models.rows().read_only() }
pub fn models_to_change(_: Manager) -> Writable<Models> { Models.rows() }

pub type Parts {}

Parts is tables.Shared {
  name = "part"
  fixed = ["model_id"]
}

pub Parts is row_ids.Table {
  Key = Int
  fn column() -> row_ids.Column { Parts.whole().ids_in("id") }
}

pub fn parts() -> sql.Rows<Parts> { Parts.rows().read_only() }
pub fn parts_to_change(_: Manager) -> Writable<Parts> { Parts.rows() }

pub type Handsets {}

Handsets is tables.Shared {
  name = "handset"
  fixed = ["model_id", "serial", "in_service_on"]
}

pub Handsets is row_ids.Table {
  Key = Int
  fn column() -> row_ids.Column { Handsets.whole().ids_in("id") }
}

pub fn handsets() -> sql.Rows<Handsets> { Handsets.rows().read_only() }
pub fn handsets_to_change(_: Manager) -> Writable<Handsets> { Handsets.rows() }

// The one change to a handset that a technician may make.
pub fn mark_retired(_: User, edit tx: Tx, id: Id<Handsets>, day: Date) {
  tx.must_change("update {Handsets.rows()} set retired_on = {day} where id = {id}")
}

pub type Lots {}

Lots is tables.Shared {
  name = "lot"
  fixed = ["part_id", "donor_id", "quantity"]
}

pub Lots is row_ids.Table {
  Key = Int
  fn column() -> row_ids.Column { Lots.whole().ids_in("id") }
}

pub fn lots() -> sql.Rows<Lots> { Lots.rows().read_only() }
pub fn lots_to_change(_: User) -> Writable<Lots> { Lots.rows() }

// A later date could bring dead spares back into the stock, so only a manager may give one.
// The lot's dates before and after a change may each be stated or assumed.
pub fn check_redating(caller: MaybeManager, before: Date?, after: Date?) {
  // A technician is refused just when a spare would be good on a day by which it had expired.
  claim every day: Date {
    if succeeds and caller.staff is none and is_good(after, day) { is_good(before, day) }
  }

  claim if fails { caller.staff is none and before is not none }
  claim if fails and after is some(day) { not is_good(before, day) }

  last_day = before else return
  keeps_longer = after.map(day => day > last_day) else true
  if keeps_longer and caller.staff is none {
    fail error.forbidden("Only a manager may give a lot a later date.")
  }
}

spec fn is_good(use_by: Date?, day: Date) -> Bool { day <= (use_by else day) }

// `current` is the lot's date now.
pub fn state_use_by(caller: MaybeManager, edit tx: Tx, id: Id<Lots>, current: Date?, day: Date) {
  check_redating(caller, current, day)
  tx.must_change("update {Lots.rows()} set stated_use_by = {day} where id = {id}")
}

pub type Repairs {}
Repairs is tables.Shared { name = "repair" }

pub fn repairs() -> sql.Rows<Repairs> { Repairs.rows().read_only() }
pub fn repairs_to_change(_: User) -> Writable<Repairs> { Repairs.rows() }

pub type Orders {}

Orders is tables.Shared {
  name = "last_order"
  fixed = ["part_id"]
}

pub fn orders() -> sql.Rows<Orders> { Orders.rows().read_only() }
pub fn orders_to_change(_: Manager) -> Writable<Orders> { Orders.rows() }

// The one change to an order that a technician may make.
pub fn mark_delivered(_: User, edit tx: Tx, part_id: Id<Parts>, lot_id: Id<Lots>) {
  tx.must_change("update {Orders.rows()} set lot_id = {lot_id} where part_id = {part_id}")
}
