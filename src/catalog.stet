// Phone models and their parts. A handset has one of each of its model's parts.
import error
import format { Flat }
import json { Json }
import sql { Row }
import unicode
import server/db { Page, Tx }
import server/http { Created }
import server/row
import server/row_ids { Id }
import server/verbs { Verbs }
import ./access { Manager, Models, Parts, User }
import ./assumptions { Assumptions }
import ./inputs { Day, Name, Paging }

pub fn add_routes(edit router: http.Router<Text>) {
  router.read("GET /models", list_models)
  router.change("POST /models", add_model)
  router.query("GET /models/:id/parts", list_parts)
  router.change("POST /models/:id/parts", add_part)
  router.query("GET /parts/:id", show_part)
  router.change("PATCH /parts/:id", change_part)
}

// Two names are the same if they differ only in case or spacing. This isn't left to the database,
// since what its `lower` does to an accented letter depends on its locale.
fn name_key(name: Str) -> Text { unicode.name_key(unicode.words(name).join(" ")) }

fn is_taken(name: Str, others: [Text]) -> Bool {
  key = name_key(name)
  others.any(other => name_key(other) == key)
}

pub data Model is Json, Row { id: Id<Models>, name: Text }
data NewModel is Json { name: Name }

pub fn find_model(edit tx: Tx, id: Id<Models>) -> Model {
  error.found(tx.find<Model>(access.models(), id))
}

fn list_models(_: User, paging: Paging) -> Page<Model> {
  db.page<Model>(access.models(), "id", paging.page())
}

fn add_model(manager: Manager, edit tx: Tx, new: NewModel) -> Created<Model> {
  if is_taken(new.name, tx.all<Text>("select name from {access.models()}")) {
    fail error.conflict("A model has that name.", code: "name_taken")
  }

  Created(row.required(tx.execute_one<Model>("""
    insert into {access.models_to_change(manager)} (name) values ({new.name}) returning *
    """)))
}

// Repairs of the part have been recorded since `history_from`, or with none, from the start.
pub data PartDetails {
  name: Name,
  history_from: Day? = none,
  assumptions: Assumptions = Assumptions {},
}

pub PartDetails is Json { writes_null = true }
pub PartDetails is Row

pub data Part is Json, Row { id: Id<Parts>, model_id: Id<Models>, details: Flat<PartDetails> }

pub fn Part.name(self) -> Text { @details.value.name }
pub fn Part.history_from(self) -> Day? { @details.value.history_from }
pub fn Part.assumptions(self) -> Assumptions { @details.value.assumptions }

pub fn find_part(edit tx: Tx, id: Id<Parts>) -> Part {
  error.found(tx.find<Part>(access.parts(), id))
}

fn show_part(_: User, edit tx: Tx, id: Id<Parts>) -> Part { find_part(edit tx, id) }

fn list_parts(_: User, edit tx: Tx, id: Id<Models>, paging: Paging) -> Page<Part> {
  model = find_model(edit tx, id)
  tx.page<Part>(access.parts().where("model_id = {model.id}"), "id", paging.page())
}

// A handset yields each part once, so a part that got in under two spellings could be taken twice.
fn check_part_name(edit tx: Tx, model_id: Id<Models>, name: Str, except: Id<Parts>? = none) {
  others = tx.all<Text>("""
    select name from {access.parts()} where model_id = {model_id} and id is distinct from {except}
    """)
  if is_taken(name, others) {
    fail error.conflict("The model has a part of that name.", code: "name_taken")
  }
}

fn add_part(manager: Manager, edit tx: Tx, id: Id<Models>, new: PartDetails) -> Created<Part> {
  model = find_model(edit tx, id)
  _ = inputs.past_day("history_from", new.history_from)
  check_part_name(edit tx, model.id, new.name)
  Assumptions {
    shelf_life_months,
    salvage_life_months,
    salvage_percent,
    margin_percent,
    max_risk_percent,
  } = new.assumptions

  Created(row.required(tx.execute_one<Part>("""
    insert into {access.parts_to_change(manager)} (model_id, name, history_from,
      shelf_life_months, salvage_life_months, salvage_percent, margin_percent, max_risk_percent)
    values ({model.id}, {new.name}, {new.history_from},
      {shelf_life_months}, {salvage_life_months}, {salvage_percent}, {margin_percent},
      {max_risk_percent})
    returning *
    """)))
}

fn change_part(
  manager: Manager,
  edit tx: Tx,
  id: Id<Parts>,
  patch: http.Patch<PartDetails>,
) -> Part {
  part = find_part(edit tx, id)
  details = patch.applied_to(part.details.value)
  _ = inputs.past_day("history_from", details.history_from)

  // Only a new name is checked, since an earlier build may have saved two that are the same.
  if details.name != part.name() {
    check_part_name(edit tx, part.model_id, details.name, except: id)
  }

  changed = Part { id, model_id: part.model_id, details: Flat(details) }
  tx.save(access.parts_to_change(manager), part, changed)
  changed
}
