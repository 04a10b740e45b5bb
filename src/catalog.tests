import json
import keys
import sql
import tasks
import unicode
import server/db { Schema }
import server/scenarios { Reply }
import server/test_db
import ./database
import ./main
import ./requests { add_handset, fit, retire_on, salvage_from, set_limit }
import ./scene { added, bad_field, conflict, manager, new_account, test_keys, with_server }
import ./starts { with_catalog, with_open_order }

with scenarios
with Keys, keys.KeyChecks = test_keys()

test "a model lists its own parts, and names aren't repeated" {
  with_catalog(() => {
    expect manager().get("/models").int_at("items.size") == 2
    expect manager().get("/models/1/parts").int_at("items.size") == 2
    expect manager().get("/models/9/parts").status() == 404
    expect conflict(manager().post("/models", `{"name":"Finch"}`)) == "name_taken"
    expect conflict(manager().post("/models/1/parts", `{"name":"screen"}`)) == "name_taken"
    expect conflict(manager().patch("/parts/2", `{"name":"screen"}`)) == "name_taken"
  })
}

test "changing one assumption keeps the others" {
  with_catalog(() => {
    expect manager().patch("/parts/2", `{"assumptions":{"salvage_percent":40}}`).status() == 200
    part = manager().get("/parts/2")
    expect part.int_at("assumptions.salvage_percent") == 40
    expect part.int_at("assumptions.shelf_life_months") == 12

    too_many = manager().patch("/parts/2", `{"assumptions":{"salvage_percent":101}}`)
    expect bad_field(too_many) == "assumptions.salvage_percent"
    expect bad_field(manager().patch("/parts/2", `{"history_from":"2027-03-02"}`)) == "history_from"
  })
}

// ## The limit on risk

fn limit_of(part: Reply) -> Text { part.json_at("assumptions.max_risk_percent") }

test "a manager sets a limit of 1 to 50, or none" {
  with_catalog(() => {
    expect limit_of(manager().get("/parts/2")) == "null"
    for limit in ["1", "50", "null", "5"] {
      expect limit_of(set_limit(2, limit)) == limit
      expect limit_of(manager().get("/parts/2")) == limit
    }

    for limit in ["0", "51", "2.5"] {
      expect bad_field(set_limit(2, limit)) == "assumptions.max_risk_percent"
    }

    technician = new_account("tess")
    for limit in ["5", "0", "null"] { expect set_limit(2, limit, technician).status() == 403 }

    part = manager().patch("/parts/2", `{"assumptions":{"salvage_percent":40}}`)
    expect limit_of(part) == "5" and part.int_at("assumptions.shelf_life_months") == 12

    added(manager().post("/models/1/parts", `{"name":"lens","assumptions":{"max_risk_percent":7}}`))
    expect limit_of(manager().get("/parts/4")) == "7"
  })
}

const old_part: Sql = """
  insert into model (name) values ('Finch 4');
  insert into part (model_id, name, salvage_percent, margin_percent) values (1, 'battery', 30, 15)
  """

test "a part that was saved earlier has no limit" {
  test_db.run(main.main, database.Migrations.steps[..22], inserts: [old_part], () => {
    part = manager().get("/parts/1")
    expect limit_of(part) == "null" and part.int_at("assumptions.margin_percent") == 15
    expect limit_of(set_limit(1, "5")) == "5"
  })
}

// ## Names that differ only in how they're typed

fn named(name: Str) -> Text { json.object().text("name", name).finish() }
fn add_named(path: Str, name: Str) -> Reply { manager().post(path, named(name)) }
fn rename(part_id: Int, name: Str) -> Reply { manager().patch("/parts/{part_id}", named(name)) }

fn names_at(path: Str) -> List<Text> {
  json.parse(manager().get(path).body).at("items").items().map(item => item.at("name").text())
}

test "a name is taken whatever its case or spacing, and is shown as it was typed" {
  with_open_order(_ => {
    for name in ["Écran", "back glass"] { added(add_named("/models/1/parts", name)) }
    for name in ["Battery", " battery ", "écran", "back  glass"] {
      expect conflict(add_named("/models/1/parts", name)) == "name_taken"
    }

    expect conflict(rename(2, "BATTERY")) == "name_taken"
    expect rename(1, "Battery").text_at("name") == "Battery"
    expect names_at("/models/1/parts") == ["Battery", "Écran", "back glass"]

    expect conflict(add_named("/models", "finch 4 ")) == "name_taken"
    other = add_named("/models", "Finch 5").int_at("id")
    added(add_named("/models/{other}/parts", "battery"))
  })
}

// As they were saved when names were compared exactly.
const old_pairs: Sql = """
  insert into model (name) values ('Finch 4'), ('finch 4');
  insert into part (model_id, name, salvage_percent, margin_percent)
  values (1, 'battery', 0, 0), (1, 'Battery', 0, 0)
  """

test "pairs of names that were saved earlier stay, and keep working" {
  test_db.run(main.main, database.Migrations.steps[..21], inserts: [old_pairs], () => {
    expect names_at("/models") == ["Finch 4", "finch 4"]
    expect names_at("/models/1/parts") == ["battery", "Battery"]

    added(add_handset("A"))
    for at, name in ["battery", "Battery"] {
      part = manager().patch("/parts/{at + 1}", `{"assumptions":{"shelf_life_months":18}}`)
      expect part.int_at("assumptions.shelf_life_months") == 18
      added(fit(1, at + 1, none))

      // A client may send a part back whole, with the name that it already has.
      expect rename(at + 1, name).status() == 200
    }

    expect conflict(add_named("/models/1/parts", "BATTERY")) == "name_taken"
    expect conflict(add_named("/models", "FINCH 4")) == "name_taken"
    expect conflict(rename(2, "BATTERY")) == "name_taken"
    expect rename(2, "old battery").status() == 200
    expect conflict(rename(2, "Battery")) == "name_taken"
  })
}

// Each is a name of its own, so an accent, or a space between words, still counts.
table Thing  | lower: Str      | upper: Str {
  back_glass | "back glass"    | "BACK GLASS"
  backglass  | "backglass"     | "BACKGLASS"
  screen     | "écran tactile" | "ÉCRAN TACTILE"
  unaccented | "ecran tactile" | "ECRAN TACTILE"
  bumper     | "stoß leiste"   | "STOSS LEISTE"
  greek      | "πίσω φακός"    | "ΠΊΣΩ ΦΑΚΌΣ"
}

table Gap  | text: Str {
  single   | " "
  repeated | "   "
  tab      | "\t"
  no_break | "\u{a0} "
}

data Typed {
  thing: Thing,
  is_upper: Bool,
  has_loose_accents: Bool,
  before: Gap?,
  between: Gap,
  after: Gap?,
}

fn Typed.text(self) -> Text {
  cased = if @is_upper { @thing.upper } else { @thing.lower }
  letters = if @has_loose_accents { unicode.nfd(cased) } else { copy cased }
  "{@before?.text else ""}{letters.replace(" ", @between.text)}{@after?.text else ""}"
}

type Pick = Int where 0 <= it <= 5
type Naming = add_model(Typed) | add_part(Typed) | rename_part(Pick, Typed)
type Namings = List<Naming> where it.size <= 16

// Adds it to `saved` too, unless that already has the same thing.
fn try_adding(path: Str, edit saved: List<Typed>, name: Typed) {
  reply = add_named(path, name.text())
  if saved.any(other => other.thing == name.thing) {
    expect conflict(reply) == "name_taken"
  } else {
    added(reply)
    saved.push(name)
  }
}

test "a handset yields each thing once, however its model's parts are named and renamed" (
  first_model: Typed,
  first_part: Typed,
  namings: Namings,
) {
  with_server(() => {
    var models = List<Typed>(), parts = List<Typed>()
    try_adding("/models", edit models, first_model)
    try_adding("/models/1/parts", edit parts, first_part)
    for naming in namings {
      match naming {
        :add_model(name) => try_adding("/models", edit models, name)
        :add_part(name) => try_adding("/models/1/parts", edit parts, name)
        :rename_part(pick, name) => {
          at = pick % parts.size
          reply = rename(manager().get("/models/1/parts").int_at("items.{at}.id"), name.text())
          if name.thing != parts[at].thing and parts.any(other => other.thing == name.thing) {
            expect conflict(reply) == "name_taken"
          } else {
            expect reply.status() == 200
            parts[at] = name
          }
        }
      }
    }

    expect names_at("/models") == models.map(name => name.text())
    expect names_at("/models/1/parts") == parts.map(name => name.text())

    added(add_handset("A"))
    added(retire_on(1, "2027-03-01"))
    var yielded = Set<Thing>()
    for at, part in json.parse(manager().get("/models/1/parts").body).at("items").items() {
      added(salvage_from(1, part.at("id").int()))
      expect yielded.add(parts[at].thing)
    }
  })
}

test "when several managers claim a name at once, only one gets it" {
  is_typed_alike = each(false, true)
  spellings = ["back glass", "Back Glass", "BACK  GLASS", " back glass"].map(
    name => if is_typed_alike { "back glass" } else { name }
  )
  with_catalog(() => {
    models = tasks.map(spellings, name => add_named("/models", name))
    parts = tasks.map_index(4, turn => {
      if turn < 2 {
        rename(turn + 1, spellings[turn])
      } else {
        add_named("/models/1/parts", spellings[turn])
      }
    })

    for replies in [models, parts] {
      refusals = replies.filter(reply => reply.status() >= 300).map(reply => conflict(reply))
      expect refusals == ["name_taken", "name_taken", "name_taken"]
    }
  })
}
