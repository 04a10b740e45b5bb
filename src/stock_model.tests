// Enters a part's records and assumptions in any order, and compares the service with a plain model
// that remembers only what was entered, and not when.
import json { Json }
import keys
import time { Date }
import server/scenarios { TestClient }
import ./access { Role }
import ./requests {
  add_handset, assume, change_part, correct_retirement, fit, get_recommendation, get_warnings,
  order_packs, put_terms, retire_on, salvage_from, state_use_by, take_delivery,
}
import ./samples { next_day, on }
import ./scene { added, conflict, manager, new_account, ok, test_keys }
import ./starts { with_catalog }

with scenarios
with Keys, keys.KeyChecks = test_keys()

// These days and lives make dates that tie, land in shorter months and fall on both sides of today.
table Day    | text: Str {
  leap_day   | "2024-02-29"
  long_ago   | "2025-08-31"
  february   | "2026-02-28"
  a_year_ago | "2026-03-01"
  august     | "2026-08-31"
  december   | "2026-12-31"
  today      | "2027-03-01"
}

table Life | months: Int? {
  short    | 6
  year     | 12
  long     | 18
  endless  | none
}

fn Day.date(self) -> Date { on(@text) }
fn Life.after(self, day: Date) -> Date? { day.plus_months(try @months) }

// Counts round the lots or the repairs that there are.
type Pick = Int where 0 <= it <= 5

// A bought lot's date is stated, as that long after its receipt, unless the life is endless.
type Arrival = bought(Day, Life) | delivered(Day, Life) | salvaged(Day, Day)

type Step =
  | assume(Life, Life)
  | receive(Arrival)
  | state_use_by(Role, Pick, Day)
  | correct_retirement(Role, Pick, Day)
  | write_off(Pick)
  | fit(Pick, Day)
  | remove_repair(Pick)

type Steps = List<Step> where it.size <= 24

data Lot {
  donor: Int? = none,
  ages_from: Date,
  received_on: Date,
  stated: Date? = none,
  remaining: Int,
}

data Repair { id: Int, lot: Int, day: Date }

// A lot's id is one more than its place in `lots`.
data Model {
  shelf_life: Life = :endless,
  salvage_life: Life = :endless,
  lots: List<Lot> = [],
  repairs: List<Repair> = [],
  is_delivered: Bool = false,
}

fn Model.use_by(self, at: Int) -> Date? {
  lot = @lots[at]
  if lot.stated is some(stated) { return stated }
  life = if lot.donor is not none and @salvage_life != :endless {
    @salvage_life
  } else {
    @shelf_life
  }

  var last_day = try life.after(lot.ages_from)
  for repair in @repairs {
    if repair.lot == at and repair.day > last_day { last_day = repair.day }
  }

  last_day
}

data Lives { shelf_life_months: Int?, salvage_life_months: Int? }
Lives is Json { writes_null = true }

fn Model.part_body(self, name: Str) -> Text {
  lives = Lives { shelf_life_months: @shelf_life.months, salvage_life_months: @salvage_life.months }
  json.object().text("name", name).put("assumptions", lives).finish()
}

data NewLot is Json { quantity: Int, received_on: Date, use_by: Date? }

fn Model.receive(edit self, arrival: Arrival) {
  match arrival {
    :bought(day, life) | :delivered(day, life) => {
      is_last_order = arrival is :delivered(_, _) and not @is_delivered
      new = NewLot { quantity: 3, received_on: day.date(), use_by: life.after(day.date()) }
      route = if is_last_order { "last-order/delivery" } else { "lots" }
      added(manager().post("/parts/1/{route}", json.encode(new)))
      @is_delivered = @is_delivered or is_last_order
      @lots.push(Lot {
        ages_from: day.date(),
        received_on: day.date(),
        stated: new.use_by,
        remaining: 3,
      })
    }
    :salvaged(one_day, another) => {
      (retired_on, day) = (min(one_day.date(), another.date()), max(one_day.date(), another.date()))
      donor = add_handset("D{@lots.size}", since: "2024-01-01").int_at("id")
      added(retire_on(donor, "{retired_on}"))
      added(salvage_from(donor, 1, "{day}"))
      @lots.push(Lot { donor, ages_from: retired_on, received_on: day, remaining: 1 })
    }
  }
}

fn Model.fit(edit self, at: Int, day: Date) {
  reply = fit(1, 1, at + 1, "{day}")
  if day < @lots[at].received_on {
    expect conflict(reply) == "not_received"
  } else if @use_by(at) is some(last_day) and day > last_day {
    expect conflict(reply) == "expired"
  } else if @lots[at].remaining == 0 {
    expect conflict(reply) == "out_of_stock"
  } else {
    @repairs.push(Repair { id: reply.int_at("id"), lot: at, day })
    @lots[at].remaining -= 1
  }
}

fn Model.state_use_by(edit self, caller: TestClient, role: Role, at: Int, day: Date) {
  reply = state_use_by(at + 1, "{day}", caller)
  if role == :technician and day > (@use_by(at) else day) {
    expect reply.status() == 403
  } else if @repairs.any(repair => repair.lot == at and repair.day > day) {
    expect reply.status() == 409
  } else {
    expect reply.status() == 200
    @lots[at].stated = day
  }
}

fn Model.correct_retirement(edit self, caller: TestClient, role: Role, at: Int, day: Date) {
  donor = @lots[at].donor else panic("the lot was salvaged")
  var corrected = copy self
  corrected.lots[at].ages_from = day
  keeps_longer = @use_by(at) is some(was) and corrected.use_by(at) is some(now) and now > was

  reply = correct_retirement(donor, "{day}", caller)
  if day > @lots[at].received_on {
    expect conflict(reply) == "salvaged_earlier"
  } else if role == :technician and keeps_longer {
    expect reply.status() == 403
  } else {
    expect reply.status() == 200
    @lots[at].ages_from = day
  }

  expect caller.get("/handsets/{donor}").text_at("retired_on") == "{@lots[at].ages_from}"
}

// Takes the step on part 1 of the service too.
fn Model.apply(edit self, step: Step, technician: TestClient) {
  match step {
    :assume(shelf_life, salvage_life) => {
      @shelf_life = shelf_life
      @salvage_life = salvage_life
      ok(change_part(1, @part_body("screen")))
    }
    :receive(arrival) => @receive(arrival)
    :state_use_by(role, pick, day) => {
      caller = if role == :manager { manager() } else { technician }
      @state_use_by(caller, role, pick % @lots.size, day.date())
    }
    :correct_retirement(role, pick, day) => {
      caller = if role == :manager { manager() } else { technician }
      salvaged = List.filled_by(@lots.size, at => at).filter(at => @lots[at].donor is not none)
      @correct_retirement(caller, role, salvaged[pick % salvaged.size], day.date())
    }
    :write_off(pick) => {
      at = pick % @lots.size
      reply = manager().post("/lots/{at + 1}/write-offs", `{"quantity":1}`)
      expect reply.status() == if @lots[at].remaining > 0 { 200 } else { 409 }
      if @lots[at].remaining > 0 { @lots[at].remaining -= 1 }
    }
    :fit(pick, day) => @fit(pick % @lots.size, day.date())
    :remove_repair(pick) => if not @repairs.is_empty() {
      repair = @repairs.remove(pick % @repairs.size)
      expect manager().delete("/repairs/{repair.id}").status() == 204
      @lots[repair.lot].remaining += 1
    }
  }
}

data ListedLot is Json { id: Int, use_by: Date?, remaining: Int }
data ListedRepair is Json { id: Int, lot_id: Int, fitted_on: Date }

fn listed_lots(query: Str) -> List<ListedLot> {
  json.decode<List<ListedLot>>(manager().get("/parts/1/lots{query}").json_at("items"))
}

fn Model.check_lots(self) {
  lots = List.filled_by(@lots.size, at => ListedLot {
    id: at + 1,
    use_by: @use_by(at),
    remaining: @lots[at].remaining,
  })

  today = Day.today.date()
  expect listed_lots("") == lots
  expect listed_lots("?usable=true")
    == lots.filter(lot => lot.remaining > 0 and (lot.use_by else today) >= today)
}

fn Model.check_repairs(self) {
  repairs = @repairs.map(repair => ListedRepair {
    id: repair.id,
    lot_id: repair.lot + 1,
    fitted_on: repair.day,
  })

  expect json.decode<List<ListedRepair>>(manager().get("/repairs?handset_id=1").json_at("items"))
    == repairs
}

fn check_no_lot_lasts_longer(before: [ListedLot]) {
  after = listed_lots("")
  for at, lot in before {
    if lot.use_by is some(was) { expect after[at].use_by is some(now) and now <= was }
  }
}

// Gives the part some history, and an order that's small enough to be warned of.
fn begin_last_order(part_id: Int) {
  for _ in 0..4 { added(fit(2, part_id, none)) }
  ok(put_terms(part_id, deadline: "2027-03-15", delivery_on: "2027-03-01", pack_size: 1))
  ok(order_packs(part_id, 1))
}

// Adds a part that has had the assumptions from the start, and has the model's dates stated.
fn Model.add_twin(self) -> Int {
  twin = manager().post("/models/1/parts", @part_body("twin")).int_at("id")
  begin_last_order(twin)
  if @is_delivered {
    // What arrived is among the lots below.
    lot_id = take_delivery(twin, 1).int_at("id")
    expect manager().post("/lots/{lot_id}/write-offs", `{"quantity":1}`).status() == 200
  }

  for at, lot in @lots {
    if lot.remaining == 0 { continue }
    new = NewLot { quantity: lot.remaining, received_on: lot.received_on, use_by: @use_by(at) }
    added(manager().post("/parts/{twin}/lots", json.encode(new)))
  }

  for repair in @repairs { added(fit(1, twin, none, "{repair.day}")) }
  twin
}

// The part's projection, its recommendation or the reason for none, and any warning.
fn advice(part_id: Int) -> List<Text> {
  reply = get_recommendation(part_id)
  var said: List<Text> = [
    manager().get("/parts/{part_id}/projection").json_at("months"),
    if reply.status() == 200 { reply.body } else { conflict(reply) },
  ]
  warnings = json.parse(get_warnings(1).body)
  for warning in warnings.at("warnings").items() {
    if warning.at("part_id").int() != part_id { continue }
    for field in ["first_shortage", "shortage", "retirements"] {
      said.push(warning.at(field).json())
    }
  }

  said
}

test "the stock and the advice go by what was entered, and not by its order" (
  bought_on: Day,
  retired_on: Day,
  steps: Steps,
) {
  with_catalog(() => {
    added(add_handset("A", since: "2024-01-01"))
    added(add_handset("B"))
    begin_last_order(1)
    var model = Model {}
    model.receive(:bought(bought_on, :endless))
    model.receive(:salvaged(retired_on, :august))
    technician = new_account("ann")
    for step in steps {
      before = listed_lots("")
      model.apply(step, technician)
      model.check_lots()
      model.check_repairs()

      // Nothing that a technician may do makes a spare keep longer.
      if step is not (:assume(_, _)
          | :state_use_by(:manager, _, _)
          | :correct_retirement(:manager, _, _)) {
        check_no_lot_lasts_longer(before)
      }
    }

    twin = model.add_twin()
    expect advice(1) == advice(twin)

    // However a lot came by its date, that's the latest that a technician can give it.
    for at in 0..model.lots.size {
      day = model.use_by(at) else Day.today.date()
      for tried in [next_day(day), day] { model.state_use_by(technician, :technician, at, tried) }
    }

    model.check_lots()
  })
}
