// Takes a last order through any steps, two at a time, and compares the service with a plain model.
import json
import keys
import tasks
import server/scenarios
import ./requests { fit, order_packs, take_delivery }
import ./scene { manager, ok, test_keys }
import ./starts { with_open_order }

with scenarios
with Keys, keys.KeyChecks = test_keys()

type Packs = Int where 0 <= it <= 2
type Step = order(Packs) | deliver | undo | fit | remove_repair | write_off | project
type Rounds = List<(Step, Step)> where it.size <= 12

// `remaining` is none while the order is awaited. `fitted` counts the repairs from its lot.
data Model { packs: Int, remaining: Int? = none, fitted: Int = 0 }

// No number of packs comes to this, so the lot can't be taken for the order.
const delivered = 3

// Gives the reply's status, or a conflict's code, or the spares that a projection counts.
fn Model.apply(edit self, step: Step) -> Text {
  match step {
    :order(packs) => {
      if @remaining is not none { return "already_delivered" }
      @packs = packs
      "200"
    }
    :deliver => {
      if @remaining is not none { return "already_delivered" }
      if @packs == 0 { return "not_ordered" }
      @remaining = delivered
      "201"
    }
    :undo => {
      if @remaining is none { return "not_delivered" }
      if @fitted > 0 { return "lot_in_use" }
      @remaining = none
      "204"
    }
    :fit | :write_off => {
      left = @remaining else return "404"
      if left == 0 { return "out_of_stock" }
      @remaining = left - 1
      if step is :write_off { return "200" }
      @fitted += 1
      "201"
    }
    :remove_repair => {
      if @fitted == 0 { return "404" }
      @fitted -= 1
      @remaining = @remaining.map(left => left + 1)
      "204"
    }
    :project => "{@spares_counted()} spares"
  }
}

fn Model.spares_counted(self) -> Int { @remaining else (5 * @packs) }

fn items(path: Str, field: Str) -> List<Int?> {
  json.parse(manager().get(path).body).at("items").items().map(item => item.at(field).opt_int())
}

fn spares_projected() -> F64 {
  months = json.parse(manager().get("/parts/1/projection").body).at("months").items()
  months.map(month => month.at("arrived").float()).sum()
}

// What the service has. An id that's 0 is of nothing.
data Seen { model: Model, lot_id: Int, repair_ids: List<Int> }

fn look() -> Seen {
  order = json.parse(manager().get("/parts/1/last-order").body)
  lot_id = order.at("lot_id").opt_int()
  expect items("/parts/1/lots", "id") == if lot_id is none { [] } else { [lot_id] }

  // The scene begins with four repairs from no lot.
  repair_ids = items("/repairs", "id")[4..].filter_map(id => id)
  model = Model {
    packs: order.at("packs").int(),
    remaining: items("/parts/1/lots", "remaining").first() else none,
    fitted: repair_ids.size,
  }

  expect spares_projected() == F64(model.spares_counted())
  Seen { model, lot_id: lot_id else 0, repair_ids }
}

fn send(steps: [Step], turn: Int, seen: Seen, today: Str) -> Text {
  // Two removals at once are of different repairs.
  repair_id = seen.repair_ids.get(steps[..turn].count(step => step is :remove_repair)) else 0
  reply = match steps[turn] {
    :order(packs) => order_packs(1, packs)
    :deliver => take_delivery(1, delivered)
    :undo => manager().delete("/parts/1/last-order/delivery")
    :fit => fit(1, 1, seen.lot_id, today)
    :remove_repair => manager().delete("/repairs/{repair_id}")
    :write_off => manager().post("/lots/{seen.lot_id}/write-offs", `{"quantity":1}`)
    :project => return "{spares_projected()} spares"
  }

  if reply.status() == 409 { reply.text_at("code") } else { "{reply.status()}" }
}

// The replies and the result have to be those of one step and then the other, in either order.
fn check_race(steps: [Step], today: Str) {
  before = look()
  replies = tasks.map_index(2, turn => send(steps, turn, before, today))
  outcomes = [[0, 1], [1, 0]].map(turns => {
    var model = before.model, said = List.filled(2, Text())
    for turn in turns { said[turn] = model.apply(steps[turn]) }
    (said, model)
  })

  expect outcomes.has((replies, look().model))
}

test "the last order is counted once, either as awaited or as its lot" (rounds: Rounds) {
  with_open_order(today => {
    ok(order_packs(1, 2))
    for (one, other) in rounds { check_race([one, other], today) }
  })
}

test "an undo may race any step, and the order is still counted once" {
  other = each(Step.order(1), :deliver, :undo, :fit, :write_off, :project)
  steps: [Step; 2] = if each(true, false) { [:undo, other] } else { [other, :undo] }
  with_open_order(today => {
    ok(order_packs(1, 2))
    expect take_delivery(1, delivered).status() == 201
    check_race(steps, today)
  })
}
