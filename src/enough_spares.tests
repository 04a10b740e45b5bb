// Ordinary records that could lead a manager to buy too few spares. Each expected percentage is the
// true chance.
import json
import keys
import server/scenarios { Reply }
import ./samples { on }
import ./scene { add_phones, add_repairs, added, manager, set_today, test_keys, with_server }

with scenarios
with Keys, keys.KeyChecks = test_keys()

// It's 2027-01-09, and model 1 has part 1.
fn with_part(scene: fn()) {
  with_server(() => {
    set_today(on("2027-01-09"))
    added(manager().post("/models", `{"name":"Finch"}`))
    added(manager().post("/models/1/parts", `{"name":"battery"}`))
    scene()
  })
}

fn offer(pack_size: Int, delivery_on: Str = "2027-01-09", deadline: Str = "2027-01-20") {
  terms = json.object().text("deadline", deadline).text("delivery_on", delivery_on)
  body = terms.int("pack_size", pack_size).finish()
  expect manager().put("/parts/1/last-order", body).status() == 200
}

fn start_history(day: Str) {
  expect manager().patch("/parts/1", json.object().text("history_from", day).finish()).status()
    == 200
}

fn recommended() -> Reply { manager().get("/parts/1/recommendation") }

// ## A year of age that has hardly begun

fn rates() -> List<F64> {
  years = json.parse(manager().get("/parts/1/failure-rates").body).at("rates").items()
  years.map(year => year.at("repairs_per_handset_year").float())
}

// Two thousand phones had 600 repairs in their first year.
fn with_batch(since: Str, scene: fn()) {
  with_part(() => {
    add_phones(1, 2000, since, until: "2028-12-31")
    add_repairs(1, 600)
    offer(10)
    scene()
  })
}

test "a quiet week after a large batch's birthday hardly lowers its order" {
  (since, expected, packs): (Str, List<F64>, Int) = each(
    ("2026-01-03", [0.3, 0.288334], 115),
    ("2026-01-09", [0.3, 0.298334], 119),
    ("2026-01-10", [0.3], 119),
  )

  with_batch(since, () => {
    expect rates() == expected and recommended().int_at("packs") == packs
  })
}

test "a fall stands by itself after 180 days, and a rise doesn't wait for that" {
  (since, repairs, day, rate, packs): (Str, Int, Str, F64, Int) = each(
    ("2025-07-14", 100, "2026-10-01", 0.101389, 41),
    ("2026-01-03", 20, "2027-01-05", 0.521429, 207),
  )

  with_batch(since, () => {
    add_repairs(1, repairs, day)
    expect rates() == [0.3, rate] and recommended().int_at("packs") == packs
  })
}

test "a large new batch's quiet weeks don't erase the first year's rate" {
  with_part(() => {
    start_history("2026-01-10")
    add_phones(1, 100, since: "2025-01-10", until: "2028-12-31")
    add_phones(1, 2000, since: "2026-12-21", until: "2028-12-31")
    add_repairs(1, 50)
    offer(10)
    expect rates() == [0.212056, 0.5] and recommended().int_at("packs") == 154
  })
}
