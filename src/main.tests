// These tests find every route by themselves, including any that's added later.
import json
import keys
import server/access_test { Customer }
import server/request_search
import server/scenarios { TestClient }
import server/test_db
import ./requests { add_handset, correct_retirement, repair_body }
import ./scene { added, new_account, test_keys, with_server }

with scenarios
with Keys, keys.KeyChecks = test_keys()

// Takes a part from its first repair to a last order that's too small. Another's has been
// delivered.
fn set_up_team(name: Str) -> Customer {
  (boss, technician) = (new_account("{name} boss", :manager), new_account(name))
  named = json.object().text("name", name).finish()
  model = boss.post("/models", named).int_at("id")
  part = boss.post("/models/{model}/parts", named).int_at("id")
  ids = List.filled_by(4, number => {
    add_handset("{name}{number}", "2027-01-01", until: "2028-01-31", model_id: model, caller: boss)
      .int_at("id")
  })

  (phone, donor, mistaken, forgotten) = (ids[0], ids[1], ids[2], ids[3])
  expect boss.delete("/handsets/{mistaken}").status() == 204

  moves = [phone, donor].map(id => `{"retire_on":"2027-12-31","handset_id":` + "{id}}")
  expect boss.patch("/retirement-plan", `{"retirements":[` + moves.join(",") + "]}").status() == 204
  kept = `{"retire_on":"2027-12-31","instead_of":"2027-12-31","handset_id":` + "{phone}}"
  expect boss.patch("/retirement-plan", `{"retirements":[` + kept + "]}").status() == 204

  expired = `{"quantity":2,"received_on":"2024-04-13","use_by":"2025-10-13"}`
  dead = technician.post("/parts/{part}/lots", expired).int_at("id")
  lot = technician.post("/parts/{part}/lots", `{"quantity":3}`).int_at("id")
  for _ in 0..2 {
    added(technician.post("/handsets/{phone}/repairs", repair_body(part, lot)))
  }

  added(technician.post("/handsets/{donor}/retirement", `{"retired_on":"2027-03-01"}`))
  wanted = json.object().int("part_id", part).finish()
  added(technician.post("/handsets/{donor}/salvage", wanted))

  // This phone's spare ends up expired, and any later retirement would make it keep longer.
  added(technician.post("/handsets/{forgotten}/retirement", "\{}"))
  salvaged = technician.post("/handsets/{forgotten}/salvage", wanted).int_at("id")
  expect boss.patch("/parts/{part}", `{"assumptions":{"salvage_life_months":1}}`).status() == 200
  expect correct_retirement(forgotten, "2027-01-15", technician).status() == 200

  delivered = boss.post("/models/{model}/parts", `{"name":"delivered"}`).int_at("id")
  terms = `{"deadline":"2027-03-15","delivery_on":"2027-04-01","pack_size":2}`
  for id in [part, delivered] {
    expect boss.put("/parts/{id}/last-order", terms).status() == 200
    expect boss.put("/parts/{id}/last-order/packs", `{"packs":1}`).status() == 200
  }

  delivery = "/parts/{delivered}/last-order/delivery"
  added(technician.post(delivery, `{"quantity":3}`))
  expect boss.delete(delivery).status() == 204
  added(technician.post(delivery, `{"quantity":2}`))

  for list in ["/repairs", "/parts/{part}/lots"] {
    _ = boss.get("{list}?after={boss.get("{list}?limit=1").text_at("next")}")
  }

  Customer {
    people: [boss, technician],
    refused: [(technician, "DELETE /parts/:id/last-order/delivery")],
    never_changes: [
      ([technician], "select id, role, token_hash::text from account"),
      ([technician], "select * from model"),
      ([technician], "select * from part"),
      ([technician], "select id, planned_retirement from handset"),
      ([technician], "select part_id, deadline, delivery_on, pack_size, packs from last_order"),
      ([technician], "select id from lot where id = {dead} and stated_use_by <= '2025-10-13'"),
      (
        [technician],
        """
          select lot.id from lot join handset on handset.id = lot.donor_id
          where lot.id = {salvaged} and coalesce(stated_use_by, retired_on + 31) <= '2027-02-15'
          """,
      ),
    ],
  }
}

test "no route lets a technician change the plan, the assumptions or the order, or revive a lot" {
  set_time_limit(5m)
  access_test.run(with_server, set_up_team, [:shared("/*")], read_rows: test_db.rows)
}

test "no sequence of requests breaks a rule or gets a 500" (seed: request_search.Seed) {
  set_time_limit(5m)
  request_search.run(with_server, seed, set_up_team)
}
