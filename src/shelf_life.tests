// How a lot's use-by date follows its part's assumptions, in every route that goes by it.
import json
import keys
import sql
import tasks
import server/db { Schema }
import server/scenarios
import server/test_db
import ./database
import ./main
import ./requests {
  add_handset, assume, buy, fit, get_recommendation, get_warnings, order_packs, put_terms,
  retire_on, salvage_from, state_use_by,
}
import ./scene { added, conflict, manager, new_account, ok, test_keys }
import ./starts { with_catalog, with_open_order }

with scenarios
with Keys, keys.KeyChecks = test_keys()

// Part 1 has no assumptions yet.
fn with_handset(scene: fn()) {
  with_catalog(() => {
    added(add_handset("A", since: "2026-01-09", until: "2027-12-31"))
    scene()
  })
}

fn set_shelf_life(months: Int?) {
  life = months.map(count => "{count}") else "null"
  ok(assume(1, `{"shelf_life_months":` + life + "}"))
}

fn use_by_dates(part_id: Int = 1) -> List<Text> {
  lots = json.parse(manager().get("/parts/{part_id}/lots").body)
  lots.at("items").items().map(lot => lot.at("use_by").opt_text() else "null")
}

fn record_four_repairs() {
  for month in ["03", "06", "09", "12"] { added(fit(1, 1, none, "2026-{month}-01")) }
}

test "dead batteries don't count, whenever their shelf life was entered" {
  first_life: Int? = each(none, some(18), some(60))
  with_handset(() => {
    set_shelf_life(first_life)
    added(buy(1, 50, "2024-04-13"))
    record_four_repairs()
    set_shelf_life(18)
    ok(put_terms(1, deadline: "2027-03-01", delivery_on: "2027-03-01", pack_size: 5))

    expect get_recommendation(1).int_at("packs") == 1
    expect use_by_dates() == ["2025-10-13"]
    expect manager().get("/parts/1/lots?usable=true").int_at("items.size") == 0
    expect conflict(fit(1, 1, 1)) == "expired"
  })
}

test "a stated date never moves, and the rest follow as the shelf life is cut, raised or cleared" {
  with_handset(() => {
    set_shelf_life(24)
    added(buy(1, 5, "2026-08-31"))
    added(buy(1, 5, "2026-08-31", use_by: "2028-08-31"))
    added(buy(1, 5, "2026-08-31"))
    ok(state_use_by(3, "2027-09-15"))

    set_shelf_life(6)
    expect use_by_dates() == ["2027-02-28", "2028-08-31", "2027-09-15"]
    set_shelf_life(36)
    expect use_by_dates() == ["2029-08-31", "2028-08-31", "2027-09-15"]
    set_shelf_life(none)
    expect use_by_dates() == ["null", "2028-08-31", "2027-09-15"]
  })
}

test "correcting a lot to the date that it already has states that date" {
  with_handset(() => {
    set_shelf_life(24)
    expect state_use_by(1, "2028-08-31").status() == 404
    expect buy(1, 5, "2026-08-31").text_at("use_by") == "2028-08-31"
    ok(state_use_by(1, "2028-08-31"))
    set_shelf_life(6)
    expect use_by_dates() == ["2028-08-31"]
  })
}

test "only a manager can give a lot a later date, whether the one it has is stated or assumed" {
  with_open_order(_ => {
    ann = new_account("ann")
    added(buy(1, 50, "2024-04-13", use_by: "2025-10-13"))
    for day in ["2199-01-01", "2025-10-14"] { expect state_use_by(1, day, ann).status() == 403 }
    expect use_by_dates() == ["2025-10-13"]
    expect get_recommendation(1).int_at("packs") == 1
    for day in ["2025-10-13", "2025-09-01"] { ok(state_use_by(1, day, ann)) }
    ok(state_use_by(1, "2028-01-01"))

    for _ in 0..2 { added(buy(1, 5, "2026-08-31")) }
    ok(state_use_by(2, "2030-01-01", ann))
    set_shelf_life(6)
    expect state_use_by(3, "2027-03-01", ann).status() == 403
    expect use_by_dates() == ["2028-01-01", "2030-01-01", "2027-02-28"]
    expect state_use_by(4, "2027-03-01", ann).status() == 404
  })
}

test "a technician's correction can't undo an earlier date that a manager gives at the same time" {
  turns = each([0, 1], [1, 0])
  with_handset(() => {
    ann = new_account("ann")
    added(buy(1, 5, "2026-08-31"))
    replies = tasks.map(turns, turn => {
      if turn == 0 { state_use_by(1, "2026-12-31") } else { state_use_by(1, "2030-01-01", ann) }
    })

    ok(replies[turns[0]])
    expect use_by_dates() == ["2026-12-31"]
  })
}

test "salvage ages from the retirement, by the salvage life or else the shelf life" {
  with_handset(() => {
    added(add_handset("B"))
    added(retire_on(2, "2026-06-10"))
    added(salvage_from(2, 1, "2026-09-01"))
    set_shelf_life(18)
    expect use_by_dates() == ["2027-12-10"]
    ok(assume(1, `{"salvage_life_months":6}`))
    expect use_by_dates() == ["2026-12-10"]
    set_shelf_life(24)
    expect use_by_dates() == ["2026-12-10"]
  })
}

fn remaining() -> Int { manager().get("/parts/1/lots").int_at("items.0.remaining") }

test "a late fitting stands, and dates its lot until it's deleted" {
  with_handset(() => {
    added(buy(1, 10, "2024-04-13"))
    repair = fit(1, 1, 1, "2026-03-01").body
    set_shelf_life(18)
    expect manager().get("/repairs").json_at("items") == "[{repair}]"
    expect remaining() == 9 and use_by_dates() == ["2026-03-01"]
    expect conflict(fit(1, 1, 1, "2026-03-02")) == "expired"

    expect manager().delete("/repairs/1").status() == 204
    expect remaining() == 10 and use_by_dates() == ["2025-10-13"]
  })
}

test "a repair that races a shorter shelf life either stands or is refused" {
  with_handset(() => {
    added(buy(1, 10, "2024-04-13"))
    replies = tasks.map_index(2, turn => {
      if turn == 0 { return fit(1, 1, 1, "2026-03-01") }
      assume(1, `{"shelf_life_months":18}`)
    })

    expect replies[1].status() == 200
    was_fitted = replies[0].status() == 201
    expect was_fitted or conflict(replies[0]) == "expired"
    expect remaining() == if was_fitted { 9 } else { 10 }
    expect use_by_dates() == [if was_fitted { "2026-03-01" } else { "2025-10-13" }]
  })
}

test "a shelf life that's entered after the last order's delivery brings a warning" {
  with_handset(() => {
    record_four_repairs()
    ok(put_terms(1, deadline: "2026-12-31", delivery_on: "2026-12-31", pack_size: 5))
    ok(order_packs(1, 2, ordered_on: "2026-12-01"))
    arrived = `{"quantity":10,"received_on":"2026-12-31"}`
    added(manager().post("/parts/1/last-order/delivery", arrived))
    expect get_warnings(1).int_at("warnings.size") == 0

    set_shelf_life(6)
    expect use_by_dates() == ["2027-06-30"]
    reply = get_warnings(1)
    expect reply.text_at("warnings.0.first_shortage") == "2027-07"
    expect reply.json_at("warnings.0.retirements")
      == `[{"handset_id":1,"retire_on":"2027-06-30","instead_of":"2027-12-31"}]`
  })
}

// As they were saved when a lot was dated once, on receipt.
const old_rows: Sql = """
  insert into model (name) values ('Finch');
  insert into part
    (model_id, name, shelf_life_months, salvage_life_months, salvage_percent, margin_percent)
  values (1, 'battery', 18, null, 0, 0), (1, 'seal', 18, 6, 0, 0), (1, 'screen', null, null, 0, 0);
  insert into handset (model_id, serial, in_service_on, planned_retirement, retired_on)
  values (1, 'A', '2026-01-09', '2027-12-31', null),
    (1, 'B', '2026-01-09', '2027-12-31', '2026-06-10'),
    (1, 'C', '2026-01-09', '2027-12-31', '2026-08-31');
  with fitted as (
    insert into repair (handset_id, part_id, lot_id, fitted_on) values (1, 1, 4, '2026-03-01'))
  insert into lot (part_id, donor_id, received_on, use_by, quantity, remaining)
  values (1, null, '2024-04-13', null, 5, 5),
    (1, null, '2024-04-13', '2025-10-13', 5, 5),
    (1, null, '2024-04-13', '2029-04-13', 5, 5),
    (1, null, '2024-04-13', null, 5, 4),
    (1, 2, '2026-09-01', '2027-12-10', 1, 1),
    (2, 2, '2026-09-01', '2028-03-01', 1, 1),
    (2, 3, '2026-09-01', '2027-02-28', 1, 1),
    (3, null, '2024-04-13', '2025-10-13', 5, 5)
  """

test "after the upgrade, a lot follows the assumptions if it had no date, or just theirs" {
  test_db.run(main.main, database.Migrations.steps[..12], inserts: [old_rows], () => {
    expect use_by_dates() == ["2025-10-13", "2025-10-13", "2029-04-13", "2026-03-01", "2027-12-10"]
    set_shelf_life(12)
    expect use_by_dates() == ["2025-04-13", "2025-04-13", "2029-04-13", "2026-03-01", "2027-06-10"]

    ok(assume(2, `{"salvage_life_months":3}`))
    expect use_by_dates(2) == ["2028-03-01", "2026-11-30"]
    ok(assume(3, `{"shelf_life_months":12}`))
    expect use_by_dates(3) == ["2025-10-13"]
  })
}
