import keys
import tasks
import server/scenarios
import ./requests {
  add_handset, assume, buy, fit, repair_body, retire_on, salvage_from, state_use_by,
}
import ./scene {
  added, bad_field, conflict, database_refuses, manager, ok, refuses_fitting, test_keys,
}
import ./starts { with_catalog }

with scenarios
with Keys, keys.KeyChecks = test_keys()

// Lot 1 has two batteries, which are good from 2026-02-01 through 2027-02-01.
fn with_batteries(scene: fn()) {
  with_catalog(() => {
    added(add_handset("A", since: "2026-01-01"))
    added(buy(2, 2, "2026-02-01"))
    scene()
  })
}

fn batteries_left() -> Int { manager().get("/parts/2/lots").int_at("items.0.remaining") }

test "a spare is fitted only while it's good" {
  with_batteries(() => {
    expect conflict(fit(1, 2, 1, "2026-01-31")) == "not_received"
    expect conflict(fit(1, 2, 1, "2027-02-02")) == "expired"
    expect conflict(fit(1, 1, 1, "2027-02-01")) == "wrong_part"
    added(fit(1, 2, 1, "2027-02-01"))
    expect batteries_left() == 1
    expect state_use_by(1, "2027-01-31").status() == 409
  })
}

test "a handset is repaired only while it's in service" {
  with_batteries(() => {
    expect conflict(fit(1, 1, none, "2025-12-31")) == "not_in_service"
    expect conflict(fit(1, 3, none)) == "wrong_model"
    expect bad_field(manager().post("/handsets/1/repairs", `{"part_id":1}`)) == "lot_id"
    added(fit(1, 1, none, "2026-06-01"))
    expect retire_on(1, "2026-05-31").status() == 409
    added(retire_on(1, "2026-06-01"))
    expect conflict(fit(1, 1, none, "2026-06-02")) == "not_in_service"
  })
}

test "removing a repair puts its spare back, once" {
  with_batteries(() => {
    added(fit(1, 2, 1, "2026-06-01"))
    expect tasks.map_index(2, _ => manager().delete("/repairs/1").status()).sorted() == [204, 404]
    expect batteries_left() == 2
  })
}

test "three repairs at once can't share two spares" {
  with_batteries(() => {
    expect tasks.map_index(3, _ => fit(1, 2, 1, "2026-06-01").status()).sorted() == [201, 201, 409]
    expect batteries_left() == 0
  })
}

test "a retry doesn't use a second spare, even if a reply is lost" {
  with_batteries(() => {
    (client, body) =
      (manager().with_header("idempotency-key", "k"), repair_body(2, 1, "2026-06-01"))
    _ = simulate(only: [:lost_reply], () => client.post("/handsets/1/repairs", body))
    added(client.post("/handsets/1/repairs", body))
    expect manager().get("/repairs?handset_id=1&part_id=2").int_at("items.size") == 1
    expect batteries_left() == 1
  })
}

test "the database refuses stock that doesn't add up" {
  with_batteries(() => {
    expect database_refuses("update lot set remaining = 1")
    expect not database_refuses("update lot set remaining = 1, written_off = 1")
    expect database_refuses(
      "insert into repair (handset_id, part_id, lot_id, fitted_on) values (1, 2, 1, '2026-06-01')"
    )

    added(fit(1, 2, 1, "2026-06-01"))
    expect database_refuses("delete from repair")
  })
}

test "the database refuses an expired spare by itself, whether its date is stated or assumed" {
  with_batteries(() => {
    expect refuses_fitting(1, "2027-02-02") and not refuses_fitting(1, "2027-02-01")

    added(add_handset("B"))
    added(retire_on(2, "2026-06-10"))
    added(salvage_from(2, 2, "2026-07-01"))
    expect refuses_fitting(2, "2026-09-11") and not refuses_fitting(2, "2026-09-10")

    added(buy(2, 1, "2026-02-01"))
    ok(state_use_by(3, "2027-02-10"))
    expect refuses_fitting(3, "2027-02-11") and not refuses_fitting(3, "2027-02-10")

    // This leaves lot 1 with the date of its fitting.
    ok(assume(2, `{"shelf_life_months":6}`))
    expect refuses_fitting(1, "2027-02-02") and not refuses_fitting(1, "2027-02-01")
  })
}

test "the database doesn't let a repair be edited into one with an expired spare" {
  with_batteries(() => {
    added(fit(1, 2, 1, "2027-02-01"))
    expect database_refuses("update repair set fitted_on = '2027-02-02'")
    expect not database_refuses("update repair set fitted_on = '2027-01-31'")

    added(fit(1, 2, none, "2027-02-02"))
    expect database_refuses("""
      with taken as (update lot set remaining = 0) update repair set lot_id = 1 where id = 2
      """)
  })
}
