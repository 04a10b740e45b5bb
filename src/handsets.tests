import keys
import server/scenarios { Reply }
import ./requests { retire_on }
import ./samples { on }
import ./scene { added, bad_field, conflict, manager, new_account, test_keys }
import ./starts { with_catalog }

with scenarios
with Keys, keys.KeyChecks = test_keys()

test "a phone can't be entered twice, or with impossible dates" {
  with_catalog(() => {
    added(requests.add_handset("ab1"))
    expect conflict(requests.add_handset("AB1")) == "serial_taken"
    expect bad_field(requests.add_handset("AB-1")) == "serial"
    expect bad_field(requests.add_handset("B", since: "2027-03-02")) == "in_service_on"
    expect bad_field(requests.add_handset("B", since: "0026-03-02")) == "in_service_on"
    expect bad_field(requests.add_handset("B", "2026-03-02", until: "2026-03-01"))
      == "planned_retirement"
    expect bad_field(requests.add_handset("B", until: "2048-01-01")) == "planned_retirement"
    expect manager().get("/handsets?serial=aB1&model_id=1").int_at("items.size") == 1
    expect manager().delete("/handsets/1").status() == 204
    expect manager().get("/handsets").int_at("items.size") == 0
  })
}

test "a technician retires a phone once, and a manager can undo it" {
  with_catalog(() => {
    added(requests.add_handset("A", since: "2026-03-02"))
    expect bad_field(retire_on(1, "2027-03-02")) == "retired_on"
    expect bad_field(retire_on(1, "2026-03-01")) == "retired_on"
    retired = new_account("ann").post("/handsets/1/retirement", "\{}")
    expect retired.text_at("retired_on") == "2027-03-01"
    expect conflict(retire_on(1, "2027-02-01")) == "already_retired"
    expect manager().get("/handsets?retired=false").int_at("items.size") == 0
    expect new_account("bo").delete("/handsets/1/retirement").status() == 403
    expect manager().delete("/handsets/1/retirement").status() == 204
    expect manager().get("/handsets?retired=false").int_at("items.size") == 1
  })
}

fn move_to_june(ids: [Int]) -> Reply {
  (retire_on, instead_of) = (on("2027-06-30"), on("2028-02-29"))
  retirements = ids.map(handset_id => PlannedRetirement { handset_id, retire_on, instead_of })
  manager().patch("/retirement-plan", json.encode(PlanChanges { retirements }))
}

test "the plan changes wholly or not at all" {
  with_catalog(() => {
    for serial in ["A", "B", "C"] { added(requests.add_handset(serial, until: "2028-02-29")) }
    added(retire_on(3, "2027-03-01"))
    expect conflict(move_to_june([1, 3])) == "already_retired"
    expect move_to_june([1, 9]).status() == 404
    expect bad_field(move_to_june([1, 1])) == "retirements"
    expect move_to_june([1, 2]).status() == 204
    expect manager().get("/handsets/2").text_at("planned_retirement") == "2027-06-30"
    expect conflict(move_to_june([1])) == "plan_changed"
  })
}
