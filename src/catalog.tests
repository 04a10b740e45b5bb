import keys
import server/scenarios
import ./scene { bad_field, conflict, manager, test_keys, with_catalog }

with scenarios
with Keys, keys.KeyChecks = test_keys()

test "a model lists its own parts, and names aren't repeated" {
  with_catalog(() => {
    expect manager().get("/models").int_at("items.size") == 2
    expect manager().get("/models/1/parts").int_at("items.size") == 2
    expect manager().get("/models/9/parts").status() == 404
    expect conflict(manager().post("/models", `{"name":"Finch"}`)) == "name_taken"
    expect conflict(manager().post("/models/1/parts", `{"name":"screen"}`)) == "name_taken"
    expect manager().patch("/parts/2", `{"name":"screen"}`).status() == 409
  })
}

test "changing one assumption keeps the others" {
  with_catalog(() => {
    expect manager().patch("/parts/2", `{"assumptions":{"salvage_percent":40}}`).status() == 200
    part = manager().get("/parts/2")
    expect part.int_at("assumptions.salvage_percent") == 40
    expect part.int_at("assumptions.shelf_life_months") == 12

    too_many = manager().patch("/parts/2", `{"assumptions":{"salvage_percent":101}}`)
    expect bad_field(too_many) == "assumptions.salvage_percent"
    expect bad_field(manager().patch("/parts/2", `{"history_from":"2027-03-02"}`)) == "history_from"
  })
}
