import keys
import tasks
import server/scenarios
import ./requests { add_handset, add_part, buy, change_part, retire_on, salvage_from, state_use_by }
import ./scene { added, bad_field, conflict, database_refuses, manager, ok, test_keys }
import ./starts { with_catalog, with_one_part }

with scenarios
with Keys, keys.KeyChecks = test_keys()

test "a handset yields each part once, and only after it has been retired" {
  with_catalog(() => {
    added(add_handset("A"))
    expect conflict(salvage_from(1, 1)) == "not_retired"
    added(retire_on(1, "2027-02-10"))
    expect conflict(salvage_from(1, 1, "2027-02-09")) == "not_retired"
    expect conflict(salvage_from(1, 3)) == "wrong_model"
    added(salvage_from(1, 1, "2027-02-10"))
    expect salvage_from(1, 2).text_at("use_by") == "2027-05-10"

    // Nothing wipes the slate clean.
    expect manager().post("/lots/1/write-offs", `{"quantity":1}`).int_at("remaining") == 0
    expect manager().delete("/handsets/1/retirement").status() == 409
    expect manager().delete("/handsets/1").status() == 409
    expect conflict(salvage_from(1, 1)) == "already_salvaged"
  })
}

test "a renamed part has still been taken, and a new part with its old name hasn't" {
  with_one_part("2027-01-09", () => {
    added(add_handset("A"))
    added(retire_on(1, "2027-01-09"))
    added(salvage_from(1, 1, "2027-01-09"))
    ok(change_part(1, `{"name":"old battery"}`))
    added(add_part(1, "battery"))
    added(salvage_from(1, 2, "2027-01-09"))
    expect conflict(salvage_from(1, 1, "2027-01-09")) == "already_salvaged"
  })
}

test "when several technicians salvage a part at once, only one gets it" {
  with_catalog(() => {
    added(add_handset("A"))
    added(retire_on(1, "2027-03-01"))
    expect tasks.map_index(3, _ => salvage_from(1, 1).status()).sorted() == [201, 409, 409]
  })
}

test "a handset can't be stripped and returned to service at once" {
  with_catalog(() => {
    added(add_handset("A"))
    added(retire_on(1, "2027-03-01"))
    replies = tasks.map_index(2, turn => {
      if turn == 0 { salvage_from(1, 1) } else { manager().delete("/handsets/1/retirement") }
    })

    statuses = replies.map(reply => reply.status())
    expect statuses == [201, 409] or statuses == [409, 204]
  })
}

fn refuses_salvage(donor_id: Int, quantity: Int) -> Bool {
  database_refuses("""
    insert into lot (part_id, donor_id, received_on, quantity, remaining)
    values (1, {donor_id}, '2027-03-01', {quantity}, {quantity})
    """)
}

test "the database keeps the rules of salvage by itself" {
  with_catalog(() => {
    added(add_handset("A"))
    expect refuses_salvage(1, 1)
    added(retire_on(1, "2027-03-01"))
    expect refuses_salvage(1, 2)
    expect not refuses_salvage(1, 1)
    expect refuses_salvage(1, 1)
  })
}

test "the database doesn't let a salvage be forgotten, so that the part could be taken again" {
  with_catalog(() => {
    for id, serial in ["A", "B"] {
      added(add_handset(serial))
      added(retire_on(id + 1, "2027-03-01"))
    }

    added(salvage_from(1, 1))
    expect database_refuses("delete from lot")
    expect database_refuses("update lot set donor_id = null")
    expect database_refuses("update lot set donor_id = 2")
    expect database_refuses("update lot set part_id = 2")

    added(buy(1, 1))
    expect not database_refuses("delete from lot where id = 2")
  })
}

test "bought spares age from their delivery, and can be written off" {
  with_catalog(() => {
    expect buy(1, 5).json_at("use_by") == "null"
    expect buy(2, 5, "2026-02-28").text_at("use_by") == "2027-02-28"
    expect buy(2, 5, "2026-03-01").text_at("use_by") == "2027-03-01"
    expect bad_field(buy(2, 0)) == "quantity"
    expect manager().get("/parts/2/lots?usable=true").int_at("items.size") == 1
    ok(state_use_by(2, "2027-06-30"))
    expect manager().get("/parts/2/lots?usable=true").int_at("items.size") == 2

    expect manager().post("/lots/1/write-offs", `{"quantity":3}`).int_at("remaining") == 2
    expect conflict(manager().post("/lots/1/write-offs", `{"quantity":3}`)) == "out_of_stock"
  })
}
