import keys
import server/scenarios { anonymous }
import ./scene { conflict, manager, new_account, test_keys, with_server }

with scenarios
with Keys, keys.KeyChecks = test_keys()

test "only managers hand out tokens, and a new token ends the last one" {
  with_server(() => {
    ann = new_account("ann")
    expect anonymous().post("/accounts/2/token", "").status() == 401
    expect ann.post("/accounts/2/token", "").status() == 403
    expect manager().post("/accounts/2/token", "").status() == 201
    expect ann.post("/accounts/2/token", "").status() == 401
  })
}

test "a manager can find someone who has left, and shut them out" {
  with_server(() => {
    ann = new_account("ann")
    expect ann.get("/models").status() == 200
    id = manager().get("/accounts").int_at("items.1.id")
    expect manager().delete("/accounts/{id}/token").status() == 204
    expect ann.get("/models").status() == 401
  })
}

test "the admin's token isn't said to be revoked or replaced while it still works" {
  with_server(() => {
    expect conflict(manager().delete("/accounts/1/token")) == "token_is_a_setting"
    expect conflict(manager().post("/accounts/1/token", "")) == "token_is_a_setting"
    expect manager().get("/accounts").status() == 200
  })
}
