import keys
import server/db { Schema }
import server/scenarios { TestClient, anonymous }
import server/test_db
import ./database
import ./main
import ./scene {
  conflict, database_refuses, manager, new_account, test_keys, with_server, with_token,
}

with scenarios
with Keys, keys.KeyChecks = test_keys()

test "only managers hand out tokens, and a new token ends the last one" {
  with_server(() => {
    ann = new_account("ann")
    expect anonymous().post("/accounts/2/token", "").status() == 401
    expect ann.post("/accounts/2/token", "").status() == 403
    expect manager().post("/accounts/2/token", "").status() == 201
    expect ann.post("/accounts/2/token", "").status() == 401
  })
}

test "issuing a token again with the same idempotency key makes a new one, and ends the first" {
  with_server(() => {
    _ = new_account("ann")
    repeater = manager().with_header("idempotency-key", "k")
    first = repeater.post("/accounts/2/token", "").text_at("token")
    second = repeater.post("/accounts/2/token", "").text_at("token")
    expect first != second
    expect with_token("ann", first).get("/models").status() == 401
    expect with_token("ann", second).get("/models").status() == 200
  })
}

test "a manager can find someone who has left, and shut them out" {
  with_server(() => {
    ann = new_account("ann")
    expect ann.get("/models").status() == 200
    id = manager().get("/accounts").int_at("items.1.id")
    expect manager().delete("/accounts/{id}/token").status() == 204
    expect ann.get("/models").status() == 401
  })
}

test "the admin's token isn't said to be revoked or replaced while it still works" {
  with_server(() => {
    expect conflict(manager().delete("/accounts/1/token")) == "token_is_a_setting"
    expect conflict(manager().post("/accounts/1/token", "")) == "token_is_a_setting"
    expect manager().get("/accounts").status() == 200
    expect database_refuses("update account set token_hash = 'a' where id = 1")
  })
}

const old_tokens: Sql = """
  update account set token_hash = 'a' where id = 1;
  insert into account (name, role, token_hash) values ('ann', 'technician', 'b')
  """

test "the upgrade ends a token that was issued to the admin, and no other" {
  test_db.run(main.main, database.Migrations.steps[..20], inserts: [old_tokens], () => {
    expect test_db.rows("select name from account where token_hash is not null") == [["ann"]]
  })
}

// The admin, a technician and another manager.
type Holder = Int where 1 <= it <= 3
type Change = issue | revoke
type Changes = List<(Change, Holder)> where it.size <= 8

data Token { holder: Int, client: TestClient, is_ended: Bool = false }

test "a token works until a reply says that it's been revoked or replaced" (changes: Changes) {
  with_server(() => {
    var tokens: List<Token> = [
      Token { holder: 1, client: manager() },
      Token { holder: 2, client: new_account("ann") },
      Token { holder: 3, client: new_account("bo", :manager) },
    ]

    boss = new_account("cy", :manager)
    for (change, holder) in changes {
      path = "/accounts/{holder}/token"
      reply = if change == :issue { boss.post(path, "") } else { boss.delete(path) }
      is_done = reply.status() == if change == :issue { 201 } else { 204 }
      expect is_done or (holder == 1 and reply.status() == 409)
      for edit token in tokens {
        if is_done and token.holder == holder { token.is_ended = true }
      }

      if is_done and change == :issue {
        tokens.push(Token { holder, client: with_token("holder", reply.text_at("token")) })
      }

      for token in tokens {
        expect token.client.get("/models").status() == if token.is_ended { 401 } else { 200 }
      }
    }
  })
}
