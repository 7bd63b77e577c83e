import keys
import tasks
import server/scenarios
import ./scenes { add_person, admin, with_server, with_token }

with scenarios
with Keys, KeyChecks = scenes.test_keys()

test "only an admin hands out tokens, and a new token ends the last one" {
  with_server(() => {
    ann = add_person("ann", "curator")
    expect ann.get("/galleries").status() == 200
    expect ann.post("/accounts/1/token", "").status() == 403
    expect admin().post("/accounts/1/token", "").status() == 201
    expect ann.get("/galleries").status() == 401
    expect with_token("stranger", "a token that was never issued").get("/galleries").status() == 401
  })
}

test "a deleted account's token stops working" {
  with_server(() => {
    ann = add_person("ann", "admin")
    expect ann.get("/accounts").json_at("items") == `[{"id":1,"name":"ann","role":"admin"}]`
    expect admin().delete("/accounts/1").status() == 204
    expect ann.get("/accounts").status() == 401
  })
}

test "a stolen token can't renew itself by a request that began before it was replaced" {
  with_server(() => {
    thief = add_person("ann", "admin")
    renewal = scenes.call_slowly(thief, "POST", "/accounts/1/token", `{ }`, () => {
      expect admin().post("/accounts/1/token", "").status() == 201
    })

    expect renewal.status() == 401
  })
}

test "an admin who is deleted can't take another's account by a request that had begun" {
  with_server(() => {
    (ann, bob) = (add_person("ann", "admin"), add_person("bob", "admin"))
    theft = scenes.call_slowly(ann, "POST", "/accounts/2/token", `{ }`, () => {
      expect bob.delete("/accounts/1").status() == 204
    })

    expect theft.status() == 401 and bob.get("/accounts").status() == 200
  })
}

test "of two admins who delete each other at once, one is left" {
  with_server(() => {
    (ann, bob) = (add_person("ann", "admin"), add_person("bob", "admin"))
    (a, b) = tasks.all(() => ann.delete("/accounts/2"), () => bob.delete("/accounts/1"))
    expect [a.status(), b.status()].sorted() == [204, 401]
    expect admin().get("/accounts").int_at("items.size") == 1
  })
}

test "a person can't be given a table's role" {
  with_server(() => {
    expect admin().post("/accounts", `{"name":"ann","role":"touch_table"}`).status() == 400
  })
}
