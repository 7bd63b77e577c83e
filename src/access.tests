import tasks
import server/scenarios { anonymous, served_routes }
import server/test_db
import server/two_worlds
import ./scenes { add_gallery, add_person, add_table, touch, visit_list, with_server }

with scenarios
with Keys, KeyChecks = scenes.test_keys()

const everyone: [Str] = ["curator", "designer", "admin"]

// Every route that takes a token, and who may call it.
const routes: [(Str, Str, [Str])] = [
  ("GET", "/accounts", ["admin"]),
  ("POST", "/accounts", ["admin"]),
  ("POST", "/accounts/:id/token", ["admin"]),
  ("DELETE", "/accounts/:id", ["admin"]),
  ("GET", "/galleries", everyone),
  ("POST", "/galleries", ["admin"]),
  ("PUT", "/galleries/:id", ["admin"]),
  ("GET", "/galleries/:id/tables", everyone),
  ("POST", "/galleries/:id/tables", ["admin"]),
  ("POST", "/tables/:id/token", ["admin"]),
  ("GET", "/stories", everyone),
  ("POST", "/stories", ["designer", "admin"]),
  ("PUT", "/stories/:id", ["designer", "admin"]),
  ("GET", "/tables/:id/layouts", everyone),
  ("PUT", "/tables/:id/layouts/:starts_at", ["designer", "admin"]),
  ("DELETE", "/tables/:id/layouts/:starts_at", ["designer", "admin"]),
  ("GET", "/holidays", everyone),
  ("PUT", "/holidays/:day", ["curator", "admin"]),
  ("DELETE", "/holidays/:day", ["curator", "admin"]),
  ("GET", "/galleries/:id/hours", everyone),
  ("PUT", "/galleries/:id/hours/:starts_on", ["curator", "admin"]),
  ("DELETE", "/galleries/:id/hours/:starts_on", ["curator", "admin"]),
  ("GET", "/galleries/:id/exclusions", everyone),
  ("POST", "/galleries/:id/exclusions", ["curator", "admin"]),
  ("DELETE", "/galleries/:id/exclusions/:exclusion_id", ["curator", "admin"]),
  ("POST", "/taps", ["table"]),
  ("GET", "/tables/:id/visits", everyone),
  ("GET", "/galleries/:id/report", everyone),
]

// A read names the gallery or the table that exists. A write names the id 9, which no row has.
fn path_for(method: Str, pattern: Str) -> Text {
  pattern
    .replace(":id", if method == "GET" { "1" } else { "9" })
    .replace(":exclusion_id", "9")
    .replace(":starts_at", "2027-02-01T00:00:00Z")
    .replace(":starts_on", "2027-02-01")
    .replace(":day", "2027-02-01")
    .replace("/visits", "/visits?day=2027-02-01")
}

test "the list of routes has every one that the server serves" {
  with_server(() => {
    listed = routes.map(((method, pattern, _)) => "{method} {pattern}") + ["GET /healthz"]
    expect served_routes().map(((method, pattern)) => "{method} {pattern}").sorted()
      == listed.sorted()
  })
}

test "each route lets in just the callers that it's for" {
  with_server(() => {
    var callers = everyone.map(role => (role, add_person(role, role)))
    callers.push(("table", add_table(add_gallery("Oceans"), "North").client))
    for (method, pattern, allowed) in routes {
      path = path_for(method, pattern)
      expect anonymous().call(method, path, "").status() == 401
      for (role, client) in callers {
        status = client.call(method, path, "").status()
        expect (status == 403) == not allowed.has(role) and status != 401 and status < 500
      }
    }
  })
}

// Returns a client with a token of its own, and the path that replaces that token.
fn new_caller(name: Str, role: Str) -> (scenarios.TestClient, Text) {
  if role == "table" {
    added = add_table(1, name)
    return (added.client, "/tables/{added.id}/token")
  }

  body = json.object().put("name", name).put("role", role).finish()
  path = "/accounts/{scenes.admin().post("/accounts", body).int_at("id")}/token"
  (scenes.with_token(name, scenes.admin().post(path, "").text_at("token")), path)
}

test "every write refuses a token that ended while its request was arriving" {
  set_time_limit(120s)
  with_server(() => {
    _ = add_gallery("Oceans")
    var let_in = List<Text>()
    for number, (method, pattern, allowed) in routes {
      if method == "GET" { continue }
      for role in allowed {
        (client, token_path) = new_caller("{role}{number}", role)
        reply = scenes.call_slowly(client, method, path_for(method, pattern), `{ }`, () => {
          expect scenes.admin().post(token_path, "").status() == 201
        })

        if reply.status() != 401 { let_in.push("{role}: {method} {pattern}") }
      }
    }

    expect let_in == []
  })
}

fn save_something(client: scenarios.TestClient, role: Str) -> scenarios.Reply {
  match role {
    "table" => client.post("/taps", `{"taps":[` + touch(1, 0) + "]}")
    "designer" => client.post("/stories", `{"title":"Whales","length_seconds":60}`)
    else => client.put("/holidays/2027-02-01", "")
  }
}

// If any write could go ahead of the ending, enough of them could put it off for ever.
test "however a token is ended, that waits for its write in progress and for no later one" {
  set_time_limit(120s)
  (role, deletes) = (each("table", "curator", "designer", "admin"), each(false, true))
  if role == "table" and deletes { return }  // A table can't be deleted.

  with_server(() => {
    _ = add_gallery("Oceans")
    (client, token_path) = new_caller("thief", role)
    writes = routes.filter(((method, _, allowed)) => method != "GET" and allowed.has(role))
    _ = tasks.all(
      () => scenes.hold_locks("lock table tap, story, holiday", 1s),
      () => {
        scenarios.wait(200ms)
        expect save_something(client, role).status() < 300
      },
      () => {
        scenarios.wait(400ms)
        if deletes {
          expect scenes.admin().delete(token_path.trim_suffix("/token")).status() == 204
        } else {
          expect scenes.admin().post(token_path, "").status() == 201
        }

        saved = test_db.rows(
          "select 1 from tap union all select 1 from story union all select 1 from holiday"
        )
        expect saved.size == 1
      },
      () => {
        scenarios.wait(600ms)
        statuses = tasks.map(writes, ((method, pattern, _)) => {
          client.call(method, path_for(method, pattern), `{ }`).status()
        })

        expect statuses == List.filled(writes.size, 401)
      },
    )
  })
}

// This doesn't go by the list above, so a wrong line there can't let a table in.
test "a table is refused by every route but the upload" {
  with_server(() => {
    north = add_table(add_gallery("Oceans"), "North")
    answered = served_routes().filter(((method, pattern)) => {
      north.client.call(method, path_for(method, pattern), "").status() != 403
    })

    expect answered.map(((method, pattern)) => "{method} {pattern}")
      == ["POST /taps", "GET /healthz"]
  })
}

test "a table can't tell what another has uploaded, even by using the same numbers" {
  set_time_limit(120s)
  two_worlds.run(with_server, worlds => {
    gallery = add_gallery("Oceans")
    (north, south) = (add_table(gallery, "North"), add_table(gallery, "South"))
    _ = worlds.secretly(owner: north.client, outsiders: [south.client], () => north.upload([
      touch(1, 0),
      touch(2, 5),
      touch(3, 9),
    ]))

    // North's own repeat shows that the worlds differ.
    _ = north.upload([touch(1, 0)])
    _ = south.upload([touch(1, 0), touch(2, 6), touch(2, 6)])
    _ = south.upload([touch(3, 8), touch(3, 9)])
    _ = south.upload([touch(3, 9), touch(3, 8)])
  })
}

test "a table's taps are saved as its own, and it can't name another" {
  with_server(() => {
    gallery = add_gallery("Oceans")
    (north, south) = (add_table(gallery, "North"), add_table(gallery, "South"))
    tap = touch(1, 0)
    expect south.upload([tap.replace(`"seat"`, `"table_id":1,"seat"`)]).status() == 400
    expect south.upload([tap]).status() == 200
    for (id, count) in [(north.id, 0), (south.id, 1)] {
      expect visit_list("2027-02-01", id).int_at("visits.size") == count
    }
  })
}
