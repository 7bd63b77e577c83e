import server/scenarios { anonymous }
import ./scenes { add_gallery, add_person, add_table, with_server }

with scenarios
with Keys, KeyChecks = scenes.test_keys()

const everyone: [Str] = ["curator", "designer", "admin"]

// Every route, and who may call it. No row has the id 9, so no request changes anything.
const routes: [(Str, Str, [Str])] = [
  ("GET", "/accounts", ["admin"]),
  ("POST", "/accounts", ["admin"]),
  ("POST", "/accounts/9/token", ["admin"]),
  ("DELETE", "/accounts/9", ["admin"]),
  ("GET", "/galleries", everyone),
  ("POST", "/galleries", ["admin"]),
  ("PUT", "/galleries/9", ["admin"]),
  ("GET", "/galleries/1/tables", everyone),
  ("POST", "/galleries/9/tables", ["admin"]),
  ("POST", "/tables/9/token", ["admin"]),
  ("GET", "/stories", everyone),
  ("POST", "/stories", ["designer", "admin"]),
  ("PUT", "/stories/9", ["designer", "admin"]),
  ("GET", "/tables/1/layouts", everyone),
  ("PUT", "/tables/9/layouts/2027-02-01T00:00:00Z", ["designer", "admin"]),
  ("DELETE", "/tables/9/layouts/2027-02-01T00:00:00Z", ["designer", "admin"]),
  ("GET", "/holidays", everyone),
  ("PUT", "/holidays/no-day", ["curator", "admin"]),
  ("DELETE", "/holidays/2027-02-01", ["curator", "admin"]),
  ("POST", "/taps", ["table"]),
  ("GET", "/tables/1/visits?day=2027-02-01", everyone),
  ("GET", "/galleries/1/report", everyone),
]

test "each route lets in just the callers that it's for" {
  with_server(() => {
    var callers = everyone.map(role => (role, add_person(role, role)))
    callers.push(("table", add_table(add_gallery("Oceans"), "North").client))
    for (method, path, allowed) in routes {
      expect anonymous().call(method, path, "").status() == 401
      for (role, client) in callers {
        status = client.call(method, path, "").status()
        expect (status == 403) == not allowed.has(role) and status != 401 and status < 500
      }
    }
  })
}

test "a table's taps are saved as its own, and it can't name another" {
  with_server(() => {
    gallery = add_gallery("Oceans")
    (north, south) = (add_table(gallery, "North"), add_table(gallery, "South"))
    tap = scenes.touch(1, 0)
    expect south.upload([tap.replace(`"seat"`, `"table_id":1,"seat"`)]).status() == 400
    expect south.upload([tap]).status() == 200
    for (id, count) in [(north.id, 0), (south.id, 1)] {
      expect scenes.admin().get("/tables/{id}/visits?day=2027-02-01").int_at("visits.size") == count
    }
  })
}
