import keys
import server/scenarios { anonymous, kill, start }
import ./scenes { add_gallery, add_story, add_table, admin, open, progress, report, with_server }

with scenarios
with Keys, keys.KeyChecks = scenes.test_keys()

test "a gallery is saved, and can be changed" {
  with_server(() => {
    id = add_gallery("Oceans", "Europe/London")
    expect admin().get("/galleries").int_at("items.0.idle_seconds") == 90

    changed = `{"name":"Seas","time_zone":"Europe/Paris","idle_seconds":45}`
    expect admin().put("/galleries/{id}", changed).status() == 200
    expect admin().put("/galleries/99", changed).status() == 404
    expect admin().put("/galleries/{id}", changed.replace("45", "null")).status() == 400

    kill()
    start([])
    expect admin().get("/galleries").json_at("items")
      == `[{"id":1,"name":"Seas","time_zone":"Europe/Paris","idle_seconds":45}]`
    expect anonymous().get("/galleries").status() == 401
  })
}

test "a gallery needs a new name, a real time zone and an idle gap" {
  with_server(() => {
    _ = add_gallery("Oceans")
    for (body, status) in [
      (`{"name":"Oceans","time_zone":"UTC"}`, 409),
      (`{"name":" ","time_zone":"UTC"}`, 400),
      (`{"name":"a\u0000b","time_zone":"UTC"}`, 400),
      (`{"name":"Space","time_zone":"Mars/Olympus"}`, 400),
      (`{"name":"Space","time_zone":"UTC","idle_seconds":0}`, 400),
    ] {
      expect admin().post("/galleries", body).status() == status
    }
  })
}

test "renaming a gallery keeps its idle gap, and so its past reports" {
  with_server(() => {
    _ = admin().post("/galleries", `{"name":"Oceans","time_zone":"UTC","idle_seconds":300}`)
    (north, whales) = (add_table(1, "North", seats: 2), add_story("Whales"))
    _ = north.show(0, [("center", whales)])
    _ = north.upload([open(1, 0, whales), progress(2, 120, whales, 100)])

    for (body, idle_seconds, visits, hold) in [
      (`{"name":"Seas","time_zone":"UTC"}`, 300, 1, 100),
      (`{"name":"Seas","time_zone":"UTC","idle_seconds":90}`, 90, 2, 0),
    ] {
      expect admin().put("/galleries/1", body).int_at("idle_seconds") == idle_seconds
      found = report()
      expect found.int_at("visits") == visits
      expect found.int_at("stories.0.reading.hold_percent") == hold
    }

    expect admin().post("/galleries", `{"name":"Space","time_zone":"UTC"}`).int_at("idle_seconds")
      == 90
  })
}
