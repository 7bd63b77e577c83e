import keys
import server/scenarios { anonymous, kill, start }
import ./scenes { add_gallery, admin, with_server }

with scenarios
with Keys, keys.KeyChecks = scenes.test_keys()

test "a gallery is saved, and can be changed" {
  with_server(() => {
    id = add_gallery("Oceans", "Europe/London")
    expect admin().get("/galleries").int_at("items.0.idle_seconds") == 90

    changed = `{"name":"Seas","time_zone":"Europe/Paris","idle_seconds":45}`
    expect admin().put("/galleries/{id}", changed).status() == 200
    expect admin().put("/galleries/99", changed).status() == 404

    kill()
    start([])
    expect admin().get("/galleries").json_at("items")
      == `[{"id":1,"name":"Seas","time_zone":"Europe/Paris","idle_seconds":45}]`
    expect anonymous().get("/galleries").status() == 401
  })
}

test "a gallery needs a new name, a real time zone and an idle gap" {
  with_server(() => {
    _ = add_gallery("Oceans")
    for (body, status) in [
      (`{"name":"Oceans","time_zone":"UTC"}`, 409),
      (`{"name":" ","time_zone":"UTC"}`, 400),
      (`{"name":"a\u0000b","time_zone":"UTC"}`, 400),
      (`{"name":"Space","time_zone":"Mars/Olympus"}`, 400),
      (`{"name":"Space","time_zone":"UTC","idle_seconds":0}`, 400),
    ] {
      expect admin().post("/galleries", body).status() == status
    }
  })
}
