import keys
import server/scenarios
import ./scenes { add_gallery, add_table, admin, with_server }

with scenarios
with Keys, KeyChecks = scenes.test_keys()

test "a table is listed in its own gallery" {
  with_server(() => {
    (oceans, space) = (add_gallery("Oceans"), add_gallery("Space"))
    _ = add_table(oceans, "North")
    expect admin().get("/galleries/{oceans}/tables").json_at("items")
      == `[{"id":1,"gallery_id":1,"name":"North","seats":4}]`
    expect admin().get("/galleries/{space}/tables").int_at("items.size") == 0
    expect admin().post("/galleries/9/tables", `{"name":"South","seats":4}`).status() == 404
    expect admin().post("/galleries/1/tables", `{"name":"North","seats":4}`).status() == 409
    expect admin().post("/galleries/1/tables", `{"name":"South","seats":0}`).status() == 400
  })
}

test "a table's token is known until it's replaced" {
  with_server(() => {
    north = add_table(add_gallery("Oceans"), "North")
    expect north.client.get("/galleries").status() == 403
    expect admin().post("/tables/{north.id}/token", "").status() == 201
    expect north.client.get("/galleries").status() == 401
  })
}
