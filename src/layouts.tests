import keys
import tasks
import server/scenarios
import ./scenes { add_gallery, add_person, add_story, add_table, admin, moment, with_server }

with scenarios
with Keys, KeyChecks = scenes.test_keys()

test "layouts are listed in order of time, and can be replaced or deleted" {
  with_server(() => {
    (north, whales, kelp) =
      (add_table(add_gallery("Oceans"), "North"), add_story("Whales"), add_story("Kelp"))
    expect north.show(60, []).status() == 204
    expect north.show(0, [("top", whales)]).status() == 204
    expect north.show(0, [("top", kelp), ("side", whales)]).status() == 204

    listed = admin().get("/tables/1/layouts")
    expect listed.text_at("items.0.starts_at") == "2027-02-01T00:00:00.000Z"
    expect listed.json_at("items.0.tiles")
      == `[{"position":"side","story_id":1},{"position":"top","story_id":2}]`
    expect listed.json_at("items.1.tiles") == "[]"

    designer = add_person("dee", "designer")
    expect designer.delete("/tables/1/layouts/2027-02-01T01:00:00+01:00").status() == 204
    expect designer.delete("/tables/1/layouts/{moment(0)}").status() == 404
    expect designer.get("/tables/1/layouts").int_at("items.size") == 1
  })
}

test "a bad layout is refused, and leaves the old one" {
  with_server(() => {
    (north, whales, kelp) =
      (add_table(add_gallery("Oceans"), "North"), add_story("Whales"), add_story("Kelp"))
    _ = north.show(0, [("top", whales)])
    expect north.show(0, [("top", whales), ("top", kelp)]).text_at("code") == "position_repeated"
    expect north.show(0, [("top", kelp), ("side", kelp)]).text_at("code") == "story_repeated"
    expect north.show(0, [("top", 9)]).text_at("code") == "unknown_story"
    expect admin().put("/tables/9/layouts/{moment(0)}", `{"tiles":[]}`).status() == 404
    expect admin().get("/tables/1/layouts").int_at("items.0.tiles.0.story_id") == whales
  })
}

test "two layouts that are recorded at once for one moment aren't mixed" {
  with_server(() => {
    (north, ids) =
      (add_table(add_gallery("Oceans"), "North"), [add_story("Whales"), add_story("Kelp")])
    expect tasks.map_index(2, i => north.show(0, [("place {i}", ids[i])]).status()) == [204, 204]
    listed = admin().get("/tables/1/layouts")
    expect listed.int_at("items.size") == 1 and listed.int_at("items.0.tiles.size") == 1
  })
}
