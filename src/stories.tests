import keys
import server/scenarios
import ./scenes { add_person, with_server }

with scenarios
with Keys, KeyChecks = scenes.test_keys()

test "a designer records and corrects a story, and a curator only reads it" {
  with_server(() => {
    (designer, curator) = (add_person("dee", "designer"), add_person("cy", "curator"))
    whales = `{"title":"Whales","length_seconds":60}`
    expect curator.post("/stories", whales).status() == 403
    expect designer.post("/stories", whales).status() == 201
    expect designer.post("/stories", whales).status() == 409
    expect designer.put("/stories/1", `{"title":"Whales","length_seconds":0}`).status() == 400
    expect designer.put("/stories/1", `{"title":"Whale song","length_seconds":45}`).status() == 200
    expect designer.put("/stories/9", whales).status() == 404
    expect curator.get("/stories").json_at("items")
      == `[{"id":1,"title":"Whale song","length_seconds":45}]`
  })
}
