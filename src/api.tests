import keys
import server/scenarios { served_routes }
import ./scenes { add_gallery, add_story, add_table, admin, with_server }

with scenarios
with Keys, keys.KeyChecks = scenes.test_keys()

// For each PUT, a path, the list that shows what it saved, and its fields. None has a usual value.
const puts: [(Str, Str, [Str])] = [
  ("/galleries/1", "/galleries", [`"name":"Seas"`, `"time_zone":"Asia/Tokyo"`, `"idle_seconds":7`]),
  ("/stories/1", "/stories", [`"title":"Kelp"`, `"length_seconds":7`]),
  (
    "/tables/1/layouts/2027-02-01T00:00:00Z",
    "/tables/1/layouts",
    [`"tiles":[{"position":"edge","story_id":1}]`],
  ),
  (
    "/galleries/1/hours/2027-02-01",
    "/galleries/1/hours",
    [`"periods":[{"on":"friday","opens":"07:07","closes":"08:08"}]`],
  ),
  ("/holidays/2027-02-01", "/holidays", []),
]

fn put(path: Str, fields: [Str]) -> Int { admin().put(path, `{` + fields.join(",") + `}`).status() }

test "a PUT that leaves out a field is refused, or keeps what was saved" {
  with_server(() => {
    expect served_routes().count(((method, _)) => method == "PUT") == puts.size
    _ = (add_table(add_gallery("Oceans"), "North"), add_story("Whales"))
    for (path, list, fields) in puts {
      expect put(path, fields) < 300
      saved = admin().get(list).body
      for missing in fields {
        expect put(path, fields.filter(field => field != missing)) is 200 | 204 | 400
        expect admin().get(list).body == saved
      }
    }
  })
}
