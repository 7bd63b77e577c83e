import keys
import tasks
import server/scenarios
import ./scenes { add_gallery, add_person, add_table, admin, exclude, with_server }

with scenarios
with Keys, KeyChecks = scenes.test_keys()

// Galleries 1 and 2 each have a table with that id, and two seats.
fn add_two_galleries() {
  for name in ["Oceans", "Space"] { _ = add_table(add_gallery(name), "{name} table", seats: 2) }
}

test "exclusions are listed by id, with null for what wasn't given" {
  with_server(() => {
    add_two_galleries()
    (whole, one_seat) = (exclude(60, 120), exclude(0, 1, table_id: 1, seat: 2))
    expect whole.status() == 201
    expect whole.body
      == `{"id":1,"from":"2027-02-01T00:01:00.000Z","until":"2027-02-01T00:02:00.000Z",`
        + `"reason":"Cleaning","table_id":null,"seat":null}`
    expect one_seat.int_at("table_id") == 1 and one_seat.int_at("seat") == 2

    designer = add_person("dee", "designer")
    first = designer.get("/galleries/1/exclusions?limit=1")
    expect first.json_at("items") == "[{whole.body}]"
    expect designer.get("/galleries/1/exclusions?after={first.text_at("next")}").json_at("items")
      == "[{one_seat.body}]"
  })
}

test "an exclusion is only found at its own gallery's path" {
  with_server(() => {
    add_two_galleries()
    _ = exclude(0, 60)
    expect admin().get("/galleries/2/exclusions").json_at("items") == "[]"
    expect admin().get("/galleries/9/exclusions").status() == 404
    expect exclude(0, 60, gallery_id: 9).status() == 404
    expect admin().delete("/galleries/2/exclusions/1").status() == 404
    expect admin().delete("/galleries/1/exclusions/2").status() == 404
    expect admin().delete("/galleries/1/exclusions/1").status() == 204
    expect admin().delete("/galleries/1/exclusions/1").status() == 404
  })
}

test "a bad exclusion is refused, and isn't saved" {
  with_server(() => {
    add_two_galleries()
    for refused in [
      exclude(60, 60),
      exclude(60, 59),
      exclude(0, 60, seat: 1),
      exclude(0, 60, table_id: 1, seat: 0),
      exclude(0, 60, table_id: 1, seat: 3),
      exclude(0, 60, table_id: 2),
      exclude(0, 60, table_id: 9),
      exclude(0, 60, reason: ""),
      exclude(0, 60, reason: " \t"),
      exclude(0, 60, reason: "a\0b"),
      exclude(0, 60, reason: "🐋".repeat(201)),
    ] {
      expect refused.status() == 400
    }

    expect admin().get("/galleries/1/exclusions").json_at("items") == "[]"
    expect exclude(0, 60, reason: "🐋".repeat(200)).status() == 201
  })
}

test "an exclusion can last from the first moment that can be written until the last" {
  with_server(() => {
    add_two_galleries()
    times = `"from":"0000-01-01T00:00:00.000Z","until":"9999-12-31T23:59:59.999999Z"`
    expect admin().post("/galleries/1/exclusions", `{"reason":"Shut",` + times + "}").status()
      == 201
    expect admin().get("/galleries/1/exclusions").body.contains(times)
  })
}

test "the same moments and place are saved once, even if they're sent at once for other reasons" {
  with_server(() => {
    add_two_galleries()
    places: [(Int, Int?, Int?)] = [
      (1, none, none),
      (1, 1, none),
      (1, 1, 1),
      (1, 1, 2),
      (2, none, none),
    ]
    for (gallery_id, table_id, seat) in places {
      statuses =
        tasks.map_index(3, i => exclude(0, 60, table_id, seat, gallery_id, "Tour {i}").status())
      expect statuses.sorted() == [201, 409, 409]
    }

    expect exclude(0, 61).status() == 201 and exclude(1, 60).status() == 201
    expect admin().get("/galleries/1/exclusions").int_at("items.size") == 6
  })
}
