import keys
import tasks
import server/scenarios
import ./scenes { add_gallery, add_person, admin, period, put_hours, with_server }

with scenarios
with Keys, KeyChecks = scenes.test_keys()

test "schedules are listed earliest first with their periods as sent, and can be replaced" {
  with_server(() => {
    _ = add_gallery("Oceans")
    late = period("sunday", "12:05", "24:00")
    sent = [late, period("holiday", "00:00", "00:01"), period("sunday", "09:00", "13:00"), late]
    expect put_hours("2025-06-09", []).status() == 204
    expect put_hours("2025-06-01", [period("monday", "10:00", "17:00")]).status() == 204
    expect put_hours("2025-06-01", sent).status() == 204

    designer = add_person("dee", "designer")
    first = designer.get("/galleries/1/hours?limit=1")
    expect first.json_at("items")
      == `[{"starts_on":"2025-06-01","periods":[` + sent.join(",") + "]}]"
    expect designer.get("/galleries/1/hours?after={first.text_at("next")}").json_at("items")
      == `[{"starts_on":"2025-06-09","periods":[]}]`
  })
}

test "a schedule is only found at its own gallery's path" {
  with_server(() => {
    _ = (add_gallery("Oceans"), add_gallery("Space"))
    _ = put_hours("2025-06-01", [])
    expect admin().get("/galleries/2/hours").json_at("items") == "[]"
    expect admin().get("/galleries/9/hours").status() == 404
    expect put_hours("2025-06-01", [], gallery_id: 9).status() == 404
    expect put_hours("2025-06-31", []).status() == 404
    expect admin().delete("/galleries/2/hours/2025-06-01").status() == 404
    expect admin().delete("/galleries/1/hours/2025-06-02").status() == 404
    expect admin().delete("/galleries/1/hours/2025-06-01").status() == 204
    expect admin().delete("/galleries/1/hours/2025-06-01").status() == 404
  })
}

test "a bad schedule is refused, and leaves the old one" {
  with_server(() => {
    _ = add_gallery("Oceans")
    good = period("monday", "10:00", "17:00")
    expect put_hours("2025-06-01", List.filled(50, good)).status() == 204
    expect put_hours("2025-06-01", List.filled(51, good)).status() == 400
    expect admin().put("/galleries/1/hours/2025-06-01", `{}`).status() == 400
    for bad in [
      period("monday", "17:00", "10:00"),
      period("monday", "10:00", "10:00"),
      period("monday", "24:00", "24:00"),
      period("monday", "9:00", "17:00"),
      period("monday", "+9:00", "17:00"),
      period("monday", "09:60", "17:00"),
      period("monday", "09:00:00", "17:00"),
      period("monday", "10:00", "24:01"),
      period("weekend", "10:00", "17:00"),
    ] {
      expect put_hours("2025-06-01", [good, bad]).status() == 400
    }

    expect admin().get("/galleries/1/hours").int_at("items.0.periods.size") == 50
  })
}

test "two schedules that are saved at once for one day aren't mixed" {
  with_server(() => {
    _ = add_gallery("Oceans")
    sent = [period("monday", "10:00", "17:00"), period("friday", "09:00", "12:00")]
    expect tasks.map_index(2, i => put_hours("2025-06-01", [sent[i]]).status()) == [204, 204]
    listed = admin().get("/galleries/1/hours")
    expect listed.int_at("items.size") == 1
    expect sent.any(each => listed.json_at("items.0.periods") == "[{each}]")
  })
}
